// What keeps a connection open, and what closes it.
import server/scenarios { checkpoint, send_sigterm, wait, write_bytes }
import ./harness { readme_shop, receive, send, upload, with_model, with_server }

with scenarios

test "a new server has no models" {
  with_server(() => { expect send("ann", "models") == "ok 0" })
}

test "a line that isn't a command closes the connection, and the lines after it aren't run" {
  with_server(() => {
    reply = write_bytes("stranger", "HELO\nmodels\n", 1s)
    expect reply.bytes() == "bye unknown_command\n"
    expect reply.is_closed()
  })
}

test "a request in the wrong form is refused with the right one, and the connection carries on" {
  with_model("shop", readme_shop, () => {
    expect send("ann", "models shop") == "error usage models"
    expect send("ann", "delete") == "error usage delete MODEL"
    expect send("ann", "cancel one") == "error usage cancel SEARCH"
    expect send("ann", "cancel 0") == "error no_such_search"
    expect send("ann", "check shop writes") == "up"
  })
}

test "a first line that looks like a web request is dropped, unless a blank line comes before it" {
  with_server(() => {
    expect upload("ann", "edge", "component HTTP/2") == "saved 1"
    for (name, request) in [("bo", "check edge HTTP/2"), ("web", "POST / HTTP/1.1\ndelete edge")] {
      reply = write_bytes(name, "{request}\n", 1s)
      expect reply.bytes().is_empty() and reply.is_closed()
    }

    expect send("cy", "\ncheck edge HTTP/2") == "up"
    expect send("ann", "check edge HTTP/2") == "up"
  })
}

test "a shutdown doesn't wait for an idle client" {
  with_server(() => {
    expect send("ann", "models") == "ok 0"
    since = checkpoint()
    send_sigterm()
    expect since.exit_codes() == [0]
    expect checkpoint().at - since.at < 1000
    expect receive("ann") == "bye shutdown"
  })
}

test "a client is dropped after 70 minutes without a request, and no sooner" {
  with_server(() => {
    for _ in 0..2 {
      expect send("ann", "models") == "ok 0"
      wait(69m)
      expect receive("ann") == ""
    }

    wait(1m)
    reply = write_bytes("ann", "", 1s)
    expect reply.bytes() == "bye idle\n" and reply.is_closed()
  })
}

test "a client that leaves a line unfinished for a minute is dropped, and the line isn't run" {
  with_server(() => {
    expect upload("ann", "shop", "component a") == "saved 1"
    expect write_bytes("ann", "delete shop", 59s).bytes().is_empty()
    reply = write_bytes("ann", "", 2s)
    expect reply.bytes() == "bye idle\n" and reply.is_closed()
    expect send("bo", "models") == "ok 1\nshop"
  })
}
