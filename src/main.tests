// These tests run the real main on a simulated network, disk and clock.
import tasks
import server/scenarios {
  checkpoint, close, power_loss, send_sigterm, set_disk_fault, start, write_bytes,
}

with scenarios

// Three copies of a database, two of which share a rack. Both racks are on the same two feeds.
const shop = """
  component feed-a
  component feed-b
  component rack-1 needs any of feed-a feed-b
  component rack-2 needs any of feed-a feed-b
  component db-1 needs rack-1
  component db-2 needs rack-1
  component db-3 needs rack-2
  service reads needs any of db-1 db-2 db-3
  service writes needs 2 of db-1 db-2 db-3
  """

fn with_server(scenario: fn()) {
  scenarios.run(main, settings: ["--port", "8090", "--data", "data"], scenario)
}

// Sends a request on the named connection, which stays open, and returns the reply.
fn send(connection: Str, request: Str) -> Text {
  write_bytes(connection, "{request}\n", 10s).bytes().utf8_lossy().trim_end()
}

fn receive(connection: Str) -> Text {
  write_bytes(connection, "", 1s).bytes().utf8_lossy().trim_end()
}

fn upload(connection: Str, name: Str, source: Str) -> Text {
  send(connection, "upload {name}\n{source}\nend")
}

// ## Connections

test "a new server has no models" {
  with_server(() => { expect send("ann", "models") == "ok 0" })
}

test "a line that isn't a command closes the connection, and the lines after it aren't run" {
  with_server(() => {
    reply = write_bytes("stranger", "HELO\nmodels\n", 1s)
    expect reply.bytes() == "bye unknown_command\n"
    expect reply.is_closed()
  })
}

test "a shutdown doesn't wait for an idle client" {
  with_server(() => {
    expect send("ann", "models") == "ok 0"
    since = checkpoint()
    send_sigterm()
    expect since.exit_codes() == [0]
    expect checkpoint().at - since.at < 1000
    expect receive("ann") == "bye shutdown"
  })
}

// ## Models

test "clients share the models, and can replace and delete them" {
  with_server(() => {
    expect upload("ann", "shop", "component a  # old\nservice s needs a") == "saved 2"
    expect upload("ann", "mail", "component m") == "saved 1"
    expect send("bo", "models") == "ok 2\nmail\nshop"
    expect send("bo", "show shop") == "ok 2\ncomponent a  # old\nservice s needs a"

    expect upload("bo", "shop", "component b") == "saved 1"
    expect send("ann", "show shop") == "ok 1\ncomponent b"

    expect send("ann", "delete shop") == "deleted"
    expect send("bo", "delete shop") == "error no_such_model"
    expect send("bo", "show shop") == "error no_such_model"
  })
}

test "a model that's refused, too large or cut off doesn't replace the saved one" {
  with_server(() => {
    expect upload("ann", "shop", "component a") == "saved 1"
    expect upload("ann", "shop", "component a needs b") == "error bad_model line 1: b isn't defined"

    expect send("bo", "upload shop\ncomponent b") == ""
    close("bo")

    comment = "# {"x".repeat(600_000)}\n"
    expect upload("cy", "shop", "{comment}{comment}component c") == "bye too_long"
    expect send("ann", "show shop") == "ok 1\ncomponent a"
  })
}

test "no model can have an overlong name" {
  with_server(() => {
    name = "x".repeat(10_000)
    expect upload("ann", name, "component a").starts_with("error bad_model a name is")
    expect send("ann", "show {name}") == "error no_such_model"
    expect send("ann", "delete {name}") == "error no_such_model"
  })
}

test "an upload that doesn't fit on the disk is refused" {
  with_server(() => {
    expect upload("ann", "shop", "component a") == "saved 1"
    set_disk_fault(:full)
    expect upload("ann", "mail", "component b") == "error not_saved"
    expect send("ann", "models") == "ok 1\nshop"
    set_disk_fault(:ok)
  })
}

test "whatever fails, an upload is saved whole or not at all, and a confirmed one is kept" {
  with_server(() => {
    expect upload("ann", "shop", "component a") == "saved 1"
    reply = simulate(() => upload("ann", "shop", "component b\ncomponent c"))
    power_loss()
    start([])

    shown = send("bo", "show shop")
    was_saved = shown == "ok 2\ncomponent b\ncomponent c" and reply != "error not_saved"
    was_dropped = shown == "ok 1\ncomponent a" and reply != "saved 2"
    expect was_saved or was_dropped
  })
}

test "when clients delete a model at once, just one of them succeeds" {
  with_server(() => {
    expect upload("ann", "shop", "component a") == "saved 1"
    replies = simulate(only: [], () => tasks.map_index(3, i => send("client-{i}", "delete shop")))
    expect replies.sorted() == ["deleted", "error no_such_model", "error no_such_model"]
  })
}

// ## Questions

test "a check says whether a service is down, and which single repairs would bring it back" {
  with_server(() => {
    expect upload("ann", "shop", shop) == "saved 9"
    expect send("ann", "check shop writes") == "up"
    expect send("ann", "check shop reads rack-1 feed-a") == "up"
    expect send("ann", "check shop writes rack-1 feed-a") == "down rack-1"
    expect send("ann", "check shop reads rack-1 db-3") == "down db-3 rack-1"
    expect send("ann", "check shop writes db-1 db-2 db-3") == "down"
    expect send("ann", "check shop writes db-1 db-1") == "up"
    expect send("ann", "check shop rack-1 rack-1") == "down rack-1"
  })
}

test "a check refuses a name that it can't use, and doesn't answer without it" {
  with_server(() => {
    expect upload("ann", "shop", shop) == "saved 9"
    expect send("ann", "check mail writes") == "error no_such_model"
    expect send("ann", "check shop write") == "error no_such_piece write"
    expect send("ann", "check shop writes rack1") == "error no_such_piece rack1"
    expect send("ann", "check shop writes reads") == "error not_a_component reads"
    expect send("ann", "check shop") == "error usage check MODEL SERVICE [COMPONENT...]"
  })
}

// ## Searches

test "a search streams each size in turn, and shows which copies share a rack" {
  with_server(() => {
    expect upload("ann", "shop", shop) == "saved 9"
    lines = send("ann", "search shop writes").lines()
    expect lines[..3] == ["started 1", "found 1 rack-1", "finished 1 1"]
    expect lines[3..9].sorted() == [
      "found 1 db-1 db-2",
      "found 1 db-1 db-3",
      "found 1 db-1 rack-2",
      "found 1 db-2 db-3",
      "found 1 db-2 rack-2",
      "found 1 feed-a feed-b",
    ]
    expect lines[9..].filter(line => not line.starts_with("finished")) == ["ended 1 complete"]
  })
}

test "a search stops at the size that was asked for" {
  with_server(() => {
    expect upload("ann", "shop", shop) == "saved 9"
    expect send("ann", "search shop writes size 1")
      == "started 1\nfound 1 rack-1\nfinished 1 1\nended 1 size_limit finished 1"
    expect send("ann", "search shop reads size 1")
      == "started 2\nfinished 2 1\nended 2 size_limit finished 1"
    expect send("ann", "search shop deletes") == "error no_such_piece deletes"
  })
}
