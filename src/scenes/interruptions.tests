// Searches that wait for their client, or are cut off. streams.tests does the same to random
// models.
import tasks
import server/scenarios {
  checkpoint, send_sigterm, set_disk_fault, wait, write_bytes, write_bytes_until,
}
import ./harness { pool, receive, send, shop_combinations, upload, with_server, with_shop }
import ./search_report { Report, size_of }

with scenarios

const layer_count = 6

// Layer n needs any of n copies, each of which needs all of its own three parts. The service needs
// every layer, so it has 3^n combinations of size n. Work takes no time in these tests, so the
// parts have long names, to make a search wait for a client that isn't reading.
fn layers() -> Text {
  var source =
    "service s needs all of {List.filled_by(layer_count, i => "layer-{i + 1}").join(" ")}"
  for layer in 1..=layer_count {
    copies = List.filled_by(layer, i => "copy-{layer}-{i}")
    source.add("\nservice layer-{layer} needs any of {copies.join(" ")}")
    for name in copies {
      parts = List.filled_by(3, i => "{name}-part-{i}".pad_end(64, '_'))
      source.add("\nservice {name} needs all of {parts.join(" ")}")
      for part in parts { source.add("\ncomponent {part}") }
    }
  }

  source
}

// Starts a search, and leaves it waiting for the client partway through the last size.
fn start_stalled_search(connection: Str, limits: Str = "") {
  expect upload(connection, "layers", layers()) == "saved 91"
  expect write_bytes(connection, "search layers s {limits}\n", 0s).bytes().is_empty()
  wait(1s)
}

// Checks that the client got every combination of the layers up to a size.
fn expect_layers_up_to(finished_size: Size, stream: Str) {
  found = Report(1, stream).found
  for size in 1..=finished_size {
    expect found.count(members => size_of(members) == size) == 3.pow(size)
  }
}

test "a search waits for a slow client, which loses nothing" {
  with_server(() => {
    start_stalled_search("ann")
    wait(30s)
    stream = receive("ann")
    expect stream.ends_with("\nended 1 complete")
    expect_layers_up_to(layer_count, stream)
  })
}

test "a search that runs out of time says which sizes it finished" {
  with_server(() => {
    start_stalled_search("ann", "seconds 5")
    wait(5s)
    stream = receive("ann")
    expect stream.ends_with("\nended 1 timed_out finished 5")
    expect_layers_up_to(5, stream)
  })
}

test "a canceled search says which sizes it finished, and only its own client can cancel it" {
  with_server(() => {
    start_stalled_search("ann")
    expect send("bo", "cancel 1") == "error no_such_search"

    stream = send("ann", "cancel 1")
    expect stream.contains("\ncanceling 1\n")
    expect stream.ends_with("\nended 1 canceled finished 5")
    expect_layers_up_to(5, stream)
    expect send("ann", "cancel 1") == "error no_such_search"
  })
}

test "a search says which sizes it finished before a shutdown closes its connection" {
  with_server(() => {
    start_stalled_search("ann")
    (_, stream) = tasks.all(send_sigterm, () => {
      wait(100ms)
      receive("ann")
    })

    expect stream.ends_with("\nended 1 closing finished 5\nbye shutdown")
    expect_layers_up_to(5, stream)
  })
}

test "a search says which sizes it finished, though a shutdown has to interrupt a request" {
  with_server(() => {
    expect upload("ann", "layers", layers()) == "saved 91"
    set_disk_fault(:slow(4s))
    requests = "search layers s\ndelete layers\n"
    (stream, _) = tasks.all(
      () => write_bytes_until("ann", requests, 20s, reply => reply.is_closed()).bytes(),
      () => {
        wait(100ms)
        send_sigterm()
      },
    )

    // Nothing is sent during the delete, so the search pauses partway through size 5.
    expect stream.ends_with("\nended 1 closing finished 4\nbye shutdown\n")
    expect_layers_up_to(4, stream.utf8_lossy())
  })
}

test "a client that never reads holds up a shutdown for less than nine seconds" {
  with_server(() => {
    start_stalled_search("ann")
    since = checkpoint()
    send_sigterm()
    expect since.exit_codes() == [0]
    expect checkpoint().at - since.at < 9000
  })
}

test "a search says which sizes it finished before a bad line closes its connection" {
  with_server(() => {
    start_stalled_search("ann")
    expect send("ann", "quit").ends_with("\nended 1 closing finished 5\nbye unknown_command")
  })
}

test "questions are answered during a search, which keeps its model though that's replaced" {
  with_server(() => {
    start_stalled_search("ann")
    expect send("bo", "check layers s") == "up"
    expect upload("bo", "layers", "component s") == "saved 1"

    stream = send("ann", "check layers s s")
    expect stream.contains("\ndown s\nfound 1 ")
    expect stream.ends_with("\nended 1 complete")
    expect_layers_up_to(layer_count, stream)
  })
}

test "a flood that isn't being read holds up no other connection, and can still be canceled" {
  with_server(() => {
    expect upload("ann", "pool", pool()) == "saved 304"
    expect write_bytes("ann", "search pool web\n", 0s).bytes().is_empty()
    wait(2s)
    expect write_bytes("bo", "check pool web rack-1\n", 1s).bytes() == "up\n"

    lines = send("ann", "cancel 1").lines()
    expect lines.has("canceling 1") and lines.last() == "ended 1 canceled finished 51"
  })
}

test "however searches and cancels race, each search ends once and claims only what it sent" {
  with_shop(() => {
    requests = "search shop writes\nsearch shop writes\ncheck shop writes\ncancel 1"
    streams = simulate(only: [], () => tasks.map(["ann", "bo"], name => send(name, requests)))
    for stream in streams {
      expect stream.lines().has("up") and stream.lines().has("ended 2 complete")
      for id in [1, 2] {
        report = Report(id, stream)
        was_cut = report.ending == "canceled finished 0" and report.found.is_empty()
        expect was_cut
          or (report.ending == "complete" and report.combinations() == shop_combinations)
      }
    }
  })
}
