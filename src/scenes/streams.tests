// These tests interrupt long searches of random models, on the real main, and compare all that the
// client is told with the plain account. The client reads just as many bytes as it chooses.
import net
import tasks
import server/scenarios { send_sigterm, set_disk_fault, wait }
import ./harness { port_number, with_server }
import ./search_report { Report, size_of }
import ../sketch { Kind, Problem }

with scenarios

// Work takes no time here, so names are long, to make a search wait for its client.
const long_prefix: Text = "p".pad_start(61, '_')

type Client {
  socket: net.Conn,
  service: Text,
  options: Text,                   // what narrows or counts each of its searches
  combinations: List<List<Text>>,  // what the plain account gives for the uploaded model
  received: List<u8> = [],
  is_closed: Bool = false,
}

// Runs a scenario with a client that has uploaded a model with at least this much to report.
fn with_client(seed: u64, members: Int, kind: Kind, scenario: fn(edit Client)) {
  Problem { plain, scope, combinations } = Problem(seed, members, kind, long_prefix)
  options = plain.options(scope).join(" ")
  with_server(() => {
    socket = net.connect("127.0.0.1", port_number) catch e { panic("{e}") }
    var client = Client { socket, service: plain.service(), options, combinations }
    client.send("upload random{plain.source()}\nend")
    client.read()
    expect replace(edit client.received, []) == "saved {plain.parts.size}\n"
    scenario(edit client)
  })
}

fn Client.send(self, request: Str) { expect Net.write(@socket, "{request}\n") is :sent }

fn Client.search(self, max_size: Int? = none, seconds: Int = 50) {
  size: Text = if max_size is some(limit) { "size {limit}" } else { "" }
  @send("search random {@service} seconds {seconds} {size} {@options}")
}

// Reads this many bytes, or fewer if the server goes quiet.
fn Client.read(edit self, count: Int = 1 << 30) {
  goal = @received.size + count
  while @received.size < goal {
    result =
      tasks.limit_waits(100ms, () => Net.read(@socket, edit @received, goal - @received.size))
    if result is :closed | :malformed { @is_closed = true }
    if result is not :ok(_) { return }
  }
}

fn Client.read_through_shutdown(edit self) {
  _ = tasks.all(() => {
    wait(100ms)
    @read()
  }, send_sigterm)
}

// Checks each of a search's lines against the plain account, and returns why it ended.
fn Client.checked_ending(self, id: Int, max_size: Int? = none) -> Text? {
  text = @received.utf8_lossy()
  (whole_lines, _) = text.cut_last('\n')
  report = Report(id, whole_lines)
  report.expect_agrees_with(@combinations)
  if max_size is some(limit) {
    expect report.finished_size <= limit and report.found.all(members => size_of(members) <= limit)
  }

  if report.reason() == "size_limit" { expect max_size == report.finished_size }
  report.reason()
}

table Cut    | ending: Str {
  cancel     | "canceled"
  time_limit | "timed_out"
  bad_line   | "closing"
  shutdown   | "closing"
}

// The socket and the server's buffers hold about 4,000 members, so with this many, a search is
// still running after its client has read `Reading` bytes.
const long_search = 8_000
type Reading = Int where 0 <= it <= 250_000

test "wherever a search is cut off, its lines agree with the plain account" (
  seed: u64,
  reading: Reading,
  cut: Cut,
) {
  with_client(seed, long_search, :whole, (edit client) => client.expect_cut_search(reading, cut))
}

test "wherever a narrowed search is cut off, its lines agree with the plain account" (
  seed: u64,
  reading: Reading,
  cut: Cut,
) {
  set_time_limit(120s)
  with_client(seed, long_search, :narrowed, (edit client) => client.expect_cut_search(reading, cut))
}

fn Client.expect_cut_search(edit self, reading: Reading, cut: Cut) {
  @search(seconds: 5)
  @read(reading)
  match cut {
    :cancel => @send("cancel 1")
    :time_limit => wait(6s)
    :bad_line => @send("quit")
    :shutdown => @read_through_shutdown()
  }

  @read()
  expect @checked_ending(1) == cut.ending
}

test "a search that's cut off before its count ends as any other does" {
  cut = each(Cut.all)
  with_client(1, long_search, :whole, (edit client) => {
    client.options = "count {client.combinations.size - 1}"
    client.expect_cut_search(100_000, cut)
  })
}

test "a count is kept over a search's many turns, and its waits for the client" {
  (held_back, ending) = each((0, "complete"), (1, "count_limit"), (300, "count_limit"))
  with_client(1, long_search, :whole, (edit client) => {
    count = client.combinations.size - held_back
    client.options = "count {count}"
    client.search()
    wait(1s)
    client.read()
    expect client.checked_ending(1) == ending
    expect client.received.utf8_lossy().count("found 1 ") == count
  })
}

type Millis = Int where 0 <= it <= 4_500
type Backlog = Int where 0 <= it <= 3

// The listener cancels a session that's still busy about 3.5 s into a shutdown. It may then be
// waiting for the disk or for its client, or have more requests to answer.
test "whatever a shutdown interrupts, a client that reads is told how far its search got" (
  seed: u64,
  uploads: Backlog,
  disk_delay: Millis,
  pause: Millis,
) {
  with_client(seed, long_search, :whole, (edit client) => {
    set_disk_fault(:slow(Duration.from_ms(disk_delay)), optional: true)
    client.search()
    for _ in 0..uploads { client.send("upload other\ncomponent a\nend") }
    wait(100ms)
    _ = tasks.all(() => {
      wait(Duration.from_ms(pause))
      for _ in 0..100 {
        if not client.is_closed { client.read() }
      }
    }, send_sigterm)

    expect client.received.ends_with("\nbye shutdown\n")
    expect client.checked_ending(1) is some("closing" | "complete")
  })
}

type OneOfThree = Int where 1 <= it <= 3

test "when long searches share a connection, canceling one takes nothing from the others" (
  seed: u64,
  reading: Reading,
  canceled: OneOfThree,
) {
  set_time_limit(120s)
  with_client(seed, long_search, :whole, (edit client) => {
    for _ in 1..=3 { client.search() }
    client.read(reading)
    client.send("cancel {canceled}")
    client.search()  // This may get the canceled search's worker.
    client.read()
    for id in 1..=4 {
      expect client.checked_ending(id) == if id == canceled { "canceled" } else { "complete" }
    }
  })
}

type MaxSize = Int where 1 <= it <= 12

test "a search with a size limit gives every combination of up to that size, and no others" (
  seed: u64,
  max_size: MaxSize,
) {
  with_client(seed, 50, :whole, (edit client) => {
    client.search(max_size)
    client.read()
    ending = client.checked_ending(1, max_size)

    // It may reach the limit before it learns that there are no larger ones.
    expect ending == "size_limit" or ending == "complete"
  })
}

// Lost lines can't be seen in the stream, so what matters is that no later line counts them.
test "a client that reads nothing for a minute is dropped, and told of no size that it didn't get" {
  pause = each(59s, 60_100ms, 62s, 5m)
  seconds = each(30, 600)
  with_client(u64(each(1..=3)), long_search, :whole, (edit client) => {
    client.search(seconds: seconds)
    client.read(100_000)  // A reset discards whatever hasn't been read.
    wait(pause)
    client.read()

    expect client.is_closed == (pause > 1m)
    ending: Text = if seconds == 30 { "timed_out" } else { "complete" }
    expect client.checked_ending(1) == if client.is_closed { none } else { ending }
    expect client.received.contains("\nfound 1 ") and not client.received.contains("bye")
  })
}

test "a search that's given no time limit runs for 60 seconds" {
  (time, ending) = each((59_500ms, "complete"), (60_500ms, "timed_out"))
  with_client(1, long_search, :whole, (edit client) => {
    client.send("search random {client.service}")
    wait(30s)
    client.read(100_000)  // so that it isn't dropped
    wait(time - 30s)
    client.read()
    expect client.checked_ending(1) == ending
  })
}
