// Handles one connection. Only this task writes to it, so replies come in the order of their
// requests, with the lines of searches between them.
import net
import shared_state
import tasks
import server/listener
import ./commands
import ./refusal { Refusal }
import ./request { Request }
import ./session { Session }
import ./worker

const max_request_size = 1 << 20

pub const options: listener.Options = listener.Options {
  idle_timeout: request.max_search_time + 10m,  // A client may just listen for a whole search.
  request_read_timeout: 1m,
  shutdown_timeout: 4s,
  files_per_connection: 0,

  // This is one search of the largest model. Allowing for eight would let a small machine take only
  // a client or two.
  memory_per_connection: 12 << 20,

  // On the densest model, testing the repair of each of 5,000 components takes about six seconds.
  limits: tasks.Limits { cpu: :per_slice(1m) },
}

pub fn handle_connection(edit connection: listener.Connection) {
  // Nothing is sent after a write that failed, so no line counts one that was lost.
  claim before listener.Connection.send_while_reading(_, _, _) {
    listener.Connection.send_while_reading never failed
  }

  // The listener's other way to send would get around that claim.
  claim never uses listener.Connection.send except [send]

  with Session = session.new() {
    tasks.cancel_when(() => serve_requests(edit connection), worker.run_searches) catch reason {
      if reason is not :aborted { end_searches(edit connection) }
      fail reason
    }

    end_searches(edit connection)
    send(edit connection, "bye unknown_command\n")
  }
}

// Tells the client how far each search got, before its connection closes.
fn end_searches(edit connection: listener.Connection) {
  claim if listener.Connection.send_while_reading failed _ { fails :aborted }

  shared_state.change(Session, (state, tx) => state.end_all(edit tx))
  send_search_lines(edit connection)
}

// Returns if the client sends a line that isn't a command.
fn serve_requests(edit connection: listener.Connection) {
  claim if listener.Connection.send_while_reading failed _ { fails :aborted }

  loop {
    line = read_line(edit connection)
    if line.is_blank() { continue }

    reply = respond(edit connection, request.parse(line)) catch e {
      match e {
        Refusal(refusal) => refusal.reply()
        // The client may be speaking another protocol, so its later lines mustn't run as commands.
        request.UnknownCommand(_) => return
        listener.EndReason(reason) => fail reason
      }
    }

    send(edit connection, reply)
  }
}

fn respond(edit connection: listener.Connection, request: Request) -> Text {
  match request {
    :upload(model) => commands.upload(model, read_source(edit connection))
    :models => commands.models()
    :show(model) => commands.show(model)
    :delete(model) => commands.delete(model)
    :check(target, broken) => commands.check(target, broken)
    :search(target, limits, narrowing) => commands.search(target, limits, narrowing)
    :cancel(id) => commands.cancel(id)
  }
}

// Reads the lines of an upload, up to the one that says `end`.
fn read_source(edit connection: listener.Connection) -> Text {
  var source = ""
  loop {
    line = read_line(edit connection)
    if line.trim() == "end" { return source }
    source.add("{line}\n")
    if source.size > max_request_size { fail listener.EndReason.too_long }
  }
}

// Waits for the client's next line, and meanwhile sends it what its searches find.
fn read_line(edit connection: listener.Connection) -> Text {
  loop {
    send_search_lines(edit connection)
    line = connection.read_line_or(
      max_request_size,
      session.changed(),
      () => shared_state.read(Session, state => state.has_output()),
    )
    if line is some(bytes) { return bytes.utf8_lossy() }

    // That call doesn't read while there's output, so a busy search could keep a cancel unread.
    // Nor would this one, with a timeout of zero.
    _ = connection.wait_for_more_input_or(session.changed(), 1ms, () => false)
  }
}

fn send_search_lines(edit connection: listener.Connection) {
  claim if listener.Connection.send_while_reading failed _ { fails :aborted }

  // What's taken from the session is written, whole and once.
  claim take_lines.calls.size == 1 and listener.Connection.send_while_reading.calls.size <= 1
  claim if succeeds {
    after take_lines() returned lines {
      lines.is_empty()
        or any listener.Connection.send_while_reading(_, sent, _) returned _ { sent == lines }
    }
  }

  lines = take_lines()
  if not lines.is_empty() { send(edit connection, lines) }
  connection.mark_idle()  // All that was sent is whole, so a shutdown needn't wait.
}

fn take_lines() -> Text {
  shared_state.change(Session, (state, tx) => state.take_output(edit tx))
}

// A client may write a whole upload before it reads again, so this reads while it waits to write.
// A shutdown cancels a session that's still busy, and that mustn't cost a client its last lines.
fn send(edit connection: listener.Connection, text: Str) {
  as_cleanup(() => connection.send_while_reading(text, 2 * max_request_size)) catch _ {
    // Some combinations may have been lost, so no later line may say that their size is finished.
    fail listener.EndReason.aborted
  }
}

pub fn send_goodbye(socket: net.Conn, reason: listener.EndReason) {
  word = match reason {
    :full => "full"
    :idle => "idle"
    :draining => "shutdown"
    :too_long => "too_long"
    :stopped(_) | :closed | :aborted => return
  }

  _ = Net.write(socket, "bye {word}\n")
}
