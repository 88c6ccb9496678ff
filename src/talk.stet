// Handles one connection: it reads each request and sends the reply.
import net
import server/listener
import ./commands
import ./protocol { Refusal }

const max_request_size = 1 << 20

pub const options: listener.Options = listener.Options {
  request_read_timeout: 1m,
  shutdown_timeout: 4s,
  files_per_connection: 0,
}

pub fn handle_connection(edit connection: listener.Connection) {
  loop {
    connection.mark_idle()  // A shutdown doesn't wait for a connection that is between requests.
    line = read_line(edit connection)
    if line.is_blank() { continue }

    reply = respond(edit connection, protocol.parse(line)) catch e {
      match e {
        Refusal(refusal) => refusal.reply()
        // The client may be speaking another protocol, so its later lines mustn't run as commands.
        protocol.UnknownCommand(_) => return connection.send("bye unknown_command\n")
        listener.EndReason(reason) => fail reason
      }
    }

    connection.send(reply)
  }
}

fn respond(edit connection: listener.Connection, request: protocol.Request) -> Text {
  match request {
    :upload(model) => commands.upload(model, read_source(edit connection))
    :models => commands.models()
    :show(model) => commands.show(model)
    :delete(model) => commands.delete(model)
    :check(target, broken) => commands.check(target, broken)
  }
}

// Reads the lines of an upload, up to the one that says `end`.
fn read_source(edit connection: listener.Connection) -> Text {
  var source = ""
  loop {
    line = read_line(edit connection)
    if line.trim() == "end" { return source }
    source.add("{line}\n")
    if source.size > max_request_size { fail listener.EndReason.too_long }
  }
}

fn read_line(edit connection: listener.Connection) -> Text {
  connection.read_line(max_request_size).utf8_lossy()
}

pub fn send_goodbye(socket: net.Conn, reason: listener.EndReason) {
  word = match reason {
    :full => "full"
    :idle => "idle"
    :draining => "shutdown"
    :too_long => "too_long"
    :stopped(_) | :closed | :aborted => return
  }

  _ = Net.write(socket, "bye {word}\n")
}
