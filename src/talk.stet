// Handles one connection: it reads each request and sends the reply.
import net
import server/listener
import ./catalog

const max_line_size = 1 << 20

pub const options: listener.Options = listener.Options {
  request_read_timeout: 1m,
  shutdown_timeout: 4s,
  files_per_connection: 0,
}

pub fn handle_connection(edit connection: listener.Connection) {
  loop {
    connection.mark_idle()  // A shutdown doesn't wait for a connection that is between requests.
    line = connection.read_line(max_line_size)

    // The client may be speaking another protocol, so its later lines mustn't run as commands.
    if line != "models" { return connection.send("bye unknown_command\n") }
    names = catalog.names()
    connection.send("ok {names.size}\n{names.map(name => "{name}\n").join("")}")
  }
}

pub fn send_goodbye(socket: net.Conn, reason: listener.EndReason) {
  word = match reason {
    :full => "full"
    :idle => "idle"
    :draining => "shutdown"
    :too_long => "line_too_long"
    :stopped(_) | :closed | :aborted => return
  }

  _ = Net.write(socket, "bye {word}\n")
}
