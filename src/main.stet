// smallest-ways-to-fail --port N --data DIR
//
// A server that streams the smallest combinations of broken components that stop a service.
// README.md describes its protocol.
import cli
import net
import system
import tasks
import server/listener
import server/saved_state
import ./catalog { database }
import ./session
import ./talk
import ./worker

data Options is cli.Cli {
  port: net.Port,  // where to listen, on this machine
  data: cli.File,  // the folder that holds the uploaded models
}

// A search's lines only enter and leave its session by the functions that are proved to lose none.
claim never uses session.State.record except [worker.stream]
claim never uses session.State.take_output except [talk.send_search_lines]

fn main() {
  system.private_file_modes()  // so that this machine's other users can't read what it saves
  options = cli.read<Options>("smallest-ways-to-fail")
  with saved_state.Store = database.open_in(options.data.path(), saved_state.Options {}) {
    database.upkeep().run(() => listen(options.port))
  }
}

fn listen(port: net.Port) {
  has_listened = listener.serve(
    "127.0.0.1",
    port,
    talk.options,
    number => Console.line("listening on port {number}"),
    connection => talk.handle_connection(edit connection),
    talk.send_goodbye,
  )
  if not has_listened { tasks.quit(1) }
}
