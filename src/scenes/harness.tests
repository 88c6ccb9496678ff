// What the scenes share. A scene runs the real main on a simulated network, disk and clock.
import server/saved_state
import server/scenarios { write_bytes }
import ../catalog { database }
import ../main

pub const port_number = 8090
const data_folder = "data"

fn with_program(program: fn() -> u8, scenario: fn()) {
  scenarios.run(program, settings: ["--port", "{port_number}", "--data", data_folder], scenario)
}

pub fn with_server(scenario: fn()) { with_program(main.main, scenario) }

// Starts the server on a folder that holds these models, as an earlier version would have left it.
pub fn with_saved_models(models: [(Str, Text)], scenario: fn()) {
  with_program(() => {
    with saved_state.Store = database.open_in(data_folder, saved_state.Options {}) {
      for (name, source) in models { catalog.save(name, "{source}\n") }
    }

    main.main()
  }, scenario)
}

// Sends a request on the named connection, which stays open, and returns the reply.
pub fn send(connection: Str, request: Str) -> Text {
  write_bytes(connection, "{request}\n", 10s).bytes().utf8_lossy().trim_end()
}

pub fn receive(connection: Str) -> Text {
  write_bytes(connection, "", 1s).bytes().utf8_lossy().trim_end()
}

pub fn upload(connection: Str, name: Str, source: Str) -> Text {
  send(connection, "upload {name}\n{source}\nend")
}

pub const search_usage: Text = "error usage search MODEL SERVICE [seconds N] [size N] [count N] "
  + "[broken LIST] [only LIST] [except LIST]"

// ## Models

// Three copies of a database, two of which share a rack. Both racks are on the same two feeds.
pub const readme_shop = """
  component feed-a
  component feed-b
  component rack-1 needs any of feed-a feed-b
  component rack-2 needs any of feed-a feed-b
  component db-1 needs rack-1
  component db-2 needs rack-1
  component db-3 needs rack-2
  service writes needs 2 of db-1 db-2 db-3
  """

const shop_with_reads: Text = "{readme_shop}\nservice reads needs any of db-1 db-2 db-3"

// All that stop the shop's writes, in alphabetical order within each size.
pub const shop_combinations: List<Text> = [
  "rack-1", "db-1 db-2", "db-1 db-3", "db-1 rack-2", "db-2 db-3", "db-2 rack-2", "feed-a feed-b",
]

pub fn with_shop(scenario: fn()) { with_model("shop", shop_with_reads, scenario) }

// Starts a server to which Ann has uploaded a model, which has a piece on each line.
pub fn with_model(name: Str, source: Str, scenario: fn()) {
  with_server(() => {
    expect upload("ann", name, source) == "saved {source.lines().size}"
    scenario()
  })
}

pub const pool_hosts: List<Text> = List.filled_by(300, i => "host-{i + 1}")

// Each of three racks holds a hundred hosts, and the service needs half of them all.
pub fn pool() -> Text {
  var source = "service web needs 150 of {pool_hosts.join(" ")}"
  for rack in 1..=3 { source.add("\ncomponent rack-{rack}") }
  for i, host in pool_hosts { source.add("\ncomponent {host} needs rack-{i / 100 + 1}") }
  source
}
