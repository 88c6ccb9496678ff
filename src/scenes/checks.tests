// Questions about one outage.
import random
import server/scenarios
import ../sketch { Sketch }
import ./harness { readme_shop, send, upload, with_model, with_server, with_shop }

with scenarios

test "a check says whether a service is down, and which single repairs would bring it back" {
  with_shop(() => {
    expect send("ann", "check shop writes") == "up"
    expect send("ann", "check shop reads rack-1 feed-a") == "up"
    expect send("ann", "check shop writes rack-1 feed-a") == "down rack-1"
    expect send("ann", "check shop reads rack-1 db-3") == "down db-3 rack-1"
    expect send("ann", "check shop writes db-1 db-2 db-3") == "down"
    expect send("ann", "check shop writes db-1 db-1") == "up"
    expect send("ann", "check shop rack-1 rack-1") == "down rack-1"
  })
}

test "a check refuses a name that it can't use, and doesn't answer without it" {
  with_shop(() => {
    expect send("ann", "check mail writes") == "error no_such_model"
    expect send("ann", "check shop write") == "error no_such_piece write"
    expect send("ann", "check shop writes rack1") == "error no_such_piece rack1"
    expect send("ann", "check shop writes reads") == "error not_a_component reads"
    expect send("ann", "check shop") == "error usage check MODEL SERVICE [COMPONENT...]"
  })
}

test "a comma doesn't separate the items of a check" {
  with_model("shop", readme_shop, () => {
    expect send("ann", "check shop writes db-1,db-2") == "error no_such_piece db-1,db-2"
    expect send("ann", "check shop writes db-1 db-2") == "down db-1 db-2"
  })
}

test "a check takes patterns among its components, and its reply names components" {
  with_shop(() => {
    expect send("ann", "check shop writes feed-* feed-a") == "down feed-a feed-b"
    expect send("ann", "check shop writes db-1* *k-2") == "down db-1 rack-2"
    expect send("ann", "check shop writes db-*") == "down"
    expect send("ann", "check shop writes *-3") == "up"
  })
}

test "a pattern has to match a component, and a model or a service is never a pattern" {
  with_shop(() => {
    expect send("ann", "check shop writes * writ*") == "error no_such_piece writ*"
    expect send("ann", "check shop writes Rack-*") == "error no_such_piece Rack-*"
    expect send("ann", "check shop db-* db-1") == "error no_such_piece db-*"
    expect send("ann", "check sho* writes") == "error no_such_model"
  })
}

test "a check may have any number of names, but only 100 patterns, of up to 64 characters each" {
  usage = "error usage check MODEL SERVICE [COMPONENT...]"
  with_shop(() => {
    expect send("ann", "check shop writes {"*-3 ".repeat(100)}{"db-3 ".repeat(500)}") == "up"
    expect send("ann", "check shop writes {"*-3 ".repeat(101)}") == usage
    expect send("ann", "check shop writes {"*".repeat(63)}3") == "up"
    expect send("ann", "check shop writes {"*".repeat(64)}3") == usage
    for item in ["{"\u{e9}".repeat(63)}*", "x".repeat(65)] {
      expect send("ann", "check shop writes {item}") == "error no_such_piece {item}"
    }
  })
}

test "a check of any piece, with names in any order or repeated, gets the plain account's reply" (
  seed: u64,
) {
  plain = Sketch(seed)
  components = plain.outages().last() else panic("there's always an outage")
  with_server(() => {
    var rng = random.new(seed)
    expect upload("ann", "random", plain.source()) == "saved {plain.parts.size}"
    for service in 0..plain.parts.size {
      var broken = List<Int>()
      for _ in 0..rng.below(8) { broken.push(components[rng.below(components.size)]) }
      if rng.below(4) == 0 { broken.push(rng.below(plain.parts.size + 2)) }
      rng.shuffle(edit broken)

      items = broken.map(part => plain.name(part))
      request = "check random {plain.name(service)} {items.join(" ")}"
      expect send("ann", request) == plain.reply(service, broken)
    }
  })
}
