// Searches that run to their end, narrowed or not.
import random
import tasks
import server/scenarios
import ../sketch { Sketch }
import ./harness {
  pool, pool_hosts, readme_shop, search_usage, send, shop_combinations, upload, with_model,
  with_server, with_shop,
}
import ./search_report { finds, run_search }

with scenarios

test "a search streams each size in turn, and shows which copies share a rack" {
  with_shop(() => {
    report = run_search("ann", "shop writes")
    expect report.id == 1 and report.lines[..3] == [:started, :found("rack-1"), :finished(1)]
    expect report.combinations() == shop_combinations
  })
}

test "a search stops at the size that was asked for" {
  with_shop(() => {
    expect send("ann", "search shop writes size 1")
      == "started 1\nfound 1 rack-1\nfinished 1 1\nended 1 size_limit finished 1"
    expect send("ann", "search shop reads size 1")
      == "started 2\nfinished 2 1\nended 2 size_limit finished 1"
    expect send("ann", "search shop deletes") == "error no_such_piece deletes"
  })
}

test "a size or a time may be given twice, and then the last counts, but each has to be valid" {
  with_model("shop", readme_shop, () => {
    expect finds("ann", "shop writes size 2 seconds 1 size 1 seconds 5", "size_limit finished 1")
      == ["rack-1"]
    expect send("ann", "search shop writes size 0 size 1") == search_usage
    expect send("ann", "search shop writes seconds 3601 seconds 5") == search_usage
  })
}

test "a search that skips past the size that was asked for still stops there" {
  with_server(() => {
    source = "component a\ncomponent b\ncomponent c\ncomponent d\nservice s needs any of a b c d"
    expect upload("ann", "four", source) == "saved 5"
    expect send("ann", "search four s size 2")
      == "started 1\nfinished 1 2\nended 1 size_limit finished 2"
  })
}

test "the stream of a random model has just the plain account's combinations" {
  with_server(() => {
    for id in 1..=100 {
      plain = Sketch(u64(id))
      expect upload("ann", "random", plain.source()) == "saved {plain.parts.size}"
      report = run_search("ann", "random {plain.service()}")
      expect report.id == id
      report.expect_agrees_with(plain.tried_combinations())
    }
  })
}

// ## Narrowed searches

test "a search with broken components finds the further failures, and counts only those" {
  with_shop(() => {
    expect finds("ann", "shop writes broken rack-2") == ["db-1", "db-2", "rack-1", "feed-a feed-b"]
    expect finds("ann", "shop writes broken feed-a,db-3,feed-a")
      == ["db-1", "db-2", "feed-b", "rack-1"]

    report = run_search("ann", "shop writes broken rack-2 size 1", "size_limit finished 1")
    expect report.id == 3 and report.combinations() == ["db-1", "db-2", "rack-1"]
  })
}

test "a component that may not break is in no combination, but still goes down with its needs" {
  with_shop(() => {
    for request in ["writes only rack-*,feed-*", "writes except db-*", "db-1 except db-1"] {
      expect finds("ann", "shop {request}") == ["rack-1", "feed-a feed-b"]
    }

    expect finds("ann", "shop writes except rack-*")
      == ["db-1 db-2", "db-1 db-3", "db-2 db-3", "feed-a feed-b"]
  })
}

test "broken wins over except, which wins over only, and none of them outlasts its search" {
  with_shop(() => {
    expect finds("ann", "shop writes except rack-*,feed-b only *-1,feed-* broken rack-2")
      == ["db-1"]
    expect finds("ann", "shop writes only db-3").is_empty()
    expect finds("ann", "shop writes except *").is_empty()
    expect finds("ann", "shop writes") == shop_combinations
  })
}

test "a search with a slip in any item is refused, and takes no id" {
  with_shop(() => {
    for (options, refusal) in [
      ("broken rack-1", "error already_down"),
      ("only writes", "error not_a_component writes"),
      ("only rack-*,writ*", "error no_such_piece writ*"),
      ("only db-1 except Rack-*", "error no_such_piece Rack-*"),
      ("broken rack", "error no_such_piece rack"),
      ("except * only db-4", "error no_such_piece db-4"),
      ("only", search_usage),
      ("only db-1,", search_usage),
      ("only db-1,,db-2", search_usage),
      ("except ,db-1", search_usage),
      ("broken db-1 broken db-3", search_usage),
      ("only db-1 size 1 only db-1", search_usage),
      ("except db-1 except db-3", search_usage),
    ] {
      expect send("bo", "search shop writes {options}") == refusal
    }

    expect send("bo", "search shop db-1 broken db-1") == "error already_down"
    expect run_search("bo", "shop writes").id == 1
  })
}

test "a search may have any number of names, but only 100 patterns in all its lists together" {
  lists =
    "broken {"*-3,".repeat(40)}db-3 only {"db-*,db-1,".repeat(40)}db-1 except {"*-2,".repeat(19)}"
  with_shop(() => {
    expect finds("ann", "shop writes {lists}{"*".repeat(63)}2") == ["db-1"]
    expect send("ann", "search shop writes {lists}{"*".repeat(64)}2") == search_usage
    expect send("ann", "search shop writes {lists}*-2,*-2") == search_usage
  })
}

test "a piece may have the name of an option" {
  with_server(() => {
    source = "component only\ncomponent size\nservice broken needs any of only size"
    expect upload("ann", "odd", source) == "saved 3"
    expect finds("ann", "odd broken broken size only only") == ["only"]
  })
}

test "a question about three racks is answered, though the full search would never end" {
  with_server(() => {
    expect upload("ann", "pool", pool()) == "saved 304"
    expect finds("ann", "pool web only rack-* seconds 5")
      == ["rack-1 rack-2", "rack-1 rack-3", "rack-2 rack-3"]
    expect finds("ann", "pool web except host-* seconds 5 broken {pool_hosts[..51].join(",")}")
      == ["rack-2", "rack-3"]
  })
}

test "however searches race with an upload, each matches its own items in the version it searches" {
  with_server(() => {
    expect upload("ann", "m", "component a1\ncomponent b1\nservice s needs any of a1 b1")
      == "saved 3"
    replacement = "component b2\ncomponent a2\ncomponent a3\nservice s needs 2 of b2 a2 a3"
    (saved, after_b, without_b) = simulate(
      only: [],
      () => tasks.all(
        () => upload("ann", "m", replacement),
        () => finds("bo", "m s broken b* only a*"),
        () => finds("cy", "m s except b*"),
      ),
    )
    expect saved == "saved 4"
    expect after_b == ["a1"] or after_b == ["a2", "a3"]
    expect without_b.is_empty() or without_b == ["a2 a3"]
  })
}

test "a search of a random model, with options in any order, finds the plain account's combinations" (
  seed: u64,
) {
  plain = Sketch(seed)
  with_server(() => {
    expect upload("ann", "random", plain.source()) == "saved {plain.parts.size}"
    for offset in 1..=5 {
      scope = plain.scope(seed +% u64(offset))
      var options = plain.options(scope), rng = random.new(seed)
      rng.shuffle(edit options)

      request = "random {plain.service()} {options.join(" ")}"
      if plain.is_stopped_by(scope.broken) {
        expect send("ann", "search {request}") == "error already_down"
      } else {
        run_search("ann", request).expect_agrees_with(plain.tried_combinations(scope))
      }
    }
  })
}
