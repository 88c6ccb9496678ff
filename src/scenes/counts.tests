// Searches with a `count`.
import tasks
import server/scenarios
import ../sketch { Sketch }
import ./harness { pool, search_usage, send, shop_combinations, upload, with_server, with_shop }
import ./search_report { finds, Line, Report, run_search }

with scenarios

test "a search ends when it comes to one more combination than its count" {
  with_shop(() => {
    expect send("bo", "search shop writes count 1")
      == "started 1\nfound 1 rack-1\nfinished 1 1\nended 1 count_limit finished 1"
    expect send("bo", "cancel 1") == "error no_such_search"
  })
}

test "a search with no more combinations than its count is complete" {
  with_shop(() => {
    for options in ["count 7", "count 1000000000", "count 1 count 7"] {
      expect finds("ann", "shop writes {options}") == shop_combinations
    }

    expect finds("ann", "shop writes except * count 1").is_empty()
  })
}

test "a size isn't finished if its last combination is held back" {
  with_shop(() => {
    expect finds("ann", "shop writes count 6", "count_limit finished 1").size == 6
    expect finds("ann", "shop writes count 2 broken rack-2", "count_limit finished 0").size == 2
  })
}

test "a count goes with the other options, and only what they allow is counted" {
  with_shop(() => {
    expect finds("ann", "shop writes count 3 broken rack-2", "count_limit finished 1")
      == ["db-1", "db-2", "rack-1"]
    expect finds("ann", "shop writes count 4 broken rack-2")
      == ["db-1", "db-2", "rack-1", "feed-a feed-b"]
    expect finds("ann", "shop writes count 1 size 1", "size_limit finished 1") == ["rack-1"]
    expect finds("ann", "shop writes size 2 count 1", "count_limit finished 1") == ["rack-1"]
    expect finds("ann", "shop writes count 7 seconds 5 count 1", "count_limit finished 1")
      == ["rack-1"]
  })
}

test "a search with a bad count is refused, and takes no id" {
  with_shop(() => {
    for count in ["", "0", "-1", "two", "1.5", "1000000001", "0 count 1"] {
      expect send("bo", "search shop writes count {count}") == search_usage
    }

    expect send("bo", "search shop writes count 1 broken rack-1") == "error already_down"
    report = run_search("bo", "shop writes")
    expect report.id == 1 and report.combinations() == shop_combinations
  })
}

test "a piece may be named count" {
  with_server(() => {
    expect upload("ann", "tally", "component count") == "saved 1"
    expect finds("ann", "tally count only count count 1") == ["count"]
  })
}

test "a search that ends at its count tells of the sizes that it skipped, and gives up its place" {
  with_server(() => {
    expect upload("ann", "pool", pool()) == "saved 304"
    for _ in 1..=9 {
      expect finds("ann", "pool web count 3 seconds 10", "count_limit finished 51")
        == ["rack-1 rack-2", "rack-1 rack-3", "rack-2 rack-3"]
    }
  })
}

// What a search should send with a count, given what it sends without one.
fn cut_at_count(count: Int, uncounted: Report) -> List<Line> {
  var found = 0, finished_size = 0
  for at, line in uncounted.lines {
    if line is :finished(size) { finished_size = size }
    if line is :found(_) { found += 1 }
    if found > count {
      return uncounted.lines[..at] + [:ended("count_limit finished {finished_size}")]
    }
  }

  uncounted.lines
}

test "with any count, a search sends what it would without one, up to the combination too many" (
  seed: u64,
  is_narrowed: Bool,
  has_size: Bool,
) {
  plain = Sketch(seed)
  var options: List<Text> = if is_narrowed { plain.options(plain.scope(seed +% 1)) } else { [] }
  if has_size { options.push("size {1 + seed % 3}") }

  with_server(() => {
    expect upload("ann", "random", plain.source()) == "saved {plain.parts.size}"
    request = "search random {plain.service()} {options.join(" ")}"
    uncounted = Report(1, send("ann", request))
    for count in 1..=uncounted.found.size + 1 {
      expect Report(count, send("bo", "{request} count {count}")).lines
        == cut_at_count(count, uncounted)
    }
  })
}

test "searches that run at once each have their own count" {
  counts = [3, 7, 1, 6]
  with_shop(() => {
    uncounted = run_search("ann", "shop writes")
    requests =
      counts.map(count => "search shop writes count {count}\n").join("") + "search shop writes"
    streams = simulate(only: [], () => tasks.map(["bo", "cy"], name => send(name, requests)))
    for stream in streams {
      for at, count in counts {
        expect Report(at + 1, stream).lines == cut_at_count(count, uncounted)
      }

      expect Report(counts.size + 1, stream).lines == uncounted.lines
    }
  })
}
