import ./commands
import ./model_text
import ./request { Narrowing }
import ./sketch { Problem, Scope, Sketch }

// Starts a search as the server does. A plain one is just one with no lists.
fn start(source: Str, service: Str = "s", narrowing: Narrowing = Narrowing {}) -> Search {
  question = commands.pose_question(Frozen.of(model_text.parse(source)), service, narrowing)
  Search(question.remaining, question.service)
}

fn Search.names(self, members: [PieceId]) -> List<Text> { @branch.best.model.names(members) }

fn Search.unmeasured_step(edit self) -> List<PieceId>? {
  var effort = Effort()
  @step(edit effort)
}

// Returns all the combinations that stop the piece named "s", in alphabetical order.
fn combinations(source: Str) -> List<Text> {
  var search = start(source), found = List<Text>()
  while not search.is_complete {
    if search.unmeasured_step() is some(members) { found.push(search.names(members).join(" ")) }
  }

  found.sorted()
}

test "three copies in one rack are stopped by that rack alone" {
  source = """
    component rack
    component a needs rack
    component b needs rack
    component c needs rack
    service s needs any of a b c
    component unrelated
    """
  expect combinations(source) == ["a b c", "rack"]
}

test "a component that only matters when the service is already down is in no combination" {
  source = """
    component a
    component b
    service either needs any of a b
    service s needs all of a either
    """
  expect combinations(source) == ["a"]
}

expect combinations("component s") == ["s"]

fn start_from_sketch(plain: Sketch, scope: Scope) -> Search {
  narrowing = Narrowing {
    broken: plain.names(scope.broken),
    only: plain.names(scope.only),
    except: plain.names(scope.except),
  }

  start(plain.source(), plain.service(), narrowing)
}

// Few of these searches are long enough for a sweep, so one can be forced every so many steps.
fn expect_answers(
  plain: Sketch,
  expected: [List<Text>],
  scope: Scope = Scope {},
  sweep_every: Int? = none,
) {
  var search = start_from_sketch(plain, scope), found = List<List<Text>>(), steps = 0
  while not search.is_complete {
    if sweep_every is some(period) and steps % period == 0 and search.sweep is none {
      search.start_sweep()
    }

    steps += 1
    size_before = search.finished_size
    if search.unmeasured_step() is some(members) { found.push(search.names(members)) }

    // This is what the search would claim if it were interrupted from here on.
    if search.finished_size != size_before {
      expect found.sorted()
        == expected.filter(members => members.size <= search.finished_size).sorted()
    }
  }

  expect found.is_sorted_by(members => members.size)
  expect found.sorted() == expected.sorted()
}

test "a search finds just what trying every outage finds, smallest first" (seed: u64) {
  for offset in 0..20 {
    plain = Sketch(seed *% 20 +% u64(offset))
    expect_answers(plain, plain.tried_combinations())
  }
}

test "a search of a model with dozens of components finds just the plain account's combinations" (
  seed: u64,
) {
  problem = Problem(seed, 50, :whole)
  expect_answers(problem.plain, problem.combinations)
}

test "a narrowed search finds just what trying every further outage finds, smallest first" (
  seed: u64,
) {
  plain = Sketch(seed)
  for offset in 1..=20 {
    scope = plain.scope(seed +% u64(offset))
    if plain.is_stopped_by(scope.broken) { continue }
    expect_answers(plain, plain.tried_combinations(scope), scope)
  }
}

test "a narrowed search of dozens of components finds just the plain account's combinations" (
  seed: u64,
) {
  plain = Problem(seed, 50, :whole).plain
  for offset in 1..=5 {
    scope = plain.scope(seed +% u64(offset))
    if plain.is_stopped_by(scope.broken) { continue }
    expected = plain.built_combinations(scope) else continue
    expect_answers(plain, expected, scope)
  }
}

// ## Effort

const only_racks: Narrowing = Narrowing { only: ["rack*"] }

// Returns the number of combinations of each size that stop "s", or none if that takes too long.
fn counts_within(
  max_steps: Size,
  source: Str,
  narrowing: Narrowing = Narrowing {},
) -> Map<Int, Int>? {
  var search = start(source, narrowing: narrowing), counts = Map<Int, Int>()
  for _ in 0..max_steps {
    if search.unmeasured_step() is some(members) { counts.increment(members.size) }
    if search.is_complete { return counts }
  }

  none
}

fn numbered(prefix: Str, count: Size) -> Text {
  List.filled_by(count, i => "{prefix}{i}").join(" ")
}

test "services that share hosts are searched one at a time" {
  var source = "service s needs all of {numbered("app", 40)}\n"
  for i in 0..40 {
    source.add("component host{i}\n")
    source.add("service app{i} needs any of host{i} host{(i + 1) % 40} host{(i + 7) % 40}\n")
  }

  expect counts_within(3_000, source) == Map.of_pairs([(3, 40)])
}

test "the sizes that a large pool can survive are finished without trying their combinations" {
  var source = "service s needs 50 of {numbered("host", 100)}\ncomponent feed-a\ncomponent feed-b\n"
  for i in 0..100 { source.add("component host{i} needs any of feed-a feed-b\n") }

  var search = start(source), found = List<List<Text>>()
  for _ in 0..20 {
    if search.unmeasured_step() is some(members) { found.push(search.names(members)) }
  }

  expect found == [["feed-a", "feed-b"]]
  expect search.finished_size == 50
}

test "a single very large combination takes steps in proportion to its size" {
  var source = "service s needs any of {numbered("copy", 100)}\n"
  for i in 0..100 { source.add("component copy{i}\n") }
  expect counts_within(300, source) == Map.of_pairs([(100, 1)])
}

test "a piece that many paths lead to is searched once" {
  var source = "component a0\ncomponent b0\nservice s needs all of a30 b30\n"
  for tier in 1..=30 {
    for side in ["a", "b"] {
      source.add("service {side}{tier} needs all of a{tier - 1} b{tier - 1}\n")
    }
  }

  expect counts_within(1_000, source) == Map.of_pairs([(1, 2)])
}

test "a question about three racks takes a few steps, however many hosts they hold" {
  var source = "service s needs all of {numbered("host", 300)}\n"
  for i in 0..3 { source.add("component rack{i}\n") }
  for i in 0..300 {
    source.add("component host{i} needs any of rack{i % 3} rack{(i + 1) % 3}\n")
  }

  expect counts_within(30, source, only_racks) == Map.of_pairs([(2, 3)])
}

test "a question about racks takes a few steps if only two matter, however many paths lead to them" {
  var source = "component tier0 needs rack1\nservice s needs tier40\n"
  for i in 0..50 { source.add("component rack{i}\n") }
  for tier in 1..=40 {
    source.add("component tier{tier} needs all of a{tier} b{tier}\n")
    for side in ["a", "b"] {
      source.add("component {side}{tier} needs any of tier{tier - 1} rack0\n")
    }
  }

  expect counts_within(30, source, only_racks) == Map.of_pairs([(2, 1)])
}

test "a question about many racks doesn't try every outage of each site's few" {
  var source = "service s needs all of {numbered("site", 20)}\n"
  for site in 0..20 {
    source.add("service site{site} needs all of {numbered("pair{site}-", 5)}\n")
    for pair in 0..5 {
      racks = "rack{site}-{pair}-"
      source.add("service pair{site}-{pair} needs any of {numbered(racks, 2)}\n")
      source.add("component {racks}0\ncomponent {racks}1\n")
    }
  }

  expect counts_within(2_000, source, only_racks) == Map.of_pairs([(2, 100)])
}

// Each of 40 services needs two of its three copies, and a copy needs its rack and the three
// services before. So a great many paths lead to each rack.
fn tiers(racks: Size, kind: Str) -> Text {
  var source = "service s needs s39\n"
  for rack in 0..racks { source.add("component rack-{rack}\n") }
  for tier in 0..40 {
    before = List.filled_by(min(tier, 3), back => "s{tier - back - 1}").join(" ")
    source.add("service s{tier} needs 2 of {numbered("s{tier}-", 3)}\n")
    for at in 0..3 {
      source.add("{kind} s{tier}-{at} needs all of rack-{(3 * tier + at) % racks} {before}\n")
    }
  }

  source
}

test "a search of three racks takes a few steps, even if it isn't narrowed" {
  expect counts_within(30, tiers(3, "service")) == Map.of_pairs([(2, 3)])
}

test "a question about 15 racks takes fewer steps than they have outages" {
  expect counts_within(1 << 15, tiers(15, "component"), only_racks) == Map.of_pairs([(2, 15)])
}

// Takes a search through each size that has few outages to try, and expects it to need only a few
// steps for each outage, beyond the first few thousand.
fn expect_quick_sizes(take search: Search, components: Int) {
  var outages = 1, of_size = 1
  for size in 1..=max(components, 1) {
    of_size = of_size * (components - size + 1) / size
    outages += of_size
    if outages > 5_000 { return }

    for _ in 0..2_000 + 3 * outages {
      if search.is_complete or search.finished_size >= size { break }
      _ = search.unmeasured_step()
    }

    expect search.is_complete or search.finished_size >= size
  }

  expect search.is_complete
}

test "a search in which nothing may break is quick too" {
  plain = Sketch.tiered(0)
  expect_quick_sizes(start_from_sketch(plain, Scope { except: plain.components() }), 0)
}

test "however it's worded, a search takes a few steps for each outage that it could try" (
  seed: u64,
) {
  set_time_limit(120s)
  for offset in 0..3 {
    plain = Sketch.tiered(seed *% 3 +% u64(offset))
    racks = plain.components().filter(part => plain.parts[part].needs.is_empty())
    for scope in [Scope {}, Scope { only: racks }, plain.scope(seed +% 1)] {
      if plain.is_stopped_by(scope.broken) { continue }
      components = plain.components().count(part => scope.may_break(part))
      expect_quick_sizes(start_from_sketch(plain, scope), components)
    }
  }
}

// ## Sweeps

test count_outages {
  3, 2         => 7
  3, 9         => 8
  15, 15       => 32_768
  199, 2       => 19_901
  10_000, 5000 => none
}

test "wherever a pass starts over as a sweep, no combination is missed or repeated" (seed: u64) {
  for offset in 0..5 {
    plain = Sketch(seed *% 5 +% u64(offset))
    for scope in [Scope {}, plain.scope(seed +% 1)] {
      if plain.is_stopped_by(scope.broken) { continue }
      expected = plain.tried_combinations(scope)
      for period in 1..=20 { expect_answers(plain, expected, scope, sweep_every: period) }
    }
  }
}

test "components that the service doesn't need don't put off a sweep" {
  var source = tiers(15, "service")
  for i in 0..100 { source.add("component unrelated{i}\n") }
  expect counts_within(1 << 15, source) == Map.of_pairs([(2, 15)])
}
