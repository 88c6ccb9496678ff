// Random models, and a slow and obvious account of them that shares no code with the server.
import random

pub type Amount = all | any | at_least(Int)
pub data Part { can_break: Bool, amount: Amount, needs: List<Int> }

// A part needs only earlier ones, and the last is the service. Its name is a prefix and its number.
pub data Sketch { parts: List<Part>, prefix: Text = "p" }

// Returns a model that's small enough to try all of its outages.
pub fn Sketch.new(seed: u64) -> Sketch { draw(seed, least: 1, spread: 7, max_components: 9) }

// Returns a model of up to 64 parts, with 10 to 40 components. Its service has two copies, which
// multiplies the combinations.
fn Sketch.large(seed: u64) -> Sketch {
  var plain = draw(seed, least: 9, spread: 23, max_components: 40)
  count = plain.parts.size
  plain.parts.push(Part { can_break: false, amount: :any, needs: [count - 2, count - 1] })
  plain
}

// Returns a model with many paths to each of 2 to 17 racks. Each tier has a few copies, which need
// a rack and the tiers before. In some models the copies can break too.
pub fn Sketch.tiered(seed: u64) -> Sketch {
  var rng = random.new(seed), tiers = List<Int>()
  racks = 2 + rng.below(16)
  width = 3 + rng.below(2)
  reach = 1 + rng.below(4)
  can_break = rng.below(3) == 0
  var parts = List.filled(racks, Part { can_break: true, amount: :all, needs: [] })
  for tier in 0..10 + rng.below(30) {
    copies = List.filled_by(width, at => Int(parts.size + at))
    for at in 0..width {
      rack = if rng.below(20) == 0 { rng.below(racks) } else { (width * tier + at) % racks }
      parts.push(Part { can_break, amount: :all, needs: tiers.last_items(reach) + [Int(rack)] })
    }

    tiers.push(parts.size)
    parts.push(Part { can_break: false, amount: :at_least(2), needs: copies })
  }

  Sketch { parts }
}

fn draw(seed: u64, least: Int, spread: Int, max_components: Int) -> Sketch {
  var rng = random.new(seed), parts = List<Part>()
  for _ in 0..=least + rng.below(spread) {
    parts.push(Part { can_break: true, amount: :all, needs: [] })
  }

  for _ in 0..least + rng.below(spread) {
    var needs = List.filled_by(parts.size, i => Int(i))
    rng.shuffle(edit needs)

    // Favoring the parts that nothing needs yet makes the service depend on most of the model.
    if rng.below(3) > 0 {
      needs.sort_by(need => parts.any(part => part.needs.has(need)))
    }

    needs.truncate(1 + rng.below(5))
    amount: Amount = match rng.below(3) {
      0 => :all
      1 => :any
      else => :at_least(1 + rng.below(needs.size))
    }

    can_break = rng.below(3) == 0 and parts.count(part => part.can_break) < max_components
    parts.push(Part { can_break, amount, needs })
  }

  Sketch { parts }
}

pub fn Sketch.name(self, part: Int) -> Text { "{@prefix}{part}" }

pub fn Sketch.names(self, parts: [Int]) -> List<Text> { parts.map(part => @name(part)).sorted() }

pub fn Sketch.service(self) -> Text { @name(@parts.size - 1) }

pub fn Sketch.source(self) -> Text {
  var source = ""
  for i, part in reverse @parts {
    source.add("\n{if part.can_break { "component" } else { "service" }} {@name(i)}")
    if part.needs.is_empty() { continue }
    amount: Text = match part.amount {
      :all => "all"
      :any => "any"
      :at_least(count) => "{count}"
    }

    source.add(" needs {amount} of {@names(part.needs).join(" ")}")
  }

  source
}

// Returns every set of parts that could be broken together.
pub fn Sketch.outages(self) -> List<List<Int>> {
  var outages: List<List<Int>> = [[]]
  for i, part in @parts {
    if part.can_break { outages += outages.map(broken => broken + [Int(i)]) }
  }

  outages
}

pub fn Sketch.is_stopped_by(self, broken: [Int]) -> Bool {
  var works = List<Bool>()
  for i, part in @parts {
    has_enough = match part.amount {
      :all => part.needs.all(need => works[need])
      :any => part.needs.any(need => works[need])
      :at_least(count) => part.needs.count(need => works[need]) >= count
    }

    works.push(has_enough and not broken.has(i))
  }

  not works[works.size - 1]
}

pub fn Sketch.single_repairs(self, broken: [Int]) -> List<Int> {
  broken.filter(member => not @is_stopped_by(broken.filter(other => other != member)))
}

// What a `check` should say. A number that's past the last part stands for an unknown name.
pub fn Sketch.reply(self, service: Int, broken: [Int]) -> Text {
  for i in broken {
    part = @parts.get(i) else return "error no_such_piece {@name(i)}"
    if not part.can_break { return "error not_a_component {@name(i)}" }
  }

  relevant = Sketch { parts: @parts[..service + 1] }
  if not relevant.is_stopped_by(broken) { return "up" }
  "down {@names(relevant.single_repairs(Set.of(broken).keys())).join(" ")}".trim_end()
}

// ## Narrowed questions

// A list that's empty isn't given, so `Scope {}` asks about the whole model.
pub data Scope { broken: List<Int> = [], only: List<Int> = [], except: List<Int> = [] }

pub fn Sketch.components(self) -> List<Int> {
  List.filled_by(@parts.size, i => Int(i)).filter(i => @parts[i].can_break)
}

// Draws three lists of components, which may overlap, or be empty.
pub fn Sketch.scope(self, seed: u64) -> Scope {
  var rng = random.new(seed)
  components = @components()
  Scope {
    broken: components.filter(_ => rng.below(6) == 0),
    only: if rng.below(2) == 0 { components.filter(_ => rng.below(4) > 0) } else { [] },
    except: components.filter(_ => rng.below(6) == 0),
  }
}

pub fn Scope.may_break(self, part: Int) -> Bool {
  not @broken.has(part) and not @except.has(part) and (@only.is_empty() or @only.has(part))
}

pub fn Sketch.options(self, scope: Scope) -> List<Text> {
  var options = List<Text>()
  for (option, parts) in [
    ("broken", scope.broken),
    ("only", scope.only),
    ("except", scope.except),
  ] {
    if not parts.is_empty() { options.push("{option} {@names(parts).join(",")}") }
  }

  options
}

// ## Two ways to list combinations
// Each gives the minimal combinations of further failures, as their members' names. If the service
// is already down, that's just the empty one.

// Tries every outage, so the model has to be small.
pub fn Sketch.tried_combinations(self, scope: Scope = Scope {}) -> List<List<Text>> {
  @outages()
    .filter(further => {
      further.all(part => scope.may_break(part))
        and @is_stopped_by(scope.broken + further)
        and further.all(part => @single_repairs(scope.broken + further).has(part))
    })
    .map(further => @names(further))
}

const max_ways = 4_000

// Builds each part's combinations from those of its needs, with a bit for each member. Returns none
// if some part has too many to list quickly.
pub fn Sketch.built_combinations(self, scope: Scope = Scope {}) -> List<List<Text>>? {
  var ways = List<List<u64>>()
  for i, part in @parts {
    enough = match part.amount {
      :all => 1
      :any => part.needs.size
      :at_least(count) => part.needs.size - count + 1
    }

    ways.push(try ways_to_lose(enough, part.needs.map(need => ways[need])))
    if scope.broken.has(i) { ways[i] = [0] }
    if part.can_break and scope.may_break(i) and ways[i] != [0] { ways[i].push(1 << i) }
  }

  all_parts = List.filled_by(@parts.size, i => Int(i))
  ways[ways.size - 1].map(bits => @names(all_parts.filter(i => ((bits >> i) & 1) == 1)))
}

// Returns the minimal ways to lose `count` needs, given the ways to lose each.
fn ways_to_lose(count: Int, needs: [List<u64>]) -> List<u64>? {
  if count == 0 { return [0] }
  if count > needs.size { return [] }

  var ways = try ways_to_lose(count, needs[1..])
  for others in try ways_to_lose(count - 1, needs[1..]) {
    ways += needs[0].map(first => first | others)
    if ways.size > max_ways { return none }
  }

  // A part of a combination is a smaller number, so it comes first.
  var minimal = List<u64>()
  for way in ways.sorted() {
    if not minimal.any(smaller => (smaller & way) == smaller) { minimal.push(way) }
  }

  minimal
}

test "building combinations gives the same ones as trying every outage" (seed: u64) {
  plain = Sketch(seed)
  for scope in [Scope {}, plain.scope(seed +% 1)] {
    expect plain.built_combinations(scope) is some(built)
      and built.sorted() == plain.tried_combinations(scope).sorted()
  }
}

// ## Large problems

pub type Kind = whole | narrowed

// A question about a large model, and all its answers.
pub data Problem { plain: Sketch, scope: Scope, combinations: List<List<Text>> }

// Draws a problem whose combinations have at least `members` members in all.
pub fn Problem.new(seed: u64, members: Int, kind: Kind, prefix: Str = "p") -> Problem {
  var rng = random.new(seed)
  loop {
    plain = Sketch { ..Sketch.large(u64(rng.below(1 << 50))), prefix }
    var scope = Scope {}
    if kind is :narrowed {
      // Longer lists would seldom leave enough combinations.
      var components = plain.components()
      rng.shuffle(edit components)
      scope = Scope { broken: [components[0]], only: components[2..], except: [components[2]] }
    }

    combinations = plain.built_combinations(scope) else continue
    if combinations.sum(each => each.size) >= members {
      return Problem { plain, scope, combinations }
    }
  }
}
