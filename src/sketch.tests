// Small random models, and a slow and obvious account of them that shares no code with the server.
import random

pub type Amount = all | any | at_least(Int)
pub data Part { can_break: Bool, amount: Amount, needs: List<Int> }

// Part i is named "p{i}", and needs only earlier parts. The last one is the service.
pub data Sketch { parts: List<Part> }

pub fn Sketch.new(seed: u64) -> Sketch {
  var rng = random.new(seed), parts = List<Part>()
  for _ in 0..2 + rng.below(7) {
    parts.push(Part { can_break: true, amount: :all, needs: [] })
  }

  for _ in 0..1 + rng.below(7) {
    var needs = List.filled_by(parts.size, i => Int(i))
    rng.shuffle(edit needs)

    // Favoring the parts that nothing needs yet makes the service depend on most of the model.
    if rng.below(3) > 0 {
      needs.sort_by(need => parts.any(part => part.needs.has(need)))
    }

    needs.truncate(1 + rng.below(5))
    amount: Amount = match rng.below(3) {
      0 => :all
      1 => :any
      else => :at_least(1 + rng.below(needs.size))
    }

    can_break = rng.below(3) == 0 and parts.count(part => part.can_break) < 9
    parts.push(Part { can_break, amount, needs })
  }

  Sketch { parts }
}

pub fn Sketch.service(self) -> Text { "p{@parts.size - 1}" }

pub fn Sketch.source(self) -> Text {
  var source = ""
  for i, part in reverse @parts {
    source.add("\n{if part.can_break { "component" } else { "service" }} p{i}")
    if part.needs.is_empty() { continue }
    amount: Text = match part.amount {
      :all => "all"
      :any => "any"
      :at_least(count) => "{count}"
    }

    source.add(" needs {amount} of {names(part.needs).join(" ")}")
  }

  source
}

pub fn names(parts: [Int]) -> List<Text> { parts.map(i => "p{i}").sorted() }

// Returns every set of parts that could be broken together.
pub fn Sketch.outages(self) -> List<List<Int>> {
  var outages: List<List<Int>> = [[]]
  for i, part in @parts {
    if part.can_break { outages += outages.map(broken => broken + [Int(i)]) }
  }

  outages
}

pub fn Sketch.is_stopped_by(self, broken: [Int]) -> Bool {
  var works = List<Bool>()
  for i, part in @parts {
    has_enough = match part.amount {
      :all => part.needs.all(need => works[need])
      :any => part.needs.any(need => works[need])
      :at_least(count) => part.needs.count(need => works[need]) >= count
    }

    works.push(has_enough and not broken.has(i))
  }

  not works[works.size - 1]
}

pub fn Sketch.single_repairs(self, broken: [Int]) -> List<Int> {
  broken.filter(member => not @is_stopped_by(broken.filter(other => other != member)))
}

// What a `check` should say. A number that's past the last part stands for an unknown name.
pub fn Sketch.reply(self, service: Int, broken: [Int]) -> Text {
  for i in broken {
    part = @parts.get(i) else return "error no_such_piece p{i}"
    if not part.can_break { return "error not_a_component p{i}" }
  }

  relevant = Sketch { parts: @parts[..service + 1] }
  if not relevant.is_stopped_by(broken) { return "up" }
  "down {names(relevant.single_repairs(Set.of(broken).keys())).join(" ")}".trim_end()
}

// Returns each minimal combination that stops the service, as its members' names.
pub fn Sketch.combinations(self) -> List<List<Text>> {
  @outages()
    .filter(broken => @is_stopped_by(broken) and @single_repairs(broken) == broken)
    .map(broken => names(broken))
}
