// A branch of a search stands for all the combinations that agree with a list of assumptions.
part proofs/branch

import ./effort { Effort }
import ./model { count_down, is_within, Model, PieceId, size_of }
import ./outage { Outage, restores_any }

// Something that's true or false of each combination: that a component is one of its members, or
// that it takes a piece down.
pub type Fact = breaks(PieceId) | stops(PieceId)

pub fn Fact.piece(self) -> PieceId {
  match self {
    :breaks(id) | :stops(id) => id
  }
}

pub data Assumption { fact: Fact, holds: Bool }

pub fn Assumption.is_met_by(self, outage: Outage) -> Bool {
  match @fact {
    :breaks(id) => outage.broken[id] == @holds
    :stops(id) => outage.down[id] == @holds
  }
}

// What a branch knows about whether its combinations take a piece down.
pub type Chance = impossible | possible | certain

pub type Branch {
  pub readonly service: PieceId,
  pub readonly assumptions: List<Assumption> = [],
  pub readonly best: Outage,   // Only the components that are assumed to break are broken.
  pub readonly worst: Outage,  // Every component is broken, unless it's assumed not to be.
}
  claim identical(@best.model, @worst.model) and @service < @best.broken.size
  claim @best.model.is_combination(@best.broken) and @best.model.is_combination(@worst.broken)
  claim every assumption in @assumptions { assumption.fact.piece() < @best.broken.size }
  claim every id, piece in @best.model.pieces {
    (if @best.broken[id] { @assumes(:breaks(id), true) })
      and if piece.is_component and not @worst.broken[id] { @assumes(:breaks(id), false) }
  }
  claim every assumption in @assumptions {
    if assumption.fact is :breaks(id) {
      @best.model.pieces[id].is_component
        and if assumption.holds { @best.broken[id] } else { not @worst.broken[id] }
    }
  }

  // No fact is assumed twice.
  claim @assumptions.all_distinct(assumption => assumption.fact)

// Returns the branch that has every combination.
pub fn Branch.new(model: Frozen<Model>, service: PieceId) -> Branch {
  require service < model.pieces.size

  claim identical(result.best.model, model) and result.service == service
  claim result.assumptions.is_empty() and size_of(result.best.broken) == 0

  var worst = Outage(model)
  for id, piece in model.pieces {
    if piece.is_component { worst.set_broken(id, true) }
  }

  Branch { service, best: Outage(model), worst }
}

pub fn Branch.assume(edit self, assumption: Assumption) {
  require assumption.fact.piece() < @best.broken.size
  require if assumption.fact is :breaks(id) { @best.model.pieces[id].is_component }
  proved require @is_open(assumption.fact)
  claim never panics
  claim @is_same_search(old self) and @assumptions == old @assumptions + [assumption]
  claim size_of(@best.broken) <= size_of(old @best.broken) + Int(assumption.holds)

  if assumption.fact is :breaks(id) {
    if assumption.holds { @best.set_broken(id, true) } else { @worst.set_broken(id, false) }
  }

  @assumptions.push(assumption)
}

// Takes back the latest assumption, and returns it.
pub fn Branch.retract(edit self) -> Assumption? {
  claim never panics
  claim @is_same_search(old self) and size_of(@best.broken) <= size_of(old @best.broken)
  claim if result is some(latest) {
    old @assumptions == @assumptions + [latest] and @is_open(latest.fact)
  } else {
    @assumptions.is_empty() and (old @assumptions).is_empty()
  }

  assumption = try @assumptions.pop()
  if assumption.fact is :breaks(id) {
    if assumption.holds { @best.set_broken(id, false) } else { @worst.set_broken(id, true) }
  }

  assumption
}

// Returns whether the best and worst cases show that an assumption can't be met.
pub fn Branch.is_contradictory(self) -> Bool {
  claim every combination: List<Bool> {
    if @has(combination) { not result }
  } by {
    @is_between_cases(combination)
  }

  @assumptions.any(assumption => {
    if assumption.holds {
      not assumption.is_met_by(@worst)
    } else {
      not assumption.is_met_by(@best)
    }
  })
}

// Returns whether the best case is itself one of the branch's combinations.
pub fn Branch.has_best(self) -> Bool {
  claim result == @has(@best.broken)

  @assumptions.all(assumption => assumption.is_met_by(@best))
}

// Returns whether each component that's assumed to break is needed to keep all of `pieces` down.
pub fn Branch.needs_every_member(edit self, pieces: [PieceId], edit effort: Effort) -> Bool {
  proved require every id in pieces { id < @best.down.size }
  claim never panics
  claim identical(self, old self)
  claim result == every id, is_broken in @best.broken {
    if is_broken { restores_any(@best.model, @best.broken, id, pieces) }
  }

  @best.single_repairs(pieces, edit effort) == @best.members()
}

// Returns each piece's chance of being down.
pub fn Branch.chances(self) -> List<Chance> {
  claim result.size == @best.down.size and @leaves_open(result)
  claim every combination: List<Bool> {
    if @has(combination) { are_chances_right(result, @best.model.effect(combination)) }
  } by {
    @is_between_cases(combination)
  }

  var chances = List.filled_by(@best.down.size, id => chance(@best.down[id], @worst.down[id]))
  for assumption in @assumptions {
    invariant every id, each in chances {
      (if each is :certain { @best.down[id] or @assumes(:stops(id), true) })
        and if each is :impossible { not @worst.down[id] or @assumes(:stops(id), false) }
    }

    if assumption.fact is :stops(id) {
      chances[id] = if assumption.holds { :certain } else { :impossible }
    }
  }

  rule_out_needs(@best.model, edit chances)
  chances
}

// A piece that stays up and has no spares keeps its needs up too. Without this, a search would
// look inside a shared piece once for each path that leads to it.
fn rule_out_needs(model: Model, edit chances: List<Chance>) {
  require chances.size == model.pieces.size
  claim chances.size == model.pieces.size
  claim stay_right(model, old chances, chances)
  claim every id, each in chances { each is :impossible or each == (old chances)[id] }

  for id, piece in reverse model.pieces {
    if chances[id] is not :impossible or piece.spares() > 0 { continue }
    for need in piece.needs {
      proof need_stays_up(model, id, need)
      chances[need] = :impossible
    }
  }
}

table chance(is_down_at_best: Bool, is_down_at_worst: Bool) -> Chance {
  true  | _     => :certain
  false | true  => :possible
  false | false => :impossible
}

// ## Terms for claims

pub spec fn Branch.is_same_search(self, other: Branch) -> Bool {
  identical(@best.model, other.best.model) and @service == other.service
}

pub spec fn Branch.is_minimal(self, combination: [Bool]) -> Bool {
  @best.model.is_minimal(combination, @service)
}

pub spec fn Assumption.is_true_of(self, model: Model, combination: [Bool]) -> Bool {
  @holds == match @fact {
    :breaks(id) => id < combination.size and combination[id]
    :stops(id) => model.stops(combination, id)
  }
}

pub spec fn Branch.has(self, combination: [Bool]) -> Bool {
  @best.model.is_combination(combination)
    and every assumption in @assumptions { assumption.is_true_of(@best.model, combination) }
}

pub spec fn are_chances_right(chances: [Chance], down: [Bool]) -> Bool {
  chances.size == down.size and every id, each in chances {
    each != if down[id] { :impossible } else { :certain }
  }
}

// Whether the branch could be split on a fact. Nothing has been assumed about it yet.
pub spec fn Branch.is_open(self, fact: Fact) -> Bool {
  fact.piece() < @best.model.pieces.size
    and (if fact is :breaks(id) { @best.model.pieces[id].is_component })
    and every assumption in @assumptions { assumption.fact != fact }
}

pub spec fn Branch.leaves_open(self, chances: [Chance]) -> Bool {
  every assumption in @assumptions {
    if assumption.fact is :stops(id) { chances.get(id) != some(:possible) }
  }
}

spec fn Branch.assumes(self, fact: Fact, holds: Bool) -> Bool {
  @assumptions.has(Assumption { fact, holds })
}
