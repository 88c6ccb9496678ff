// A branch of a search stands for all the combinations that agree with a list of assumptions.
import ./model { Model, PieceId }
import ./outage { Outage }

// Something that's true or false of each combination: that a component is one of its members.
pub type Fact = breaks(PieceId)

pub data Assumption { fact: Fact, holds: Bool }

pub type Branch {
  pub readonly service: PieceId,
  pub readonly assumptions: List<Assumption> = [],
  pub readonly best: Outage,   // Only the components that are assumed to break are broken.
  pub readonly worst: Outage,  // Every component is broken, unless it's assumed not to be.
}

// Returns the branch that has every combination.
pub fn Branch.new(model: Frozen<Model>, service: PieceId) -> Branch {
  require service < model.pieces.size

  var worst = Outage(model)
  for id, piece in model.pieces {
    if piece.is_component { worst.set_broken(id, true) }
  }

  Branch { service, best: Outage(model), worst }
}

pub fn Branch.assume(edit self, assumption: Assumption) {
  :breaks(id) = assumption.fact
  if assumption.holds { @best.set_broken(id, true) } else { @worst.set_broken(id, false) }
  @assumptions.push(assumption)
}

// Takes back the latest assumption, and returns it.
pub fn Branch.retract(edit self) -> Assumption? {
  assumption = try @assumptions.pop()
  :breaks(id) = assumption.fact
  if assumption.holds { @best.set_broken(id, false) } else { @worst.set_broken(id, true) }
  assumption
}

// Returns whether the service is down in the best case, and any one repair would bring it back.
pub fn Branch.is_best_minimal(edit self) -> Bool {
  @best.single_repairs(@service) == some(@best.members())
}
