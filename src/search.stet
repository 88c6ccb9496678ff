// Finds the minimal combinations that stop a service, smallest first.
//
// There's a pass for each size. A pass walks a tree of branches, depth first, and splits each one
// on a fact: first it's assumed to hold, and then not to. The two halves share no combination, so
// nothing has to be remembered about those that were found, and a search's memory doesn't grow.
//
// Examining a branch can rule out a vast number of outages at once. But a pass can also meet the
// same few again under each piece that they take down. So once a search has spent about as long as
// it would take to try them all, its pass starts over as a sweep, which tries each at most once.
part proofs/search

import ./branch { are_chances_right, Assumption, Branch, Fact }
import ./choice
import ./effort { Effort }
import ./estimate { Estimate }
import ./model { is_within, lists_members, max_pieces, Model, PieceId, size_of }
import ./outage { Outage, restores_any }
import ./survey { Survey }

// No pass is for a larger size. A branch's members and its estimate are each at most the model's.
const size_bound = 2 * max_pieces

// A pass becomes a sweep once its search has examined this many branches, and one more for every
// two outages that a sweep could try. Sooner would slow the searches that were about to finish, and
// later would risk README.md's ten seconds.
const branches_before_sweep = 1_000
const outages_per_branch = 2

pub type Search {
  branch: Branch,
  component_count: Size,    // how many components could help to stop the service
  examined_count: Int = 0,  // how many branches all the passes have examined, outside sweeps

  // If this pass has started over as a sweep, the assumptions of the branch that it had come to.
  sweeping_from: List<Assumption>? = none,

  // Every combination of up to this size has been found. The current pass is for the next size.
  pub readonly finished_size: Size = 0,

  // Every combination of any size has been found.
  pub readonly is_complete: Bool = false,

  // The least that a combination's size could be, in the branches that this pass has put off.
  next_size: Size? = none,
}
  claim if @next_size is some(size) { @finished_size + 1 < size <= size_bound }
  claim size_of(@branch.best.broken) <= @finished_size + 1 <= size_bound
  claim if @sweeping_from is some(assumptions) {
    every assumption in assumptions { assumption.fact.piece() < @branch.best.broken.size }
  }
  claim every combination: List<Bool> {
    if @owes(combination) { @is_ahead(combination) or @is_put_off(combination) }
  }

// Whether a combination is one that the search has yet to find. It owes none of a finished size.
pub spec fn Search.owes(self, combination: [Bool]) -> Bool {
  not @is_complete
    and @branch.is_minimal(combination)
    and size_of(combination) > @finished_size
    and (size_of(combination) > @finished_size + 1
      or (@is_ahead(combination) and not @came_before_sweep(combination)))
}

pub spec fn Search.is_for(self, model: Frozen<Model>, service: PieceId) -> Bool {
  identical(@branch.best.model, model) and @branch.service == service
}

// What to do with a branch.
type Verdict = found(List<PieceId>) | nothing_new | put_off(least_size: Size) | split(Fact)

// Whether a pass for this size may act on a verdict.
spec fn Verdict.is_right(self, branch: Branch, size: Int) -> Bool {
  (every combination: List<Bool> {
    if branch.has(combination) and branch.is_minimal(combination) {
      @accounts_for(combination, branch, size)
    }
  })
    and match self {
      :found(members) => members.size == size
        and lists_members(members, branch.best.broken)
        and branch.is_minimal(branch.best.broken)
        and branch.has(branch.best.broken)
      :nothing_new => true
      :put_off(least_size) => size < least_size <= size_bound
      :split(fact) => branch.is_open(fact) and size_of(branch.best.broken) < size
    }
}

// Whether a verdict is right about one of its branch's minimal combinations.
spec fn Verdict.accounts_for(self, combination: [Bool], branch: Branch, size: Int) -> Bool {
  match self {
    :found(_) => combination == branch.best.broken
    :nothing_new => size_of(combination) < size
    :put_off(least_size) => size_of(combination) >= least_size
    :split(_) => true
  }
}

pub fn Search.new(model: Frozen<Model>, service: PieceId) -> Search {
  require service < model.pieces.size
  claim never panics
  claim terminates
  claim result.is_for(model, service) and result.finished_size == 0 and not result.is_complete

  // At first, it owes every minimal combination.
  claim every combination: List<Bool> {
    result.owes(combination) == model.is_minimal(combination, service)
  } by {
    model.nothing_stops_nothing(service)
  }

  branch = Branch(model, service)
  component_count = Survey(branch).component_count(branch)
  Search { branch, component_count }
}

// Judges one branch or starts a sweep, and returns the members of any new combination. It goes over
// the whole model at most a few times, and adds what it does beyond that to `effort`.
pub fn Search.step(edit self, edit effort: Effort) -> List<PieceId>? {
  require not @is_complete
  claim never panics
  claim terminates
  claim @branch.is_same_search(old @branch)

  // What's found stops the service, and repairing any one of its members brings the service back.
  claim if result is some(members) {
    any combination: List<Bool> {
      lists_members(members, combination) and @branch.is_minimal(combination)
    }
  }

  // A combination only stops being owed by being found, and only one that's owed is found. So none
  // is missed or repeated.
  claim every combination: List<Bool> {
    if result is some(members)
        and combination.size == @branch.best.broken.size
        and lists_members(members, combination) {
      (old self).owes(combination) and not @owes(combination)
    } else {
      @owes(combination) == (old self).owes(combination)
    }
  }

  // The smallest come first.
  claim if result is some(members) { members.size == old @finished_size + 1 }
  claim @finished_size >= old @finished_size

  // Every step gets somewhere, so a search that isn't interrupted becomes complete.
  claim 0 <= @steps_left() < (old self).steps_left()

  if @is_sweep_due() {
    @start_sweep()
    return none
  }

  verdict = if @sweeping_from is none {
    @examined_count = @examined_count.saturating_add(1)
    examine(edit @branch, @finished_size + 1, edit effort)
  } else {
    try_outage(edit @branch, @finished_size + 1, edit effort)
  }

  match verdict {
    :split(fact) => @split_branch(fact)
    :nothing_new => @leave_branch()
    :put_off(least_size) => {
      @next_size = min(@next_size else least_size, least_size)
      @leave_branch()
    }
    :found(members) => {
      // The members stand for the best case, and for no other combination.
      prove every combination: List<Bool> {
        if combination.size == @branch.best.broken.size and lists_members(members, combination) {
          combination == @branch.best.broken
        }
      }

      is_repeat = @sweeping_from is some(assumptions) and comes_before(assumptions, @branch.best)
      @leave_branch()
      if not is_repeat { return members }
    }
  }

  none
}

fn Search.split_branch(edit self, fact: Fact) {
  proved require not @is_complete
  proved require @branch.is_open(fact) and size_of(@branch.best.broken) <= @finished_size
  claim @branch.is_same_search(old @branch)
  claim every combination: List<Bool> { @owes(combination) == (old self).owes(combination) }
  claim @steps_left() < (old self).steps_left()

  @branch.assume(Assumption { fact, holds: true })
  proof @branch.has_bounded_depth()
}

// Moves to the next branch of this pass, or if there isn't one, to the start of the next pass.
fn Search.leave_branch(edit self) {
  require not @is_complete
  proved require every combination: List<Bool> {
    if @owes(combination) and @branch.has(combination) {
      size_of(combination) == @finished_size + 1 or @is_put_off(combination)
    }
  }

  claim every combination: List<Bool> {
    @owes(combination)
      == ((old self).owes(combination)
        and not ((old @branch).has(combination) and size_of(combination) == old @finished_size + 1))
  }

  claim @branch.is_same_search(old @branch) and @finished_size >= old @finished_size
  claim @steps_left() < (old self).steps_left()

  if backtrack(edit @branch) { return }
  @sweeping_from = none
  if @next_size.take() is some(size) { @finished_size = size - 1 } else { @is_complete = true }
}

// Moves to the second half of the latest split whose first half this was. Returns false if there's
// no such split, and then no assumptions are left.
fn backtrack(edit branch: Branch) -> Bool {
  claim branch.is_same_search(old branch) and (result or branch.assumptions.is_empty())
  claim size_of(branch.best.broken) <= size_of(old branch.best.broken)
  claim if result { branches_left(branch) == branches_after(old branch) }
  claim every combination: List<Bool> {
    comes_after(old branch, combination)
      == (result and (branch.has(combination) or comes_after(branch, combination)))
  }

  loop {
    invariant every combination: List<Bool> {
      comes_after(branch, combination) == comes_after(old branch, combination)
    }

    invariant branches_after(branch) == branches_after(old branch)

    spec half = branch
    latest = branch.retract() else return false
    proof splitting_keeps_ahead(branch, half, latest)
    if latest.holds {
      branch.assume(Assumption { ..latest, holds: false })
      return true
    }
  }
}

fn examine(edit branch: Branch, size: Size, edit effort: Effort) -> Verdict {
  proved require size_of(branch.best.broken) <= size
  claim never panics
  claim terminates
  claim identical(branch, old branch)
  claim result.is_right(branch, size)

  proof cases_bound_minimal(branch)
  if branch.is_contradictory() or not branch.worst.down[branch.service] { return :nothing_new }

  // A member that makes no difference now won't make one when more are added.
  survey = Survey(branch)
  proof survey_covers_minimal(branch, survey)
  if not branch.needs_every_member(survey.frontier, edit effort) { return :nothing_new }

  members = branch.best.members()
  if members.size > size { panic("a pass breaks no more components than its size") }
  if branch.best.down[branch.service] {
    return if members.size == size and branch.has_best() { :found(members) } else { :nothing_new }
  }

  estimate = Estimate(branch, survey)
  proof estimate_bounds_minimal(branch, survey, estimate)
  more = estimate.components_to_stop(branch.service) else return :nothing_new
  least_size = members.size + max(more, 1)  // Tiny shares can be rounded down to nothing.
  if least_size > size {
    :put_off(least_size)
  } else {
    :split(choice.open_fact(branch, survey, estimate))
  }
}

// ## Sweeps

// This goes by steps and not by time, so a search always gives its combinations in the same order.
fn Search.is_sweep_due(self) -> Bool {
  @sweeping_from is none
    and count_outages(@component_count, @finished_size + 1) is some(outages)
    and @examined_count >= branches_before_sweep + outages / outages_per_branch
}

// Returns how many ways there are to choose `max_size` or fewer components, or none if it's vast.
fn count_outages(components: Size, max_size: Size) -> Size? {
  var total: Size = 1, of_size: Size = 1
  for size in 0..min(max_size, components) {
    of_size = try Size.of((try of_size.checked_mul(components - size)) / (size + 1))
    total = try Size.of(total + of_size)
  }

  total
}

fn Search.start_sweep(edit self) {
  proved require not @is_complete and @sweeping_from is none
  claim @branch.is_same_search(old @branch) and @finished_size == old @finished_size
  claim every combination: List<Bool> { @owes(combination) == (old self).owes(combination) }
  claim @steps_left() < (old self).steps_left()

  @sweeping_from = @branch.assumptions
  @next_size = none  // The sweep may show that there's nothing in what was put off.
  while not @branch.assumptions.is_empty() {
    invariant @branch.is_same_search(old @branch)
    invariant size_of(@branch.best.broken) <= size_of(old @branch.best.broken)
    decreases @branch.assumptions.size

    _ = @branch.retract()
  }
}

// Judges a branch by its best and worst cases alone, which is far quicker than examining it. It
// splits only on components, so no two branches of a sweep end at the same outage.
fn try_outage(edit branch: Branch, size: Size, edit effort: Effort) -> Verdict {
  proved require size_of(branch.best.broken) <= size
  claim never panics
  claim terminates
  claim identical(branch, old branch)
  claim result.is_right(branch, size)

  proof cases_bound_minimal(branch)
  if not branch.worst.down[branch.service] { return :nothing_new }

  has_room = branch.best.broken.count(is_broken => is_broken) < size
  if not branch.best.down[branch.service] {
    return if has_room {
      :split(:breaks(choice.open_component(branch)))
    } else {
      :put_off(size + 1)
    }
  }

  is_found =
    not has_room and branch.has_best() and branch.needs_every_member([branch.service], edit effort)
  if is_found { :found(branch.best.members()) } else { :nothing_new }
}

// Returns whether a pass has gone past an outage by the time that it makes these assumptions.
fn comes_before(assumptions: [Assumption], outage: Outage) -> Bool {
  proved require every assumption in assumptions { assumption.fact.piece() < outage.broken.size }
  claim never panics
  claim result == is_in_first_half(outage.model, assumptions, outage.broken)

  for at, assumption in assumptions {
    invariant every each in assumptions[..at] { each.is_true_of(outage.model, outage.broken) }

    if not assumption.is_met_by(outage) { return not assumption.holds }
  }

  false
}
