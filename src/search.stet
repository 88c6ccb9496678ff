// Finds the minimal combinations that stop a service, smallest first.
//
// There's a pass for each size. A pass walks a tree of branches, depth first, and splits each one
// on a fact: first it's assumed to hold, and then not to. The two halves share no combination, so
// nothing has to be remembered about those that were found, and a search's memory doesn't grow.
//
// A pass that's taking too long starts over as a sweep, which sweep.stet describes.
part sweep, proofs/search

import ./branch { are_chances_right, Assumption, Branch, Fact }
import ./choice
import ./effort { Effort }
import ./estimate { Estimate }
import ./model { count_down_grows, is_within, lists_members, max_pieces, Model, PieceId, size_of }
import ./outage { Outage, restores_any }
import ./survey { Survey }

// No pass is for a larger size. A branch's members and its estimate are each at most the model's.
const size_bound = 2 * max_pieces

pub type Search {
  branch: Branch,
  sweep: Sweep? = none,  // It's none unless this pass has started over as one.
  sweep_trigger: SweepTrigger,

  // Every combination of up to this size has been found. The current pass is for the next size.
  pub readonly finished_size: Size = 0,

  // Every combination of any size has been found.
  pub readonly is_complete: Bool = false,

  // The least that a combination's size could be, in the branches that this pass has put off.
  next_size: Size? = none,
}
  claim if @next_size is some(size) { @finished_size + 1 < size <= size_bound }
  claim size_of(@branch.best.broken) <= @finished_size + 1 <= size_bound
  claim if @sweep is some(sweep) {
    every assumption in sweep.left_off_at { assumption.fact.piece() < @branch.best.broken.size }
  }
  claim every combination: List<Bool> {
    if @owes(combination) { @is_ahead(combination) or @is_put_off(combination) }
  }

// Whether a combination is one that the search has yet to find. It owes none of a finished size.
pub spec fn Search.owes(self, combination: [Bool]) -> Bool {
  not @is_complete
    and @branch.is_minimal(combination)
    and size_of(combination) > @finished_size
    and (size_of(combination) > @finished_size + 1
      or (@is_ahead(combination) and not @came_before_sweep(combination)))
}

pub spec fn Search.is_for(self, model: Frozen<Model>, service: PieceId) -> Bool {
  identical(@branch.best.model, model) and @branch.service == service
}

// What to do with a branch.
type Verdict = found(List<PieceId>) | nothing_new | put_off(least_size: Size) | split(Fact)

// Whether a pass for this size may act on a verdict.
spec fn Verdict.is_right(self, branch: Branch, size: Int) -> Bool {
  (every combination: List<Bool> {
    if branch.has(combination) and branch.is_minimal(combination) {
      @accounts_for(combination, branch, size)
    }
  })
    and match self {
      :found(members) => members.size == size
        and lists_members(members, branch.best.broken)
        and branch.is_minimal(branch.best.broken)
        and branch.has(branch.best.broken)
      :nothing_new => true
      :put_off(least_size) => size < least_size <= size_bound
      :split(fact) => branch.is_open(fact) and size_of(branch.best.broken) < size
    }
}

// Whether a verdict is right about one of its branch's minimal combinations.
spec fn Verdict.accounts_for(self, combination: [Bool], branch: Branch, size: Int) -> Bool {
  match self {
    :found(_) => combination == branch.best.broken
    :nothing_new => size_of(combination) < size
    :put_off(least_size) => size_of(combination) >= least_size
    :split(_) => true
  }
}

pub fn Search.new(model: Frozen<Model>, service: PieceId) -> Search {
  require service < model.pieces.size
  claim never panics
  claim terminates
  claim result.is_for(model, service) and result.finished_size == 0 and not result.is_complete

  // At first, it owes every minimal combination.
  claim every combination: List<Bool> {
    result.owes(combination) == model.is_minimal(combination, service)
  } by {
    model.nothing_stops_nothing(service)
  }

  branch = Branch(model, service)
  sweep_trigger = SweepTrigger(branch)
  Search { branch, sweep_trigger }
}

// Judges one branch or starts a sweep, and returns the members of any new combination. It goes over
// the whole model at most a few times, and adds what it does beyond that to `effort`.
pub fn Search.step(edit self, edit effort: Effort) -> List<PieceId>? {
  require not @is_complete
  claim never panics
  claim terminates
  claim @branch.is_same_search(old @branch)

  // What's found stops the service, and repairing any one of its members brings the service back.
  claim if result is some(members) {
    any combination: List<Bool> {
      lists_members(members, combination) and @branch.is_minimal(combination)
    }
  }

  // A combination only stops being owed by being found, and only one that's owed is found. So none
  // is missed or repeated.
  claim every combination: List<Bool> {
    if result is some(members)
        and combination.size == @branch.best.broken.size
        and lists_members(members, combination) {
      (old self).owes(combination) and not @owes(combination)
    } else {
      @owes(combination) == (old self).owes(combination)
    }
  }

  // The smallest come first.
  claim if result is some(members) { members.size == old @finished_size + 1 }
  claim @finished_size >= old @finished_size

  // Every step gets somewhere, so a search that isn't interrupted becomes complete.
  claim 0 <= @steps_left() < (old self).steps_left()

  if @sweep is none and @sweep_trigger.is_due(@finished_size + 1) {
    @start_sweep()
    return none
  }

  verdict = if @sweep is none {
    @sweep_trigger.count_branch()
    judge_by_survey(edit @branch, @finished_size + 1, edit effort)
  } else {
    judge_by_cases(edit @branch, @finished_size + 1, edit effort)
  }

  match verdict {
    :split(fact) => @split_branch(fact)
    :nothing_new => @leave_branch()
    :put_off(least_size) => {
      @next_size = min(@next_size else least_size, least_size)
      @leave_branch()
    }
    :found(members) => {
      // The members stand for the best case, and for no other combination.
      prove every combination: List<Bool> {
        if combination.size == @branch.best.broken.size and lists_members(members, combination) {
          combination == @branch.best.broken
        }
      }

      is_repeat = @sweep is some(sweep) and sweep.is_repeat(@branch.best)
      @leave_branch()
      if not is_repeat { return members }
    }
  }

  none
}

fn Search.split_branch(edit self, fact: Fact) {
  proved require not @is_complete
  proved require @branch.is_open(fact) and size_of(@branch.best.broken) <= @finished_size
  claim @branch.is_same_search(old @branch)
  claim every combination: List<Bool> { @owes(combination) == (old self).owes(combination) }
  claim @steps_left() < (old self).steps_left()

  @branch.assume(Assumption { fact, holds: true })
  proof @branch.has_bounded_depth()
}

// Moves to the next branch of this pass, or if there isn't one, to the start of the next pass.
fn Search.leave_branch(edit self) {
  require not @is_complete
  proved require every combination: List<Bool> {
    if @owes(combination) and @branch.has(combination) {
      size_of(combination) == @finished_size + 1 or @is_put_off(combination)
    }
  }

  claim every combination: List<Bool> {
    @owes(combination)
      == ((old self).owes(combination)
        and not ((old @branch).has(combination) and size_of(combination) == old @finished_size + 1))
  }

  claim @branch.is_same_search(old @branch) and @finished_size >= old @finished_size
  claim @steps_left() < (old self).steps_left()

  if backtrack(edit @branch) { return }
  @sweep = none
  if @next_size.take() is some(size) { @finished_size = size - 1 } else { @is_complete = true }
}

// Moves to the second half of the latest split whose first half this was. Returns false if there's
// no such split, and then no assumptions are left.
fn backtrack(edit branch: Branch) -> Bool {
  claim branch.is_same_search(old branch) and (result or branch.assumptions.is_empty())
  claim size_of(branch.best.broken) <= size_of(old branch.best.broken)
  claim if result { branches_left(branch) == branches_after(old branch) }
  claim every combination: List<Bool> {
    comes_after(old branch, combination)
      == (result and (branch.has(combination) or comes_after(branch, combination)))
  }

  loop {
    invariant every combination: List<Bool> {
      comes_after(branch, combination) == comes_after(old branch, combination)
    }

    invariant branches_after(branch) == branches_after(old branch)

    spec half = branch
    latest = branch.retract() else return false
    proof splitting_keeps_ahead(branch, half, latest)
    if latest.holds {
      branch.assume(Assumption { ..latest, holds: false })
      return true
    }
  }
}

// The judge of an ordinary pass. It surveys the branch and estimates the size of its combinations,
// which can rule out a vast number of outages at once.
fn judge_by_survey(edit branch: Branch, size: Size, edit effort: Effort) -> Verdict {
  proved require size_of(branch.best.broken) <= size
  claim never panics
  claim terminates
  claim identical(branch, old branch)
  claim result.is_right(branch, size)

  proof cases_bound_minimal(branch)
  if branch.is_contradictory() or not branch.worst.down[branch.service] { return :nothing_new }

  // A member that makes no difference now won't make one when more are added.
  survey = Survey(branch)
  proof survey_covers_minimal(branch, survey)
  if not branch.needs_every_member(survey.frontier, edit effort) { return :nothing_new }

  members = branch.best.members()
  if members.size > size { panic("a pass breaks no more components than its size") }
  if branch.best.down[branch.service] {
    return if members.size == size and branch.has_best() { :found(members) } else { :nothing_new }
  }

  estimate = Estimate(branch, survey)
  proof estimate_bounds_minimal(branch, survey, estimate)
  more = estimate.components_to_stop(branch.service) else return :nothing_new
  least_size = members.size + max(more, 1)  // Tiny shares can be rounded down to nothing.
  if least_size > size {
    :put_off(least_size)
  } else {
    :split(choice.open_fact(branch, survey, estimate))
  }
}
