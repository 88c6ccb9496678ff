// Finds the minimal combinations that stop a service, smallest first.
//
// There's a pass for each size. A pass walks a tree of branches, depth first, and splits each one
// on a fact: first it's assumed to hold, and then not to. The two halves share no combination, so
// nothing has to be remembered about those that were found, and a search's memory doesn't grow.
import ./branch { Assumption, Branch, Fact }
import ./choice
import ./estimate { Estimate }
import ./model { lists_members, Model, PieceId }
import ./survey { Survey }

pub type Search {
  branch: Branch,

  // Every combination of up to this size has been found. The current pass is for the next size.
  pub readonly finished_size: Size = 0,

  // Every combination of any size has been found.
  pub readonly is_complete: Bool = false,

  // The least that a combination's size could be, in the branches that this pass has put off.
  next_size: Size? = none,
}
  claim if @next_size is some(size) { size > @finished_size + 1 }

// What to do with a branch.
type Verdict = found(List<PieceId>) | nothing_new | put_off(least_size: Size) | split(Fact)

pub fn Search.new(model: Frozen<Model>, service: PieceId) -> Search {
  Search { branch: Branch(model, service) }
}

// Examines one branch, and returns the members of the combination that it found there, if any.
pub fn Search.step(edit self) -> List<PieceId>? {
  require not @is_complete
  claim @branch.is_same_search(old @branch)

  // What's found stops the service, and repairing any one of its members brings the service back.
  claim if result is some(members) {
    any combination: List<Bool> {
      lists_members(members, combination) and @branch.is_minimal(combination)
    }
  }

  // The smallest come first.
  claim if result is some(members) { members.size == old @finished_size + 1 }
  claim @finished_size >= old @finished_size

  match examine(edit @branch, @finished_size + 1) {
    :split(fact) => @branch.assume(Assumption { fact, holds: true })
    :nothing_new => @leave_branch()
    :put_off(least_size) => {
      @next_size = min(@next_size else least_size, least_size)
      @leave_branch()
    }
    :found(members) => {
      @leave_branch()
      return members
    }
  }

  none
}

// Moves to the next branch of this pass, or if there isn't one, to the start of the next pass.
fn Search.leave_branch(edit self) {
  claim @branch.is_same_search(old @branch) and @finished_size >= old @finished_size

  while @branch.retract() is some(latest) {
    invariant @branch.is_same_search(old @branch)

    if latest.holds { return @branch.assume(Assumption { ..latest, holds: false }) }
  }

  if @next_size.take() is some(size) { @finished_size = size - 1 } else { @is_complete = true }
}

fn examine(edit branch: Branch, size: Size) -> Verdict {
  claim identical(branch, old branch)
  claim if result is :put_off(least_size) { least_size > size }
  claim if result is :found(members) {
    members.size == size
      and lists_members(members, branch.best.broken)
      and branch.is_minimal(branch.best.broken)
  }

  if branch.is_contradictory() or not branch.worst.down[branch.service] { return :nothing_new }

  // A member that makes no difference now won't make one when more are added.
  survey = Survey(branch)
  if not branch.needs_every_member(survey.frontier) { return :nothing_new }

  members = branch.best.members()
  if branch.best.down[branch.service] {
    return if members.size == size and branch.has_best() { :found(members) } else { :nothing_new }
  }

  estimate = Estimate(branch, survey)
  more = estimate.components_to_stop(branch.service) else return :nothing_new
  least_size = members.size + max(more, 1)
  if least_size > size {
    :put_off(least_size)
  } else {
    :split(choice.open_fact(branch, survey, estimate))
  }
}
