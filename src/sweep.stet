// An ordinary pass can meet the same few outages again under each piece that they take down. So
// once a search has spent about as long as it would take to try them all, its pass starts over as a
// sweep. That walks a tree in the same way, but has its own judge, and tries each outage at most
// once. The next pass starts as an ordinary one again.
part of search

// ## When a sweep is due

// A pass becomes a sweep once its search has surveyed this many branches, and one more for every
// two outages that a sweep could try. Sooner would slow the searches that were about to finish, and
// later would risk README.md's ten seconds.
const branches_before_sweep = 1_000
const outages_per_branch = 2

// This goes by steps and not by time, so a search always gives its combinations in the same order.
type SweepTrigger {
  components_at_start: Size,   // how many could help to stop the service, with nothing assumed
  surveyed_branches: Int = 0,  // how many all the ordinary passes have judged
}

fn SweepTrigger.new(root: Branch) -> SweepTrigger {
  SweepTrigger { components_at_start: Survey(root).open_component_count(root) }
}

fn SweepTrigger.count_branch(edit self) {
  @surveyed_branches = @surveyed_branches.saturating_add(1)
}

fn SweepTrigger.is_due(self, size: Size) -> Bool {
  count_outages(@components_at_start, size) is some(outages)
    and @surveyed_branches >= branches_before_sweep + outages / outages_per_branch
}

// Returns how many ways there are to choose `max_size` or fewer components, or none if it's vast.
fn count_outages(components: Size, max_size: Size) -> Size? {
  var total: Size = 1, of_size: Size = 1
  for size in 0..min(max_size, components) {
    of_size = try Size.of((try of_size.checked_mul(components - size)) / (size + 1))
    total = try Size.of(total + of_size)
  }

  total
}

// ## Starting over

// It holds the assumptions of the branch that the ordinary pass had come to.
type Sweep { left_off_at: List<Assumption> }

fn Search.start_sweep(edit self) {
  proved require not @is_complete and @sweep is none
  claim @branch.is_same_search(old @branch) and @finished_size == old @finished_size
  claim every combination: List<Bool> { @owes(combination) == (old self).owes(combination) }
  claim @steps_left() < (old self).steps_left()

  @sweep = Sweep { left_off_at: @branch.assumptions }
  @next_size = none  // The sweep may show that there's nothing in what was put off.
  while not @branch.assumptions.is_empty() {
    invariant @branch.is_same_search(old @branch)
    invariant size_of(@branch.best.broken) <= size_of(old @branch.best.broken)
    decreases @branch.assumptions.size

    _ = @branch.retract()
  }
}

// Returns whether the ordinary pass had gone past an outage before it started over.
fn Sweep.is_repeat(self, outage: Outage) -> Bool {
  proved require every assumption in @left_off_at { assumption.fact.piece() < outage.broken.size }
  claim never panics
  claim result == is_in_first_half(outage.model, @left_off_at, outage.broken)

  for at, assumption in @left_off_at {
    invariant every each in @left_off_at[..at] { each.is_true_of(outage.model, outage.broken) }

    if not assumption.is_met_by(outage) { return not assumption.holds }
  }

  false
}

// ## Judging a branch

// The judge of a sweep. It goes by the best and worst cases alone, which is far quicker than a
// survey. It splits only on components, so no two branches of a sweep end at the same outage.
fn judge_by_cases(edit branch: Branch, size: Size, edit effort: Effort) -> Verdict {
  proved require size_of(branch.best.broken) <= size
  claim never panics
  claim terminates
  claim identical(branch, old branch)
  claim result.is_right(branch, size)

  proof cases_bound_minimal(branch)
  if not branch.worst.down[branch.service] { return :nothing_new }

  has_room = branch.best.broken.count(is_broken => is_broken) < size
  if not branch.best.down[branch.service] {
    return if has_room { :split(:breaks(open_component(branch))) } else { :put_off(size + 1) }
  }

  is_found =
    not has_room and branch.has_best() and branch.needs_every_member([branch.service], edit effort)
  if is_found { :found(branch.best.members()) } else { :nothing_new }
}

// Returns a component that could still help to stop the service. A sweep has no survey to go by.
fn open_component(branch: Branch) -> PieceId {
  proved require branch.worst.down[branch.service] and not branch.best.down[branch.service]
  claim never panics
  claim terminates
  claim branch.is_open(:breaks(result))

  model = branch.best.model
  proof model.effect_is_settled(branch.best.broken)
  proof model.effect_is_settled(branch.worst.broken)

  var id = branch.service
  while not branch.worst.broken[id] {
    invariant id < model.pieces.size and branch.worst.down[id] and not branch.best.down[id]
    decreases id

    needs = model.pieces[id].needs
    id = needs.first_where(need => branch.worst.down[need] and not branch.best.down[need]) else {
      proof count_down_grows(needs, branch.worst.down, branch.best.down)
      panic("a piece that can't break is in doubt only if one of its needs is")
    }
  }

  id
}
