// An outage is a set of broken components, along with the pieces that are down as a result.
// Breaking or repairing a component visits only the pieces that it affects.
part proofs/outage

import ./effort { Effort }
import ./model { count_down, lists_members, Model, PieceId }

pub type Outage {
  pub readonly model: Frozen<Model>,
  pub readonly broken: List<Bool>,
  pub readonly down: List<Bool>,

  // How many more of its needs each piece could lose. It's negative if too many are down already.
  pub readonly slack: List<Int>,
}
  claim @broken.size == @down.size == @model.pieces.size
  claim is_slack_right(@model, @down, @slack)

  // The pieces that are down are just those that the model says are stopped.
  claim @down == @model.effect(@broken)

// Returns an outage in which nothing is broken.
pub fn Outage.new(model: Frozen<Model>) -> Outage {
  claim identical(result.model, model)
  claim every is_broken in result.broken { not is_broken }

  nothing = List.filled(model.pieces.size, false)
  slack = model.pieces.map(piece => piece.spares())
  proof model.settled_is_effect(nothing, nothing)
  Outage { model, broken: nothing, down: nothing, slack }
}

pub fn Outage.of(model: Frozen<Model>, broken: [Bool]) -> Outage {
  require broken.size == model.pieces.size
  claim identical(result.model, model) and result.broken == broken

  var outage = Outage(model)
  for id, is_broken in broken {
    if is_broken { outage.set_broken(id, true) }
  }

  outage
}

pub fn Outage.set_broken(edit self, component: PieceId, is_broken: Bool) -> ignorable Effort {
  require component < @broken.size
  claim never panics
  claim terminates
  claim identical(@model, old @model)
  claim @broken == (old @broken).with_item_at(component, is_broken)

  @broken[component] = is_broken
  var stale: List<PieceId> = [component], effort = Effort()
  while stale.pop() is some(id) {
    invariant is_slack_right(@model, @down, @slack)
    invariant every each in 0..@down.size {
      @down[each] == (@broken[each] or @slack[each] < 0) or stale.has(each)
    }

    // Pieces only change in one direction, so each changes at most once.
    invariant every each, is_down in @down {
      if is_down == is_broken { is_down == (@broken[each] or @slack[each] < 0) }
    }

    invariant every each in stale { each < @down.size }
    decreases (@down.count(is_down => is_down != is_broken), stale.size)

    effort.add(1)
    is_down = @broken[id] or @slack[id] < 0
    if is_down == @down[id] { continue }

    spec down_before = @down
    spec slack_before = @slack
    @down[id] = is_down
    for at, dependent in @model.dependents[id] {
      invariant every each in 0..@down.size {
        @down[each] == (@broken[each] or @slack[each] < 0) or stale.has(each)
      }

      invariant is_passed_on(@model.dependents[id][..at], is_down, slack_before, @slack)

      @slack[dependent] += if is_down { -1 } else { 1 }
      stale.push(dependent)
    }

    proof passing_on_keeps_slack(@model, id, down_before, slack_before, @slack)
  }

  proof @model.settled_is_effect(@broken, @down)
  effort
}

// Returns the broken components, in the model's order.
pub fn Outage.members(self) -> List<PieceId> {
  claim lists_members(result, @broken)
  claim every id, is_broken in @broken { result.count_of(id) == Int(is_broken) }

  var members = List<PieceId>()
  for id, is_broken in @broken {
    if is_broken { members.push(id) }
  }

  members
}

// Returns the broken components whose repair alone would bring back at least one of `pieces`, which
// are all down. The outage ends up as it was.
pub fn Outage.single_repairs(edit self, pieces: [PieceId], edit effort: Effort) -> List<PieceId> {
  require pieces.all(id => id < @down.size)
  claim identical(self, old self)
  claim result == @members().filter(member => restores_any(@model, @broken, member, pieces))

  members = @members()
  var repairs = List<PieceId>()
  for at, member in members {
    invariant identical(@model, old @model) and @broken == old @broken
    invariant repairs
      == members[..at].filter(each => restores_any(old @model, old @broken, each, pieces))

    effort.add(@set_broken(member, false).visits)
    restored_at = pieces.find_where(id => not @down[id])
    effort.add(restored_at else pieces.size)
    if restored_at is not none { repairs.push(member) }
    effort.add(@set_broken(member, true).visits)
  }

  repairs
}

// Whether at least one of `pieces` works once `member` is repaired.
pub spec fn restores_any(model: Model, broken: [Bool], member: Int, pieces: [PieceId]) -> Bool {
  0 <= member < broken.size
    and any id in pieces { not model.stops(broken.with_item_at(member, false), id) }
}
