// Why a branch can be dropped if one of its members makes no difference to the frontier.
part of survey

// A piece's causes come before it, and they all matter.
pub proof fn Survey.causes_matter(self, branch: Branch, id: Int) {
  require @is_of(branch), 0 <= id < @users.size
  claim every cause in @causes[id] { cause < id and @users[cause] > 0 } by {
    prove @causes[id].count_of(cause) > 0
  }
}

// In any combination of the branch, a piece that matters is down just if it's broken or too many of
// its causes are down.
pub proof fn Survey.causes_decide(self, branch: Branch, combination: [Bool], id: Int) {
  require @is_of(branch), combination.size == @users.size, 0 <= id < @users.size
  require are_chances_right(@chances, branch.best.model.effect(combination))

  spec down = branch.best.model.effect(combination)
  claim every cause in @causes[id] { cause < id and @users[cause] > 0 }
  claim if @users[id] > 0 and not branch.best.down[id] {
    down[id]
      == (combination[id] or count_down(@causes[id], down) > branch.best.model.pieces[id].spares())
  }

  branch.best.model.effect_is_settled(combination)
  @causes_matter(branch, id)
}

// If the frontier stays down without a member, so does each of the first pieces that matters.
proof fn Survey.stays_down(self, branch: Branch, combination: [Bool], member: Int, count: Int) {
  require @is_of(branch), branch.has(combination), 0 <= count <= @users.size
  require are_chances_right(@chances, branch.best.model.effect(combination))
  require 0 <= member < @users.size, branch.best.broken[member]
  require not restores_any(branch.best.model, branch.best.broken, member, @frontier)

  spec model = branch.best.model
  spec repaired = combination.with_item_at(member, false)
  claim every id in 0..count {
    if @users[id] > 0 and model.stops(combination, id) { model.stops(repaired, id) }
  }

  if count == 0 { return }
  last = count - 1
  @stays_down(branch, combination, member, last)
  prove if @users[last] > 0 and model.stops(combination, last) { model.stops(repaired, last) } by {
    if branch.best.down[last] {
      branch.is_between_cases(combination)
      model.effect_grows(branch.best.broken.with_item_at(member, false), repaired)
    } else {
      model.effect_is_settled(branch.best.broken)
      prove last != member
      @causes_decide(branch, combination, last)
      count_down_grows(@causes[last], model.effect(combination), model.effect(repaired))
      prove count_down(@causes[last], model.effect(repaired))
        <= count_down(model.pieces[last].needs, model.effect(repaired))
      model.effect_is_settled(repaired)
    }
  }
}

pub proof fn Survey.minimal_needs_frontier(self, branch: Branch, combination: [Bool]) {
  require @is_of(branch), branch.has(combination), branch.is_minimal(combination)
  require are_chances_right(@chances, branch.best.model.effect(combination))
  claim every member, is_broken in branch.best.broken {
    if is_broken {
      restores_any(branch.best.model, branch.best.broken, member, @frontier)
    }
  } by {
    if not restores_any(branch.best.model, branch.best.broken, member, @frontier) {
      @stays_down(branch, combination, member, @users.size)
      prove @users[branch.service] > 0
    }
  }
}
