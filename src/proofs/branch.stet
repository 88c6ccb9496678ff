// What a branch can know about all of its combinations at once.
part of branch

// Each of a branch's combinations lies between its best and worst cases, and so does its effect.
pub proof fn Branch.is_between_cases(self, combination: [Bool]) {
  require @has(combination)
  claim is_within(@best.broken, combination) and is_within(combination, @worst.broken)
  claim is_within(@best.down, @best.model.effect(combination))
  claim is_within(@best.model.effect(combination), @worst.down)

  prove is_within(combination, @worst.broken)

  @best.model.effect_grows(@best.broken, combination)
  @best.model.effect_grows(combination, @worst.broken)  // The same, for the upper bound.
}

// There are two facts about each piece.
pub spec fn Branch.fact_count(self) -> Int { 2 * @best.model.pieces.size }

pub proof fn Branch.has_bounded_depth(self) {
  claim @assumptions.size <= @fact_count()

  pigeonhole_in_range(
    @assumptions,
    each => 2 * each.fact.piece() + Int(each.fact is :stops(_)),
    0,
    @fact_count(),
  )
}

spec fn stay_right(model: Model, before: [Chance], after: [Chance]) -> Bool {
  every combination: List<Bool> {
    if are_chances_right(before, model.effect(combination)) {
      are_chances_right(after, model.effect(combination))
    }
  }
}

proof fn need_stays_up(model: Model, id: PieceId, need: PieceId) {
  require id < model.pieces.size, model.pieces[id].spares() == 0, model.pieces[id].needs.has(need)
  claim every combination: List<Bool> {
    if combination.size == model.pieces.size and model.stops(combination, need) {
      model.stops(combination, id)
    }
  } by {
    model.effect_is_settled(combination)
  }
}
