part of branch

// Each of a branch's combinations lies between its best and worst cases, and so does its effect.
pub proof fn Branch.is_between_cases(self, combination: [Bool]) {
  require @has(combination)
  claim is_within(@best.broken, combination) and is_within(combination, @worst.broken)
  claim is_within(@best.down, @best.model.effect(combination))
  claim is_within(@best.model.effect(combination), @worst.down)

  prove is_within(@best.broken, combination)
  prove is_within(combination, @worst.broken)

  @best.model.effect_grows(@best.broken, combination)
  @best.model.effect_grows(combination, @worst.broken)
}
