// Why the estimate is never too high.
//
// Take a combination of the branch, and think of each piece that it takes down as being paid its
// share by each of its users. No piece is paid more than it pays its own causes, plus a unit if
// it's newly broken. Adding that up, every payment cancels out except the one to the service.
part of estimate

pub spec fn Estimate.is_of(self, branch: Branch, survey: Survey) -> Bool {
  @shares.size == survey.users.size
    and every id in 0..@shares.size { is_fair_share(branch, survey, @shares[..id], @shares[id]) }
}

// A piece's users pay no more in all than any way of taking it down would cost.
spec fn is_fair_share(branch: Branch, survey: Survey, earlier: [Size?], share: Size?) -> Bool {
  id = earlier.size
  if id >= min(branch.best.down.size, min(survey.users.size, survey.causes.size)) { return false }
  if survey.users[id] == 0 { return true }
  if branch.best.down[id] { return share == some(0) }

  costs = shares_of(survey.causes[id], earlier)
  enough = branch.best.model.pieces[id].spares() + 1
  amount = share else return not branch.worst.broken[id] and costs.size < enough
  (if branch.worst.broken[id] { amount * survey.users[id] <= unit } else { costs.size >= enough })
    and if costs.size >= enough {
      is_at_most_cheapest(amount * survey.users[id], costs, enough)
    }
}

spec fn shares_of(causes: [PieceId], shares: [Size?]) -> [Size] {
  causes.filter_map(cause => if cause < shares.size { shares[cause] } else { none })
}

// ## The cheapest causes

// Any `count` of the costs add up to at least `total`. Each costs at least some price, apart from
// the discounts of those that are below it.
spec fn is_at_most_cheapest(total: Int, costs: [Size], count: Int) -> Bool {
  any price in costs { total <= count * price - discounts(costs, price) }
}

spec fn discounts(costs: [Size], price: Int) -> Int { costs.sum(cost => max(price - cost, 0)) }

proof fn first_are_cheapest(costs: [Size], sorted: [Size], count: Int) {
  require is_permutation(costs, sorted), 0 < count <= sorted.size
  require every j in 0..sorted.size {
    every i in 0..j { sorted[i] <= sorted[j] }
  }

  claim is_at_most_cheapest(sorted[..count].sum(), costs, count)

  price = sorted[count - 1]
  prove discounts(costs, price) == discounts(sorted, price)
  all_discounted(sorted[..count], price)
}

proof fn all_discounted(costs: [Size], price: Int) {
  require every cost in costs { cost <= price }
  claim discounts(costs, price) == costs.size * price - costs.sum()

  if costs.size > 0 { all_discounted(costs[..costs.size - 1], price) }
}

// ## Payments

// What each piece is paid by each of its users.
spec fn are_fees(fees: [Int], shares: [Size?], down: [Bool]) -> Bool {
  fees.size == shares.size == down.size and every id, fee in fees {
    fee == if down[id] { shares[id] else 0 } else { 0 }
  }
}

spec fn paid_to(causes: [PieceId], fees: [Int]) -> Int {
  causes.sum(cause => if cause < fees.size { fees[cause] } else { 0 })
}

spec fn paid_by_all(causes: [List<PieceId>], fees: [Int]) -> Int {
  causes.sum(each => paid_to(each, fees))
}

proof fn down_causes_cost(
  causes: [PieceId],
  shares: [Size?],
  count: Int,
  down: [Bool],
  fees: [Int],
  price: Size,
) {
  require are_fees(fees, shares, down), 0 <= count <= shares.size
  require every cause in causes {
    cause < count and if down[cause] { shares[cause] is not none }
  }

  spec costs = shares_of(causes, shares[..count])
  claim count_down(causes, down) <= costs.size
  claim count_down(causes, down) * price - discounts(costs, price) <= paid_to(causes, fees)

  last = causes.last() else return
  start = causes[..causes.size - 1]
  down_causes_cost(start, shares, count, down, fees, price)
  prove causes == start + [last]
  prove count_down(causes, down) == count_down(start, down) + Int(down[last])
  prove paid_to(causes, fees) == paid_to(start, fees) + fees[last]
  if shares[last] is some(share) {
    prove costs == shares_of(start, shares[..count]) + [share]
  } else {
    prove costs == shares_of(start, shares[..count])
  }
}

proof fn one_more_fee(causes: [PieceId], fees: [Int], id: PieceId) {
  require id < fees.size
  claim paid_to(causes, fees[..id + 1])
    == paid_to(causes, fees[..id]) + causes.count_of(id) * fees[id]

  if causes.size > 0 { one_more_fee(causes[..causes.size - 1], fees, id) }
}

proof fn each_user_pays(causes: [List<PieceId>], fees: [Int], id: PieceId) {
  require id < fees.size
  claim paid_by_all(causes, fees[..id + 1])
    == paid_by_all(causes, fees[..id]) + count_users(causes, id) * fees[id]

  last = causes.last() else return
  each_user_pays(causes[..causes.size - 1], fees, id)
  one_more_fee(last, fees, id)
}

// ## Adding up

spec fn Estimate.applies_to(self, branch: Branch, survey: Survey, combination: [Bool]) -> Bool {
  survey.is_of(branch)
    and @is_of(branch, survey)
    and branch.has(combination)
    and are_chances_right(survey.chances, branch.best.model.effect(combination))
}

proof fn Estimate.piece_is_not_overpaid(
  self,
  branch: Branch,
  survey: Survey,
  combination: [Bool],
  fees: [Int],
  id: PieceId,
) {
  spec down = branch.best.model.effect(combination)

  require @applies_to(branch, survey, combination), are_fees(fees, @shares, down), id < fees.size
  require every each in 0..id {
    if survey.users[each] > 0 and down[each] { @shares[each] is not none }
  }

  claim if survey.users[id] > 0 and down[id] { @shares[id] is not none }
  claim survey.users[id] * fees[id]
    <= paid_to(survey.causes[id], fees)
      + unit * (Int(combination[id]) - Int(branch.best.broken[id]))

  causes = survey.causes[id]
  branch.is_between_cases(combination)
  prove paid_to(causes, fees) >= 0
  prove is_fair_share(branch, survey, @shares[..id], @shares[id])
  if survey.users[id] == 0 or not down[id] or branch.best.down[id] { return }

  survey.causes_decide(branch, combination, id)
  if combination[id] { return }

  enough = branch.best.model.pieces[id].spares() + 1
  costs = shares_of(causes, @shares[..id])
  down_causes_cost(causes, @shares, id, down, fees, 0)
  prove every price in costs {
    enough * price - discounts(costs, price) <= paid_to(causes, fees)
  } by {
    down_causes_cost(causes, @shares, id, down, fees, price)
    prove enough * price <= count_down(causes, down) * price
  }
}

proof fn Estimate.first_are_not_overpaid(
  self,
  branch: Branch,
  survey: Survey,
  combination: [Bool],
  fees: [Int],
  count: Size,
) {
  spec down = branch.best.model.effect(combination)

  require @applies_to(branch, survey, combination),
    are_fees(fees, @shares, down),
    count <= fees.size

  claim every id in 0..count {
    if survey.users[id] > 0 and down[id] { @shares[id] is not none }
  }

  claim paid_by_all(survey.causes, fees[..count])
      + (if branch.service < count { fees[branch.service] } else { 0 })
    <= paid_by_all(survey.causes[..count], fees)
      + unit * (size_of(combination[..count]) - size_of(branch.best.broken[..count]))

  if count == 0 { return }

  id = count - 1
  @first_are_not_overpaid(branch, survey, combination, fees, id)
  @piece_is_not_overpaid(branch, survey, combination, fees, id)
  each_user_pays(survey.causes, fees, id)
}

pub proof fn Estimate.is_never_too_high(self, branch: Branch, survey: Survey, combination: [Bool]) {
  require @applies_to(branch, survey, combination),
    branch.best.model.stops(combination, branch.service)
  claim @components_to_stop(branch.service) is some(more)
    and size_of(branch.best.broken) + more <= size_of(combination)

  down = branch.best.model.effect(combination)
  fees = range_list(0, down.size)
    .map(id => if 0 <= id < down.size and down[id] { Int(@shares[id] else 0) } else { 0 })
  @first_are_not_overpaid(branch, survey, combination, fees, fees.size)
  prove survey.users[branch.service] > 0
}

// ## Why there's always something left to assume

// A piece that could go down can still break, or else has a cause that could go down.
pub proof fn Estimate.has_way_down(self, branch: Branch, survey: Survey, id: PieceId) {
  require survey.is_of(branch), @is_of(branch, survey), @could_stop(branch, survey, id)
  claim every cause in survey.causes[id] { cause < id and survey.users[cause] > 0 }
  claim if branch.worst.broken[id] {
    branch.is_open(:breaks(id))
  } else {
    any cause in survey.causes[id] { @could_stop(branch, survey, cause) }
  }

  causes = survey.causes[id]
  branch.best.model.effect_is_settled(branch.best.broken)
  survey.causes_matter(branch, id)

  // Too few causes are down to stop the piece, so one of those that have a share is still up.
  prove count_down(causes, branch.best.down) <= branch.best.model.pieces[id].spares()
  if every cause in causes { not @could_stop(branch, survey, cause) } {
    only_down_have_shares(causes, @shares[..id], branch.best.down)
  }
}

proof fn only_down_have_shares(causes: [PieceId], shares: [Size?], down: [Bool]) {
  require every cause in causes {
    cause < shares.size <= down.size and (shares[cause] is none or down[cause])
  }

  claim shares_of(causes, shares).size <= count_down(causes, down)

  last = causes.last() else return
  only_down_have_shares(causes[..causes.size - 1], shares, down)
  prove causes == causes[..causes.size - 1] + [last]
}

// ## Why the totals don't overflow
// A piece passes on to its users no more than its causes cost it, plus a unit.

// What the pieces that have no share yet will pay for those that do.
spec fn outstanding(causes: [List<PieceId>], shares: [Size?]) -> Int {
  cost_to_all(causes[min(shares.size, causes.size)..], shares)
}

spec fn cost_to_all(causes: [List<PieceId>], shares: [Size?]) -> Int {
  claim result >= 0

  causes.sum(each => shares_of(each, shares).sum())
}

proof fn one_more_share(causes: [PieceId], earlier: [Size?], share: Size?) {
  require earlier.size < max_pieces
  claim shares_of(causes, earlier + [share]).sum()
    == shares_of(causes, earlier).sum() + causes.count_of(earlier.size) * (share else 0)

  last = causes.last() else return
  one_more_share(causes[..causes.size - 1], earlier, share)
  prove causes == causes[..causes.size - 1] + [last]
}

proof fn each_user_shares(causes: [List<PieceId>], earlier: [Size?], share: Size?) {
  require earlier.size < max_pieces
  claim cost_to_all(causes, earlier + [share])
    == cost_to_all(causes, earlier) + count_users(causes, earlier.size) * (share else 0)

  last = causes.last() else return
  each_user_shares(causes[..causes.size - 1], earlier, share)
  one_more_share(last, earlier, share)
}

proof fn outstanding_after(causes: [List<PieceId>], earlier: [Size?], share: Size?) {
  require earlier.size < causes.size <= max_pieces

  spec id = earlier.size
  spec paid = shares_of(causes[id], earlier).sum()
  claim 0 <= paid <= outstanding(causes, earlier)
  claim outstanding(causes, earlier + [share])
    <= outstanding(causes, earlier) - paid + (share else 0) * count_users(causes, id)

  each_user_shares(causes[id + 1..], earlier, share)
}
