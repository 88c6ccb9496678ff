// Estimates how many more components have to break to stop the service. It never guesses too high,
// because a search skips the sizes below the estimate.
//
// A piece costs one component if it can break, or else the total for the cheapest causes that would
// take it down. Its users then divide that cost among them, so a shared component counts once.
part proofs/estimate

import ./branch { are_chances_right, Branch }
import ./model { count_down, max_pieces, PieceId, size_of }
import ./survey { count_users, Survey }

// The cost of one component. It's large so that little is lost when a share is rounded down.
const unit = 1 << 30

pub type Estimate {
  // What each piece costs one of its users. It's none if the piece doesn't matter or can't go down.
  pub readonly shares: List<Size?>,
}

pub fn Estimate.new(branch: Branch, survey: Survey) -> Estimate {
  proved require survey.is_of(branch)
  claim never panics
  claim result.is_of(branch, survey)
  claim every share in result.shares { (share else 0) <= unit * result.shares.size }

  var shares = List<Size?>.filled(survey.users.size, none)
  for id, users in survey.users {
    // Each share depends only on earlier ones, so it stays fair as the rest are filled in.
    invariant every each in 0..id { is_fair_share(branch, survey, shares[..each], shares[each]) }
    invariant outstanding(survey.causes, shares[..id]) <= unit * id

    spec earlier = shares[..id]
    if users > 0 { shares[id] = next_share(branch, survey, shares[..id]) }
    proof outstanding_after(survey.causes, earlier, shares[id])
  }

  Estimate { shares }
}

// Returns the share of the piece that comes after those in `earlier`.
fn next_share(branch: Branch, survey: Survey, earlier: [Size?]) -> Size? {
  proved require survey.is_of(branch)
  proved require earlier.size < survey.users.size and survey.users[earlier.size] > 0
  proved require outstanding(survey.causes, earlier) <= unit * earlier.size
  claim never panics
  claim is_fair_share(branch, survey, earlier, result)
  claim (result else 0) <= unit * (earlier.size + 1)
  claim (result else 0) * count_users(survey.causes, earlier.size)
    <= shares_of(survey.causes[earlier.size], earlier).sum() + unit

  id = earlier.size
  proof outstanding_after(survey.causes, earlier, none)
  if branch.best.down[id] { return 0 }

  enough = branch.best.model.pieces[id].spares() + 1
  by_causes = cheapest_total(known_shares(survey.causes[id], earlier), enough)
  cost = if branch.worst.broken[id] { min(by_causes else unit, unit) } else { try by_causes }
  cost / survey.users[id]
}

fn known_shares(causes: [PieceId], shares: [Size?]) -> List<Size> {
  proved require every cause in causes { cause < shares.size }
  claim result == shares_of(causes, shares)

  causes.filter_map(cause => shares[cause])
}

fn cheapest_total(take costs: List<Size>, count: Size) -> Size? {
  require count > 0
  proved require costs.sum() <= unit * max_pieces
  claim never panics
  claim if result is some(total) {
    is_at_most_cheapest(total, old costs, count)
      and total <= (old costs).sum()
      and (old costs).size >= count
  } else {
    (old costs).size < count
  }

  if costs.size < count { return none }
  costs.sort()
  proof first_are_cheapest(old costs, costs, count)
  costs[..count].sum()
}

// Whether a piece matters, and isn't down yet but could be.
pub spec fn Estimate.could_stop(self, branch: Branch, survey: Survey, id: PieceId) -> Bool {
  id < min(@shares.size, min(survey.users.size, branch.best.down.size))
    and survey.users[id] > 0
    and not branch.best.down[id]
    and @shares[id] is not none
}

// Returns none if no more components could stop the service.
pub fn Estimate.components_to_stop(self, service: PieceId) -> Size? {
  (try @shares[service]).ceil_div(unit)
}
