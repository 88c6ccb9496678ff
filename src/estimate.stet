// Estimates how many more components have to break to stop the service. It never guesses too high,
// because a search skips the sizes below the estimate.
//
// A piece costs one component if it can break, or else the total for the cheapest causes that would
// take it down. Its users then divide that cost among them, so a shared component counts once.
import ./branch { Branch }
import ./model { PieceId }
import ./survey { Survey }

// The cost of one component. It's large so that little is lost when a share is rounded down.
const unit = 1 << 30

pub type Estimate {
  // What each piece costs one of its users. It's none if the piece doesn't matter or can't go down.
  pub readonly shares: List<Size?>,
}

pub fn Estimate.new(branch: Branch, survey: Survey) -> Estimate {
  var shares = List<Size?>.filled(survey.users.size, none)
  for id, users in survey.users {
    if users > 0 and cost(branch, id, survey.causes[id], shares) is some(total) {
      shares[id] = total / users
    }
  }

  Estimate { shares }
}

fn cost(branch: Branch, id: PieceId, causes: [PieceId], shares: [Size?]) -> Size? {
  if branch.best.down[id] { return 0 }

  enough = branch.best.model.pieces[id].spares() + 1
  by_causes = cheapest_total(causes.filter_map(cause => shares[cause]), enough)
  if branch.worst.broken[id] { min(by_causes else unit, unit) } else { by_causes }
}

fn cheapest_total(take costs: List<Size>, count: Size) -> Size? {
  if costs.size < count { return none }
  costs.sort()
  costs[..count].sum()
}

// Returns none if no more components could stop the service.
pub fn Estimate.components_to_stop(self, service: PieceId) -> Size? {
  (try @shares[service]).ceil_div(unit)
}
