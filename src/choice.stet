// Chooses the fact that an ordinary pass splits a branch on. Any open fact gives the same
// combinations, so this only decides how long a search takes, and their order within each size.
import ./branch { Branch, Fact }
import ./estimate { Estimate }
import ./model { PieceId }
import ./survey { Survey }

// Every outage of this many components can be tried in a few thousand steps.
const few_components = 12

// Settles which needs take a piece down before it looks inside any of them. That keeps unrelated
// ways to fail in separate branches, even if they share components.
pub fn open_fact(branch: Branch, survey: Survey, estimate: Estimate) -> Fact {
  proved require survey.is_of(branch), estimate.is_of(branch, survey)
  proved require estimate.could_stop(branch, survey, branch.service)
  claim never panics
  claim terminates
  claim branch.is_open(result)

  prove every id, causes in survey.causes {
    every cause in causes { cause < id }
  } by {
    survey.causes_matter(branch, id)
  }

  if has_few_components(branch, survey) {
    return :breaks(cheapest_component(branch, survey, estimate, branch.service))
  }

  var id = branch.service
  while not branch.worst.broken[id] {
    invariant estimate.could_stop(branch, survey, id)
    decreases id

    proof estimate.has_way_down(branch, survey, id)
    causes = open_causes(branch, survey, estimate, id)
    undecided = causes.filter(cause => survey.chances[cause] is :possible)
    if cheapest(estimate, undecided) is some(cause) {
      // Where several needs have to go down together, what they share is settled first, because
      // the estimate is only close once they share nothing.
      if branch.best.slack[id] > 0 {
        component = cheapest_component(branch, survey, estimate, cause)
        if is_shared(survey, component, causes) { return :breaks(component) }
      }

      proof estimate.has_way_down(branch, survey, cause)
      return if survey.causes[cause].is_empty() { :breaks(cause) } else { :stops(cause) }
    }

    id = causes.first() else panic("a piece that can't break has a cost only if its causes do")
  }

  proof estimate.has_way_down(branch, survey, id)
  :breaks(id)
}

// Whether a branch is so small that it's best split on components alone. That heads off the
// slowness that sweep.stet describes, and each remedy covers what the other can't. This one acts
// from the first step, but only for a dozen components. A sweep works for any number, but only
// after a thousand branches or more. Changing either one changes the order of some searches'
// answers.
//
// The assumptions count too. Otherwise a large search would try every outage of a few components in
// each of its many small branches.
fn has_few_components(branch: Branch, survey: Survey) -> Bool {
  proved require survey.is_of(branch)

  branch.assumptions.size + survey.open_component_count(branch) <= few_components
}

// Returns the causes of a piece that aren't down yet, but could be.
fn open_causes(branch: Branch, survey: Survey, estimate: Estimate, id: PieceId) -> List<PieceId> {
  proved require survey.is_of(branch), estimate.is_of(branch, survey), id < survey.causes.size
  claim never panics
  claim every cause in result { cause < id and estimate.could_stop(branch, survey, cause) }
  claim every cause in survey.causes[id] {
    if estimate.could_stop(branch, survey, cause) { result.has(cause) }
  }

  proof survey.causes_matter(branch, id)
  survey.causes[id].filter(
    cause => not branch.best.down[cause] and estimate.shares[cause] is not none
  )
}

fn cheapest(estimate: Estimate, causes: [PieceId]) -> PieceId? {
  causes.min_by(cause => estimate.shares[cause] else panic("an open cause has a cost"))
}

// Follows the cheapest causes down from a piece, as far as they go.
fn cheapest_component(
  branch: Branch,
  survey: Survey,
  estimate: Estimate,
  from: PieceId,
) -> PieceId {
  proved require survey.is_of(branch), estimate.is_of(branch, survey)
  proved require estimate.could_stop(branch, survey, from)
  claim never panics
  claim terminates
  claim branch.is_open(:breaks(result))

  var id = from
  while cheapest(estimate, open_causes(branch, survey, estimate, id)) is some(cause) {
    invariant estimate.could_stop(branch, survey, id)
    decreases id

    id = cause
  }

  proof estimate.has_way_down(branch, survey, id)
  id
}

// Returns whether a component could help to take down more than one of some pieces.
fn is_shared(survey: Survey, component: PieceId, pieces: [PieceId]) -> Bool {
  var is_affected = List.filled(survey.causes.size, false)
  for id in component..survey.causes.size {
    is_affected[id] = id == component or survey.causes[id].any(cause => is_affected[cause])
  }

  pieces.count(id => is_affected[id]) > 1
}
