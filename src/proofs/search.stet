// Why a pass meets each minimal combination just once.
part of search

// ## The order of a pass

// The pass hasn't gone past this combination yet.
spec fn Search.is_ahead(self, combination: [Bool]) -> Bool {
  @branch.has(combination) or comes_after(@branch, combination)
}

// The pass had gone past this combination before it started over.
spec fn Search.came_before_sweep(self, combination: [Bool]) -> Bool {
  @sweep is some(sweep) and is_in_first_half(@branch.best.model, sweep.left_off_at, combination)
}

// The next pass won't skip this combination's size.
spec fn Search.is_put_off(self, combination: [Bool]) -> Bool {
  @next_size is some(size) and size <= size_of(combination)
}

spec fn comes_after(branch: Branch, combination: [Bool]) -> Bool {
  branch.best.model.is_combination(combination)
    and is_in_second_half(branch.best.model, branch.assumptions, combination)
}

// The first assumption that's false of the combination is the first half of its split.
spec fn is_in_second_half(model: Model, assumptions: [Assumption], combination: [Bool]) -> Bool {
  latest = assumptions.last() else return false
  earlier = assumptions[..assumptions.size - 1]
  if every assumption in earlier { assumption.is_true_of(model, combination) } {
    latest.holds and not latest.is_true_of(model, combination)
  } else {
    is_in_second_half(model, earlier, combination)
  }
}

// The combination is neither in the branch that these assumptions make, nor in one after it.
spec fn is_in_first_half(model: Model, assumptions: [Assumption], combination: [Bool]) -> Bool {
  (any assumption in assumptions { not assumption.is_true_of(model, combination) })
    and not is_in_second_half(model, assumptions, combination)
}

proof fn splitting_keeps_ahead(whole: Branch, half: Branch, assumption: Assumption) {
  require half.is_same_search(whole), half.assumptions == whole.assumptions + [assumption]
  claim every combination: List<Bool> {
    half.has(combination)
      == (whole.has(combination) and assumption.is_true_of(whole.best.model, combination))
  }

  claim every combination: List<Bool> {
    comes_after(half, combination)
      == (comes_after(whole, combination)
        or (assumption.holds and whole.has(combination) and not half.has(combination)))
  }
}

// ## Why a search ends
// No fact is assumed twice, so a pass's tree is finite, a pass starts over at most once, and each
// pass is for a larger size.

// A bound on the steps that a search has still to take. It's far too large to say how long they
// are.
pub spec fn Search.steps_left(self) -> Int {
  if @is_complete { return 0 }
  later_passes = size_bound - (@finished_size + 1)
  walk = tree_size(@branch.fact_count())
  branches_left(@branch) + (if @sweep is none { walk } else { 0 }) + later_passes * 2 * walk
}

spec fn tree_size(height: Int) -> Int {
  claim result >= 1

  if height <= 0 { 1 } else { 1 + 2 * tree_size(height - 1) }
}

spec fn branches_left(branch: Branch) -> Int {
  tree_size(branch.fact_count() - branch.assumptions.size) + branches_after(branch)
}

spec fn branches_after(branch: Branch) -> Int {
  size_of_second_halves(branch.assumptions, branch.fact_count())
}

spec fn size_of_second_halves(assumptions: [Assumption], height: Int) -> Int {
  claim result >= 0

  latest = assumptions.last() else return 0
  size_of_second_halves(assumptions[..assumptions.size - 1], height)
    + if latest.holds { tree_size(height - assumptions.size) } else { 0 }
}

// ## What's known of a branch's minimal combinations

// No smaller part of a minimal combination stops the service.
proof fn minimal_has_no_smaller(model: Model, part: [Bool], combination: [Bool], service: Int) {
  require model.is_minimal(combination, service),
    is_within(part, combination),
    model.stops(part, service)
  claim part == combination

  prove every id in 0..part.size { part[id] == combination[id] } by {
    if not part[id] {
      model.effect_grows(part, combination.with_item_at(id, false))
    }
  }
}

proof fn cases_bound_minimal(branch: Branch) {
  claim every combination: List<Bool> {
    if branch.has(combination) and branch.is_minimal(combination) {
      branch.worst.down[branch.service]
        and if branch.best.down[branch.service] {
          combination == branch.best.broken
        } else {
          size_of(combination) > size_of(branch.best.broken)
        }
    }
  } by {
    branch.is_between_cases(combination)
    if branch.best.down[branch.service] {
      minimal_has_no_smaller(branch.best.model, branch.best.broken, combination, branch.service)
    }
  }
}

proof fn survey_covers_minimal(branch: Branch, survey: Survey) {
  require survey.is_of(branch)
  claim every combination: List<Bool> {
    if branch.has(combination) and branch.is_minimal(combination) {
      every member, is_broken in branch.best.broken {
        if is_broken {
          restores_any(branch.best.model, branch.best.broken, member, survey.frontier)
        }
      }
    }
  } by {
    survey.minimal_needs_frontier(branch, combination)
  }
}

proof fn estimate_bounds_minimal(branch: Branch, survey: Survey, estimate: Estimate) {
  require survey.is_of(branch), estimate.is_of(branch, survey)
  claim every combination: List<Bool> {
    if branch.has(combination) and branch.is_minimal(combination) {
      estimate.components_to_stop(branch.service) is some(more)
        and size_of(branch.best.broken) + more <= size_of(combination)
    }
  } by {
    estimate.is_never_too_high(branch, survey, combination)
  }
}
