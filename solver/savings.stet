// Passes up the savings that are too small to bother with.

import ./overruling
import ./patch { Patch }
import ./problem { Cost, Problem }
import ./reasons { Step }
import ./selection { Selection }

// A cover, its cost, and reductions that it keeps to.
pub data Outcome { picks: List<Bool>, cost: Cost, steps: List<Step> }

// Takes the best cover that was found, and puts the patch back in each group that has an option in
// use and saves less than the minimum. `steps` are the reductions that came before the search.
pub fn pass_up(
  problem: Problem,
  allowed: [Bool],
  patch: Patch,
  take steps: List<Step>,
  best: Selection,
  minimum: Cost,
) -> Outcome {
  // No group saves less than nothing, so there's no need to look.
  if minimum == 0 { return Outcome { picks: best.picks, cost: best.cost, steps } }

  picks = patch.groups.mix(
    best.picks,
    patch.lean,
    held_groups(problem, allowed, patch, best.picks, minimum),
  )
  Outcome {
    cost: problem.total_cost(picks),
    steps: overruling.steps_for(problem, allowed, patch.groups, steps, picks),
    picks,
  }
}

// Marks the groups that have an option in use, and where the picks save less than the minimum.
fn held_groups(
  problem: Problem,
  allowed: [Bool],
  patch: Patch,
  picks: [Bool],
  minimum: Cost,
) -> List<Bool> {
  options: List<Size> = List.filled_by(allowed.size, option => option)
  is_in_use =
    patch.groups.having(options.filter(option => allowed[option] and problem.in_use.has(option)))
  plain_costs = patch.groups.costs(problem, patch.plain)
  costs = patch.groups.costs(problem, picks)
  List.filled_by(
    costs.size,
    group => is_in_use[group] and plain_costs[group] - costs[group] < minimum,
  )
}
