// Passes up the savings that are too small to bother with.

part savings_proof

import ./floors { is_within }
import ./groups { Groups, cost_within, is_closed }
import ./overruling
import ./partial { kept_in, opening }
import ./patch as patching { Patch, is_no_worse, is_no_worse_in, plain_picks }
import ./problem { Cost, Problem, is_picked }
import ./reasons { Step, after, are_sound }
import ./selection { Selection, is_essential }

// A cover, its cost, and reductions that it keeps to.
pub data Outcome { picks: List<Bool>, cost: Cost, steps: List<Step> }

// Takes the best cover that was found, and puts the patch back in each group that has an option in
// use and saves less than the minimum. `steps` are the reductions that came before the search.
pub fn pass_up(
  problem: Problem,
  allowed: [Bool],
  patch: Patch,
  take steps: List<Step>,
  best: Selection,
  minimum: Cost,
) -> Outcome {
  spec start = opening(allowed)

  proved require problem.fits() and patch.is_for(problem, allowed)
  proved require are_sound(problem, start, steps) and every step in steps { step.is_fair(problem) }
  proved require best.is_for(problem)
    and is_within(best.picks, kept_in(after(start, steps, steps.size)))
  proved require is_lean_cover(problem, allowed, best.picks)
  proved require is_no_worse(problem, allowed, best.picks, plain_picks(problem, allowed))
  proved require if not problem.in_use.is_empty() {
    every group in 0..allowed.size {
      cost_within(problem, best.picks, patch.groups.members(group))
        <= cost_within(problem, patch.lean, patch.groups.members(group))
    }
  }

  claim is_lean_cover(problem, allowed, result.picks)
  claim is_no_worse(problem, allowed, result.picks, plain_picks(problem, allowed))
  claim if minimum == 0 { result.picks == best.picks and result.cost == best.cost }
  claim is_judged(problem, allowed, patch.groups, minimum, best.picks, result.picks)
  claim best.cost <= result.cost == problem.cost_of(result.picks)
  claim are_sound(problem, start, result.steps)
  claim is_within(result.picks, kept_in(after(start, result.steps, result.steps.size)))
  claim never panics
  claim terminates

  // No group saves less than nothing, so there's no need to look.
  proof never_falling_short(problem, allowed, patch.groups, best.picks)
  if minimum == 0 { return Outcome { picks: best.picks, cost: best.cost, steps } }

  is_held = held_groups(problem, allowed, patch, best.picks, minimum)
  picks = patch.groups.mix(best.picks, patch.lean, is_held)
  proof patching.picking_less(problem, allowed, patch.lean, plain_picks(problem, allowed))
  proof staying_lean(problem, allowed, patch.groups, best.picks, patch.lean, is_held, picks)
  proof staying_no_worse(problem, allowed, patch.groups, best.picks, patch.lean, is_held, picks)
  proof paying_more(problem, allowed, patch.groups, best.picks, patch.lean, is_held, picks)
  Outcome {
    cost: problem.total_cost(picks),
    steps: overruling.steps_for(problem, allowed, patch.groups, steps, picks),
    picks,
  }
}

// Marks the groups that have an option in use, and where the picks save less than the minimum.
fn held_groups(
  problem: Problem,
  allowed: [Bool],
  patch: Patch,
  picks: [Bool],
  minimum: Cost,
) -> List<Bool> {
  proved require problem.fits() and patch.is_for(problem, allowed) and picks.size == allowed.size
  claim result.size == allowed.size
  claim every group, is_held in result {
    is_held == falls_short(problem, allowed, minimum, picks, patch.groups.members(group))
  }

  claim never panics

  options: List<Size> = List.filled_by(allowed.size, option => option)
  is_in_use =
    patch.groups.having(options.filter(option => allowed[option] and problem.in_use.has(option)))
  plain_costs = patch.groups.costs(problem, patch.plain)
  costs = patch.groups.costs(problem, picks)
  List.filled_by(
    costs.size,
    group => is_in_use[group] and plain_costs[group] - costs[group] < minimum,
  )
}
