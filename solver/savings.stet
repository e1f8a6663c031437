// Holds each group to its repair, unless it has a saving that's worth the change. This is the
// second of the two choices that proposal.stet describes.

part savings_proof

import ./comparing { is_no_worse }
import ./groups { Groups, cost_within, has_one_in_use }
import ./overruling
import ./partial { kept_in, opening }
import ./patch { plain_picks }
import ./problem { Cost, Problem, is_picked }
import ./proposal { Proposal }
import ./reasons { Step, after, are_sound }
import ./terms { is_lean_cover, is_within }

// A cover, its cost, and reductions that it keeps to.
pub data Verdict { picks: List<Bool>, cost: Cost, steps: List<Step> }

// Takes the best cover that was found, and puts the repair in each group that has an option in use
// and saves nothing, or less than the minimum.
pub fn pass_up(problem: Problem, allowed: [Bool], found: Proposal, minimum: Cost) -> Verdict {
  spec start = opening(allowed)

  proved require problem.fits() and found.is_for(problem, allowed)
  claim is_lean_cover(problem, allowed, result.picks)
  claim is_no_worse(problem, allowed, result.picks, plain_picks(problem, allowed))
  claim if minimum == 0 { result.cost == found.best.cost }
  claim is_judged(
    problem, allowed, found.groups, minimum, found.repair, found.best.picks, result.picks,
  )
  claim found.best.cost <= result.cost == problem.cost_of(result.picks)
  claim are_sound(problem, start, result.steps)
  claim is_within(result.picks, kept_in(after(start, result.steps, result.steps.size)))
  claim never panics
  claim terminates

  Proposal { groups, repair, best, steps, .. } = found
  is_held = held_groups(problem, allowed, groups, repair, best.picks, minimum)
  picks = groups.mix(best.picks, repair, is_held)
  if picks == best.picks { return Verdict { picks, cost: best.cost, steps } }

  proof comparing.staying_lean(problem, allowed, groups, best.picks, repair, is_held, picks)
  proof comparing.staying_no_worse(problem, allowed, groups, best.picks, repair, is_held, picks)
  proof groups.mix_keeps_group_costs(problem, best.picks, repair, is_held, picks)
  proof no_dearer_in_all(problem, allowed, groups, best.picks, picks)
  prove if minimum == 0 { problem.cost_of(picks) <= problem.cost_of(best.picks) } by {
    no_dearer_in_all(problem, allowed, groups, picks, best.picks)
  }

  Verdict {
    cost: problem.total_cost(picks),
    steps: overruling.steps_for(problem, allowed, groups, steps, picks),
    picks,
  }
}

// Marks the groups that have an option in use, and where the picks save too little.
fn held_groups(
  problem: Problem,
  allowed: [Bool],
  groups: Groups,
  repair: [Bool],
  picks: [Bool],
  minimum: Cost,
) -> List<Bool> {
  proved require problem.fits() and groups.is_for(problem, allowed)
  proved require picks.size == repair.size == allowed.size
  claim result.size == allowed.size
  claim every group, is_held in result {
    is_held == saves_too_little(problem, allowed, minimum, repair, picks, groups.members(group))
  }

  claim never panics

  is_in_use = groups.in_use(problem, allowed)
  repair_costs = groups.costs(problem, repair)
  costs = groups.costs(problem, picks)
  List.filled_by(costs.size, group => {
    is_in_use[group] and repair_costs[group] - costs[group] < max(minimum, 1)
  })
}
