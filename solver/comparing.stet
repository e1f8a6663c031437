// Compares two covers group by group.

part comparing_proof

import ./groups { Groups, cost_within, is_closed }
import ./patch { plain_picks }
import ./problem { Problem, is_picked }
import ./terms { is_essential, is_lean, is_lean_cover, is_within }

pub spec fn adds_within(problem: Problem, picks: [Bool], within: [Bool]) -> Bool {
  any option in 0..problem.costs.size {
    is_picked(within, option) and is_picked(picks, option) and not problem.in_use.has(option)
  }
}

// The picks cost no more than the others, and less if only they have something new.
pub spec fn is_no_worse_in(
  problem: Problem,
  picks: [Bool],
  others: [Bool],
  within: [Bool],
) -> Bool {
  must_save = adds_within(problem, picks, within) and not adds_within(problem, others, within)
  cost_within(problem, picks, within) + Int(must_save) <= cost_within(problem, others, within)
}

pub spec fn is_no_worse(problem: Problem, allowed: [Bool], picks: [Bool], others: [Bool]) -> Bool {
  every within: List<Bool> {
    if is_closed(problem, allowed, within) { is_no_worse_in(problem, picks, others, within) }
  }
}

// Returns a cover, with the rival in each group where that's cheaper.
pub fn cheaper_of(
  problem: Problem,
  allowed: [Bool],
  groups: Groups,
  cover: [Bool],
  rival: [Bool],
) -> List<Bool> {
  proved require problem.fits() and groups.is_for(problem, allowed)
  proved require problem.is_cover(cover) and is_within(cover, allowed)
  proved require problem.is_cover(rival) and is_within(rival, allowed)
  claim problem.is_cover(result) and is_no_worse(problem, allowed, result, cover)
  claim every option in 0..result.size {
    result[option] == cover[option] or result[option] == rival[option]
  }

  claim every group in 0..allowed.size {
    members = groups.members(group)
    cost_within(problem, result, members)
      == min(cost_within(problem, cover, members), cost_within(problem, rival, members))
  }

  claim if is_lean_cover(problem, allowed, cover) and is_lean_cover(problem, allowed, rival) {
    is_lean_cover(problem, allowed, result)
  }

  claim never panics

  costs = groups.costs(problem, cover)
  rival_costs = groups.costs(problem, rival)
  uses_rival = List.filled_by(costs.size, group => rival_costs[group] < costs[group])
  mixed = groups.mix(cover, rival, uses_rival)
  proof groups.covering(problem, allowed, cover, rival, uses_rival, mixed)
  proof groups.mix_keeps_group_costs(problem, cover, rival, uses_rival, mixed)

  proof joining_groups(problem, allowed, groups, mixed, cover)
  prove if is_lean_cover(problem, allowed, cover) and is_lean_cover(problem, allowed, rival) {
    is_lean_cover(problem, allowed, mixed)
  } by {
    staying_lean(problem, allowed, groups, cover, rival, uses_rival, mixed)
  }

  mixed
}
