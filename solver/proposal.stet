// Does all of a revision's searching, so that none of it can depend on the minimum saving.
//
// The cover that a group ends up with comes from two choices:
// 1. Which is the best cover that's known? The search doesn't start from what's in use, and may be
//    cut short, so its cover is weighed against a fallback that's made from the repair or the
//    patch. That's done here. The best cover keeps to the reductions, and is the same whatever the
//    minimum.
// 2. Is that worth the change? If not, the group gets its repair. That's done in savings.stet.
//
// The second choice is needed even with no minimum, since the fallback isn't the repair itself. Its
// outclassed options have given way to rivals, which may save something or may be a change for
// nothing. And the first is needed since that saving would otherwise be lost, and a group with
// nothing in use could cost more than its plain patch.

import ./budget { Budget }
import ./comparing { cheaper_of, is_no_worse, is_no_worse_in }
import ./floors { is_floor }
import ./groups { Groups, cost_within, has_one_in_use, is_closed }
import ./outclassing { Reporting }
import ./partial { Partial, kept_in, opening }
import ./patch { Patch, plain_picks }
import ./problem { Cost, Problem }
import ./reasons { Step, after, are_sound }
import ./reduce
import ./repair as repairing { is_repair }
import ./selection { Selection }
import ./solution { Solution }
import ./terms { is_lean_cover, is_within, pays_for_any_need }
import ./tidying { tidied }

pub data Proposal {
  groups: Groups,
  repair: List<Bool>,
  // The cheapest cover that was found, and reductions that it keeps to.
  best: Selection,
  steps: List<Step>,
  lower_bound: Cost,
}

pub spec fn Proposal.is_for(self, problem: Problem, allowed: [Bool]) -> Bool {
  @groups.is_for(problem, allowed)
    and is_repair(problem, allowed, @repair)
    and is_sound_choice(problem, allowed, @steps, @best)
    and are_sound(problem, opening(allowed), @steps)
    and (every step in @steps { step.is_fair(problem) })
    and every group in 0..allowed.size {
      members = @groups.members(group)
      if has_one_in_use(problem, allowed, members) {
        cost_within(problem, @best.picks, members) <= cost_within(problem, @repair, members)
      }
    }
}

// A lean cover that keeps to the reductions, and in no group is worse than the plain patch.
pub spec fn is_sound_choice(
  problem: Problem,
  allowed: [Bool],
  steps: [Step],
  best: Selection,
) -> Bool {
  best.is_for(problem)
    and is_lean_cover(problem, allowed, best.picks)
    and is_within(best.picks, kept_in(after(opening(allowed), steps, steps.size)))
    and is_no_worse(problem, allowed, best.picks, plain_picks(problem, allowed))
}

pub fn Proposal.find(
  problem: Problem,
  allowed: [Bool],
  reporting: Reporting,
  effort: Size,
) -> Proposal {
  proved require problem.fits() and problem.is_cover(allowed)
  proved require reporting.is_for(problem)
  claim result.is_for(problem, allowed) and is_floor(problem, opening(allowed), result.lower_bound)
  claim pays_for_any_need(problem, allowed, result.lower_bound)
  claim never panics
  claim terminates
  claim Budget.new.calls.size <= 1
  claim before reduce.reduce(_, _, _, given) { given.left <= effort / 2 }

  patch = Patch.of(problem, allowed)
  var budget = Budget.new(effort)
  reserved = effort - effort / 2

  // With nothing in use there's nothing to repair, so the search goes just as it would in `solve`.
  if problem.in_use.is_empty() {
    var partial = Partial.allowing(problem, allowed)
    Solution { steps, best: searched, lower_bound } =
      Solution.find(problem, reporting, edit partial, reserved, edit budget)
    best = best_afresh(problem, allowed, patch, steps, searched.picks)
    proof repairing.lean_patch_is_repair(problem, allowed, patch)
    return Proposal { groups: patch.groups, repair: patch.lean, best, steps, lower_bound }
  }

  var share = budget.split_off(effort / 4)
  repair = repairing.find(problem, allowed, patch, edit share)
  budget.take_back(share)

  var partial = Partial.allowing(problem, allowed)
  Solution { steps, best: searched, lower_bound } =
    Solution.find(problem, reporting, edit partial, reserved, edit budget)
  best = best_given_repair(problem, allowed, patch, repair, steps, searched.picks)
  Proposal { groups: patch.groups, repair, best, steps, lower_bound }
}

// The reductions are sound and fair, and the search's cover is lean and keeps to them.
spec fn is_search_result(
  problem: Problem,
  allowed: [Bool],
  steps: [Step],
  searched: [Bool],
) -> Bool {
  left = kept_in(after(opening(allowed), steps, steps.size))
  are_sound(problem, opening(allowed), steps)
    and (every step in steps { step.is_fair(problem) })
    and is_within(left, allowed)
    and is_lean_cover(problem, left, searched)
}

// Each group falls back on its repair, or on its lean patch if that's cheaper. The search's cover
// only takes the fallback's place if it's cheaper still.
fn best_given_repair(
  problem: Problem,
  allowed: [Bool],
  patch: Patch,
  repair: [Bool],
  steps: [Step],
  searched: [Bool],
) -> Selection {
  proved require problem.fits() and patch.is_for(problem, allowed)
  proved require is_repair(problem, allowed, repair)
  proved require is_search_result(problem, allowed, steps, searched)
  claim is_sound_choice(problem, allowed, steps, result)
  claim every group in 0..allowed.size {
    members = patch.groups.members(group)
    cost_within(problem, result.picks, members)
      <= min(cost_within(problem, repair, members), cost_within(problem, patch.lean, members))
  }

  claim never panics
  claim terminates

  // Both are lean, so tidying brings in no new rival for an option that was spare.
  untidy = cheaper_of(problem, allowed, patch.groups, repair, patch.lean)
  fallback = tidied(problem, allowed, untidy, steps)
  cheaper = cheaper_of(problem, allowed, patch.groups, fallback, searched)
  spec untrimmed = cheaper
  best = Selection.trimmed(problem, cheaper)

  proof {
    comparing.picking_less(problem, allowed, best.picks, untrimmed)
    comparing.chaining(problem, allowed, best.picks, repair, plain_picks(problem, allowed))
    prove every group in 0..allowed.size {
      is_no_worse_in(problem, best.picks, untidy, patch.groups.members(group))
    } by {
      prove is_closed(problem, allowed, patch.groups.members(group))
    }
  }

  best
}

// With nothing in use, each group keeps the search's cover, as in `solve`. It only falls back on
// its lean patch if that cover costs more than the plain patch, which a revision promises not to.
fn best_afresh(
  problem: Problem,
  allowed: [Bool],
  patch: Patch,
  steps: [Step],
  searched: [Bool],
) -> Selection {
  spec plain = plain_picks(problem, allowed)

  proved require problem.fits() and patch.is_for(problem, allowed) and problem.in_use.is_empty()
  proved require is_search_result(problem, allowed, steps, searched)
  claim is_sound_choice(problem, allowed, steps, result)
  claim never panics
  claim terminates

  groups = patch.groups
  costs = groups.costs(problem, searched)
  limits = groups.costs(problem, patch.plain)
  is_too_dear = List.filled_by(costs.size, group => costs[group] > limits[group])
  fallback = tidied(problem, allowed, patch.lean, steps)
  mixed = groups.mix(searched, fallback, is_too_dear)

  proof {
    groups.covering(problem, allowed, searched, fallback, is_too_dear, mixed)
    comparing.chaining(problem, allowed, fallback, patch.lean, plain)
    prove every group in 0..allowed.size {
      is_no_worse_in(problem, mixed, plain, groups.members(group))
    } by {
      members = groups.members(group)
      prove is_closed(problem, allowed, members)
      if is_too_dear[group] {
        prove cost_within(problem, mixed, members) == cost_within(problem, fallback, members)
        prove is_no_worse_in(problem, fallback, plain, members)
      } else {
        prove cost_within(problem, mixed, members) == cost_within(problem, searched, members)
        prove cost_within(problem, patch.plain, members) == cost_within(problem, plain, members)
        comparing.having_to_add(problem, allowed, searched, plain, members)
      }
    }

    comparing.joining_groups(problem, allowed, groups, mixed, plain)
  }

  spec untrimmed = mixed
  best = Selection.trimmed(problem, mixed)
  proof comparing.picking_less(problem, allowed, best.picks, untrimmed)
  best
}
