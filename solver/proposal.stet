// Does all of a revision's searching, so that none of it can depend on the minimum saving.

import ./budget { Budget }
import ./comparing { is_no_worse }
import ./floors { is_floor }
import ./groups { Groups, cost_within }
import ./outclassing { Reporting }
import ./partial { Partial, kept_in, opening }
import ./patch { Patch, plain_picks }
import ./problem { Cost, Problem }
import ./reasons { Step, after, are_sound }
import ./reduce
import ./repair as repairing { is_repair }
import ./selection { Selection }
import ./solution { Solution }
import ./terms { is_lean_cover, is_within, pays_for_any_need }

pub data Proposal {
  groups: Groups,
  repair: List<Bool>,
  // The cheapest cover that was found, and reductions that it keeps to.
  best: Selection,
  steps: List<Step>,
  lower_bound: Cost,
}

pub spec fn Proposal.is_for(self, problem: Problem, allowed: [Bool]) -> Bool {
  @groups.is_for(problem, allowed)
    and is_repair(problem, allowed, @repair)
    and @best.is_for(problem)
    and is_lean_cover(problem, allowed, @best.picks)
    and is_no_worse(problem, allowed, @best.picks, plain_picks(problem, allowed))
    and are_sound(problem, opening(allowed), @steps)
    and (every step in @steps { step.is_fair(problem) })
    and is_within(@best.picks, kept_in(after(opening(allowed), @steps, @steps.size)))
    and (problem.in_use.is_empty() or every group in 0..allowed.size {
      cost_within(problem, @best.picks, @groups.members(group))
        <= cost_within(problem, @repair, @groups.members(group))
    })
}

pub fn Proposal.find(
  problem: Problem,
  allowed: [Bool],
  reporting: Reporting,
  effort: Size,
) -> Proposal {
  proved require problem.fits() and problem.is_cover(allowed)
  proved require reporting.is_for(problem)
  claim result.is_for(problem, allowed) and is_floor(problem, opening(allowed), result.lower_bound)
  claim pays_for_any_need(problem, allowed, result.lower_bound)
  claim never panics
  claim terminates
  claim Budget.new.calls.size <= 1
  claim before reduce.reduce(_, _, _, given) { given.left <= effort / 2 }

  patch = Patch.of(problem, allowed)
  var budget = Budget.new(effort)
  var share = budget.split_off(effort / 4)
  repair = repairing.find(problem, allowed, patch, edit share)
  budget.take_back(share)

  var partial = Partial.allowing(problem, allowed)
  Solution { steps, best: found, lower_bound } =
    Solution.find(problem, reporting, edit partial, effort - effort / 2, edit budget)
  best = patch.weigh(problem, allowed, repair, steps, found.picks)
  Proposal { groups: patch.groups, repair, best, steps, lower_bound }
}
