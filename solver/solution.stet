// Takes a numbered problem through each stage: the reductions, the search and the last trim.

import ./budget { Budget }
import ./floors { is_floor }
import ./outclassing { Reporting }
import ./partial { Partial, kept_in }
import ./piece_search
import ./problem { Cost, Problem }
import ./reasons { Step, after, are_sound }
import ./reduce
import ./rest { Rest }
import ./selection { Selection }
import ./terms { is_lean_cover, is_within, pays_for_any_need }
import ./twins

pub data Solution { steps: List<Step>, best: Selection, lower_bound: Cost }

// Finds a low-cost cover that agrees with `partial`, and adds the reductions' decisions to that.
// `reserved` steps of the budget are kept for the search, and the reductions may take the others.
pub fn Solution.find(
  problem: Problem,
  reporting: Reporting,
  edit partial: Partial,
  reserved: Size,
  edit budget: Budget,
) -> Solution {
  proved require reserved <= budget.left
  proved require problem.fits() and reporting.is_for(problem)
  proved require partial.is_for(problem) and problem.is_cover(kept_in(partial.decisions))
  claim partial.is_for(problem) and are_sound(problem, old partial.decisions, result.steps)
  claim partial.decisions == after(old partial.decisions, result.steps, result.steps.size)
  claim every step in result.steps { step.is_fair(problem) }
  claim partial.leaves_only_choices(problem)
  claim result.best.is_for(problem)
  claim is_lean_cover(problem, kept_in(partial.decisions), result.best.picks)
  claim is_within(kept_in(partial.decisions), kept_in(old partial.decisions))
  claim is_floor(problem, old partial.decisions, result.lower_bound)
  claim pays_for_any_need(problem, kept_in(old partial.decisions), result.lower_bound)
  claim budget.left <= old budget.left
  claim never panics
  claim terminates
  claim before reduce.reduce(_, _, _, given) { given.left <= old budget.left - reserved }

  var share = budget.split_off(budget.left - reserved)
  steps = reduce.reduce(problem, reporting, edit partial, edit share)
  budget.take_back(share)
  proof reasons.staying_decided(problem, old partial.decisions, steps, 0, steps.size)

  rest = Rest.new(problem, partial)
  found = piece_search.solve(rest.problem, edit budget)
  proof rest.bound_pays_for_any_need(
    problem,
    partial.decisions,
    kept_in(old partial.decisions),
    found.lower_bound,
  )
  var rest_picks = copy found.picks
  twins.prefer_earlier(rest.problem, edit rest_picks)
  whole_picks = rest.whole_picks(partial, rest_picks)
  proof rest.matching(problem, partial.decisions, whole_picks)
  proof problem.all_cost_most(whole_picks)
  best = Selection.trimmed(problem, whole_picks)
  Solution { steps, best, lower_bound: rest.taken_cost + found.lower_bound }
}
