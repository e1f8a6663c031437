// A lower bound that takes no effort: the most that any one need would cost to meet alone.

part dearest_proof

import ./problem { Cost, Problem, is_picked }
import ./terms { pays_for, pays_for_any_need }

pub fn need_cost(problem: Problem) -> Cost {
  proved require problem.fits() and problem.has_cover()
  claim problem.is_lower_bound(result) and pays_for_any_need(problem, problem.all(), result)
  claim never panics

  var most: Cost = 0
  for need in 0..problem.demands.size {
    invariant every done in 0..need { pays_for(problem, problem.all(), done, most) }

    most = max(most, cost_alone(problem, need))
  }

  most
}

fn cost_alone(problem: Problem, need: Size) -> Cost {
  proved require problem.fits() and problem.has_cover() and need < problem.demands.size
  claim problem.is_lower_bound(result) and pays_for(problem, problem.all(), need, result)
  claim never panics

  proof having_enough(problem, need)
  cheapest = problem.providers[need][..problem.demands[need]]
  proof listing(problem, need, cheapest.size)
  proof problem.all_cost_most(just(problem, cheapest))
  var total: Cost = 0
  for at, option in cheapest {
    invariant total == cost_of_listed(problem, cheapest[..at])

    total += problem.costs[option]
  }

  prove every picks: List<Bool> {
    if problem.is_cover(picks) { total <= problem.cost_of(picks) }
  } by {
    costing_least(problem, need, picks)
  }

  total
}
