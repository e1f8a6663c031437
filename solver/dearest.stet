// A lower bound that takes no effort: the most that any one need would cost to meet alone.

import ./problem { Cost, Problem }

pub fn need_cost(problem: Problem) -> Cost {
  proved require problem.fits() and problem.has_cover()
  claim problem.is_lower_bound(result)
  claim never panics

  var most: Cost = 0
  for need in 0..problem.demands.size { most = max(most, cost_alone(problem, need)) }
  most
}

fn cost_alone(problem: Problem, need: Size) -> Cost {
  proved require problem.fits() and problem.has_cover() and need < problem.demands.size
  claim problem.is_lower_bound(result)
  claim never panics

  var total: Cost = 0
  for option in problem.providers[need][..problem.demands[need]] { total += problem.costs[option] }
  total
}
