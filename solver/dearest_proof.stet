// Why no way of meeting a need costs less than its cheapest options do.

part of dearest

spec fn just(problem: Problem, options: [Size]) -> [Bool] {
  range_list(0, problem.costs.size).map(option => any listed in options { listed == option })
}

spec fn cost_of_listed(problem: Problem, options: [Size]) -> Int {
  options.sum(option => problem.costs.get(option) else 0)
}

// What a need's first `count` options cost, and how often they meet it.
proof fn listing(problem: Problem, need: Int, count: Int) {
  require 0 <= need < problem.demands.size, 0 <= count <= problem.providers[need].size
  decreases count

  spec first = problem.providers[need][..count]
  claim problem.cost_of(just(problem, first)) == cost_of_listed(problem, first)
  claim problem.times_met(just(problem, first), need) == count

  if count > 0 {
    listing(problem, need, count - 1)
    problem.changing_one(
      just(problem, problem.providers[need][..count - 1]),
      just(problem, first),
      problem.providers[need][count - 1],
    )
  }
}

proof fn having_enough(problem: Problem, need: Int) {
  require problem.has_cover(), 0 <= need < problem.demands.size
  claim problem.demands[need] <= problem.providers[need].size

  listing(problem, need, problem.providers[need].size)
  prove problem.times_met(problem.all(), need)
    == problem.times_met(just(problem, problem.providers[need]), need)
}

// The cheapest options cost no more than the last of them, and the others no less.
proof fn costing_least(problem: Problem, need: Int, picks: [Bool]) {
  require 0 <= need < problem.demands.size, problem.demands[need] <= problem.providers[need].size
  require problem.times_met(picks, need) >= problem.demands[need]

  spec cheapest = just(problem, problem.providers[need][..problem.demands[need]])
  claim problem.cost_of(cheapest) <= problem.cost_of(picks)

  demand = problem.demands[need]
  listing(problem, need, demand)
  if demand > 0 {
    price = problem.costs[problem.providers[need][demand - 1]]
    exchanging(problem, need, price, cheapest, picks, problem.costs.size)
  }
}

// Less a price for each time that they meet the need, the picks still cost at least the cheapest.
proof fn exchanging(
  problem: Problem,
  need: Int,
  price: Int,
  cheapest: [Bool],
  picks: [Bool],
  count: Int,
) {
  require 0 <= count <= problem.costs.size
  require every option, cost in problem.costs {
    if is_picked(cheapest, option) {
      problem.does_meet(option, need) and cost <= price
    } else {
      not problem.does_meet(option, need) or cost >= price
    }
  }

  decreases count

  claim range_list(0, count).sum(option => problem.paid_for(cheapest, option))
      - price * range_list(0, count)
        .count(option => is_picked(cheapest, option) and problem.does_meet(option, need))
    <= range_list(0, count).sum(option => problem.paid_for(picks, option))
      - price * range_list(0, count)
        .count(option => is_picked(picks, option) and problem.does_meet(option, need))

  if count > 0 { exchanging(problem, need, price, cheapest, picks, count - 1) }
}
