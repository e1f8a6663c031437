// Why prices give a lower bound: the argument at the top of bound.stet, step by step.

part of bound

spec fn price_of(prices: [Price], need: Int) -> Int {
  if 0 <= need < prices.size { prices[need] } else { 0 }
}

// The price of each of the first `count` needs, as often as it's required.
spec fn price_of_demands(problem: Problem, prices: [Price], count: Int) -> Int {
  range_list(0, count).sum(need => price_of(prices, need) * (problem.demands.get(need) else 0))
}

spec fn price_of_needs(problem: Problem, prices: [Price], option: Int) -> Int {
  range_list(0, prices.size)
    .sum(need => if problem.does_meet(option, need) { price_of(prices, need) } else { 0 })
}

spec fn exact_margin(problem: Problem, prices: [Price], option: Int) -> Int {
  (problem.costs.get(option) else 0) * scale - price_of_needs(problem, prices, option)
}

spec fn least_margin(problem: Problem, decisions: [Decision], prices: [Price], option: Int) -> Int {
  margin = exact_margin(problem, prices, option)
  match decisions.get(option) else :dropped {
    :taken => margin
    :open => min(margin, 0)
    :dropped => 0
  }
}

spec fn paid_margin(problem: Problem, picks: [Bool], prices: [Price], option: Int) -> Int {
  if is_picked(picks, option) { exact_margin(problem, prices, option) } else { 0 }
}

// A sum over an option's list of needs is a sum over all the needs that it meets.
proof fn listed_prices(prices: [Price], needs: [Size]) {
  require is_set_below(needs, prices.size)
  decreases needs.size
  claim needs.sum(need => price_of(prices, need))
    == range_list(0, prices.size)
      .sum(need => if any met in needs { met == need } { price_of(prices, need) } else { 0 })

  if needs.last() is some(last) {
    earlier = needs[..needs.size - 1]
    listed_prices(prices, earlier)
    sum_differs_at(
      range_list(0, prices.size),
      last,
      need => if any met in needs { met == need } { price_of(prices, need) } else { 0 },
      need => if any met in earlier { met == need } { price_of(prices, need) } else { 0 },
    )
  }
}

// The prices of some needs come to no more than all the prices do.
proof fn within_total(prices: [Price], needs: [Size], count: Int) {
  require 0 <= count <= prices.size
  decreases count
  claim range_list(0, count)
      .sum(need => if any met in needs { met == need } { price_of(prices, need) } else { 0 })
    <= prices[..count].sum()

  if count > 0 { within_total(prices, needs, count - 1) }
}

// What one option pays toward one need.
spec fn payment(problem: Problem, picks: [Bool], prices: [Price], option: Int, need: Int) -> Int {
  if is_picked(picks, option) and problem.does_meet(option, need) {
    price_of(prices, need)
  } else {
    0
  }
}

proof fn paid_to_need(problem: Problem, picks: [Bool], prices: [Price], need: Int, count: Int) {
  decreases count
  require count >= 0
  claim range_list(0, count).sum(option => payment(problem, picks, prices, option, need))
    == price_of(prices, need) * range_list(0, count)
      .count(option => is_picked(picks, option) and problem.does_meet(option, need))

  if count > 0 { paid_to_need(problem, picks, prices, need, count - 1) }
}

// A cover pays for every demand, and for the margins of its own options.
proof fn weak_duality(problem: Problem, picks: [Bool], prices: [Price]) {
  require problem.is_cover(picks), prices.size == problem.demands.size
  claim price_of_demands(problem, prices, prices.size)
      + range_list(0, picks.size).sum(option => paid_margin(problem, picks, prices, option))
    <= problem.cost_of(picks) * scale

  options = range_list(0, picks.size)
  needs = range_list(0, prices.size)
  prove every need in needs {
    price_of(prices, need) * problem.times_met(picks, need)
      == options.sum(option => payment(problem, picks, prices, option, need))
  } by {
    paid_to_need(problem, picks, prices, need, picks.size)
  }

  sum_by_rows_or_columns(
    options,
    needs,
    (option, need) => payment(problem, picks, prices, option, need),
    option => if is_picked(picks, option) { price_of_needs(problem, prices, option) } else { 0 },
    need => price_of(prices, need) * problem.times_met(picks, need),
  )
  sum_le(
    needs,
    need => price_of(prices, need) * (problem.demands.get(need) else 0),
    need => price_of(prices, need) * problem.times_met(picks, need),
  )
  margins_and_prices(problem, picks, prices, picks.size)
}

proof fn margins_and_prices(problem: Problem, picks: [Bool], prices: [Price], count: Int) {
  require 0 <= count <= picks.size == problem.costs.size
  decreases count
  claim range_list(0, count).sum(option => paid_margin(problem, picks, prices, option))
      + range_list(0, count).sum(option => if is_picked(picks, option) {
        price_of_needs(problem, prices, option)
      } else {
        0
      })
    == range_list(0, count).sum(option => problem.paid_for(picks, option)) * scale

  if count > 0 { margins_and_prices(problem, picks, prices, count - 1) }
}

// A cover pays at least the least margins, and more for each open option where it goes against
// them.
proof fn margins_paid(
  problem: Problem,
  decisions: [Decision],
  picks: [Bool],
  prices: [Price],
  count: Int,
) {
  require agrees(decisions, picks), 0 <= count <= picks.size
  decreases count

  spec extra = range_list(0, count).sum(option => paid_margin(problem, picks, prices, option))
    - range_list(0, count).sum(option => least_margin(problem, decisions, prices, option))
  claim extra >= 0
  claim every option in 0..count {
    paid_margin(problem, picks, prices, option) - least_margin(problem, decisions, prices, option)
      <= extra
  }

  if count > 0 { margins_paid(problem, decisions, picks, prices, count - 1) }
}
