// A lower bound on cost, from a price for each need (a Lagrangian relaxation).
//
// An option's margin is its cost less the prices of its needs. A cover pays each need's price at
// least as often as the need is required, plus the margins of its options. So it costs at least
// those prices, plus the margins of the taken options, plus every negative margin that's open. That
// holds for any prices, and is worked out in whole numbers, so bad prices only make it weaker.

part duality

import ./floors { is_floor }
import ./partial { Decision, agrees }
import ./problem { Cost, Problem, is_picked, is_set_below }

// Prices and margins are counted in this many parts of a unit of cost.
const scale = 1 << 24

pub type Price = i128 where it >= 0

// With at most 2^32 options, this keeps every sum within an i128. It's 64 times the most that all
// the options can cost, so only prices that have gone astray reach it.
const max_total_price: i128 = i128(1) << 93

pub spec fn are_modest(prices: [Price]) -> Bool { prices.sum() <= max_total_price }

pub fn to_prices(amounts: [F64]) -> List<Price> {
  claim result.size == amounts.size and are_modest(result)
  claim never panics

  var prices = List<Price>(), room: Price = max_total_price
  for amount in amounts {
    invariant prices.sum() + room == max_total_price

    price = min(to_price(amount), room)
    prices.push(price)
    room -= price
  }

  prices
}

fn to_price(amount: F64) -> Price {
  whole = amount.to_int_clamped(0, Int.max_value())
  parts = ((amount - F64(whole)) * F64(scale)).to_int_clamped(0, scale)
  i128(whole) * scale + parts
}

pub type Bound { margins: List<i128>, total: i128 }
  claim every margin in @margins { -max_total_price <= margin <= max_total_price }
  claim -(1 << 126) <= @total <= 1 << 126

// A cover costs at least the total, and more if it goes against the sign of an open option's
// margin.
pub spec fn Bound.holds_for(self, decisions: [Decision], picks: [Bool], cost: Int) -> Bool {
  @margins.size == decisions.size == picks.size
    and @total <= cost * scale
    and every option in 0..decisions.size {
      if decisions[option] == :open {
        @total + (if picks[option] { @margins[option] } else { -@margins[option] }) <= cost * scale
      }
    }
}

pub spec fn Bound.is_for(self, problem: Problem, decisions: [Decision]) -> Bool {
  every picks: List<Bool> {
    if problem.is_cover(picks) and agrees(decisions, picks) {
      @holds_for(decisions, picks, problem.cost_of(picks))
    }
  }
}

pub spec fn Bound.is_for_count(self, options: Int) -> Bool { @margins.size == options }

pub fn Bound.new(problem: Problem, decisions: [Decision], prices: [Price]) -> Bound {
  require decisions.size == problem.costs.size, prices.size == problem.demands.size
  proved require problem.fits() and problem.has_cover() and are_modest(prices)
  claim result.is_for(problem, decisions) and result.is_for_count(decisions.size)
  claim never panics

  var total: i128 = 0, margins = List<i128>()
  for need, price in prices {
    invariant total == price_of_demands(problem, prices, need)
    invariant 0 <= total <= prices[..need].sum() * (1 << 32)

    prove problem.demands[need] <= 1 << 32
    total += price * problem.demands[need]
  }

  for at, decision in decisions {
    invariant margins.size == at
    invariant -at * max_total_price <= total <= (at + (1 << 32)) * max_total_price
    invariant every option in 0..at { margins[option] == exact_margin(problem, prices, option) }
    invariant total
      == price_of_demands(problem, prices, prices.size)
        + range_list(0, at).sum(option => least_margin(problem, decisions, prices, option))

    margin = margin_of(problem, at, prices)
    margins.push(margin)
    total += least_paid(decision, margin)
  }

  found = Bound { margins, total }
  prove every picks: List<Bool> {
    if problem.is_cover(picks) and agrees(decisions, picks) {
      found.holds_for(decisions, picks, problem.cost_of(picks))
    }
  } by {
    weak_duality(problem, picks, prices)
    margins_paid(problem, decisions, picks, prices, picks.size)
  }

  found
}

// The bound in units of cost. A cover is known at `ceiling`, so there's no use in going above it.
pub fn Bound.cost(self, ceiling: Cost) -> Cost {
  claim every problem: Problem, decisions: List<Decision> {
    if @is_for(problem, decisions) { is_floor(problem, decisions, result) }
  }

  claim never panics

  if @total <= 0 { return 0 }
  Int(min((@total + scale - 1) / scale, ceiling))
}

// Decides each open option for which the other choice would lift the bound to `ceiling`.
pub fn Bound.narrow(self, decisions: [Decision], ceiling: Cost) -> List<Decision> {
  proved require @is_for_count(decisions.size)
  claim result.size == decisions.size
  claim every picks: List<Bool>, cost: Int {
    if cost < ceiling and agrees(decisions, picks) and @holds_for(decisions, picks, cost) {
      agrees(result, picks)
    }
  }

  claim never panics

  room = i128(ceiling - 1) * scale - @total
  List.filled_by(decisions.size, option => {
    if decisions[option] != :open { return decisions[option] }
    margin = @margins[option]
    if margin > room { :dropped } else if -margin > room { :taken } else { :open }
  })
}

fn margin_of(problem: Problem, option: Size, prices: [Price]) -> i128 {
  proved require prices.size == problem.demands.size
    and option < problem.costs.size
    and are_modest(prices)
  claim result == exact_margin(problem, prices, option)
  claim -max_total_price <= result <= max_total_price
  claim never panics

  needs = problem.meets[option]
  proof listed_prices(prices, needs)
  proof within_total(prices, needs, prices.size)
  var margin = i128(problem.costs[option]) * scale
  for at, need in needs {
    invariant margin
      == problem.costs[option] * scale - needs[..at].sum(each => price_of(prices, each))

    prove needs[..=at].sum(each => price_of(prices, each))
      <= needs.sum(each => price_of(prices, each))
    margin -= prices[need]
  }

  margin
}

// The least that a cover can pay of an option's margin.
fn least_paid(decision: Decision, margin: i128) -> i128 {
  match decision {
    :taken => margin
    :open => min(margin, 0)
    :dropped => 0
  }
}
