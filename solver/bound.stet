// A lower bound on cost, from a price for each need (a Lagrangian relaxation).
//
// An option's margin is its cost less the prices of its needs. A cover pays each need's price at
// least as often as the need is required, plus the margins of its options. So it costs at least
// those prices, plus the margins of the taken options, plus every negative margin that's open. That
// holds for any prices, and is worked out in whole numbers, so bad prices only make it weaker.

import ./partial { Decision }
import ./problem { Cost, Problem }

// Prices and margins are counted in this many parts of a unit of cost.
const scale = 1 << 24

pub type Price = i128 where it >= 0

pub fn to_price(amount: F64) -> Price {
  whole = amount.to_int_clamped(0, Int.max_value())
  parts = ((amount - F64(whole)) * F64(scale)).to_int_clamped(0, scale)
  i128(whole) * scale + parts
}

pub type Bound { margins: List<i128>, total: i128 }

pub fn Bound.new(problem: Problem, decisions: [Decision], prices: [Price]) -> Bound {
  require decisions.size == problem.costs.size, prices.size == problem.demands.size

  var total: i128 = 0, margins = List<i128>()
  for need, price in prices { total += price * problem.demands[need] }
  for option, decision in decisions {
    margin = margin_of(problem.costs[option], problem.meets[option], prices)
    margins.push(margin)
    total += least_paid(decision, margin)
  }

  Bound { margins, total }
}

// The bound in units of cost. A cover is known at `ceiling`, so there's no use in going above it.
pub fn Bound.cost(self, ceiling: Cost) -> Cost {
  if @total <= 0 { return 0 }
  Int(min((@total + scale - 1) / scale, ceiling))
}

// Decides each open option for which the other choice would lift the bound to `ceiling`.
pub fn Bound.narrow(self, decisions: [Decision], ceiling: Cost) -> List<Decision> {
  room = i128(ceiling - 1) * scale - @total
  var narrowed = copy decisions
  for option, margin in @margins {
    if decisions[option] != :open { continue }
    if margin > room {
      narrowed[option] = :dropped
    } else if -margin > room {
      narrowed[option] = :taken
    }
  }

  narrowed
}

fn margin_of(cost: Cost, needs: [Size], prices: [Price]) -> i128 {
  var margin = i128(cost) * scale
  for need in needs { margin -= prices[need] }
  margin
}

// The least that a cover can pay of an option's margin.
fn least_paid(decision: Decision, margin: i128) -> i128 {
  match decision {
    :taken => margin
    :open => min(margin, 0)
    :dropped => 0
  }
}
