// Looks for prices that give a high lower bound, by the volume algorithm: a subgradient ascent
// whose direction is a running average. It works in floats, and nothing relies on its answer.

import ./budget { Budget }
import ./problem { Problem }

// The weight of the newest round in the running averages.
const smoothing = 0.1

// The stride shrinks after this many rounds without a gain, and the ascent ends when it's tiny.
const patience = 5
const first_stride = 0.2
const least_stride = 0.0005

// A lift has to add this much of the best known cost to the bound. A smaller one isn't worth
// starting the ascent again for.
const least_lift = 0.01

// Prices each need at the least that any of its options costs for one need.
pub fn first_prices(problem: Problem) -> List<F64> {
  claim result.size == problem.demands.size
  claim never panics

  shares = List.filled_by(problem.costs.size, option => {
    F64(problem.costs[option]) / F64(max(problem.meets[option].size, 1))
  })

  problem.providers.map(options => options.map(option => shares[option]).min() else 0.0)
}

// Improves the prices for at most `rounds` rounds. `target` is the cost of the best known cover.
// Returns how much of each option, from 0 to 1, the cheapest fractional cover seems to use.
pub fn ascend(
  problem: Problem,
  edit prices: List<F64>,
  target: F64,
  rounds: Size,
  edit budget: Budget,
) -> List<F64> {
  proved require prices.size == problem.demands.size
  claim prices.size == problem.demands.size and result.size == problem.costs.size
  claim budget.left <= old budget.left
  claim never panics

  var best = Trial.new(problem), trial = Trial.new(problem)
  best.run(problem, prices)
  var direction = copy best.shortfalls, next = copy prices, stride = first_stride, misses = 0
  var usage = copy best.bought
  for round in 0..rounds {
    invariant best.is_for(problem) and trial.is_for(problem) and 0 <= misses <= round

    // Costs are whole numbers, so a bound that's within 1 of the target is as good as the target.
    if budget.is_spent() or stride < least_stride or best.bound > target - 0.99 { break }
    budget.spend(problem.pass_steps)

    if not step_along(prices, direction, stride * (target - best.bound), edit next) { break }
    trial.run(problem, next)
    blend(edit direction, trial.shortfalls)
    blend(edit usage, trial.bought)

    if trial.bound > best.bound {
      swap(edit best, edit trial)
      swap(edit prices, edit next)
      stride = min(stride * 1.1, 2.0)
      misses = 0
    } else {
      misses += 1
      if misses % patience == 0 { stride *= 0.66 }
    }
  }

  usage
}

// Raises each need's price in turn, until enough of its options would be bought. The ascent moves
// all prices by like amounts, so it never gets there for a need that's far dearer than the others.
// Returns false, and leaves the prices alone, if that gains little.
pub fn lift(problem: Problem, edit prices: List<F64>, target: F64) -> Bool {
  proved require prices.size == problem.demands.size
  claim prices.size == problem.demands.size
  claim never panics

  var margins = List.filled_by(problem.costs.size, option => margin_of(problem, option, prices))
  var lifted = copy prices, gain = 0.0
  for need, options in problem.providers {
    missing = problem.demands[need] - options.count(option => margins[option] <= 0.0)
    if missing <= 0 { continue }

    var unbought = options.map(option => margins[option])
    unbought.retain(margin => margin > 0.0)
    unbought.sort_by(margin => margin)
    wanted = unbought.first_items(missing)
    rise = wanted.last() else continue
    gain += wanted.sum()
    lifted[need] += rise
    for option in options { margins[option] -= rise }
  }

  if gain <= least_lift * target { return false }
  prices = lifted
  true
}

// An option's cost, less the prices of its needs.
fn margin_of(problem: Problem, option: Size, prices: [F64]) -> F64 {
  var margin = F64(problem.costs[option])
  for need in problem.meets[option] { margin -= prices[need] }
  margin
}

fn blend(edit averages: [F64], newest: [F64]) {
  for at, value in newest { averages[at] += smoothing * (value - averages[at]) }
}

// Moves the prices far enough to gain `gain`, if the bound kept rising at this slope. Returns false
// if there's nowhere to go.
fn step_along(prices: [F64], direction: [F64], gain: F64, edit next: [F64]) -> Bool {
  var norm = 0.0
  for need, slope in direction {
    if slope > 0.0 or prices[need] > 0.0 { norm += slope * slope }
  }

  if norm < 1e-9 { return false }
  length = gain / norm
  for need, slope in direction { next[need] = max(prices[need] + length * slope, 0.0) }
  true
}

// What comes of buying every option that costs less than the prices of its needs.
type Trial { bound: F64, bought: List<F64>, shortfalls: List<F64> }

spec fn Trial.is_for(self, problem: Problem) -> Bool {
  @bought.size == problem.costs.size and @shortfalls.size == problem.demands.size
}

fn Trial.new(problem: Problem) -> Trial {
  Trial {
    bound: 0.0,
    bought: List.filled(problem.costs.size, 0.0),
    shortfalls: List.filled(problem.demands.size, 0.0),
  }
}

fn Trial.run(edit self, problem: Problem, prices: [F64]) {
  proved require @is_for(problem) and prices.size == problem.demands.size
  claim @is_for(problem)
  claim never panics

  @bound = 0.0
  for need, demand in problem.demands {
    @shortfalls[need] = F64(demand)
    @bound += prices[need] * F64(demand)
  }

  for option, needs in problem.meets {
    margin = margin_of(problem, option, prices)
    @bought[option] = if margin < 0.0 { 1.0 } else { 0.0 }
    if margin < 0.0 {
      @bound += margin
      for need in needs { @shortfalls[need] -= 1.0 }
    }
  }
}
