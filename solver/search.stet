// Improves a greedy cover by branch and bound. It always splits the branch with the lowest bound,
// so the lower bound keeps rising even if the search is cut short.

import ./bound { Bound, Price }
import ./budget { Budget }
import ./greedy
import ./partial { Decision, Partial }
import ./pricing
import ./problem { Cost, Problem }
import ./reduce
import ./rest { Rest }
import ./selection { Selection }
import ./swapping

// Rounds of pricing. A later branch starts from its parent's prices, so it needs far fewer.
const first_rounds = 1000
const later_rounds = 30

// What a branch costs apart from its pricing, in passes over the problem.
const branch_passes = 30

pub data Outcome { best: Selection, lower_bound: Cost }

// The covers that agree with some decisions. None of them costs less than `floor`.
data Branch { decisions: List<Decision>, floor: Cost, prices: List<F64>, rounds: Size }

// Every cover that's cheaper than `best` is matched by one in some branch.
type Search { best: Selection, branches: Heap<Branch> }

// The problem has to have a cover.
pub fn solve(problem: Problem, edit budget: Budget) -> Outcome {
  var search = Search.new(problem)

  // The first branch is explored whatever the budget, so that there's always a useful bound.
  search.explore_next(problem, edit budget)

  // Branching settles most small problems early. On the others, swapping finds better covers, and
  // those let the last stage rule out more branches.
  var early = budget.split_off(budget.left / 4)
  search.run(problem, edit early)
  budget.take_back(early)

  var swaps = budget.split_off(budget.left * 2 / 3)
  picks = swapping.improve(problem, search.best.picks, search.lower_bound(), edit swaps)
  search.best.improve(problem, picks)
  budget.take_back(swaps)

  search.run(problem, edit budget)
  Outcome { lower_bound: search.lower_bound(), best: search.best }
}

fn Search.new(problem: Problem) -> Search {
  best = Selection.trimmed(problem, greedy.pick(problem, List.filled(problem.demands.size, 0.0)))
    else panic("greedy finds a cover if there is one")
  whole = Branch {
    decisions: List.filled(problem.costs.size, Decision.open),
    floor: 0,
    prices: pricing.first_prices(problem),
    rounds: first_rounds,
  }

  var branches = Heap<Branch>()
  branches.push(whole, is_lower)
  Search { best, branches }
}

fn Search.run(edit self, problem: Problem, edit budget: Budget) {
  while not budget.is_spent() and not @branches.is_empty() { @explore_next(problem, edit budget) }
}

fn Search.explore_next(edit self, problem: Problem, edit budget: Budget) {
  branch = @branches.pop(is_lower) else return
  for part in explore(problem, branch, edit @best, edit budget) { @branches.push(part, is_lower) }
}

fn Search.lower_bound(self) -> Cost {
  var lowest = @best.cost
  for branch in @branches.unordered() { lowest = min(lowest, branch.floor) }
  lowest
}

fn is_lower(a: Branch, b: Branch) -> Bool { a.floor < b.floor }

// Looks for a better cover in a branch, and returns the parts of it that may still hold one.
fn explore(
  problem: Problem,
  branch: Branch,
  edit best: Selection,
  edit budget: Budget,
) -> List<Branch> {
  if branch.floor >= best.cost { return [] }
  var partial = Partial.new(problem, branch.decisions)
  budget.spend(branch_passes * problem.pass_steps)
  if not partial.can_cover(problem) { return [] }

  // Looking for outclassed options in every branch was timed, and cost more than it saved.
  var nothing = Budget.new(0)
  _ = reduce.reduce(problem, edit partial, edit nothing)

  guess = guess_at(problem, partial, branch, best.cost, edit budget)
  best.improve(problem, guess.picks)

  priced = Bound.new(problem, partial.decisions, guess.prices.map(price => bound.to_price(price)))
  floor = max(branch.floor, priced.cost(best.cost))
  if floor >= best.cost { return [] }

  decisions = priced.narrow(partial.decisions, best.cost)
  split(decisions, guess.doubts).map(part => {
    Branch { decisions: part, floor, prices: guess.prices, rounds: later_rounds }
  })
}

// Takes the most doubtful open option in one part, and drops it in the other.
fn split(decisions: [Decision], doubts: [F64]) -> List<List<Decision>> {
  var taking = copy decisions, dropping = copy decisions
  option = most_doubtful(decisions, doubts) else return [taking]
  taking[option] = :taken
  dropping[option] = :dropped
  [taking, dropping]
}

fn most_doubtful(decisions: [Decision], doubts: [F64]) -> Size? {
  var found: Size? = none
  for option, decision in decisions {
    if decision != :open { continue }
    if found is some(other) and doubts[other] >= doubts[option] { continue }
    found = option
  }

  found
}

// What the floating-point code suggests for a branch, in the whole problem's numbering.
data Guess { picks: List<Bool>, prices: List<F64>, doubts: List<F64> }

fn guess_at(
  problem: Problem,
  partial: Partial,
  branch: Branch,
  ceiling: Cost,
  edit budget: Budget,
) -> Guess {
  rest = Rest.new(problem, partial)
  var prices = rest.needs.map(need => branch.prices[need])
  target = F64(ceiling - rest.taken_cost)
  usage = pricing.ascend(rest.problem, edit prices, target, branch.rounds, edit budget)

  var guess = Guess {
    picks: rest.whole_picks(partial, greedy.pick(rest.problem, prices)),
    prices: List.filled(problem.demands.size, 0.0),
    doubts: List.filled(problem.costs.size, 0.0),
  }

  for at, need in rest.needs { guess.prices[need] = prices[at] }

  // The bound gains most from settling a dear option that it's been using half of.
  for at, option in rest.options {
    guess.doubts[option] = usage[at] * (1.0 - usage[at]) * F64(problem.costs[option])
  }

  guess
}
