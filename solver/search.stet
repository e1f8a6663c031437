// Improves a greedy cover by branch and bound. It always splits the branch with the lowest bound,
// so the lower bound keeps rising even if the search is cut short.

import ./bound { Bound }
import ./budget { Budget }
import ./dearest
import ./floors { is_floor }
import ./forcing
import ./greedy
import ./partial { Decision, Partial }
import ./pricing
import ./problem { Cost, Problem }
import ./reduce
import ./rest { Rest }
import ./selection { Selection }
import ./swapping
import ./terms { pays_for_any_need }

// Rounds of pricing. A later branch starts from its parent's prices, so it needs far fewer.
const first_rounds = 1000
const later_rounds = 30

// What a branch costs apart from its pricing, in passes over the problem.
const branch_passes = 30

// What it costs to take a search up again, in passes. Each of a turn's two runs of branching may
// finish a branch that the budget doesn't cover, and over many turns that would add up.
const resuming_passes = 2 * branch_passes

// The best cover that a search has found, and a lower bound on the cost of any.
pub data Finding { picks: List<Bool>, lower_bound: Cost }

pub spec fn Finding.is_for(self, problem: Problem) -> Bool {
  problem.is_cover(@picks)
    and problem.is_lower_bound(@lower_bound)
    and pays_for_any_need(problem, problem.all(), @lower_bound)
}

// The covers that agree with some decisions, and a lower bound on their cost.
data Branch { decisions: List<Decision>, floor: Cost, prices: List<F64>, is_first: Bool }

pub type Search { best: Selection, branches: Heap<Branch>, has_begun: Bool = false }
  claim is_heap(@branches.items(), is_lower)

// The branch holds nothing cheaper than `limit`, going by its floor or in fact.
spec fn Branch.is_above(self, problem: Problem, limit: Int) -> Bool {
  limit <= @floor or is_floor(problem, @decisions, limit)
}

spec fn Branch.is_for(self, problem: Problem) -> Bool {
  @decisions.size == problem.costs.size
    and @prices.size == problem.demands.size
    and pays_for_any_need(problem, problem.all(), @floor)
}

pub spec fn Search.is_for(self, problem: Problem) -> Bool {
  problem.fits()
    and problem.has_cover()
    and @best.is_for(problem)
    and (every branch in @branches.items() { branch.is_for(problem) })
    and @has_lost_nothing(problem)
}

// A cover that's cheaper than the best so far is never lost: some branch has one as cheap.
spec fn Search.has_lost_nothing(self, problem: Problem) -> Bool {
  every limit: Int {
    if limit <= @best.cost
        and every branch in @branches.items() { branch.is_above(problem, limit) } {
      problem.is_lower_bound(limit)
    }
  }
}

pub fn Search.new(problem: Problem) -> Search {
  proved require problem.fits() and problem.has_cover()
  claim result.is_for(problem)
  claim never panics

  best = Selection.trimmed(problem, greedy.pick(problem, List.filled(problem.demands.size, 0.0)))
  whole = Branch {
    decisions: List.filled(problem.costs.size, Decision.open),
    floor: dearest.need_cost(problem),
    prices: pricing.first_prices(problem),
    is_first: true,
  }

  var branches = Heap<Branch>()
  branches.push(whole, is_lower)
  Search { best, branches }
}

// Searches until it's settled or the budget is spent. A later turn goes on with the same branches.
pub fn Search.take_turn(edit self, problem: Problem, edit budget: Budget) {
  proved require @is_for(problem)
  claim @is_for(problem) and budget.left <= old budget.left
  claim never panics
  claim terminates

  // A branch never looks for outclassed options, so it adds nothing to their half of the effort.
  claim reduce.reduce never called

  if @has_begun {
    budget.spend(resuming_passes * problem.pass_steps)
    if budget.is_spent() { return }
  } else {
    // The first branch is explored whatever the budget, so that there's always a useful bound.
    @has_begun = true
    @explore_next(problem, edit budget)
  }

  // Branching settles most small problems early. On the others, swapping finds better covers, and
  // those let the last stage rule out more branches.
  var early = budget.split_off(budget.left / 4)
  @run(problem, edit early)
  budget.take_back(early)

  var swaps = budget.split_off(budget.left * 2 / 3)
  picks = swapping.improve(problem, @best.picks, @lower_bound(), edit swaps)
  @best.improve(problem, picks)
  budget.take_back(swaps)

  @run(problem, edit budget)
}

// What it has found so far, which is true however few turns it has had.
pub fn Search.finding(self) -> Finding {
  claim every problem: Problem {
    if @is_for(problem) { result.is_for(problem) }
  }

  claim never panics

  prove every problem: Problem {
    if @is_for(problem) { pays_for_any_need(problem, problem.all(), @best.cost) }
  }

  Finding { picks: @best.picks, lower_bound: @lower_bound() }
}

// Whether its best cover is known to be a cheapest one.
pub fn Search.is_settled(self) -> Bool { @lower_bound() == @best.cost }

fn Search.run(edit self, problem: Problem, edit budget: Budget) {
  proved require @is_for(problem)
  claim @is_for(problem) and budget.left <= old budget.left
  claim never panics
  claim terminates

  while not budget.is_spent() and not @branches.is_empty() {
    decreases (budget.left, @branches.size)

    @explore_next(problem, edit budget)
  }
}

fn Search.explore_next(edit self, problem: Problem, edit budget: Budget) {
  proved require @is_for(problem)
  claim @is_for(problem) and budget.left <= old budget.left
  claim never panics

  // It pays for a branch, unless it just throws one away.
  claim budget.left <= max(old budget.left - 1, 0)
    or @branches.size <= max(old @branches.size - 1, 0)

  // Only splitting the lowest branch can raise the lower bound.
  claim before explore(_, lowest, _, _) {
    every other in (old @branches).items() { lowest.floor <= other.floor }
  }

  branch = @branches.pop(is_lower) else return
  parts = explore(problem, branch, edit @best, edit budget)
  spec others = @branches.items()
  for at, part in parts {
    invariant every kept in @branches.items() { kept.is_for(problem) }
    invariant every other in others {
      any kept in @branches.items() { identical(kept, other) }
    }

    invariant every i in 0..at {
      any kept in @branches.items() { identical(kept, parts[i]) }
    }

    @branches.push(part, is_lower)
  }
}

fn Search.lower_bound(self) -> Cost {
  claim result <= @best.cost and every branch in @branches.items() { result <= branch.floor }
  claim result == @best.cost or any branch in @branches.items() { result == branch.floor }

  var lowest = @best.cost
  for branch in @branches.unordered() { lowest = min(lowest, branch.floor) }
  lowest
}

fn is_lower(a: Branch, b: Branch) -> Bool { a.floor < b.floor }

// Looks for a better cover in a branch, and returns the parts of it that may still hold one.
fn explore(
  problem: Problem,
  branch: Branch,
  edit best: Selection,
  edit budget: Budget,
) -> List<Branch> {
  proved require problem.fits()
    and problem.has_cover()
    and branch.is_for(problem)
    and best.is_for(problem)
  claim best.is_for(problem) and best.cost <= old best.cost
  claim every part in result { part.is_for(problem) and part.floor >= branch.floor }
  claim every limit: Int {
    if limit <= best.cost and every part in result { part.is_above(problem, limit) } {
      branch.is_above(problem, limit)
    }
  }

  claim budget.left <= old budget.left
  claim result.is_empty() or budget.left <= max(old budget.left - 1, 0)
  claim never panics

  if branch.floor >= best.cost { return [] }
  var partial = Partial.new(problem, branch.decisions)
  budget.spend(branch_passes * problem.pass_steps)
  if not partial.can_cover(problem) {
    proof floors.dead_end(problem, branch.decisions, best.cost)
    return []
  }

  // Looking for outclassed options in every branch was timed, and cost more than it saved.
  _ = forcing.settle(problem, edit partial)

  guess = guess_at(problem, partial, branch, best.cost, edit budget)
  best.improve(problem, guess.picks)

  priced = Bound.new(problem, partial.decisions, bound.to_prices(guess.prices))
  floor = max(branch.floor, priced.cost(best.cost))
  if floor >= best.cost { return [] }

  proof terms.more_still_pays(problem, problem.all(), branch.floor, floor)
  decisions = priced.narrow(partial.decisions, best.cost)
  split(problem, Branch { decisions, floor, prices: guess.prices, is_first: false }, guess.doubts)
}

// Takes the most doubtful open option in one part, and drops it in the other.
fn split(problem: Problem, take branch: Branch, doubts: [F64]) -> List<Branch> {
  proved require doubts.size == branch.decisions.size
  claim never panics
  claim every limit: Int {
    if every part in result { part.is_above(problem, limit) } {
      (old branch).is_above(problem, limit)
    }
  }

  option = most_doubtful(branch.decisions, doubts) else return [branch]
  var taking = copy branch, dropping = copy branch
  taking.decisions[option] = :taken
  dropping.decisions[option] = :dropped

  [taking, dropping]
}

fn most_doubtful(decisions: [Decision], doubts: [F64]) -> Size? {
  var found: Size? = none
  for option, decision in decisions {
    if decision != :open { continue }
    if found is some(other) and doubts[other] >= doubts[option] { continue }
    found = option
  }

  found
}

// What the floating-point code suggests for a branch, in the whole problem's numbering.
data Guess { picks: List<Bool>, prices: List<F64>, doubts: List<F64> }

fn guess_at(
  problem: Problem,
  partial: Partial,
  branch: Branch,
  ceiling: Cost,
  edit budget: Budget,
) -> Guess {
  proved require problem.fits() and partial.is_for(problem) and branch.is_for(problem)
  claim result.picks.size == result.doubts.size == problem.costs.size
  claim result.prices.size == problem.demands.size
  claim budget.left <= old budget.left
  claim never panics

  rest = Rest.new(problem, partial)
  var prices = rest.needs.map(need => branch.prices[need])
  target = F64(ceiling - rest.taken_cost)
  rounds = if branch.is_first { first_rounds } else { later_rounds }
  var usage = pricing.ascend(rest.problem, edit prices, target, rounds, edit budget)
  picks = rest.whole_picks(partial, greedy.pick(rest.problem, prices))

  // Later branches inherit what's lifted here.
  if branch.is_first and pricing.lift(rest.problem, edit prices, target) {
    usage = pricing.ascend(rest.problem, edit prices, target, rounds, edit budget)
  }

  var guess = Guess {
    picks,
    prices: List.filled(problem.demands.size, 0.0),
    doubts: List.filled(problem.costs.size, 0.0),
  }

  for at, need in rest.needs { guess.prices[need] = prices[at] }

  // The bound gains most from settling a dear option that it's been using half of.
  for at, option in rest.options {
    guess.doubts[option] = usage[at] * (1.0 - usage[at]) * F64(problem.costs[option])
  }

  guess
}
