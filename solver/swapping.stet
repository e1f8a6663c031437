// Improves a cover by swapping options in and out (a row-weighting local search). It keeps just
// under the best known cost, and needs that stay short gain weight until some swap meets them.

import random

import ./budget { Budget }
import ./problem { Cost, Problem }

// The most picked options that are compared to choose one to remove.
const sample_size = 50

// A swap's reads are scattered, so each is counted as this many steps.
const scattered_steps = 3

// Returns the cheapest cover that it finds from `start`. It stops early if it gets down to `floor`.
pub fn improve(problem: Problem, start: [Bool], floor: Cost, edit budget: Budget) -> List<Bool> {
  proved require problem.fits() and problem.is_cover(start)
  claim problem.is_cover(result) and problem.cost_of(result) <= problem.cost_of(start)
  claim budget.left <= old budget.left
  claim never panics
  claim terminates

  var walk = Walk.new(problem, start), best = copy start, best_cost = walk.cost
  while best_cost > floor and not budget.is_spent() {
    invariant walk.is_for(problem) and walk.turn + budget.left <= 2 + old budget.left
    invariant problem.is_cover(best)
      and best_cost == problem.cost_of(best) <= problem.cost_of(start)
    invariant not walk.short.is_empty() or walk.cost >= best_cost
    decreases budget.left

    walk.step(problem, best_cost, edit budget)
    if walk.short.is_empty() and walk.cost < best_cost {
      budget.spend(start.size)
      best = List.filled_by(start.size, option => walk.picked.has(option))
      prove best == walk.picks(problem)
      best_cost = walk.cost
    }
  }

  best
}

type Walk {
  picked: Set<Size>,
  cost: Int,
  // For each need, how many picked options meet it, and how much it matters. Weights and scores are
  // whole numbers that only guide the walk, and as floats they can't overflow.
  counts: List<Int>,
  weights: List<F64>,
  short: Set<Size>,
  // For each option, the weight of its needs that the other picked options leave short.
  scores: List<F64>,
  // The turn on which each option was last added or removed.
  changed_at: List<Int>,
  turn: Int = 2,
  rng: random.Rng,
}

spec fn Walk.picks(self, problem: Problem) -> [Bool] { picks_in(@picked, problem.costs.size) }

spec fn picks_in(picked: Set<Size>, count: Int) -> [Bool] {
  range_list(0, count).map(option => picked.has(option))
}

// The running totals are right, apart from the scores, which no answer depends on.
spec fn Walk.is_for(self, problem: Problem) -> Bool {
  problem.fits()
    and problem.has_cover()
    and (every option in @picked { option < problem.costs.size })
    and @cost == problem.cost_of(@picks(problem))
    and problem.is_tally(@picks(problem), @counts)
    and are_short(problem, @counts, @short)
    and @weights.size == problem.demands.size
    and @scores.size == @changed_at.size == problem.costs.size
    and @turn >= 0
}

spec fn are_short(problem: Problem, counts: [Int], short: Set<Size>) -> Bool {
  counts.size == problem.demands.size
    and (every need in short { need < counts.size })
    and every need, count in counts { short.has(need) == (count < problem.demands[need]) }
}

fn Walk.new(problem: Problem, start: [Bool]) -> Walk {
  proved require problem.fits() and problem.is_cover(start)
  claim result.is_for(problem) and result.cost == problem.cost_of(start) and result.turn == 2
  claim never panics

  counts = problem.tally(start)
  var picked = Set<Size>(), scores = List<F64>()
  for option, needs in problem.meets {
    invariant every other: Size { picked.has(other) == (other < option and start[other]) }

    if start[option] { picked.add(option) }
    scores.push(F64(needs.count(need => counts[need] - Int(start[option]) < problem.demands[need])))
  }

  prove picks_in(picked, start.size) == start
  Walk {
    picked,
    cost: problem.total_cost(start),
    counts,
    weights: List.filled(problem.demands.size, 1.0),
    short: Set(),
    scores,
    changed_at: List.filled(start.size, 0),
    rng: random.new(0),
  }
}

// Adds an option for one short need, and then removes others until the cost is below `ceiling`.
fn Walk.step(edit self, problem: Problem, ceiling: Int, edit budget: Budget) {
  proved require @is_for(problem) and ceiling > 0 and @turn < Int.max_value()
  claim @is_for(problem) and @turn == old @turn + 1

  // It always spends something, unless it has nothing to do.
  claim budget.left <= old budget.left
  claim if not (old @short).is_empty() or old @cost >= ceiling {
    budget.left <= max(old budget.left - 1, 0)
  }

  claim never panics
  claim terminates

  @turn += 1
  if not @short.is_empty() {
    need = @short.key_at(@rng.below(@short.size))
    budget.spend(scattered_steps * problem.providers[need].size)
    @flip(problem, @best_to_add(problem, need), edit budget)
  }

  while @cost >= ceiling {
    decreases @picked.size

    budget.spend(scattered_steps * sample_size)
    @flip(problem, @best_to_remove(problem), edit budget)
  }

  for need in @short {
    budget.spend(scattered_steps * problem.providers[need].size)
    @weights[need] += 1.0
    for option in problem.providers[need] { @scores[option] += 1.0 }
  }
}

fn Walk.best_to_add(self, problem: Problem, need: Size) -> Size {
  proved require @is_for(problem) and @short.has(need)
  claim result < problem.costs.size and problem.providers[need].size > 0
  claim never panics

  prove problem.times_met(@picks(problem), need) < problem.times_met(problem.all(), need)
  prove any option in 0..problem.costs.size {
    problem.does_meet(option, need) and not @picked.has(option)
  }

  problem.providers[need]
      .filter(option => not @picked.has(option))
      .min_by(option => @rank(option, -@value(problem, option)))
    else panic("a short need has an option that isn't picked")
}

fn Walk.best_to_remove(edit self, problem: Problem) -> Size {
  proved require @is_for(problem) and @cost > 0
  claim @picked.has(result) and identical(self, Walk { ..old self, rng: @rng })
  claim never panics

  prove @picked.size > 0
  count = min(@picked.size, sample_size)
  first = @rng.below(@picked.size)
  List
      .filled_by(count, at => @picked.key_at((first + at) % @picked.size))
      .min_by(option => @rank(option, @value(problem, option)))
    else panic("something is picked, since the cost is above 0")
}

// Lower is better. A change that was only just made is undone last, and ties go to the oldest.
fn Walk.rank(self, option: Size, loss: F64) -> (Bool, F64, Int) {
  (@changed_at[option] >= @turn - 1, loss, @changed_at[option])
}

// An option's score for each unit of its cost.
fn Walk.value(self, problem: Problem, option: Size) -> F64 {
  cost = problem.costs[option]
  if cost == 0 { F64.infinity() } else { @scores[option] / F64(cost) }
}

// Adds an option that isn't picked, or removes one that is.
fn Walk.flip(edit self, problem: Problem, option: Size, edit budget: Budget) {
  proved require @is_for(problem) and option < problem.costs.size
  claim @is_for(problem) and @turn == old @turn
  claim if (old @picked).has(option) { @picked.size < old @picked.size }
  claim budget.left <= old budget.left
  claim never panics

  spec before = @picks(problem)
  change = if @picked.swap_remove(option) {
    -1
  } else {
    @picked.add(option)
    1
  }

  proof problem.changing_one(before, @picks(problem), option)
  proof problem.all_cost_most(@picks(problem))
  @cost += change * problem.costs[option]
  @changed_at[option] = @turn
  budget.spend(scattered_steps * problem.meets[option].size)
  needs = problem.meets[option]
  for at, need in needs {
    invariant are_short(problem, @counts, @short)
    invariant every each in 0..@counts.size {
      @counts[each]
        == (old @counts)[each] + if any i in 0..at { needs[i] == each } { change } else { 0 }
    }

    // How far the need is above its demand without this option.
    spare = @counts[need] + min(change, 0) - problem.demands[need]
    @counts[need] += change
    if spare == -1 {
      if change == 1 { @short.swap_remove(need) } else { @short.add(need) }
    } else if spare != 0 {
      continue
    }

    // One below the demand, the unpicked options' scores change. At it, the picked options' do.
    budget.spend(scattered_steps * problem.providers[need].size)
    for other in problem.providers[need] {
      if other != option and @picked.has(other) == (spare == 0) {
        @scores[other] -= F64(change) * @weights[need]
      }
    }
  }
}
