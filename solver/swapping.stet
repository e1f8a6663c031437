// Improves a cover by swapping options in and out (a row-weighting local search). It keeps just
// under the best known cost, and needs that stay short gain weight until some swap meets them.

import random

import ./budget { Budget }
import ./problem { Problem }

// The most picked options that are compared to choose one to remove.
const sample_size = 50

// A swap's reads are scattered, so each is counted as this many steps.
const scattered_steps = 3

// Returns the cheapest cover that it finds from `start`, which has to be a cover. It stops early
// if it gets down to `floor`.
pub fn improve(problem: Problem, start: [Bool], floor: Int, edit budget: Budget) -> List<Bool> {
  proved require problem.fits() and problem.is_cover(start)
  claim result.size == start.size

  var walk = Walk.new(problem, start), best = copy start, best_cost = walk.cost
  while best_cost > floor and not budget.is_spent() {
    walk.step(problem, best_cost, edit budget)
    if walk.short.is_empty() and walk.cost < best_cost {
      budget.spend(start.size)
      best = List.filled_by(start.size, option => walk.picked.has(option))
      best_cost = walk.cost
    }
  }

  best
}

type Walk {
  picked: Set<Size>,
  cost: Int,
  // For each need, how many picked options meet it, and how much it matters.
  counts: List<Int>,
  weights: List<Int>,
  short: Set<Size>,
  // For each option, the weight of its needs that the other picked options leave short.
  scores: List<Int>,
  // The turn on which each option was last added or removed.
  changed_at: List<Int>,
  turn: Int = 2,
  rng: random.Rng,
}

fn Walk.new(problem: Problem, start: [Bool]) -> Walk {
  proved require problem.fits() and problem.is_cover(start)

  counts = problem.tally(start)
  var picked = Set<Size>(), scores = List<Int>()
  for option, needs in problem.meets {
    if start[option] { picked.add(option) }
    scores.push(needs.count(need => counts[need] - Int(start[option]) < problem.demands[need]))
  }

  Walk {
    picked,
    cost: problem.total_cost(start),
    counts,
    weights: List.filled(problem.demands.size, 1),
    short: Set(),
    scores,
    changed_at: List.filled(start.size, 0),
    rng: random.new(0),
  }
}

// Adds an option for one short need, and then removes others until the cost is below `ceiling`.
fn Walk.step(edit self, problem: Problem, ceiling: Int, edit budget: Budget) {
  @turn += 1
  if not @short.is_empty() {
    need = @short.key_at(@rng.below(@short.size))
    budget.spend(scattered_steps * problem.providers[need].size)
    @flip(problem, @best_to_add(problem, need), edit budget)
  }

  while @cost >= ceiling {
    budget.spend(scattered_steps * sample_size)
    @flip(problem, @best_to_remove(problem), edit budget)
  }

  for need in @short {
    budget.spend(scattered_steps * problem.providers[need].size)
    @weights[need] += 1
    for option in problem.providers[need] { @scores[option] += 1 }
  }
}

fn Walk.best_to_add(self, problem: Problem, need: Size) -> Size {
  problem.providers[need]
      .filter(option => not @picked.has(option))
      .min_by(option => @rank(option, -@value(problem, option)))
    else panic("a short need has an option that isn't picked")
}

fn Walk.best_to_remove(edit self, problem: Problem) -> Size {
  count = min(@picked.size, sample_size)
  first = @rng.below(@picked.size)
  List
      .filled_by(count, at => @picked.key_at((first + at) % @picked.size))
      .min_by(option => @rank(option, @value(problem, option)))
    else panic("something is picked, since the cost is above 0")
}

// Lower is better. A change that was only just made is undone last, and ties go to the oldest.
fn Walk.rank(self, option: Size, loss: F64) -> (Bool, F64, Int) {
  (@changed_at[option] >= @turn - 1, loss, @changed_at[option])
}

// An option's score for each unit of its cost.
fn Walk.value(self, problem: Problem, option: Size) -> F64 {
  cost = problem.costs[option]
  if cost == 0 { F64.infinity() } else { F64(@scores[option]) / F64(cost) }
}

// Adds an option that isn't picked, or removes one that is.
fn Walk.flip(edit self, problem: Problem, option: Size, edit budget: Budget) {
  change = if @picked.swap_remove(option) {
    -1
  } else {
    @picked.add(option)
    1
  }

  @cost += change * problem.costs[option]
  @changed_at[option] = @turn
  budget.spend(scattered_steps * problem.meets[option].size)
  for need in problem.meets[option] {
    // How far the need is above its demand without this option.
    spare = @counts[need] + min(change, 0) - problem.demands[need]
    @counts[need] += change
    if spare == -1 {
      if change == 1 { @short.swap_remove(need) } else { @short.add(need) }
    } else if spare != 0 {
      continue
    }

    // One below the demand, the unpicked options' scores change. At it, the picked options' do.
    budget.spend(scattered_steps * problem.providers[need].size)
    for other in problem.providers[need] {
      if other != option and @picked.has(other) == (spare == 0) {
        @scores[other] -= change * @weights[need]
      }
    }
  }
}
