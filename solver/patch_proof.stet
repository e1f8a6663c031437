// Why the code's plain patch is the one that the rules describe, and is a cover.

part of patch

pub spec fn Patch.is_for(self, problem: Problem, allowed: [Bool]) -> Bool {
  @groups.is_for(problem, allowed)
    and @plain == plain_picks(problem, allowed)
    and is_within(@plain, allowed)
    and problem.is_cover(@plain)
    and is_lean_cover(problem, @plain, @lean)
}

// The option is allowed, isn't in use, and meets the need.
spec fn can_fill(problem: Problem, allowed: [Bool], need: Int, option: Int) -> Bool {
  problem.does_meet(option, need) and is_picked(allowed, option) and not problem.in_use.has(option)
}

proof fn having_enough(problem: Problem, allowed: [Bool], need: Int, others: [Size]) {
  require every option in 0..problem.costs.size {
    if can_fill(problem, allowed, need, option) { others.has(option) }
  }

  claim problem.times_met(allowed, need)
    <= problem.times_met(staying_in(problem, allowed), need) + others.size

  counting(problem.costs.size, option => can_fill(problem, allowed, need, option), others)
}

// A list that has every option that passes a test is at least as long as their count.
proof fn counting(count: Size, passes: fn(Int) -> Bool, options: [Size]) {
  require every option in 0..count {
    if passes(option) { options.has(option) }
  }

  claim range_list(0, count).count(passes) <= options.size

  pigeonhole(
    range_list(0, count).filter(passes),
    option => option,
    options.map(option => Int(option)),
  )
}

// How many options would be taken before this one to fill a need.
pub spec fn rank(problem: Problem, allowed: [Bool], need: Int, option: Int) -> Int {
  range_list(0, problem.costs.size).count(other => is_ahead(problem, allowed, need, option, other))
}

spec fn is_ahead(problem: Problem, allowed: [Bool], need: Int, option: Int, other: Int) -> Bool {
  0 <= option < problem.costs.size
    and can_fill(problem, allowed, need, other)
    and (problem.costs[other] < problem.costs[option]
      or (problem.costs[other] == problem.costs[option] and other < option))
}

pub spec fn plain_picks(problem: Problem, allowed: [Bool]) -> [Bool] {
  range_list(0, problem.costs.size).map(option => {
    is_picked(allowed, option)
      and (problem.in_use.has(option) or any need in 0..problem.demands.size {
        problem.does_meet(option, need)
          and problem.times_met(staying_in(problem, allowed), need)
              + rank(problem, allowed, need, option)
            < problem.demands[need]
      })
  })
}

proof fn ranking(problem: Problem, allowed: [Bool], need: Int, others: [Size], at: Int) {
  require 0 <= at < others.size, is_cheapest_first(problem.costs, problem.in_use, others)
  require every option in 0..problem.costs.size {
    can_fill(problem, allowed, need, option) == others.has(option)
  }

  claim rank(problem, allowed, need, others[at]) <= at

  option = others[at]
  prove every i in at..others.size { not is_ahead(problem, allowed, need, option, others[i]) } by {
    prove others.has(option)
  }

  counting(
    problem.costs.size,
    other => is_ahead(problem, allowed, need, option, other),
    others[..at],
  )
}

// Every option that's listed before one is ahead of it.
proof fn ranking_behind(problem: Problem, allowed: [Bool], need: Int, others: [Size], at: Int) {
  require 0 <= at < others.size, is_cheapest_first(problem.costs, problem.in_use, others)
  require every option in others { can_fill(problem, allowed, need, option) }
  decreases at
  claim rank(problem, allowed, need, others[at]) >= at

  if at > 0 {
    ranking_behind(problem, allowed, need, others, at - 1)
    comparing_counts(
      problem.costs.size,
      other => is_ahead(problem, allowed, need, others[at - 1], other),
      other => is_ahead(problem, allowed, need, others[at], other),
      others[at - 1],
    )
  }
}

proof fn comparing_counts(count: Int, few: fn(Int) -> Bool, many: fn(Int) -> Bool, extra: Int) {
  require count >= 0, extra >= 0, many(extra), not few(extra)
  require every i in 0..count { many(i) or not few(i) }
  decreases count
  claim range_list(0, count).count(few) + Int(extra < count) <= range_list(0, count).count(many)

  if count > 0 { comparing_counts(count - 1, few, many, extra) }
}

// The option is one of the cheapest that a need is missing.
spec fn is_filler(problem: Problem, allowed: [Bool], need: Int, option: Int) -> Bool {
  0 <= need < problem.demands.size
    and can_fill(problem, allowed, need, option)
    and problem.times_met(staying_in(problem, allowed), need) + rank(problem, allowed, need, option)
      < problem.demands[need]
}
