// The terms that claims all through the solver use for a set of picks, and some plain facts about
// them. Nothing here runs.

import ./problem { Problem, is_picked }

// Every option that `few` picks is picked by `many` too.
pub spec fn is_within(few: [Bool], many: [Bool]) -> Bool {
  few.size == many.size and every option in 0..few.size {
    if few[option] { many[option] }
  }
}

// The allowed options that are in use.
pub spec fn staying_in(problem: Problem, allowed: [Bool]) -> [Bool] {
  range_list(0, problem.costs.size)
    .map(option => is_picked(allowed, option) and problem.in_use.has(option))
}

// Whether some need would fall short without an option.
pub spec fn is_essential(problem: Problem, picks: [Bool], option: Int) -> Bool {
  any need in 0..problem.demands.size {
    problem.does_meet(option, need) and problem.times_met(picks, need) <= problem.demands[need]
  }
}

// No picked option is spare.
pub spec fn is_lean(problem: Problem, picks: [Bool]) -> Bool {
  every option in 0..picks.size {
    if picks[option] { is_essential(problem, picks, option) }
  }
}

// A cover with nothing barred and nothing to spare.
pub spec fn is_lean_cover(problem: Problem, allowed: [Bool], picks: [Bool]) -> Bool {
  problem.is_cover(picks) and is_within(picks, allowed) and is_lean(problem, picks)
}

// The picks meet one need as often as it's required, and cost no more than `amount`.
pub spec fn meet_for(problem: Problem, picks: [Bool], need: Int, amount: Int) -> Bool {
  0 <= need < problem.demands.size
    and picks.size == problem.costs.size
    and problem.times_met(picks, need) >= problem.demands[need]
    and problem.cost_of(picks) <= amount
}

// Some of the allowed options meet one need for no more than `amount`.
pub spec fn pays_for(problem: Problem, allowed: [Bool], need: Int, amount: Int) -> Bool {
  any picks: List<Bool> {
    is_within(picks, allowed) and meet_for(problem, picks, need, amount)
  }
}

// The amount is at least what any one need would cost to meet alone, with the allowed options.
pub spec fn pays_for_any_need(problem: Problem, allowed: [Bool], amount: Int) -> Bool {
  opaque
  every need in 0..problem.demands.size { pays_for(problem, allowed, need, amount) }
}

pub spec fn is_distinct(numbers: [Size]) -> Bool {
  every j in 0..numbers.size {
    every i in 0..j { numbers[i] != numbers[j] }
  }
}

pub proof fn picks_pay_for_need(
  problem: Problem,
  allowed: [Bool],
  picks: [Bool],
  need: Int,
  amount: Int,
) {
  require problem.fits(), is_within(picks, allowed), meet_for(problem, picks, need, amount)
  claim pays_for(problem, allowed, need, amount)
}

pub proof fn more_still_pays(problem: Problem, allowed: [Bool], amount: Int, more: Int) {
  require pays_for_any_need(problem, allowed, amount), amount <= more
  claim pays_for_any_need(problem, allowed, more)
}

pub proof fn more_meet_more(problem: Problem, few: [Bool], many: [Bool], need: Int) {
  require is_within(few, many)
  claim problem.times_met(few, need) <= problem.times_met(many, need)
}

pub proof fn each_adds_one(problem: Problem, few: [Bool], many: [Bool], extras: [Size], need: Int) {
  require is_within(few, many), many.size == problem.costs.size, 0 <= need < problem.demands.size
  require is_distinct(extras)
  require every extra in extras {
    extra < many.size and many[extra] and not few[extra] and problem.does_meet(extra, need)
  }

  decreases extras.size
  claim problem.times_met(few, need) + extras.size <= problem.times_met(many, need)

  if extras.last() is some(last) {
    fewer = many.with_item_at(last, false)
    problem.changing_one(many, fewer, last)
    each_adds_one(problem, few, fewer, extras[..extras.size - 1], need)
  }
}
