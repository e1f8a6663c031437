// What it means for a cost to be a floor under the covers that agree with some decisions, and why
// each reduction is safe. Nothing here runs.

import ./partial { Decision, kept_in, taken_in }
import ./problem { Problem }

pub spec fn agrees(decisions: [Decision], picks: [Bool]) -> Bool {
  picks.size == decisions.size and every option in 0..decisions.size {
    decisions[option] == :open or picks[option] == (decisions[option] == :taken)
  }
}

// No cover that agrees with the decisions costs less than `floor`.
pub spec fn is_floor(problem: Problem, decisions: [Decision], floor: Int) -> Bool {
  every picks: List<Bool> {
    if problem.is_cover(picks) and agrees(decisions, picks) { floor <= problem.cost_of(picks) }
  }
}

// Going from `before` to `after` doesn't raise the cost of the cheapest cover.
pub spec fn loses_nothing(problem: Problem, before: [Decision], after: [Decision]) -> Bool {
  every floor: Int {
    if is_floor(problem, after, floor) { is_floor(problem, before, floor) }
  }
}

// The need can't be met often enough without this open option.
pub spec fn is_forced(problem: Problem, decisions: [Decision], option: Int, need: Int) -> Bool {
  0 <= need < problem.demands.size
    and problem.does_meet(option, need)
    and problem.times_met(kept_in(decisions), need) <= problem.demands[need]
}

// The rivals are other open options that cost no more, and together they fill each of this option's
// short needs. An option that has no short needs is outclassed with no rivals.
pub spec fn is_outclassed(
  problem: Problem,
  decisions: [Decision],
  option: Int,
  rivals: [Size],
) -> Bool {
  0 <= option < decisions.size == problem.costs.size
    and is_distinct(rivals)
    and (every rival in rivals {
      rival < decisions.size
        and rival != option
        and decisions[rival] == :open
        and problem.costs[rival] <= problem.costs[option]
    })
    and every need in 0..problem.demands.size {
      missing = problem.demands[need] - problem.times_met(taken_in(decisions), need)
      if problem.does_meet(option, need) and missing > 0 {
        missing <= rivals.size and every rival in rivals { problem.does_meet(rival, need) }
      }
    }
}

spec fn is_distinct(numbers: [Size]) -> Bool {
  every j in 0..numbers.size {
    every i in 0..j { numbers[i] != numbers[j] }
  }
}

pub spec fn is_within(few: [Bool], many: [Bool]) -> Bool {
  few.size == many.size and every option in 0..few.size {
    if few[option] { many[option] }
  }
}

// The picks meet one need as often as it's required, and cost no more than `amount`.
pub spec fn meet_for(problem: Problem, picks: [Bool], need: Int, amount: Int) -> Bool {
  0 <= need < problem.demands.size
    and picks.size == problem.costs.size
    and problem.times_met(picks, need) >= problem.demands[need]
    and problem.cost_of(picks) <= amount
}

pub spec fn pays_for(problem: Problem, allowed: [Bool], need: Int, amount: Int) -> Bool {
  any picks: List<Bool> {
    is_within(picks, allowed) and meet_for(problem, picks, need, amount)
  }
}

// The amount is at least what any one need would cost to meet alone, with the allowed options.
pub spec fn pays_for_any_need(problem: Problem, allowed: [Bool], amount: Int) -> Bool {
  opaque
  every need in 0..problem.demands.size { pays_for(problem, allowed, need, amount) }
}

pub proof fn picks_pay_for_need(
  problem: Problem,
  allowed: [Bool],
  picks: [Bool],
  need: Int,
  amount: Int,
) {
  require problem.fits(), is_within(picks, allowed), meet_for(problem, picks, need, amount)
  claim pays_for(problem, allowed, need, amount)
}

pub proof fn more_still_pays(problem: Problem, allowed: [Bool], amount: Int, more: Int) {
  require pays_for_any_need(problem, allowed, amount), amount <= more
  claim pays_for_any_need(problem, allowed, more)
}

pub proof fn more_meet_more(problem: Problem, few: [Bool], many: [Bool], need: Int) {
  require is_within(few, many)
  claim problem.times_met(few, need) <= problem.times_met(many, need)
}

// If the options that are left aren't a cover, no choice of them is.
pub proof fn dead_end(problem: Problem, decisions: [Decision], floor: Int) {
  require not problem.is_cover(kept_in(decisions))
  claim is_floor(problem, decisions, floor)

  prove every picks: List<Bool> {
    if agrees(decisions, picks) { not problem.is_cover(picks) }
  }
}

pub proof fn taking_forced(problem: Problem, decisions: [Decision], option: Int, need: Int) {
  require 0 <= option < decisions.size == problem.costs.size, decisions[option] == :open
  require is_forced(problem, decisions, option, need)
  claim loses_nothing(problem, decisions, decisions.with_item_at(option, :taken))

  dropping = decisions.with_item_at(option, :dropped)
  problem.changing_one(kept_in(decisions), kept_in(dropping), option)
  prove every floor: Int {
    if is_floor(problem, decisions.with_item_at(option, :taken), floor) {
      is_floor(problem, decisions, floor)
    }
  } by {
    dead_end(problem, dropping, floor)
  }
}

pub proof fn dropping_outclassed(
  problem: Problem,
  decisions: [Decision],
  option: Int,
  rivals: [Size],
) {
  require is_outclassed(problem, decisions, option, rivals), decisions[option] == :open
  claim loses_nothing(problem, decisions, decisions.with_item_at(option, :dropped))

  prove every floor: Int {
    if is_floor(problem, decisions.with_item_at(option, :dropped), floor) {
      is_floor(problem, decisions, floor)
    }
  } by {
    prove every picks: List<Bool> {
      if problem.is_cover(picks) and agrees(decisions, picks) { floor <= problem.cost_of(picks) }
    } by {
      doing_without(problem, decisions, option, rivals, picks, floor)
    }
  }
}

// Replacing an outclassed option doesn't raise a cover's cost.
proof fn doing_without(
  problem: Problem,
  decisions: [Decision],
  option: Int,
  rivals: [Size],
  picks: [Bool],
  floor: Int,
) {
  require is_outclassed(problem, decisions, option, rivals), decisions[option] == :open
  require problem.is_cover(picks), agrees(decisions, picks)
  require is_floor(problem, decisions.with_item_at(option, :dropped), floor)
  claim floor <= problem.cost_of(picks)

  replacing(problem, decisions, option, rivals, picks)
  less = picks.with_item_at(option, false)
  problem.changing_one(picks, less, option)
  if rivals.find_where(rival => not picks[rival]) is some(at) {
    problem.changing_one(less, less.with_item_at(rivals[at], true), rivals[at])
  }
}

// A cover that has an outclassed option can swap it for a rival, or else has every rival already.
pub proof fn replacing(
  problem: Problem,
  decisions: [Decision],
  option: Int,
  rivals: [Size],
  picks: [Bool],
) {
  require is_outclassed(problem, decisions, option, rivals), decisions[option] == :open
  require problem.is_cover(picks), agrees(decisions, picks)
  claim every rival in rivals {
    picks[rival] or problem.is_cover(picks.with_item_at(option, false).with_item_at(rival, true))
  }

  claim if every rival in rivals { picks[rival] } {
    problem.is_cover(picks.with_item_at(option, false))
  }

  less = picks.with_item_at(option, false)
  problem.changing_one(picks, less, option)
  prove every need in 0..problem.demands.size {
    problem.times_met(taken_in(decisions), need) <= problem.times_met(less, need)
  } by {
    more_meet_more(problem, taken_in(decisions), less, need)
  }

  prove every rival in rivals {
    picks[rival] or problem.is_cover(less.with_item_at(rival, true))
  } by {
    problem.changing_one(less, less.with_item_at(rival, true), rival)
  }

  if every rival in rivals { picks[rival] } {
    prove every need in 0..problem.demands.size {
      problem.times_met(less, need) >= problem.demands[need]
    } by {
      if problem.does_meet(option, need)
          and problem.times_met(taken_in(decisions), need) < problem.demands[need] {
        each_adds_one(problem, taken_in(decisions), less, rivals, need)
      }
    }
  }
}

pub proof fn each_adds_one(problem: Problem, few: [Bool], many: [Bool], extras: [Size], need: Int) {
  require is_within(few, many), many.size == problem.costs.size, 0 <= need < problem.demands.size
  require is_distinct(extras)
  require every extra in extras {
    extra < many.size and many[extra] and not few[extra] and problem.does_meet(extra, need)
  }

  decreases extras.size
  claim problem.times_met(few, need) + extras.size <= problem.times_met(many, need)

  if extras.last() is some(last) {
    fewer = many.with_item_at(last, false)
    problem.changing_one(many, fewer, last)
    each_adds_one(problem, few, fewer, extras[..extras.size - 1], need)
  }
}

// The options that are left are still a cover once an outclassed one is dropped.
pub proof fn still_covering(problem: Problem, decisions: [Decision], option: Int, rivals: [Size]) {
  require is_outclassed(problem, decisions, option, rivals), decisions[option] == :open
  claim if problem.is_cover(kept_in(decisions)) {
    problem.is_cover(kept_in(decisions.with_item_at(option, :dropped)))
  }

  less = kept_in(decisions.with_item_at(option, :dropped))
  problem.changing_one(kept_in(decisions), less, option)
  prove every need in 0..problem.demands.size {
    if problem.does_meet(option, need) { problem.times_met(less, need) >= problem.demands[need] }
  } by {
    more_meet_more(problem, taken_in(decisions), less, need)
    if problem.times_met(taken_in(decisions), need) < problem.demands[need] {
      each_adds_one(problem, taken_in(decisions), less, rivals, need)
    }
  }
}
