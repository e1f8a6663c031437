// What it means for a cost to be a floor under the covers that agree with some decisions, and why
// each reduction is safe. Nothing here runs.

import ./partial { Decision, agrees, kept_in, taken_in }
import ./problem { Problem }
import ./terms { is_distinct }

// No cover that agrees with the decisions costs less than `floor`.
pub spec fn is_floor(problem: Problem, decisions: [Decision], floor: Int) -> Bool {
  every picks: List<Bool> {
    if problem.is_cover(picks) and agrees(decisions, picks) { floor <= problem.cost_of(picks) }
  }
}

// Going from `before` to `after` doesn't raise the cost of the cheapest cover.
pub spec fn loses_nothing(problem: Problem, before: [Decision], after: [Decision]) -> Bool {
  every floor: Int {
    if is_floor(problem, after, floor) { is_floor(problem, before, floor) }
  }
}

// The need can't be met often enough without this open option.
pub spec fn is_forced(problem: Problem, decisions: [Decision], option: Int, need: Int) -> Bool {
  0 <= need < problem.demands.size
    and problem.does_meet(option, need)
    and problem.times_met(kept_in(decisions), need) <= problem.demands[need]
}

// The rivals are other open options that cost no more, and together they fill each of this option's
// short needs. An option that has no short needs is outclassed with no rivals.
pub spec fn is_outclassed(
  problem: Problem,
  decisions: [Decision],
  option: Int,
  rivals: [Size],
) -> Bool {
  0 <= option < decisions.size == problem.costs.size
    and is_distinct(rivals)
    and (every rival in rivals {
      rival < decisions.size
        and rival != option
        and decisions[rival] == :open
        and problem.costs[rival] <= problem.costs[option]
    })
    and every need in 0..problem.demands.size {
      missing = problem.demands[need] - problem.times_met(taken_in(decisions), need)
      if problem.does_meet(option, need) and missing > 0 {
        missing <= rivals.size and every rival in rivals { problem.does_meet(rival, need) }
      }
    }
}

// If the options that are left aren't a cover, no choice of them is.
pub proof fn dead_end(problem: Problem, decisions: [Decision], floor: Int) {
  require not problem.is_cover(kept_in(decisions))
  claim is_floor(problem, decisions, floor)

  prove every picks: List<Bool> {
    if agrees(decisions, picks) { not problem.is_cover(picks) }
  }
}

pub proof fn taking_forced(problem: Problem, decisions: [Decision], option: Int, need: Int) {
  require 0 <= option < decisions.size == problem.costs.size, decisions[option] == :open
  require is_forced(problem, decisions, option, need)
  claim loses_nothing(problem, decisions, decisions.with_item_at(option, :taken))

  dropping = decisions.with_item_at(option, :dropped)
  problem.changing_one(kept_in(decisions), kept_in(dropping), option)
  prove every floor: Int {
    if is_floor(problem, decisions.with_item_at(option, :taken), floor) {
      is_floor(problem, decisions, floor)
    }
  } by {
    dead_end(problem, dropping, floor)
  }
}

pub proof fn dropping_outclassed(
  problem: Problem,
  decisions: [Decision],
  option: Int,
  rivals: [Size],
) {
  require is_outclassed(problem, decisions, option, rivals), decisions[option] == :open
  claim loses_nothing(problem, decisions, decisions.with_item_at(option, :dropped))

  prove every floor: Int {
    if is_floor(problem, decisions.with_item_at(option, :dropped), floor) {
      is_floor(problem, decisions, floor)
    }
  } by {
    prove every picks: List<Bool> {
      if problem.is_cover(picks) and agrees(decisions, picks) { floor <= problem.cost_of(picks) }
    } by {
      doing_without(problem, decisions, option, rivals, picks, floor)
    }
  }
}

// Replacing an outclassed option doesn't raise a cover's cost.
proof fn doing_without(
  problem: Problem,
  decisions: [Decision],
  option: Int,
  rivals: [Size],
  picks: [Bool],
  floor: Int,
) {
  require is_outclassed(problem, decisions, option, rivals), decisions[option] == :open
  require problem.is_cover(picks), agrees(decisions, picks)
  require is_floor(problem, decisions.with_item_at(option, :dropped), floor)
  claim floor <= problem.cost_of(picks)

  replacing(problem, decisions, option, rivals, picks)
  less = picks.with_item_at(option, false)
  problem.changing_one(picks, less, option)
  if rivals.find_where(rival => not picks[rival]) is some(at) {
    problem.changing_one(less, less.with_item_at(rivals[at], true), rivals[at])
  }
}

// A cover that has an outclassed option can swap it for a rival, or else has every rival already.
pub proof fn replacing(
  problem: Problem,
  decisions: [Decision],
  option: Int,
  rivals: [Size],
  picks: [Bool],
) {
  require is_outclassed(problem, decisions, option, rivals), decisions[option] == :open
  require problem.is_cover(picks), agrees(decisions, picks)
  claim every rival in rivals {
    picks[rival] or problem.is_cover(picks.with_item_at(option, false).with_item_at(rival, true))
  }

  claim if every rival in rivals { picks[rival] } {
    problem.is_cover(picks.with_item_at(option, false))
  }

  less = picks.with_item_at(option, false)
  problem.changing_one(picks, less, option)
  prove every need in 0..problem.demands.size {
    problem.times_met(taken_in(decisions), need) <= problem.times_met(less, need)
  } by {
    terms.more_meet_more(problem, taken_in(decisions), less, need)
  }

  prove every rival in rivals {
    picks[rival] or problem.is_cover(less.with_item_at(rival, true))
  } by {
    problem.changing_one(less, less.with_item_at(rival, true), rival)
  }

  if every rival in rivals { picks[rival] } {
    prove every need in 0..problem.demands.size {
      problem.times_met(less, need) >= problem.demands[need]
    } by {
      if problem.does_meet(option, need)
          and problem.times_met(taken_in(decisions), need) < problem.demands[need] {
        terms.each_adds_one(problem, taken_in(decisions), less, rivals, need)
      }
    }
  }
}

// The options that are left are still a cover once an outclassed one is dropped.
pub proof fn still_covering(problem: Problem, decisions: [Decision], option: Int, rivals: [Size]) {
  require is_outclassed(problem, decisions, option, rivals), decisions[option] == :open
  claim if problem.is_cover(kept_in(decisions)) {
    problem.is_cover(kept_in(decisions.with_item_at(option, :dropped)))
  }

  less = kept_in(decisions.with_item_at(option, :dropped))
  problem.changing_one(kept_in(decisions), less, option)
  prove every need in 0..problem.demands.size {
    if problem.does_meet(option, need) { problem.times_met(less, need) >= problem.demands[need] }
  } by {
    terms.more_meet_more(problem, taken_in(decisions), less, need)
    if problem.times_met(taken_in(decisions), need) < problem.demands[need] {
      terms.each_adds_one(problem, taken_in(decisions), less, rivals, need)
    }
  }
}
