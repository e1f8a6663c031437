// Why each group can take its picks from a different cover.

part of groups

// Both options are allowed and meet this need, and it isn't waived.
pub spec fn are_linked(problem: Problem, allowed: [Bool], need: Int, a: Int, b: Int) -> Bool {
  0 <= need < problem.demands.size
    and problem.demands[need] > 0
    and is_picked(allowed, a)
    and is_picked(allowed, b)
    and problem.does_meet(a, need)
    and problem.does_meet(b, need)
}

// The options that are marked are one or more whole groups, since no link leads out of them.
pub spec fn is_closed(problem: Problem, allowed: [Bool], within: [Bool]) -> Bool {
  within.size == problem.costs.size and every need in 0..problem.demands.size {
    every a in 0..within.size {
      every b in 0..within.size {
        if are_linked(problem, allowed, need, a, b) { within[a] == within[b] }
      }
    }
  }
}

spec fn joins_only_groups(problem: Problem, allowed: [Bool], joined: UnionFind) -> Bool {
  (every option in 0..problem.costs.size {
    0 <= joined.smallest_in_set(option) < problem.costs.size
  })
    and every within: List<Bool> {
      if is_closed(problem, allowed, within) {
        every option in 0..within.size { within[option] == within[joined.smallest_in_set(option)] }
      }
    }
}

// Linked options are in the same group, and no group is larger than its links make it.
pub spec fn Groups.is_for(self, problem: Problem, allowed: [Bool]) -> Bool {
  @labels.size == allowed.size == problem.costs.size
    and (every need in 0..problem.demands.size {
      every a in 0..@labels.size {
        every b in 0..@labels.size {
          if are_linked(problem, allowed, need, a, b) { @labels[a] == @labels[b] }
        }
      }
    })
    and every within: List<Bool> {
      if is_closed(problem, allowed, within) {
        every option, group in @labels { within[option] == within[group] }
      }
    }
}

pub spec fn Groups.members(self, group: Int) -> [Bool] { @labels.map(label => label == group) }

pub spec fn has_one_in_use(problem: Problem, allowed: [Bool], within: [Bool]) -> Bool {
  any option in 0..allowed.size {
    is_picked(within, option) and allowed[option] and problem.in_use.has(option)
  }
}

pub spec fn paid_within(problem: Problem, picks: [Bool], within: [Bool], option: Int) -> Int {
  if is_picked(within, option) { problem.paid_for(picks, option) } else { 0 }
}

pub spec fn cost_within(problem: Problem, picks: [Bool], within: [Bool]) -> Int {
  range_list(0, problem.costs.size).sum(option => paid_within(problem, picks, within, option))
}

pub spec fn Groups.is_mix(
  self,
  first: [Bool],
  second: [Bool],
  uses_second: [Bool],
  mixed: [Bool],
) -> Bool {
  mixed.size == first.size == second.size == uses_second.size == @labels.size
    and every option, group in @labels {
      mixed[option] == if uses_second[group] { second[option] } else { first[option] }
    }
}

// Each group of a mix costs what it does in the picks that it came from.
pub proof fn Groups.mix_keeps_group_costs(
  self,
  problem: Problem,
  first: [Bool],
  second: [Bool],
  uses_second: [Bool],
  mixed: [Bool],
) {
  require @is_mix(first, second, uses_second, mixed), @labels.size == problem.costs.size
  claim every group, is_second in uses_second {
    cost_within(problem, mixed, @members(group))
      == cost_within(problem, if is_second { second } else { first }, @members(group))
  } by {
    if is_second {
      prove cost_within(problem, mixed, @members(group))
        == cost_within(problem, second, @members(group))
    } else {
      prove cost_within(problem, mixed, @members(group))
        == cost_within(problem, first, @members(group))
    }
  }
}

// A mix of two covers is a cover, since all of a need's options come from the same one.
pub proof fn Groups.covering(
  self,
  problem: Problem,
  allowed: [Bool],
  first: [Bool],
  second: [Bool],
  uses_second: [Bool],
  mixed: [Bool],
) {
  require @is_for(problem, allowed), @is_mix(first, second, uses_second, mixed)
  require problem.is_cover(first), is_within(first, allowed)
  require problem.is_cover(second), is_within(second, allowed)
  claim problem.is_cover(mixed)

  prove every need, demand in problem.demands { problem.times_met(mixed, need) >= demand } by {
    if demand > 0 {
      if any option in 0..@labels.size {
        allowed[option] and problem.does_meet(option, need) and uses_second[@labels[option]]
      } {
        prove every option in 0..@labels.size {
          if problem.does_meet(option, need) { mixed[option] == second[option] }
        }

        prove problem.times_met(mixed, need) == problem.times_met(second, need)
      } else {
        prove problem.times_met(mixed, need) == problem.times_met(first, need)
      }
    }
  }
}

// Picks that are the same in an option's group meet its unwaived needs equally often.
pub proof fn Groups.meeting_alike(
  self,
  problem: Problem,
  allowed: [Bool],
  first: [Bool],
  second: [Bool],
  option: Int,
) {
  require @is_for(problem, allowed), is_picked(allowed, option)
  require is_within(first, allowed), is_within(second, allowed)
  require every other, group in @labels {
    if group == @labels[option] { first[other] == second[other] }
  }

  claim every need, demand in problem.demands {
    if demand > 0 and problem.does_meet(option, need) {
      problem.times_met(first, need) == problem.times_met(second, need)
    }
  } by {
    prove every other in 0..@labels.size {
      if problem.does_meet(other, need) { first[other] == second[other] }
    }
  }
}

// What's paid within some whole groups is the sum of what's paid in each.
pub proof fn Groups.adding_up(self, problem: Problem, picks: [Bool], within: [Bool]) {
  require within.size == @labels.size == problem.costs.size
  require every option, group in @labels { within[option] == within[group] }
  claim cost_within(problem, picks, within)
    == range_list(0, within.size).sum(group => @cost_if_within(problem, picks, within, group))

  all = range_list(0, within.size)
  prove every option in all {
    all.sum(group => @paid_in(problem, picks, within, group, option))
      == paid_within(problem, picks, within, option)
  } by {
    @option_is_paid_once(problem, picks, within, option, within.size)
  }

  sum_by_rows_or_columns(
    all,
    all,
    (group, option) => @paid_in(problem, picks, within, group, option),
    group => @cost_if_within(problem, picks, within, group),
    option => paid_within(problem, picks, within, option),
  )
}

pub spec fn Groups.cost_if_within(
  self,
  problem: Problem,
  picks: [Bool],
  within: [Bool],
  group: Int,
) -> Int {
  if is_picked(within, group) { cost_within(problem, picks, @members(group)) } else { 0 }
}

spec fn Groups.paid_in(
  self,
  problem: Problem,
  picks: [Bool],
  within: [Bool],
  group: Int,
  option: Int,
) -> Int {
  if is_picked(within, group) { paid_within(problem, picks, @members(group), option) } else { 0 }
}

proof fn Groups.option_is_paid_once(
  self,
  problem: Problem,
  picks: [Bool],
  within: [Bool],
  option: Int,
  count: Int,
) {
  require 0 <= option < @labels.size == within.size,
    count >= 0,
    within[option] == within[@labels[option]]
  decreases count
  claim range_list(0, count).sum(group => @paid_in(problem, picks, within, group, option))
    == if @labels[option] < count { paid_within(problem, picks, within, option) } else { 0 }

  if count > 0 {
    @option_is_paid_once(problem, picks, within, option, count - 1)
  }
}
