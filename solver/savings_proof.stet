// Why putting the repair back in some groups keeps a revision's other promises.

part of savings

// Something within is in use, and the picks save nothing there, or less than the minimum.
pub spec fn falls_short(
  problem: Problem,
  allowed: [Bool],
  minimum: Int,
  repair: [Bool],
  picks: [Bool],
  within: [Bool],
) -> Bool {
  cost_within(problem, repair, within) - cost_within(problem, picks, within) < max(minimum, 1)
    and has_one_in_use(problem, allowed, within)
}

// The picks are the repair's where the best ones fall short, and are those elsewhere.
pub spec fn is_judged(
  problem: Problem,
  allowed: [Bool],
  groups: Groups,
  minimum: Int,
  repair: [Bool],
  best: [Bool],
  picks: [Bool],
) -> Bool {
  opaque
  every option, group in groups.labels {
    is_held = falls_short(problem, allowed, minimum, repair, best, groups.members(group))
    is_picked(picks, option) == is_picked(if is_held { repair } else { best }, option)
  }
}

// If no group is cheaper for using the second picks, then nor is the whole.
proof fn paying_more(
  problem: Problem,
  allowed: [Bool],
  groups: Groups,
  first: [Bool],
  second: [Bool],
  uses_second: [Bool],
  mixed: [Bool],
) {
  require groups.is_for(problem, allowed), groups.is_mix(first, second, uses_second, mixed)
  require every group in 0..allowed.size {
    if uses_second[group] {
      cost_within(problem, first, groups.members(group))
        <= cost_within(problem, second, groups.members(group))
    }
  }

  claim problem.cost_of(first) <= problem.cost_of(mixed)

  prove every group in 0..allowed.size {
    groups.cost_if_within(problem, first, problem.all(), group)
      <= groups.cost_if_within(problem, mixed, problem.all(), group)
  } by {
    source = if uses_second[group] { second } else { first }
    prove cost_within(problem, mixed, groups.members(group))
      == cost_within(problem, source, groups.members(group))
  }

  groups.adding_up(problem, first, problem.all())
  groups.adding_up(problem, mixed, problem.all())
  prove problem.cost_of(first) == cost_within(problem, first, problem.all())
  prove problem.cost_of(mixed) == cost_within(problem, mixed, problem.all())
}
