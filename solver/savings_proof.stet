// Why putting the repair back in some groups keeps a revision's other promises.

part of savings

// Something within is in use, and the picks save nothing there, or less than the minimum.
pub spec fn saves_too_little(
  problem: Problem,
  allowed: [Bool],
  minimum: Int,
  repair: [Bool],
  picks: [Bool],
  within: [Bool],
) -> Bool {
  cost_within(problem, repair, within) - cost_within(problem, picks, within) < max(minimum, 1)
    and has_one_in_use(problem, allowed, within)
}

// The picks are the repair's where the best ones save too little, and are those elsewhere.
pub spec fn is_judged(
  problem: Problem,
  allowed: [Bool],
  groups: Groups,
  minimum: Int,
  repair: [Bool],
  best: [Bool],
  picks: [Bool],
) -> Bool {
  opaque
  every option, group in groups.labels {
    is_held = saves_too_little(problem, allowed, minimum, repair, best, groups.members(group))
    is_picked(picks, option) == is_picked(if is_held { repair } else { best }, option)
  }
}

// If the picks cost no more than the others in any group, then nor do they in all.
proof fn no_dearer_in_all(
  problem: Problem,
  allowed: [Bool],
  groups: Groups,
  picks: [Bool],
  others: [Bool],
) {
  require groups.is_for(problem, allowed)
  require every group in 0..allowed.size {
    cost_within(problem, picks, groups.members(group))
      <= cost_within(problem, others, groups.members(group))
  }

  claim problem.cost_of(picks) <= problem.cost_of(others)

  prove every group in 0..allowed.size {
    groups.cost_if_within(problem, picks, problem.all(), group)
      <= groups.cost_if_within(problem, others, problem.all(), group)
  }

  groups.adding_up(problem, picks, problem.all())
  groups.adding_up(problem, others, problem.all())
  prove problem.cost_of(picks) == cost_within(problem, picks, problem.all())
  prove problem.cost_of(others) == cost_within(problem, others, problem.all())
}
