// Why putting the patch back in some groups keeps a revision's other promises.

part of savings

// A cover with nothing barred and nothing to spare.
pub spec fn is_lean_cover(problem: Problem, allowed: [Bool], picks: [Bool]) -> Bool {
  problem.is_cover(picks) and is_within(picks, allowed) and every option in 0..picks.size {
    if picks[option] { is_essential(problem, picks, option) }
  }
}

// Something within is in use, and the picks save less than the minimum there.
pub spec fn falls_short(
  problem: Problem,
  allowed: [Bool],
  minimum: Int,
  picks: [Bool],
  within: [Bool],
) -> Bool {
  cost_within(problem, plain_picks(problem, allowed), within) - cost_within(problem, picks, within)
      < minimum
    and any option in 0..allowed.size {
      is_picked(within, option) and allowed[option] and problem.in_use.has(option)
    }
}

// The picks are from the plain patch where the usual ones fall short, and are those elsewhere.
pub spec fn is_judged(
  problem: Problem,
  allowed: [Bool],
  groups: Groups,
  minimum: Int,
  usual: [Bool],
  picks: [Bool],
) -> Bool {
  opaque
  every option, group in groups.labels {
    if falls_short(problem, allowed, minimum, usual, groups.members(group)) {
      not is_picked(picks, option) or is_picked(plain_picks(problem, allowed), option)
    } else {
      is_picked(picks, option) == is_picked(usual, option)
    }
  }
}

proof fn never_falling_short(problem: Problem, allowed: [Bool], groups: Groups, picks: [Bool]) {
  require groups.is_for(problem, allowed),
    is_no_worse(problem, allowed, picks, plain_picks(problem, allowed))
  claim is_judged(problem, allowed, groups, 0, picks, picks)

  prove every group in 0..allowed.size {
    is_no_worse_in(problem, picks, plain_picks(problem, allowed), groups.members(group))
  }
}

proof fn staying_lean(
  problem: Problem,
  allowed: [Bool],
  groups: Groups,
  first: [Bool],
  second: [Bool],
  uses_second: [Bool],
  mixed: [Bool],
) {
  require groups.is_for(problem, allowed), groups.is_mix(first, second, uses_second, mixed)
  require is_lean_cover(problem, allowed, first), is_lean_cover(problem, allowed, second)
  claim is_lean_cover(problem, allowed, mixed)

  groups.covering(problem, allowed, first, second, uses_second, mixed)
  prove every option in 0..mixed.size {
    if mixed[option] { is_essential(problem, mixed, option) }
  } by {
    source = if uses_second[groups.labels[option]] { second } else { first }
    groups.meeting_alike(problem, allowed, source, mixed, option)
    prove every need in 0..problem.demands.size {
      if problem.does_meet(option, need) { problem.times_met(source, need) > 0 }
    }
  }
}

proof fn staying_no_worse(
  problem: Problem,
  allowed: [Bool],
  groups: Groups,
  first: [Bool],
  second: [Bool],
  uses_second: [Bool],
  mixed: [Bool],
) {
  spec plain = plain_picks(problem, allowed)

  require groups.is_for(problem, allowed), groups.is_mix(first, second, uses_second, mixed)
  require is_no_worse(problem, allowed, first, plain), is_no_worse(problem, allowed, second, plain)

  claim is_no_worse(problem, allowed, mixed, plain)

  prove every group in 0..allowed.size {
    is_no_worse_in(problem, mixed, plain, groups.members(group))
  } by {
    members = groups.members(group)
    source = if uses_second[group] { second } else { first }
    prove is_closed(problem, allowed, members)
    prove cost_within(problem, mixed, members) == cost_within(problem, source, members)
    prove is_no_worse_in(problem, source, plain, members)
  }

  patching.joining_groups(problem, allowed, groups, mixed, plain)
}

// If no group is cheaper for using the second picks, then nor is the whole.
proof fn paying_more(
  problem: Problem,
  allowed: [Bool],
  groups: Groups,
  first: [Bool],
  second: [Bool],
  uses_second: [Bool],
  mixed: [Bool],
) {
  require groups.is_for(problem, allowed), groups.is_mix(first, second, uses_second, mixed)
  require every group in 0..allowed.size {
    if uses_second[group] {
      cost_within(problem, first, groups.members(group))
        <= cost_within(problem, second, groups.members(group))
    }
  }

  claim problem.cost_of(first) <= problem.cost_of(mixed)

  prove every group in 0..allowed.size {
    groups.cost_if_within(problem, first, problem.all(), group)
      <= groups.cost_if_within(problem, mixed, problem.all(), group)
  } by {
    source = if uses_second[group] { second } else { first }
    prove cost_within(problem, mixed, groups.members(group))
      == cost_within(problem, source, groups.members(group))
  }

  groups.adding_up(problem, first, problem.all())
  groups.adding_up(problem, mixed, problem.all())
  prove problem.cost_of(first) == cost_within(problem, first, problem.all())
  prove problem.cost_of(mixed) == cost_within(problem, mixed, problem.all())
}
