// Why a cover stays lean, and no worse than another, as it's trimmed or mixed.

part of comparing

pub proof fn picking_less(problem: Problem, allowed: [Bool], few: [Bool], many: [Bool]) {
  require is_within(few, many)
  claim is_no_worse(problem, allowed, few, many)
}

pub proof fn chaining(problem: Problem, allowed: [Bool], a: [Bool], b: [Bool], c: [Bool]) {
  require is_no_worse(problem, allowed, a, b), is_no_worse(problem, allowed, b, c)
  claim is_no_worse(problem, allowed, a, c)
}

// With nothing in use, if a cover with nothing to spare adds to a group, then every cover does.
pub proof fn having_to_add(
  problem: Problem,
  allowed: [Bool],
  lean: [Bool],
  other: [Bool],
  within: [Bool],
) {
  require problem.in_use.is_empty(), is_closed(problem, allowed, within)
  require is_within(lean, allowed), is_within(other, allowed), problem.is_cover(other)
  require is_lean(problem, lean)

  claim if adds_within(problem, lean, within) { adds_within(problem, other, within) }

  prove every option in 0..lean.size {
    if lean[option] and within[option] { adds_within(problem, other, within) }
  } by {
    prove is_essential(problem, lean, option)
  }
}

// What's no worse in each group is no worse in any of them together.
pub proof fn joining_groups(
  problem: Problem,
  allowed: [Bool],
  groups: Groups,
  picks: [Bool],
  others: [Bool],
) {
  require groups.is_for(problem, allowed)
  require every group in 0..allowed.size {
    is_no_worse_in(problem, picks, others, groups.members(group))
  }

  claim is_no_worse(problem, allowed, picks, others)

  prove every within: List<Bool> {
    if is_closed(problem, allowed, within) { is_no_worse_in(problem, picks, others, within) }
  } by {
    groups.adding_up(problem, picks, within)
    groups.adding_up(problem, others, within)
    comparing_sums(
      allowed.size,
      group => groups.cost_if_within(problem, picks, within, group),
      group => groups.cost_if_within(problem, others, within, group),
    )
    if range_list(0, allowed.size).first_where(
      option => is_picked(within, option)
        and is_picked(picks, option)
        and not problem.in_use.has(option)
    ) is some(added) {
      own = groups.labels[added]
      prove if adds_within(problem, others, groups.members(own)) {
        adds_within(problem, others, within)
      }
    }
  }
}

proof fn comparing_sums(count: Int, low: fn(Int) -> Int, high: fn(Int) -> Int) {
  require count >= 0, every i in 0..count { low(i) <= high(i) }
  decreases count
  claim range_list(0, count).sum(low) + Int(any i in 0..count { low(i) < high(i) })
    <= range_list(0, count).sum(high)

  if count > 0 { comparing_sums(count - 1, low, high) }
}

pub proof fn staying_lean(
  problem: Problem,
  allowed: [Bool],
  groups: Groups,
  first: [Bool],
  second: [Bool],
  uses_second: [Bool],
  mixed: [Bool],
) {
  require groups.is_for(problem, allowed), groups.is_mix(first, second, uses_second, mixed)
  require is_lean_cover(problem, allowed, first), is_lean_cover(problem, allowed, second)
  claim is_lean_cover(problem, allowed, mixed)

  groups.covering(problem, allowed, first, second, uses_second, mixed)
  prove every option in 0..mixed.size {
    if mixed[option] { is_essential(problem, mixed, option) }
  } by {
    source = if uses_second[groups.labels[option]] { second } else { first }
    groups.meeting_alike(problem, allowed, source, mixed, option)
    prove every need in 0..problem.demands.size {
      if problem.does_meet(option, need) { problem.times_met(source, need) > 0 }
    }
  }
}

pub proof fn staying_no_worse(
  problem: Problem,
  allowed: [Bool],
  groups: Groups,
  first: [Bool],
  second: [Bool],
  uses_second: [Bool],
  mixed: [Bool],
) {
  spec plain = plain_picks(problem, allowed)

  require groups.is_for(problem, allowed), groups.is_mix(first, second, uses_second, mixed)
  require is_no_worse(problem, allowed, first, plain), is_no_worse(problem, allowed, second, plain)

  claim is_no_worse(problem, allowed, mixed, plain)

  prove every group in 0..allowed.size {
    is_no_worse_in(problem, mixed, plain, groups.members(group))
  } by {
    members = groups.members(group)
    source = if uses_second[group] { second } else { first }
    prove is_closed(problem, allowed, members)
    prove cost_within(problem, mixed, members) == cost_within(problem, source, members)
    prove is_no_worse_in(problem, source, plain, members)
  }

  joining_groups(problem, allowed, groups, mixed, plain)
}
