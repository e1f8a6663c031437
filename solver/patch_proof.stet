// Why the patch is a cover, and stays one as it follows the reductions, and why the answer is no
// worse than it in any group.

part of patch

pub spec fn Patch.is_for(self, problem: Problem, allowed: [Bool]) -> Bool {
  @groups.is_for(problem, allowed)
    and @plain == plain_picks(problem, allowed)
    and is_within(@plain, allowed)
    and problem.is_cover(@plain)
    and is_lean_cover(problem, @plain, @lean)
}

// The option is allowed, isn't in use, and meets the need.
spec fn can_fill(problem: Problem, allowed: [Bool], need: Int, option: Int) -> Bool {
  problem.does_meet(option, need) and is_picked(allowed, option) and not problem.in_use.has(option)
}

proof fn having_enough(problem: Problem, allowed: [Bool], need: Int, others: [Size]) {
  require every option in 0..problem.costs.size {
    if can_fill(problem, allowed, need, option) { others.has(option) }
  }

  claim problem.times_met(allowed, need)
    <= problem.times_met(staying_in(problem, allowed), need) + others.size

  counting(problem.costs.size, option => can_fill(problem, allowed, need, option), others)
}

// A list that has every option that passes a test is at least as long as their count.
proof fn counting(count: Size, passes: fn(Int) -> Bool, options: [Size]) {
  require every option in 0..count {
    if passes(option) { options.has(option) }
  }

  claim range_list(0, count).count(passes) <= options.size

  pigeonhole(
    range_list(0, count).filter(passes),
    option => option,
    options.map(option => Int(option)),
  )
}

spec fn has_followed(step: Step, before: [Bool], picks: [Bool]) -> Bool {
  if step.reason is :forced_by(_) or not is_picked(before, step.option) { return picks == before }
  less = before.with_item_at(step.option, false)
  if every rival in step.rivals() { is_picked(before, rival) } { return picks == less }
  any rival in step.rivals() {
    rival < before.size and not before[rival] and picks == less.with_item_at(rival, true)
  }
}

proof fn following(
  problem: Problem,
  decisions: [Decision],
  step: Step,
  before: [Bool],
  picks: [Bool],
) {
  require step.reason.holds(problem, decisions, step.option), has_followed(step, before, picks)
  require problem.is_cover(before), agrees(decisions, before)
  claim problem.is_cover(picks)
  claim agrees(decisions.with_item_at(step.option, step.reason.decision()), picks)

  if step.reason is :forced_by(need) {
    without = kept_in(decisions).with_item_at(step.option, false)
    problem.changing_one(kept_in(decisions), without, step.option)
    if not before[step.option] { terms.more_meet_more(problem, before, without, need) }
  } else {
    floors.replacing(problem, decisions, step.option, step.rivals(), before)
  }
}

// How many options would be taken before this one to fill a need.
pub spec fn rank(problem: Problem, allowed: [Bool], need: Int, option: Int) -> Int {
  range_list(0, problem.costs.size).count(other => is_ahead(problem, allowed, need, option, other))
}

spec fn is_ahead(problem: Problem, allowed: [Bool], need: Int, option: Int, other: Int) -> Bool {
  0 <= option < problem.costs.size
    and can_fill(problem, allowed, need, other)
    and (problem.costs[other] < problem.costs[option]
      or (problem.costs[other] == problem.costs[option] and other < option))
}

pub spec fn plain_picks(problem: Problem, allowed: [Bool]) -> [Bool] {
  range_list(0, problem.costs.size).map(option => {
    is_picked(allowed, option)
      and (problem.in_use.has(option) or any need in 0..problem.demands.size {
        problem.does_meet(option, need)
          and problem.times_met(staying_in(problem, allowed), need)
              + rank(problem, allowed, need, option)
            < problem.demands[need]
      })
  })
}

proof fn ranking(problem: Problem, allowed: [Bool], need: Int, others: [Size], at: Int) {
  require 0 <= at < others.size, is_cheapest_first(problem.costs, problem.in_use, others)
  require every option in 0..problem.costs.size {
    can_fill(problem, allowed, need, option) == others.has(option)
  }

  claim rank(problem, allowed, need, others[at]) <= at

  option = others[at]
  prove every i in at..others.size { not is_ahead(problem, allowed, need, option, others[i]) } by {
    prove others.has(option)
  }

  counting(
    problem.costs.size,
    other => is_ahead(problem, allowed, need, option, other),
    others[..at],
  )
}

// Every option that's listed before one is ahead of it.
proof fn ranking_behind(problem: Problem, allowed: [Bool], need: Int, others: [Size], at: Int) {
  require 0 <= at < others.size, is_cheapest_first(problem.costs, problem.in_use, others)
  require every option in others { can_fill(problem, allowed, need, option) }
  decreases at
  claim rank(problem, allowed, need, others[at]) >= at

  if at > 0 {
    ranking_behind(problem, allowed, need, others, at - 1)
    comparing_counts(
      problem.costs.size,
      other => is_ahead(problem, allowed, need, others[at - 1], other),
      other => is_ahead(problem, allowed, need, others[at], other),
      others[at - 1],
    )
  }
}

proof fn comparing_counts(count: Int, few: fn(Int) -> Bool, many: fn(Int) -> Bool, extra: Int) {
  require count >= 0, extra >= 0, many(extra), not few(extra)
  require every i in 0..count { many(i) or not few(i) }
  decreases count
  claim range_list(0, count).count(few) + Int(extra < count) <= range_list(0, count).count(many)

  if count > 0 { comparing_counts(count - 1, few, many, extra) }
}

// The option is one of the cheapest that a need is missing.
spec fn is_filler(problem: Problem, allowed: [Bool], need: Int, option: Int) -> Bool {
  0 <= need < problem.demands.size
    and can_fill(problem, allowed, need, option)
    and problem.times_met(staying_in(problem, allowed), need) + rank(problem, allowed, need, option)
      < problem.demands[need]
}

pub spec fn adds_within(problem: Problem, picks: [Bool], within: [Bool]) -> Bool {
  any option in 0..problem.costs.size {
    is_picked(within, option) and is_picked(picks, option) and not problem.in_use.has(option)
  }
}

// The picks cost no more than the others, and less if only they have something new.
pub spec fn is_no_worse_in(
  problem: Problem,
  picks: [Bool],
  others: [Bool],
  within: [Bool],
) -> Bool {
  must_save = adds_within(problem, picks, within) and not adds_within(problem, others, within)
  cost_within(problem, picks, within) + Int(must_save) <= cost_within(problem, others, within)
}

pub spec fn is_no_worse(problem: Problem, allowed: [Bool], picks: [Bool], others: [Bool]) -> Bool {
  every within: List<Bool> {
    if is_closed(problem, allowed, within) { is_no_worse_in(problem, picks, others, within) }
  }
}

pub proof fn picking_less(problem: Problem, allowed: [Bool], few: [Bool], many: [Bool]) {
  require is_within(few, many)
  claim is_no_worse(problem, allowed, few, many)
}

pub proof fn chaining(problem: Problem, allowed: [Bool], a: [Bool], b: [Bool], c: [Bool]) {
  require is_no_worse(problem, allowed, a, b), is_no_worse(problem, allowed, b, c)
  claim is_no_worse(problem, allowed, a, c)
}

// A rival is in the same group as the option that it replaces, so no group pays more.
proof fn following_fairly(
  problem: Problem,
  allowed: [Bool],
  decisions: [Decision],
  step: Step,
  before: [Bool],
  picks: [Bool],
) {
  require step.reason.holds(problem, decisions, step.option), step.is_fair(problem)
  require is_within(kept_in(decisions), allowed),
    before.size == allowed.size,
    has_followed(step, before, picks)
  claim is_no_worse(problem, allowed, picks, before)

  less = before.with_item_at(step.option, false)
  if step.rivals().first_where(rival => picks[rival] and not before[rival]) is some(rival) {
    prove picks == less.with_item_at(rival, true) and before[step.option]
    prove every within: List<Bool> {
      if is_closed(problem, allowed, within) { is_no_worse_in(problem, picks, before, within) }
    } by {
      adding_one(problem, less, before, step.option, within)
      adding_one(problem, less, picks, rival, within)
    }
  } else {
    picking_less(problem, allowed, picks, before)
  }
}

proof fn adding_one(problem: Problem, less: [Bool], more: [Bool], added: Int, within: [Bool]) {
  require 0 <= added < less.size == problem.costs.size,
    not less[added],
    more == less.with_item_at(added, true)
  claim cost_within(problem, more, within)
    == cost_within(problem, less, within) + paid_within(problem, more, within, added)

  sum_differs_at(
    range_list(0, less.size),
    added,
    option => paid_within(problem, less, within, option),
    option => paid_within(problem, more, within, option),
  )
}

// With nothing in use, if a cover with nothing to spare adds to a group, then every cover does.
proof fn having_to_add(
  problem: Problem,
  allowed: [Bool],
  lean: [Bool],
  other: [Bool],
  within: [Bool],
) {
  require problem.in_use.is_empty(), is_closed(problem, allowed, within)
  require is_within(lean, allowed), is_within(other, allowed), problem.is_cover(other)
  require is_lean(problem, lean)

  claim if adds_within(problem, lean, within) { adds_within(problem, other, within) }
}

// What's no worse in each group is no worse in any of them together.
pub proof fn joining_groups(
  problem: Problem,
  allowed: [Bool],
  groups: Groups,
  picks: [Bool],
  others: [Bool],
) {
  require groups.is_for(problem, allowed)
  require every group in 0..allowed.size {
    is_no_worse_in(problem, picks, others, groups.members(group))
  }

  claim is_no_worse(problem, allowed, picks, others)

  prove every within: List<Bool> {
    if is_closed(problem, allowed, within) { is_no_worse_in(problem, picks, others, within) }
  } by {
    groups.adding_up(problem, picks, within)
    groups.adding_up(problem, others, within)
    comparing_sums(
      allowed.size,
      group => groups.cost_if_within(problem, picks, within, group),
      group => groups.cost_if_within(problem, others, within, group),
    )
    if range_list(0, allowed.size).first_where(
      option => is_picked(within, option)
        and is_picked(picks, option)
        and not problem.in_use.has(option)
    ) is some(added) {
      own = groups.labels[added]
      prove if adds_within(problem, others, groups.members(own)) {
        adds_within(problem, others, within)
      }
    }
  }
}

proof fn comparing_sums(count: Int, low: fn(Int) -> Int, high: fn(Int) -> Int) {
  require count >= 0, every i in 0..count { low(i) <= high(i) }
  decreases count
  claim range_list(0, count).sum(low) + Int(any i in 0..count { low(i) < high(i) })
    <= range_list(0, count).sum(high)

  if count > 0 { comparing_sums(count - 1, low, high) }
}

pub proof fn staying_lean(
  problem: Problem,
  allowed: [Bool],
  groups: Groups,
  first: [Bool],
  second: [Bool],
  uses_second: [Bool],
  mixed: [Bool],
) {
  require groups.is_for(problem, allowed), groups.is_mix(first, second, uses_second, mixed)
  require is_lean_cover(problem, allowed, first), is_lean_cover(problem, allowed, second)
  claim is_lean_cover(problem, allowed, mixed)

  groups.covering(problem, allowed, first, second, uses_second, mixed)
  prove every option in 0..mixed.size {
    if mixed[option] { is_essential(problem, mixed, option) }
  } by {
    source = if uses_second[groups.labels[option]] { second } else { first }
    groups.meeting_alike(problem, allowed, source, mixed, option)
    prove every need in 0..problem.demands.size {
      if problem.does_meet(option, need) { problem.times_met(source, need) > 0 }
    }
  }
}

pub proof fn staying_no_worse(
  problem: Problem,
  allowed: [Bool],
  groups: Groups,
  first: [Bool],
  second: [Bool],
  uses_second: [Bool],
  mixed: [Bool],
) {
  spec plain = plain_picks(problem, allowed)

  require groups.is_for(problem, allowed), groups.is_mix(first, second, uses_second, mixed)
  require is_no_worse(problem, allowed, first, plain), is_no_worse(problem, allowed, second, plain)

  claim is_no_worse(problem, allowed, mixed, plain)

  prove every group in 0..allowed.size {
    is_no_worse_in(problem, mixed, plain, groups.members(group))
  } by {
    members = groups.members(group)
    source = if uses_second[group] { second } else { first }
    prove is_closed(problem, allowed, members)
    prove cost_within(problem, mixed, members) == cost_within(problem, source, members)
    prove is_no_worse_in(problem, source, plain, members)
  }

  joining_groups(problem, allowed, groups, mixed, plain)
}
