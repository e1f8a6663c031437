// Why the patch is a cover, and stays one as it follows the reductions.

part of patch

spec fn staying_in(problem: Problem, allowed: [Bool]) -> [Bool] {
  range_list(0, problem.costs.size)
    .map(option => is_picked(allowed, option) and problem.in_use.has(option))
}

// The option is allowed, isn't in use, and meets the need.
spec fn can_fill(problem: Problem, allowed: [Bool], need: Int, option: Int) -> Bool {
  problem.does_meet(option, need) and is_picked(allowed, option) and not problem.in_use.has(option)
}

proof fn having_enough(problem: Problem, allowed: [Bool], need: Int, others: [Size]) {
  require every option in 0..problem.costs.size {
    if can_fill(problem, allowed, need, option) { others.has(option) }
  }

  claim problem.times_met(allowed, need)
    <= problem.times_met(staying_in(problem, allowed), need) + others.size

  counting(problem.costs.size, option => can_fill(problem, allowed, need, option), others)
  prove problem.times_met(allowed, need)
    == problem.times_met(staying_in(problem, allowed), need)
      + range_list(0, problem.costs.size).count(option => can_fill(problem, allowed, need, option))
}

// A list that has every option that passes a test is at least as long as their count.
proof fn counting(count: Size, passes: fn(Int) -> Bool, options: [Size]) {
  require every option in 0..count {
    if passes(option) { options.has(option) }
  }

  claim range_list(0, count).count(passes) <= options.size

  pigeonhole(
    range_list(0, count).filter(passes),
    option => option,
    options.map(option => Int(option)),
  )
}

spec fn has_followed(step: Step, before: [Bool], picks: [Bool]) -> Bool {
  if step.reason is :forced_by(_) or not is_picked(before, step.option) { return picks == before }
  less = before.with_item_at(step.option, false)
  if every rival in step.rivals() { is_picked(before, rival) } { return picks == less }
  any rival in step.rivals() {
    rival < before.size and not before[rival] and picks == less.with_item_at(rival, true)
  }
}

proof fn following(
  problem: Problem,
  decisions: [Decision],
  step: Step,
  before: [Bool],
  picks: [Bool],
) {
  require step.reason.holds(problem, decisions, step.option), has_followed(step, before, picks)
  require problem.is_cover(before), agrees(decisions, before)
  claim problem.is_cover(picks)
  claim agrees(decisions.with_item_at(step.option, step.reason.decision()), picks)

  if step.reason is :forced_by(need) {
    without = kept_in(decisions).with_item_at(step.option, false)
    problem.changing_one(kept_in(decisions), without, step.option)
    if not before[step.option] { floors.more_meet_more(problem, before, without, need) }
  } else {
    floors.replacing(problem, decisions, step.option, step.rivals(), before)
  }
}
