// Why one group's steps hold without the others', and why a cover keeps to what's left.

part of overruling

// A reason rests only on what's decided in its own group.
proof fn still_holding(
  problem: Problem,
  allowed: [Bool],
  groups: Groups,
  step: Step,
  before: [Decision],
  now: [Decision],
) {
  require groups.is_for(problem, allowed), step.is_fair(problem)
  require step.reason.holds(problem, before, step.option)
  require is_within(kept_in(before), allowed), is_within(kept_in(now), allowed)
  require every option, group in groups.labels {
    if group == groups.labels[step.option] { now[option] == before[option] }
  }

  claim step.reason.holds(problem, now, step.option)

  groups.meeting_alike(problem, allowed, kept_in(before), kept_in(now), step.option)
  groups.meeting_alike(problem, allowed, taken_in(before), taken_in(now), step.option)

  // Each rival shares a need with the option, so it's still open.
  prove every rival in step.rivals() { groups.labels[rival] == groups.labels[step.option] }

  // The option itself meets a need that forces it, so that need isn't waived.
  problem.changing_one(
    kept_in(before),
    kept_in(before).with_item_at(step.option, false),
    step.option,
  )
}

spec fn picks_none_outclassed(picks: [Bool], steps: [Step]) -> Bool {
  every step in steps {
    not (step.reason is :outclassed_by(_) and is_picked(picks, step.option))
  }
}

// A cover with nothing to spare has every forced option and no unneeded one, so only an outclassed
// option can go against the steps.
proof fn keeping_to(problem: Problem, start: [Decision], steps: [Step], picks: [Bool], count: Int) {
  require are_sound(problem, start, steps), 0 <= count <= steps.size
  require problem.is_cover(picks), agrees(start, picks), picks_none_outclassed(picks, steps)
  require is_lean(problem, picks)

  decreases count
  claim agrees(after(start, steps, count), picks)

  if count > 0 {
    keeping_to(problem, start, steps, picks, count - 1)
    keeping_to_one(problem, after(start, steps, count - 1), steps[count - 1], picks)
  }
}

proof fn keeping_to_one(problem: Problem, decisions: [Decision], step: Step, picks: [Bool]) {
  require step.reason.holds(problem, decisions, step.option)
  require problem.is_cover(picks), agrees(decisions, picks)
  require if picks[step.option] {
    step.reason is not :outclassed_by(_) and is_essential(problem, picks, step.option)
  }

  claim picks[step.option] == (step.reason is :forced_by(_))

  if step.reason is :forced_by(need) {
    without = kept_in(decisions).with_item_at(step.option, false)
    problem.changing_one(kept_in(decisions), without, step.option)
    if not picks[step.option] { terms.more_meet_more(problem, picks, without, need) }
  } else if step.reason is :not_needed {
    floors.replacing(problem, decisions, step.option, [], picks)
    problem.changing_one(picks, picks.with_item_at(step.option, false), step.option)
  }
}
