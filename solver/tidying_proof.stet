// Why a cover stays one as it follows the reductions, and is no worse for it in any group.

part of tidying

spec fn has_followed(step: Step, before: [Bool], picks: [Bool]) -> Bool {
  if step.reason is :forced_by(_) or not is_picked(before, step.option) { return picks == before }
  less = before.with_item_at(step.option, false)
  if every rival in step.rivals() { is_picked(before, rival) } { return picks == less }
  any rival in step.rivals() {
    rival < before.size and not before[rival] and picks == less.with_item_at(rival, true)
  }
}

proof fn following(
  problem: Problem,
  decisions: [Decision],
  step: Step,
  before: [Bool],
  picks: [Bool],
) {
  require step.reason.holds(problem, decisions, step.option), has_followed(step, before, picks)
  require problem.is_cover(before), agrees(decisions, before)
  claim problem.is_cover(picks)
  claim agrees(decisions.with_item_at(step.option, step.reason.decision()), picks)

  if step.reason is :forced_by(need) {
    without = kept_in(decisions).with_item_at(step.option, false)
    problem.changing_one(kept_in(decisions), without, step.option)
    if not before[step.option] { terms.more_meet_more(problem, before, without, need) }
  } else {
    floors.replacing(problem, decisions, step.option, step.rivals(), before)
  }
}

// A rival is in the same group as the option that it replaces, so no group pays more.
proof fn following_fairly(
  problem: Problem,
  allowed: [Bool],
  decisions: [Decision],
  step: Step,
  before: [Bool],
  picks: [Bool],
) {
  require step.reason.holds(problem, decisions, step.option), step.is_fair(problem)
  require is_within(kept_in(decisions), allowed),
    before.size == allowed.size,
    has_followed(step, before, picks)
  claim is_no_worse(problem, allowed, picks, before)

  less = before.with_item_at(step.option, false)
  if step.rivals().first_where(rival => picks[rival] and not before[rival]) is some(rival) {
    prove picks == less.with_item_at(rival, true) and before[step.option]
    prove every within: List<Bool> {
      if is_closed(problem, allowed, within) { is_no_worse_in(problem, picks, before, within) }
    } by {
      adding_one(problem, less, before, step.option, within)
      adding_one(problem, less, picks, rival, within)
    }
  } else {
    comparing.picking_less(problem, allowed, picks, before)
  }
}

proof fn adding_one(problem: Problem, less: [Bool], more: [Bool], added: Int, within: [Bool]) {
  require 0 <= added < less.size == problem.costs.size,
    not less[added],
    more == less.with_item_at(added, true)
  claim cost_within(problem, more, within)
    == cost_within(problem, less, within) + paid_within(problem, more, within, added)

  sum_differs_at(
    range_list(0, less.size),
    added,
    option => paid_within(problem, less, within, option),
    option => paid_within(problem, more, within, option),
  )
}
