// The steps that the reductions report, and what it means for them to be true.

import ./floors { is_forced, is_outclassed, loses_nothing }
import ./partial { Decision, Partial, kept_in }
import ./problem { Problem }
import ./terms { is_within }

pub type Reason = forced_by(Size) | not_needed | outclassed_by(List<Size>)
pub data Step { option: Size, reason: Reason }

// Takes or drops the step's option.
pub fn Step.apply(self, problem: Problem, edit partial: Partial) {
  proved require partial.is_for(problem) and @reason.holds(problem, partial.decisions, @option)
  claim partial.is_for(problem)
  claim partial.decisions == (old partial.decisions).with_item_at(@option, @reason.decision())
  claim never panics

  if @reason is :forced_by(_) {
    partial.take_option(problem, @option)
  } else {
    partial.drop_option(problem, @option)
  }
}

// The step names only options and needs that exist.
pub spec fn Step.is_within(self, options: Int, needs: Int) -> Bool {
  @option < options and match @reason {
    :forced_by(need) => need < needs
    :not_needed => true
    :outclassed_by(rivals) => every rival in rivals { rival < options }
  }
}

pub spec fn Step.rivals(self) -> [Size] {
  if @reason is :outclassed_by(rivals) { rivals } else { [] }
}

// Each rival shares a need that isn't waived with the option, and wouldn't replace it for nothing.
pub spec fn Step.is_fair(self, problem: Problem) -> Bool {
  every rival in @rivals() { is_fair_swap(problem, @option, rival) }
}

pub spec fn is_fair_swap(problem: Problem, option: Size, rival: Size) -> Bool {
  option < problem.costs.size
    and rival < problem.costs.size
    and (problem.costs[rival] < problem.costs[option]
      or problem.in_use.has(rival)
      or not problem.in_use.has(option))
    and any need in 0..problem.demands.size {
      problem.demands[need] > 0
        and problem.does_meet(option, need)
        and problem.does_meet(rival, need)
    }
}

pub spec fn Reason.decision(self) -> Decision {
  if self is :forced_by(_) { :taken } else { :dropped }
}

pub spec fn Reason.holds(self, problem: Problem, decisions: [Decision], option: Int) -> Bool {
  0 <= option < decisions.size == problem.costs.size and decisions[option] == :open and match self {
    :forced_by(need) => is_forced(problem, decisions, option, need)
    :not_needed => is_outclassed(problem, decisions, option, [])
    :outclassed_by(rivals) => is_outclassed(problem, decisions, option, rivals)
  }
}

// The decisions once the first `count` steps have been taken.
pub spec fn after(start: [Decision], steps: [Step], count: Int) -> [Decision] {
  decreases max(count, 0)
  claim result.size == start.size

  step = steps.get(count - 1) else return start
  before = after(start, steps, count - 1)
  if step.option < before.size {
    before.with_item_at(step.option, step.reason.decision())
  } else {
    before
  }
}

// Each step's reason holds, given the steps before it.
pub spec fn are_sound(problem: Problem, start: [Decision], steps: [Step]) -> Bool {
  every at, step in steps {
    step.reason.holds(problem, after(start, steps, at), step.option)
  }
}

// The steps lead from the start to the end, each for a true and fair reason. They don't raise the
// cost of the cheapest cover, and if there was a cover there still is.
pub spec fn lead_to(problem: Problem, start: [Decision], steps: [Step], end: [Decision]) -> Bool {
  end == after(start, steps, steps.size)
    and are_sound(problem, start, steps)
    and (every step in steps { step.is_fair(problem) })
    and loses_nothing(problem, start, end)
    and if problem.is_cover(kept_in(start)) { problem.is_cover(kept_in(end)) }
}

pub proof fn true_step_leads_on(
  problem: Problem,
  start: [Decision],
  steps: [Step],
  before: [Decision],
  step: Step,
) {
  require lead_to(problem, start, steps, before)
  require step.reason.holds(problem, before, step.option), step.is_fair(problem)

  spec end = before.with_item_at(step.option, step.reason.decision())
  claim lead_to(problem, start, steps + [step], end)

  adding_step(problem, start, steps, step)
  if step.reason is :forced_by(need) {
    floors.taking_forced(problem, before, step.option, need)
  } else {
    // Any cover that has this option can be matched by one that uses its rivals instead.
    floors.dropping_outclassed(problem, before, step.option, step.rivals())

    // And the rivals are enough for its needs, so there's still a cover.
    floors.still_covering(problem, before, step.option, step.rivals())
  }
}

pub proof fn adding_step(problem: Problem, start: [Decision], steps: [Step], step: Step) {
  spec before = after(start, steps, steps.size)

  require are_sound(problem, start, steps), step.reason.holds(problem, before, step.option)

  claim are_sound(problem, start, steps + [step])
  claim after(start, steps + [step], steps.size + 1)
    == before.with_item_at(step.option, step.reason.decision())
}

// Sound steps can follow others, if they start from where those ended.
pub proof fn joining_steps(
  problem: Problem,
  start: [Decision],
  first: [Step],
  second: [Step],
  count: Int,
) {
  spec middle = after(start, first, first.size)

  require are_sound(problem, start, first), are_sound(problem, middle, second)
  require 0 <= count <= second.size
  decreases count

  claim are_sound(problem, start, first + second[..count])
  claim after(start, first + second[..count], first.size + count) == after(middle, second, count)

  if count > 0 { joining_steps(problem, start, first, second, count - 1) }
}

// Sound steps never go back on a decision.
pub proof fn staying_decided(
  problem: Problem,
  start: [Decision],
  steps: [Step],
  from: Int,
  to: Int,
) {
  require are_sound(problem, start, steps), 0 <= from <= to <= steps.size
  decreases to
  claim every option, decision in after(start, steps, from) {
    decision == :open or after(start, steps, to)[option] == decision
  }

  if from < to { staying_decided(problem, start, steps, from, to - 1) }
}

// A cover that uses no dropped option has every forced one, however it was trimmed.
pub proof fn obeying(problem: Problem, start: [Decision], steps: [Step], picks: [Bool], at: Int) {
  require are_sound(problem, start, steps), 0 <= at < steps.size
  require problem.is_cover(picks), is_within(picks, kept_in(after(start, steps, steps.size)))
  claim picks[steps[at].option] == (steps[at].reason is :forced_by(_))

  // What was dropped by this step, or before it, is never picked.
  staying_decided(problem, start, steps, at, steps.size)
  staying_decided(problem, start, steps, at + 1, steps.size)
  if steps[at].reason is :forced_by(need) and not picks[steps[at].option] {
    kept = kept_in(after(start, steps, at))
    without = kept.with_item_at(steps[at].option, false)
    problem.changing_one(kept, without, steps[at].option)
    terms.more_meet_more(problem, picks, without, need)
  }
}
