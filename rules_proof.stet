// Why a step that's sound in the numbered problem is a true reduction in the caller's names.

part of cover

spec fn describes(options: [Option], numbered: Numbered, reduction: Reduction, step: Step) -> Bool {
  step.option < options.size
    and reduction.option == options[step.option].name
    and match step.reason {
      :forced_by(need) => need < numbered.need_names.size
        and reduction.reason is :forced_by(name)
        and name == numbered.need_names[need]
      :not_needed => reduction.reason is :not_needed
      :outclassed_by(rivals) => reduction.reason is :outclassed_by(names)
        and names.size == rivals.size
        and every at, rival in rivals { rival < options.size and names[at] == options[rival].name }
    }
}

// The decisions are just what the earlier reductions say.
spec fn are_told(options: [Option], earlier: [Reduction], decisions: [Decision]) -> Bool {
  decisions.size == options.size and every at, option in options {
    is_forced(earlier, option.name) == (decisions[at] == :taken)
      and is_set_aside(earlier, option.name) == (decisions[at] == :dropped)
  }
}

spec fn all_describe(
  options: [Option],
  numbered: Numbered,
  reductions: [Reduction],
  steps: [Step],
) -> Bool {
  reductions.size == steps.size
    and every at, step in steps { describes(options, numbered, reductions[at], step) }
}

proof fn reductions_tell_the_decisions(
  options: [Option],
  numbered: Numbered,
  given: [Reduction],
  start: [Decision],
  steps: [Step],
  reductions: [Reduction],
  count: Int,
) {
  require has_distinct_names(options), are_told(options, given, start), 0 <= count <= steps.size
  require are_sound(numbered.problem, start, steps),
    all_describe(options, numbered, reductions, steps)
  decreases count
  claim are_told(options, given + reductions[..count], after(start, steps, count))

  if count > 0 {
    reductions_tell_the_decisions(options, numbered, given, start, steps, reductions, count - 1)
  }
}

proof fn sound_step_has_true_reason(
  options: [Option],
  times: Map<Text, Size>,
  numbered: Numbered,
  decisions: [Decision],
  earlier: [Reduction],
  step: Step,
  reduction: Reduction,
) {
  require has_distinct_names(options),
    numbered.is_for(options, times),
    are_told(options, earlier, decisions)
  require step.reason.holds(numbered.problem, decisions, step.option),
    describes(options, numbered, reduction, step)
  claim is_true_reason(options, times, earlier, step.option, reduction.reason)

  prove forced_in(options, earlier) == taken_in(decisions)
  prove left_in(options, earlier) == kept_in(decisions)

  without = kept_in(decisions).with_item_at(step.option, false)
  numbered.problem.changing_one(kept_in(decisions), without, step.option)
  numbered.agrees_on(options, times, without)
  numbered.agrees_on(options, times, taken_in(decisions))
}

proof fn sound_steps_are_true_reductions(
  options: [Option],
  times: Map<Text, Size>,
  numbered: Numbered,
  given: [Reduction],
  start: [Decision],
  steps: [Step],
  reductions: [Reduction],
  picks: [Bool],
) {
  require has_distinct_names(options),
    numbered.is_for(options, times),
    are_told(options, given, start)
  require are_sound(numbered.problem, start, steps),
    all_describe(options, numbered, reductions, steps)
  require numbered.problem.is_cover(picks),
    is_within(picks, kept_in(after(start, steps, steps.size)))
  claim are_true_reductions(options, times, picks, reductions, given)

  prove every at, step in steps {
    is_true_reason(options, times, given + reductions[..at], step.option, reductions[at].reason)
      and picks[step.option] == (step.reason is :forced_by(_))
  } by {
    reductions_tell_the_decisions(options, numbered, given, start, steps, reductions, at)
    sound_step_has_true_reason(
      options,
      times,
      numbered,
      after(start, steps, at),
      given + reductions[..at],
      step,
      reductions[at],
    )
    reasons.obeying(numbered.problem, start, steps, picks, at)
  }
}

proof fn only_choices_are_left(
  options: [Option],
  times: Map<Text, Size>,
  numbered: Numbered,
  partial: Partial,
  reductions: [Reduction],
) {
  require numbered.is_for(options, times), partial.is_for(numbered.problem)
  require are_told(options, reductions, partial.decisions)
  require partial.leaves_only_choices(numbered.problem)
  claim leave_only_choices(options, times, reductions)

  kept = kept_in(partial.decisions)
  prove forced_in(options, reductions) == taken_in(partial.decisions)
  prove left_in(options, reductions) == kept
  numbered.agrees_on(options, times, taken_in(partial.decisions))
  prove every position, option in options {
    if partial.decisions[position] == :open {
      every need in option.meets {
        not is_short(options, times, kept.with_item_at(position, false), need)
      }
    }
  } by {
    numbered.problem.changing_one(kept, kept.with_item_at(position, false), position)
    numbered.agrees_on(options, times, kept.with_item_at(position, false))
  }
}

proof fn all_cost(options: [Option], count: Int) {
  require 0 <= count <= options.size
  decreases count
  claim range_list(0, count)
      .sum(at => if all_of(options).get(at) == true { options[at].cost } else { 0 })
    == options[..count].sum(option => option.cost)

  if count > 0 { all_cost(options, count - 1) }
}

proof fn picks_can_meet_the_need(
  options: [Option],
  times: Map<Text, Size>,
  allowed: [Bool],
  picks: [Bool],
  need: Text,
  amount: Int,
) {
  require picks.size <= 1 << 32, is_within(picks, allowed)
  require not is_short(options, times, picks, need), cost_of(options, picks) <= amount
  claim can_meet_for(options, times, allowed, need, amount)
}

// A need that has no number isn't required, so it's met for nothing.
proof fn amount_can_meet_any_need(
  options: [Option],
  times: Map<Text, Size>,
  numbered: Numbered,
  allowed: [Bool],
  amount: Cost,
) {
  require numbered.is_for(options, times), allowed.size == options.size <= 1 << 32
  require pays_for_any_need(numbered.problem, allowed, amount)
  claim every need: Text { can_meet_for(options, times, allowed, need, amount) } by {
    if numbered.need_names.find(need) is some(number) {
      prove every picks: List<Bool> {
        if is_within(picks, allowed) and meet_for(numbered.problem, picks, number, amount) {
          can_meet_for(options, times, allowed, need, amount)
        }
      }
    } else {
      picks_can_meet_the_need(options, times, allowed, options.map(_ => false), need, amount)
    }
  }
}
