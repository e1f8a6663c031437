// Picks a low-cost set of options that meets every need as often as required.

pub module

part report, revise, revise_proof, revise_rules, rules, rules_proof

import ./solver/budget { Budget }
import ./solver/comparing { adds_within, is_no_worse }
import ./solver/floors { is_floor }
import ./solver/groups
import ./solver/numbering { Numbered }
import ./solver/outclassing { Reporting }
import ./solver/partial { Decision, Partial, kept_in, opening, taken_in }
import ./solver/patch
import ./solver/piece_search
import ./solver/problem
import ./solver/proposal { Proposal }
import ./solver/reasons { Step, after, are_sound }
import ./solver/reduce
import ./solver/repair as repairing
import ./solver/savings { Verdict }
import ./solver/solution { Solution }
import ./solver/terms { is_essential, is_lean, is_within, meet_for, pays_for_any_need, staying_in }

// A whole number that isn't negative, in any unit, such as cents or milliseconds.
pub type Cost = problem.Cost

// Something that can be chosen once. It meets each of its needs once, even one that's listed twice.
pub data Option { name: Text, cost: Cost, meets: List<Text> }

// A need that's required more often than all the unbarred options together can meet it.
pub data Shortage { need: Text, required: Size, available: Size }

pub data Cover {
  // In the order that the options were given.
  chosen: List<Choice>,
  cost: Cost,
  // No cover costs less than this. If it equals `cost`, this cover is a cheapest one.
  lower_bound: Cost,
  // What was settled before the search, in order. Each holds given those before it.
  reductions: List<Reduction>,
}

// A chosen option, and why it stays.
pub data Choice {
  // Its index in the options that were given.
  position: Size,
  name: Text,
  cost: Cost,
  // The needs that would fall short without it. There's always at least one.
  needed_for: List<Text>,
}

pub data Reduction { option: Text, reason: Reason }

pub type Reason =
  // The option was taken, since this need requires all of its options that are left.
  | forced_by(Text)
  // It was set aside, since the options that were taken already meet each of its needs enough.
  | not_needed
  // It was set aside, since each of these costs no more and meets all of its needs that are still
  // short, and there are enough of them to fill those needs.
  | outclassed_by(List<Text>)

pub type Refusal =
  | uncoverable(List<Shortage>)
  // Reasons name options, so two with one name would make them ambiguous.
  | duplicate_name(Text)
  // All the options together, with any fees, cost more than an Int holds.
  | costs_too_large
  // No option has this barred name, and a misspelling would let the real one through. Only `revise`
  // refuses for this.
  | unknown_barred(Text)

// The steps of work that `solve` may take unless it's told otherwise.
pub const default_effort = 500_000_000

// Returns a low-cost cover that has no option to spare. A need is required once if an option meets
// it, unless `times` gives another number. That may be 0, or be for a need that no option meets.
pub fn solve(
  options: [Option],
  times: Map<Text, Size> = Map(),
  effort: Size = default_effort,
) -> Cover fails Refusal uses nothing {
  // Every call returns a cover or a refusal.
  claim never panics
  claim terminates

  // The answer is a cover, at the cost that it gives, and none of its options can be removed.
  claim if succeeds { is_cover(options, times, picks_of(options, result.chosen)) }
  claim if succeeds {
    result.cost == cost_of(options, picks_of(options, result.chosen))
  }

  claim if succeeds { are_justified(options, times, result.chosen) }

  // Every reason for a reduction is true, and the answer keeps to it.
  claim if succeeds {
    are_true_reductions(options, times, picks_of(options, result.chosen), result.reductions, [])
  }

  // Whatever the effort, the reductions go on until no option is forced or unneeded.
  claim if succeeds { leave_only_choices(options, times, result.reductions) }

  // No cover costs less than the lower bound.
  claim if succeeds {
    every picks: List<Bool> {
      if is_cover(options, times, picks) { result.lower_bound <= cost_of(options, picks) }
    }
  }

  // And the bound is at least what any one need would cost to meet alone.
  claim if succeeds {
    every need: Text {
      can_meet_for(options, times, all_of(options), need, result.lower_bound)
    }
  }

  // It refuses only what it has to, and names the needs that can't be covered.
  spec is_clear =
    has_distinct_names(options) and options.sum(option => option.cost) <= Int.max_value()
  claim succeeds == (is_clear and is_cover(options, times, all_of(options)))
  claim if is_clear and fails {
    fails :uncoverable(named) and names_the_shortages(options, times, all_of(options), named)
  }

  // Whatever it refuses for is so.
  claim if fails :uncoverable(_) { is_clear }
  claim if fails :duplicate_name(name) { is_repeated(options, name) }
  claim if fails :costs_too_large { options.sum(option => option.cost) > Int.max_value() }
  claim never fails :unknown_barred(_)

  // The effort is handed out once. The reductions get at most half, and the search at least half.
  claim Budget.new.calls.size <= 1
  claim before Budget.new(steps) { steps == effort }
  claim before reduce.reduce(_, _, _, given) { given.left <= effort / 2 }
  claim before piece_search.solve(_, given) { effort / 2 <= given.left <= effort }

  check_options(options)
  numbered = numbering.number_needs(options, times)
  short = shortages_in(options, times, numbered, options.map(_ => true))
  if not short.is_empty() { fail :uncoverable(short) }

  proof numbered.agrees_on(options, times, all_of(options))
  proof all_cost(options, options.size)
  prove numbered.problem.all() == all_of(options)
  var partial = Partial.all_open(numbered.problem)
  spec start = partial.decisions
  prove kept_in(start) == numbered.problem.all()
  var budget = Budget.new(effort)
  Solution { steps, best, lower_bound } = Solution.find(
    numbered.problem,
    by_name(options),
    edit partial,
    effort - effort / 2,
    edit budget,
  )

  proof numbered.agrees_on(options, times, best.picks)
  prove every picks: List<Bool> {
    if is_cover(options, times, picks) { lower_bound <= cost_of(options, picks) }
  } by {
    numbered.agrees_on(options, times, picks)
  }

  proof amount_can_meet_any_need(options, times, numbered, all_of(options), lower_bound)
  chosen = choices(options, times, numbered, best.picks)
  reductions = steps.map(step => reduction(options, numbered, step))
  proof sound_steps_are_true_reductions(
    options,
    times,
    numbered,
    [],
    start,
    steps,
    reductions,
    best.picks,
  )
  proof reductions_tell_the_decisions(options, numbered, [], start, steps, reductions, steps.size)
  proof only_choices_are_left(options, times, numbered, partial, reductions)
  Cover { chosen, cost: best.cost, lower_bound, reductions }
}

// Returns every need that can't be met as often as required, so an empty list means that there's a
// cover. Barred options don't count as available, and a barred name that no option has is ignored.
pub fn shortages(
  options: [Option],
  times: Map<Text, Size> = Map(),
  barred: [Text] = [],
) -> List<Shortage> {
  claim names_the_shortages(options, times, unbarred(options, barred), result)
  claim never panics
  claim terminates

  shortages_in(options, times, numbering.number_needs(options, times), all_but(options, barred))
}

fn by_name(options: [Option]) -> Reporting { :by_name(options.map(option => option.name.size)) }

fn all_but(options: [Option], barred: [Text]) -> List<Bool> {
  claim result == unbarred(options, barred)

  names = Set.of(barred)
  options.map(option => not names.has(option.name))
}

fn shortages_in(
  options: [Option],
  times: Map<Text, Size>,
  numbered: Numbered,
  allowed: [Bool],
) -> List<Shortage> {
  proved require numbered.has_needs_of(options, times) and allowed.size == options.size
  claim names_the_shortages(options, times, allowed, result)

  available = numbered.problem.tally(allowed)
  proof numbered.agrees_on(options, times, allowed)
  var found = List<Shortage>()
  for need, required in numbered.problem.demands {
    invariant every shortage in found {
      shortage.required == times_required(options, times, shortage.need)
        and shortage.available == times_met(options, allowed, shortage.need)
        and shortage.available < shortage.required
    }

    invariant found.all_distinct(shortage => shortage.need)
    invariant every shortage in found {
      any seen in 0..need { shortage.need == numbered.need_names[seen] }
    }

    invariant every seen in 0..need {
      if available[seen] < numbered.problem.demands[seen] {
        any shortage in found { shortage.need == numbered.need_names[seen] }
      }
    }

    if available[need] < required {
      found.push(Shortage { need: numbered.need_names[need], required, available: available[need] })
    }
  }

  found
}

fn check_options(options: [Option], in_use: Set<Text> = Set(), fee: Cost = 0) fails Refusal {
  spec charges = options.sum(option => option.cost + numbering.fee_for(option, in_use, fee))
  claim succeeds == (has_distinct_names(options) and charges <= Int.max_value())
  claim if succeeds { options.size < 1 << 32 }
  claim if succeeds {
    every option in options {
      option.cost + numbering.fee_for(option, in_use, fee) <= Int.max_value()
    }
  }

  claim never fails :uncoverable(_)
  claim never fails :unknown_barred(_)
  claim if fails :duplicate_name(name) { is_repeated(options, name) }
  claim if fails :costs_too_large { charges > Int.max_value() }

  var names = Set<Text>(), total = 0
  for at, option in options {
    invariant names.size == at
    invariant every name: Text {
      names.has(name) == any i in 0..at { options[i].name == name }
    }

    if not names.add(option.name) { fail :duplicate_name(option.name) }
    total = total.checked_add(option.cost) else fail :costs_too_large
    total = total.checked_add(numbering.fee_for(option, in_use, fee)) else fail :costs_too_large
  }
}

fn choices(
  options: [Option],
  times: Map<Text, Size>,
  numbered: Numbered,
  picks: [Bool],
) -> List<Choice> {
  proved require numbered.has_needs_of(options, times) and numbered.problem.is_cover(picks)
  proved require is_lean(numbered.problem, picks)

  claim picks_of(options, result) == picks
  claim every choice in result { is_justified(options, times, picks, choice) }
  claim every i in 1..result.size { result[i - 1].position < result[i].position }

  counts = numbered.problem.tally(picks)
  var chosen = List<Choice>()
  for position, option in options {
    invariant every choice in chosen {
      choice.position < position and is_justified(options, times, picks, choice)
    }

    invariant every at in 0..position {
      picks[at] == any choice in chosen { choice.position == at }
    }

    if not picks[position] { continue }
    needed_for = needs_at_stake(options, times, numbered, picks, counts, position)
    chosen.push(Choice { position, name: option.name, cost: option.cost, needed_for })
  }

  chosen
}

// Names the needs that would fall short without one option of a cover.
fn needs_at_stake(
  options: [Option],
  times: Map<Text, Size>,
  numbered: Numbered,
  picks: [Bool],
  counts: [Int],
  position: Size,
) -> List<Text> {
  proved require numbered.has_needs_of(options, times) and numbered.problem.is_cover(picks)
  proved require numbered.problem.is_tally(picks, counts)
    and position < picks.size
    and picks[position]

  spec without = picks.with_item_at(position, false)
  claim every need: Text { result.has(need) == is_short(options, times, without, need) }
  claim result.all_distinct(need => need)
  claim if is_essential(numbered.problem, picks, position) { result.size > 0 }

  proof numbered.problem.changing_one(picks, without, position)
  proof numbered.agrees_on(options, times, without)
  numbered.problem.meets[position]
    .filter(need => counts[need] <= numbered.problem.demands[need])
    .map(need => numbered.need_names[need])
}

fn reduction(options: [Option], numbered: Numbered, step: Step) -> Reduction {
  proved require step.is_within(options.size, numbered.need_names.size)
  claim describes(options, numbered, result, step)
  claim never panics

  reason: Reason = match step.reason {
    :forced_by(need) => :forced_by(numbered.need_names[need])
    :not_needed => :not_needed
    :outclassed_by(rivals) => :outclassed_by(rivals.map(rival => options[rival].name))
  }

  Reduction { option: options[step.option].name, reason }
}
