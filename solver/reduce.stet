// Takes the options that are forced and drops those that can't help, without raising the cost of
// the cheapest cover.

import ./budget { Budget }
import ./floors { is_outclassed, loses_nothing }
import ./partial { Partial, kept_in }
import ./problem { Problem, cheapest_first, signature }
import ./reasons { Reason, Step, after, are_sound, is_fair_swap }
import ./shares { Shares }
import ./twins { Twins }

// The steps that one lookup in an option's needs is counted as.
const lookup_steps = 16

// An option that outclasses another is named in the answer. That costs this many steps, and one for
// each byte of the name. It limits the answer's size, which could be the square of the input's.
const naming_steps = 40

// Decides options until no rule applies, and returns what it did, in order. Each group has its own
// share of the budget, and once that's spent it stops looking for outclassed options there. The
// other two rules take linear time. What some groups don't use goes to the others, in later rounds.
// `name_sizes` has the bytes in each option's name, and isn't read if there's no budget.
pub fn reduce(
  problem: Problem,
  name_sizes: [Size],
  edit partial: Partial,
  edit budget: Budget,
) -> List<Step> {
  proved require partial.is_for(problem)
  proved require budget.left == 0 or (problem.fits() and name_sizes.size == problem.costs.size)
  claim partial.is_for(problem)
  claim loses_nothing(problem, old partial.decisions, partial.decisions)
  claim are_sound(problem, old partial.decisions, result)
  claim every step in result { step.is_fair(problem) }
  claim if old budget.left == 0 {
    every step in result { step.reason is not :outclassed_by(_) }
  }

  claim partial.decisions == after(old partial.decisions, result, result.size)
  claim every option, decision in partial.decisions {
    decision != :open or partial.is_in_doubt(problem, option)
  }

  claim if problem.is_cover(kept_in(old partial.decisions)) {
    problem.is_cover(kept_in(partial.decisions))
  }

  claim budget.left <= old budget.left
  claim never panics
  claim terminates

  // The dearest and latest go first, since they're the ones to drop if two outclass each other.
  order = cheapest_first(problem.costs, problem.in_use).reversed()
  if budget.is_spent() {
    var nothing = Shares.of_nothing(problem)
    return take_round(problem, [], Twins {}, order, edit partial, edit nothing, edit budget).steps
  }

  twins = Twins.of(problem, partial.decisions)
  var shares = Shares.by_group(problem, partial.decisions.map(decision => decision != :dropped))
  var steps = List<Step>(), waiting = order.filter(option => partial.decisions[option] == :open)
  loop {
    invariant partial.is_for(problem) and shares.is_for(problem)
    invariant partial.decisions == after(old partial.decisions, steps, steps.size)
    invariant are_sound(problem, old partial.decisions, steps)
    invariant loses_nothing(problem, old partial.decisions, partial.decisions)
    invariant every step in steps { step.is_fair(problem) }
    invariant every option in waiting { option < problem.costs.size }
    invariant every option, decision in partial.decisions {
      decision != :open or waiting.has(option) or partial.is_in_doubt(problem, option)
    }

    invariant if problem.is_cover(kept_in(old partial.decisions)) {
      problem.is_cover(kept_in(partial.decisions))
    }

    decreases budget.left

    shares.deal(problem, waiting, edit budget)
    round = take_round(problem, name_sizes, twins, waiting, edit partial, edit shares, edit budget)
    proof reasons.joining_steps(
      problem,
      old partial.decisions,
      steps,
      round.steps,
      round.steps.size,
    )
    steps.append(round.steps)
    if budget.left <= problem.pass_steps { return steps }

    // A group that ran out goes on from where it did so, and then looks at the rest again.
    unfinished = (round.cut_short + waiting).filter(
      option => partial.decisions[option] == :open and shares.has_run_out(option)
    )
    if unfinished.is_empty() { return steps }
    waiting = Set.of(unfinished).keys()

    // A later round is paid for out of what was left over, however few groups it has.
    budget.spend(problem.pass_steps)
  }
}

// What a round decided, and the options that it left open when their group had no steps.
data Round { steps: List<Step>, cut_short: List<Size> }

// Looks at the waiting options, and at those that its decisions affect, until there are none.
fn take_round(
  problem: Problem,
  name_sizes: [Size],
  twins: Twins,
  waiting: [Size],
  edit partial: Partial,
  edit shares: Shares,
  edit budget: Budget,
) -> Round {
  proved require partial.is_for(problem) and shares.is_for(problem)
  proved require twins.are_below(problem.costs.size)
  proved require budget.left == 0 or name_sizes.size == problem.costs.size
  proved require every option in waiting { option < problem.costs.size }
  proved require every option, decision in partial.decisions {
    decision != :open or waiting.has(option) or partial.is_in_doubt(problem, option)
  }

  claim partial.is_for(problem) and shares.is_for(problem)
  claim every option in result.cut_short { option < problem.costs.size }
  claim loses_nothing(problem, old partial.decisions, partial.decisions)
  claim are_sound(problem, old partial.decisions, result.steps)
  claim every step in result.steps { step.is_fair(problem) }
  claim if old budget.left == 0 {
    every step in result.steps { step.reason is not :outclassed_by(_) }
  }

  claim partial.decisions == after(old partial.decisions, result.steps, result.steps.size)
  claim every option, decision in partial.decisions {
    decision != :open or partial.is_in_doubt(problem, option)
  }

  claim if problem.is_cover(kept_in(old partial.decisions)) {
    problem.is_cover(kept_in(partial.decisions))
  }

  claim budget.left <= old budget.left
  claim never panics
  claim terminates

  var steps = List<Step>(), cut_short = List<Size>()
  var queue = Queue { waiting: Deque(), is_waiting: List.filled(problem.costs.size, false) }
  queue.push_all(waiting)
  while queue.pop() is some(option) {
    // The steps so far account for every decision.
    invariant partial.decisions == after(old partial.decisions, steps, steps.size)

    // Each of them had a true reason.
    invariant are_sound(problem, old partial.decisions, steps)
    invariant every other, decision in partial.decisions {
      decision != :open or queue.is_waiting[other] or partial.is_in_doubt(problem, other)
    }

    decreases (partial.decisions.count(decision => decision == :open), queue.waiting.size)

    if partial.decisions[option] != :open { continue }

    // A wide option can be looked at again after every step, so each look is paid for.
    var share = shares.take_out(option, edit budget)
    share.spend(problem.meets[option].size)
    spec before = partial
    found = decide(problem, name_sizes, edit partial, twins, option, edit share)
    if found is not none {
      queue.push_affected(problem, partial, option, edit share)
    } else if share.is_spent() and not budget.is_spent() {
      cut_short.push(option)
    }

    shares.put_back(option, share, edit budget)
    reason = found else continue
    prove every other in 0..problem.costs.size {
      if before.is_in_doubt(problem, other) {
        queue.is_waiting[other] or partial.is_in_doubt(problem, other)
      }
    } by {
      partial.staying_in_doubt(problem, before, option, other)
    }

    if twins.earlier.get(option) is some(twin) { queue.push(twin) }

    // The new step's reason holds given the earlier ones.
    proof reasons.adding_step(problem, old partial.decisions, steps, Step { option, reason })
    steps.push(Step { option, reason })
  }

  Round { steps, cut_short }
}

// Takes or drops an open option, if a rule says to.
fn decide(
  problem: Problem,
  name_sizes: [Size],
  edit partial: Partial,
  twins: Twins,
  option: Size,
  edit budget: Budget,
) -> Reason? {
  require partial.decisions[option] == :open
  proved require partial.is_for(problem) and twins.are_below(problem.costs.size)
  proved require budget.left == 0 or name_sizes.size == problem.costs.size
  claim partial.is_for(problem)
  claim loses_nothing(problem, old partial.decisions, partial.decisions)
  claim if result is some(reason) {
    reason.holds(problem, old partial.decisions, option)
      and Step { option, reason }.is_fair(problem)
      and partial.decisions == (old partial.decisions).with_item_at(option, reason.decision())
  } else {
    identical(partial, old partial) and partial.is_in_doubt(problem, option)
  }

  claim if problem.is_cover(kept_in(old partial.decisions)) {
    problem.is_cover(kept_in(partial.decisions))
  }

  claim if result is some(:outclassed_by(_)) { old budget.left > 0 }
  claim budget.left <= old budget.left
  claim never panics

  if problem.meets[option].first_where(need => partial.is_tight(problem, need)) is some(need) {
    proof floors.taking_forced(problem, partial.decisions, option, need)
    partial.take_option(problem, option)
    return :forced_by(need)
  }

  if not problem.meets[option].any(need => partial.is_short(problem, need)) {
    proof floors.dropping_outclassed(problem, partial.decisions, option, [])
    proof floors.still_covering(problem, partial.decisions, option, [])
    partial.drop_option(problem, option)
    return :not_needed
  }

  if budget.is_spent() { return none }

  // Whatever outclasses this option outclasses its twins, and the latest has to go first.
  if twins.later.get(option) is some(twin) and partial.decisions[twin] == :open { return none }
  short = problem.meets[option].filter(need => partial.is_short(problem, need))
  rivals = try find_rivals(problem, name_sizes, partial, option, short, edit budget)

  // Any cover that has this option can be matched by one that uses its rivals instead.
  proof floors.dropping_outclassed(problem, partial.decisions, option, rivals)

  // And the rivals are enough for its needs, so there's still a cover.
  proof floors.still_covering(problem, partial.decisions, option, rivals)
  partial.drop_option(problem, option)
  :outclassed_by(rivals)
}

// Finds open options that cost no more than this one and meet all of its short needs. It takes as
// many as any of those needs is missing. Then a cover either has a rival left to swap this option
// for, or has them all and can do without it.
fn find_rivals(
  problem: Problem,
  name_sizes: [Size],
  partial: Partial,
  option: Size,
  short: [Size],
  edit budget: Budget,
) -> List<Size>? {
  proved require partial.is_for(problem) and option < problem.costs.size
  proved require budget.left == 0 or name_sizes.size == problem.costs.size
  proved require every need in short {
    need < problem.demands.size and problem.demands[need] > 0 and problem.does_meet(option, need)
  }

  proved require every need in 0..problem.demands.size {
    if problem.does_meet(option, need) and partial.taken[need] < problem.demands[need] {
      short.has(need)
    }
  }

  claim if result is some(found) { is_outclassed(problem, partial.decisions, option, found) }
  claim if result is some(found) {
    every rival in found { is_fair_swap(problem, option, rival) }
  }

  claim if old budget.left == 0 { result is none }
  claim budget.left <= old budget.left
  claim never panics

  var wanted = 0
  for at, need in short {
    invariant every seen in short[..at] { problem.demands[seen] - partial.taken[seen] <= wanted }

    wanted = max(wanted, problem.demands[need] - partial.taken[need])
  }

  rarest = try short.min_by(need => partial.available[need])
  bits = signature(short)

  var rivals = Set<Size>()
  for rival in problem.providers[rarest] {
    invariant every found in rivals {
      found < problem.costs.size
        and found != option
        and is_fair_swap(problem, option, found)
        and partial.decisions[found] == :open
        and problem.costs[found] <= problem.costs[option]
        and every need in short { problem.does_meet(found, need) }
    }

    if budget.is_spent() or problem.costs[rival] > problem.costs[option] { return none }
    budget.spend(1)

    // Most options are ruled out here, without reading their needs.
    if problem.signatures[rival] & bits != bits { continue }
    if rival == option or partial.decisions[rival] != :open { continue }
    if problem.is_change_for_nothing(option, rival) { continue }
    if not has_all(problem.meets[rival], short, edit budget) { continue }

    budget.spend(naming_steps)
    budget.spend(name_sizes[rival])
    rivals.add(rival)
    if rivals.size == wanted { return rivals.keys() }
  }

  none
}

fn has_all(sorted: [Size], needs: [Size], edit budget: Budget) -> Bool {
  claim if result {
    every need in needs { sorted.has(need) }
  }

  claim budget.left <= old budget.left

  if sorted.size < needs.size { return false }
  for need in needs {
    budget.spend(lookup_steps)
    if sorted.get(sorted.partition_point(other => other < need)) != need { return false }
  }

  true
}

// The options that a rule may apply to. Each is in it at most once.
type Queue { waiting: Deque<Size>, is_waiting: List<Bool> }
  claim every option in @waiting.items() { option < @is_waiting.size }
  claim every option, is_listed in @is_waiting { not is_listed or @waiting.items().has(option) }

fn Queue.push(edit self, option: Size) {
  proved require option < @is_waiting.size
  claim @is_waiting == (old @is_waiting).with_item_at(option, true)

  if not replace(edit @is_waiting[option], true) { @waiting.push_back(option) }
}

fn Queue.push_all(edit self, options: [Size]) {
  proved require every option in options { option < @is_waiting.size }
  claim @is_waiting.size == old @is_waiting.size
  claim every option, was_listed in old @is_waiting {
    @is_waiting[option] == (was_listed or options.has(option))
  }

  for option in options { @push(option) }
}

fn Queue.pop(edit self) -> Size? {
  claim @is_waiting.size == old @is_waiting.size
  claim if result is some(option) {
    option < @is_waiting.size
      and @waiting.size < old @waiting.size
      and @is_waiting == (old @is_waiting).with_item_at(option, false)
  } else {
    every is_listed in old @is_waiting { not is_listed }
  }

  option = try @waiting.pop_front()
  @is_waiting[option] = false
  option
}

// Adds the options that a rule may newly apply to, now that this one is decided.
fn Queue.push_affected(
  edit self,
  problem: Problem,
  partial: Partial,
  option: Size,
  edit budget: Budget,
) {
  proved require partial.is_for(problem) and option < problem.costs.size == @is_waiting.size
  claim @is_waiting.size == old @is_waiting.size
  claim every other, was_listed in old @is_waiting { not was_listed or @is_waiting[other] }
  claim every need, others in problem.providers {
    if partial.has_settled(problem, option, need) {
      every other in others { @is_waiting[other] }
    }
  }

  claim budget.left <= old budget.left
  claim never panics

  for need in problem.meets[option] {
    demand = problem.demands[need]
    has_changed = if partial.decisions[option] == :dropped {
      partial.available[need] == demand
    } else {
      // While a need is still short, missing one fewer only makes its options easier to outclass.
      partial.taken[need] == demand or (partial.taken[need] < demand and not budget.is_spent())
    }

    if has_changed {
      budget.spend(problem.providers[need].size)
      @push_all(problem.providers[need])
    }
  }
}
