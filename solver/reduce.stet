// Takes the options that are forced and drops those that can't help, without raising the cost of
// the cheapest cover.

import ./budget { Budget }
import ./floors { is_outclassed }
import ./forcing
import ./partial { Partial }
import ./problem { Problem, signature }
import ./queue { Queue }
import ./reasons { Reason, Step, is_fair_swap, lead_to }
import ./shares { Shares }
import ./terms { is_within }
import ./twins { Twins }

// The steps that one lookup in an option's needs is counted as.
const lookup_steps = 16

// An option that outclasses another is named in the answer. That costs this many steps, and one for
// each byte of the name. It limits the answer's size, which could be the square of the input's.
const naming_steps = 40

// Decides options until no rule applies, and returns what it did, in order. Each group has its own
// share of the budget, and once that's spent it stops looking for outclassed options there. The
// other two rules take linear time. What some groups don't use goes to the others, in later rounds.
// `name_sizes` has the bytes in each option's name.
pub fn reduce(
  problem: Problem,
  name_sizes: [Size],
  edit partial: Partial,
  edit budget: Budget,
) -> List<Step> {
  proved require partial.is_for(problem)
  proved require problem.fits() and name_sizes.size == problem.costs.size
  claim partial.is_for(problem) and partial.leaves_only_choices(problem)
  claim lead_to(problem, old partial.decisions, result, partial.decisions)
  claim if old budget.left == 0 {
    every step in result { step.reason is not :outclassed_by(_) }
  }

  claim budget.left <= old budget.left
  claim never panics
  claim terminates

  if budget.is_spent() { return forcing.settle(problem, edit partial) }

  twins = Twins.of(problem, partial.decisions)
  var shares = Shares.by_group(problem, partial.decisions.map(decision => decision != :dropped))
  var steps = List<Step>()
  var waiting = forcing.dearest_first(problem).filter(option => partial.decisions[option] == :open)
  loop {
    invariant partial.is_for(problem) and shares.is_for(problem)
    invariant lead_to(problem, old partial.decisions, steps, partial.decisions)
    invariant every option in waiting { option < problem.costs.size }
    invariant every option, decision in partial.decisions {
      decision != :open or waiting.has(option) or partial.is_in_doubt(problem, option)
    }

    decreases budget.left

    shares.deal(problem, waiting, edit budget)
    round = take_round(problem, name_sizes, twins, waiting, edit partial, edit shares, edit budget)
    proof reasons.joining_steps(
      problem,
      old partial.decisions,
      steps,
      round.steps,
      round.steps.size,
    )
    steps.append(round.steps)
    if budget.left <= problem.pass_steps { return steps }

    // A group that ran out goes on from where it did so, and then looks at the rest again.
    unfinished = (round.cut_short + waiting).filter(
      option => partial.decisions[option] == :open and shares.has_run_out(option)
    )
    if unfinished.is_empty() { return steps }
    waiting = Set.of(unfinished).keys()

    // A later round is paid for out of what was left over, however few groups it has.
    budget.spend(problem.pass_steps)
  }
}

// What a round decided, and the options that it left open when their group had no steps.
data Round { steps: List<Step>, cut_short: List<Size> }

// Looks at the waiting options, and at those that its decisions affect, until there are none.
fn take_round(
  problem: Problem,
  name_sizes: [Size],
  twins: Twins,
  waiting: [Size],
  edit partial: Partial,
  edit shares: Shares,
  edit budget: Budget,
) -> Round {
  proved require partial.is_for(problem) and shares.is_for(problem)
  proved require twins.are_below(problem.costs.size)
  proved require name_sizes.size == problem.costs.size
  proved require every option in waiting { option < problem.costs.size }
  proved require every option, decision in partial.decisions {
    decision != :open or waiting.has(option) or partial.is_in_doubt(problem, option)
  }

  claim partial.is_for(problem) and shares.is_for(problem) and partial.leaves_only_choices(problem)
  claim lead_to(problem, old partial.decisions, result.steps, partial.decisions)
  claim every option in result.cut_short { option < problem.costs.size }
  claim budget.left <= old budget.left
  claim never panics
  claim terminates

  var steps = List<Step>(), cut_short = List<Size>(), queue = Queue.of(problem, waiting)
  while queue.pop() is some(option) {
    invariant partial.is_for(problem) and queue.misses_none(problem, partial)
    invariant lead_to(problem, old partial.decisions, steps, partial.decisions)
    decreases (partial.decisions.count(decision => decision == :open), queue.waiting.size)

    if partial.decisions[option] != :open { continue }

    // A wide option can be looked at again after every step, so each look is paid for.
    var share = shares.take_out(option, edit budget)
    share.spend(problem.meets[option].size)
    found = forcing.reason_for(problem, partial, option)
      else outclassing_reason(problem, name_sizes, partial, twins, option, edit share)
    if found is some(reason) {
      step = Step { option, reason }
      spec before = partial
      spec earlier = queue
      proof reasons.true_step_leads_on(
        problem,
        old partial.decisions,
        steps,
        before.decisions,
        step,
      )
      step.apply(problem, edit partial)
      push_affected(edit queue, problem, partial, option, edit share)
      if twins.earlier.get(option) is some(twin) { queue.push(twin) }
      proof queue.still_misses_none(problem, partial, earlier, before, option)
      steps.push(step)
    } else if share.is_spent() and not budget.is_spent() {
      cut_short.push(option)
    }

    shares.put_back(option, share, edit budget)
  }

  Round { steps, cut_short }
}

// Why an open option is outclassed, if that can be found within the budget.
fn outclassing_reason(
  problem: Problem,
  name_sizes: [Size],
  partial: Partial,
  twins: Twins,
  option: Size,
  edit budget: Budget,
) -> Reason? {
  proved require partial.is_for(problem) and partial.decisions.get(option) == :open
  proved require twins.are_below(problem.costs.size) and name_sizes.size == problem.costs.size
  claim if result is some(reason) {
    reason.holds(problem, partial.decisions, option) and Step { option, reason }.is_fair(problem)
  }

  claim if old budget.left == 0 { result is none }
  claim budget.left <= old budget.left
  claim never panics

  if budget.is_spent() { return none }

  // Whatever outclasses this option outclasses its twins, and the latest has to go first.
  if twins.later.get(option) is some(twin) and partial.decisions[twin] == :open { return none }
  short = problem.meets[option].filter(need => partial.is_short(problem, need))
  :outclassed_by(try find_rivals(problem, name_sizes, partial, option, short, edit budget))
}

// Finds open options that cost no more than this one and meet all of its short needs. It takes as
// many as any of those needs is missing. Then a cover either has a rival left to swap this option
// for, or has them all and can do without it.
fn find_rivals(
  problem: Problem,
  name_sizes: [Size],
  partial: Partial,
  option: Size,
  short: [Size],
  edit budget: Budget,
) -> List<Size>? {
  proved require partial.is_for(problem) and option < problem.costs.size
  proved require name_sizes.size == problem.costs.size
  proved require every need in short {
    need < problem.demands.size and problem.demands[need] > 0 and problem.does_meet(option, need)
  }

  proved require every need in 0..problem.demands.size {
    if problem.does_meet(option, need) and partial.taken[need] < problem.demands[need] {
      short.has(need)
    }
  }

  claim if result is some(found) { is_outclassed(problem, partial.decisions, option, found) }
  claim if result is some(found) {
    every rival in found { is_fair_swap(problem, option, rival) }
  }

  claim if old budget.left == 0 { result is none }
  claim budget.left <= old budget.left
  claim never panics

  var wanted = 0
  for at, need in short {
    invariant every seen in short[..at] { problem.demands[seen] - partial.taken[seen] <= wanted }

    wanted = max(wanted, problem.demands[need] - partial.taken[need])
  }

  rarest = try short.min_by(need => partial.available[need])
  bits = signature(short)

  var rivals = Set<Size>()
  for rival in problem.providers[rarest] {
    invariant every found in rivals {
      found < problem.costs.size
        and found != option
        and is_fair_swap(problem, option, found)
        and partial.decisions[found] == :open
        and problem.costs[found] <= problem.costs[option]
        and every need in short { problem.does_meet(found, need) }
    }

    if budget.is_spent() or problem.costs[rival] > problem.costs[option] { return none }
    budget.spend(1)

    // Most options are ruled out here, without reading their needs.
    if problem.signatures[rival] & bits != bits { continue }
    if rival == option or partial.decisions[rival] != :open { continue }
    if problem.is_change_for_nothing(option, rival) { continue }
    if not has_all(problem.meets[rival], short, edit budget) { continue }

    budget.spend(naming_steps)
    budget.spend(name_sizes[rival])
    rivals.add(rival)
    if rivals.size == wanted { return rivals.keys() }
  }

  none
}

fn has_all(sorted: [Size], needs: [Size], edit budget: Budget) -> Bool {
  claim if result {
    every need in needs { sorted.has(need) }
  }

  claim budget.left <= old budget.left

  if sorted.size < needs.size { return false }
  for need in needs {
    budget.spend(lookup_steps)
    if sorted.get(sorted.partition_point(other => other < need)) != need { return false }
  }

  true
}

// Adds the options that a rule may newly apply to, now that this one is decided.
fn push_affected(
  edit queue: Queue,
  problem: Problem,
  partial: Partial,
  option: Size,
  edit budget: Budget,
) {
  proved require partial.is_for(problem) and option < problem.costs.size == queue.is_waiting.size
  claim is_within(old queue.is_waiting, queue.is_waiting)
  claim queue.has_settled(problem, partial, option)
  claim budget.left <= old budget.left
  claim never panics

  is_taken = partial.decisions[option] == :taken
  for need in problem.meets[option] {
    // While a need is still short, missing one fewer only makes its options easier to outclass.
    if partial.is_just_settled(problem, option, need)
        or (is_taken and partial.is_short(problem, need) and not budget.is_spent()) {
      budget.spend(problem.providers[need].size)
      queue.push_all(problem.providers[need])
    }
  }
}
