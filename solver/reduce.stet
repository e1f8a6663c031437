// Takes the options that are forced and drops those that can't help, without raising the cost of
// the cheapest cover. The rules are in forcing.stet and outclassing.stet. This applies them in
// rounds, and shares the effort among the groups.

import ./budget { Budget }
import ./forcing
import ./outclassing { Reporting, RivalFinder }
import ./partial { Partial }
import ./problem { Problem }
import ./queue { Queue }
import ./reasons { Step, lead_to }
import ./shares { Shares }

// Decides options until no rule applies, and returns what it did, in order. Each group has its own
// share of the budget, and once that's spent it stops looking for outclassed options there. The
// other two rules take linear time. What some groups don't use goes to the others, in later rounds.
pub fn reduce(
  problem: Problem,
  reporting: Reporting,
  edit partial: Partial,
  edit budget: Budget,
) -> List<Step> {
  proved require partial.is_for(problem)
  proved require problem.fits() and reporting.is_for(problem)
  claim partial.is_for(problem) and partial.leaves_only_choices(problem)
  claim lead_to(problem, old partial.decisions, result, partial.decisions)
  claim if old budget.left == 0 {
    every step in result { step.reason is not :outclassed_by(_) }
  }

  claim budget.left <= old budget.left
  claim never panics
  claim terminates

  if budget.is_spent() { return forcing.settle(problem, edit partial) }

  finder = RivalFinder.new(problem, partial, reporting)
  var shares = Shares.by_group(problem, partial.decisions.map(decision => decision != :dropped))
  var steps = List<Step>()
  var waiting = forcing.dearest_first(problem).filter(option => partial.decisions[option] == :open)
  loop {
    invariant partial.is_for(problem) and shares.is_for(problem)
    invariant lead_to(problem, old partial.decisions, steps, partial.decisions)
    invariant every option in waiting { option < problem.costs.size }
    invariant every option, decision in partial.decisions {
      decision != :open or waiting.has(option) or partial.is_in_doubt(problem, option)
    }

    decreases budget.left

    shares.deal(problem, waiting, edit budget)
    round = take_round(problem, finder, waiting, edit partial, edit shares, edit budget)
    proof reasons.joining_steps(
      problem,
      old partial.decisions,
      steps,
      round.steps,
      round.steps.size,
    )
    steps.append(round.steps)
    if budget.left <= problem.pass_steps { return steps }

    // A group that ran out goes on from where it did so, and then looks at the rest again.
    unfinished = (round.cut_short + waiting).filter(
      option => partial.decisions[option] == :open and shares.has_run_out(option)
    )
    if unfinished.is_empty() { return steps }
    waiting = Set.of(unfinished).keys()

    // A later round is paid for out of what was left over, however few groups it has.
    budget.spend(problem.pass_steps)
  }
}

// What a round decided, and the options that it left open when their group had no steps.
data Round { steps: List<Step>, cut_short: List<Size> }

// Looks at the waiting options, and at those that its decisions affect, until there are none.
fn take_round(
  problem: Problem,
  finder: RivalFinder,
  waiting: [Size],
  edit partial: Partial,
  edit shares: Shares,
  edit budget: Budget,
) -> Round {
  proved require finder.is_for(problem) and partial.is_for(problem) and shares.is_for(problem)
  proved require every option in waiting { option < problem.costs.size }
  proved require every option, decision in partial.decisions {
    decision != :open or waiting.has(option) or partial.is_in_doubt(problem, option)
  }

  claim partial.is_for(problem) and shares.is_for(problem) and partial.leaves_only_choices(problem)
  claim lead_to(problem, old partial.decisions, result.steps, partial.decisions)
  claim every option in result.cut_short { option < problem.costs.size }
  claim budget.left <= old budget.left
  claim never panics
  claim terminates

  var steps = List<Step>(), cut_short = List<Size>(), queue = Queue.of(problem, waiting)
  while queue.pop() is some(option) {
    invariant partial.is_for(problem) and queue.misses_none(problem, partial)

    // The steps so far account for every decision, and each of them had a true reason.
    invariant lead_to(problem, old partial.decisions, steps, partial.decisions)
    decreases (partial.decisions.count(decision => decision == :open), queue.waiting.size)

    if partial.decisions[option] != :open { continue }
    var share = shares.take_out(option, edit budget)
    spec before = partial.decisions
    if look_at(problem, finder, option, edit partial, edit queue, edit share) is some(step) {
      proof reasons.true_step_leads_on(problem, old partial.decisions, steps, before, step)
      steps.push(step)
    } else if share.is_spent() and not budget.is_spent() {
      cut_short.push(option)
    }

    shares.put_back(option, share, edit budget)
  }

  Round { steps, cut_short }
}

// Decides an open option if a rule says to, and queues those that it affects.
fn look_at(
  problem: Problem,
  finder: RivalFinder,
  option: Size,
  edit partial: Partial,
  edit queue: Queue,
  edit budget: Budget,
) -> Step? {
  proved require finder.is_for(problem) and partial.is_for(problem)
  proved require partial.decisions.get(option) == :open
  proved require queue.misses_only(problem, partial, option)
  claim partial.is_for(problem) and queue.misses_none(problem, partial)
  claim if result is some(step) {
    step.option == option
      and step.reason.holds(problem, old partial.decisions, option)
      and step.is_fair(problem)
      and partial.decisions == (old partial.decisions).with_item_at(option, step.reason.decision())
  } else {
    identical(partial, old partial) and identical(queue, old queue)
  }

  claim budget.left <= old budget.left
  claim never panics

  // A wide option can be looked at again after every step, so each look is paid for.
  budget.spend(problem.meets[option].size)
  reason = forcing.reason_for(problem, partial, option)
    else try finder.reason_for(problem, partial, option, edit budget)
  step = Step { option, reason }
  step.apply(problem, edit partial)
  finder.push_affected(edit queue, problem, partial, option, edit budget)
  proof queue.still_misses_none(problem, partial, old queue, old partial, option)
  step
}
