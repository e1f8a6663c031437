// The two reductions that take no effort: an option that's forced is taken, and one that isn't
// needed is dropped. They take linear time once the options are in order.

import ./partial { Partial }
import ./problem { Problem, cheapest_first }
import ./queue { Queue }
import ./reasons { Reason, Step, lead_to }
import ./terms { is_within }

// Decides options until none is forced or unneeded, and returns what it did, in order.
pub fn settle(problem: Problem, edit partial: Partial) -> List<Step> {
  proved require partial.is_for(problem)
  claim partial.is_for(problem) and partial.leaves_only_choices(problem)
  claim lead_to(problem, old partial.decisions, result, partial.decisions)
  claim every step in result { step.reason is not :outclassed_by(_) }
  claim never panics
  claim terminates

  var steps = List<Step>(), queue = Queue.of(problem, dearest_first(problem))
  while queue.pop() is some(option) {
    invariant partial.is_for(problem) and queue.misses_none(problem, partial)

    // The steps so far account for every decision, and each of them had a true reason.
    invariant lead_to(problem, old partial.decisions, steps, partial.decisions)
    decreases (partial.decisions.count(decision => decision == :open), queue.waiting.size)

    if partial.decisions[option] != :open { continue }
    reason = reason_for(problem, partial, option) else continue
    step = Step { option, reason }
    spec before = partial
    spec earlier = queue
    proof reasons.true_step_leads_on(problem, old partial.decisions, steps, partial.decisions, step)
    step.apply(problem, edit partial)
    push_affected(edit queue, problem, partial, option)
    proof queue.still_misses_none(problem, partial, earlier, before, option)
    steps.push(step)
  }

  steps
}

// The order that the reductions look at options in. The dearest and latest go first, since they're
// the ones to drop if two outclass each other.
pub fn dearest_first(problem: Problem) -> List<Size> {
  claim every option in result { option < problem.costs.size }
  claim every option in 0..problem.costs.size { result.has(option) }
  claim never panics

  cheapest_first(problem.costs, problem.in_use).reversed()
}

// Why an open option is forced or unneeded, if it's either.
pub fn reason_for(problem: Problem, partial: Partial, option: Size) -> Reason? {
  proved require partial.is_for(problem) and partial.decisions.get(option) == :open
  claim if result is some(reason) {
    reason.holds(problem, partial.decisions, option) and reason is not :outclassed_by(_)
  } else {
    partial.is_in_doubt(problem, option)
  }

  claim never panics

  needs = problem.meets[option]
  if needs.first_where(need => partial.is_tight(problem, need)) is some(need) {
    return :forced_by(need)
  }

  if needs.any(need => partial.is_short(problem, need)) { none } else { :not_needed }
}

// Adds the options that may be forced or unneeded, now that this one is decided.
fn push_affected(edit queue: Queue, problem: Problem, partial: Partial, option: Size) {
  proved require partial.is_for(problem) and option < problem.costs.size == queue.is_waiting.size
  claim is_within(old queue.is_waiting, queue.is_waiting)
  claim queue.has_settled(problem, partial, option)
  claim never panics

  for need in problem.meets[option] {
    if partial.is_just_settled(problem, option, need) { queue.push_all(problem.providers[need]) }
  }
}
