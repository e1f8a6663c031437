// Why the greedy picks are a cover: an option that meets a short need stays in the queue until it's
// picked.

part of greedy

spec fn are_missing(problem: Problem, picks: [Bool], missing: [Int]) -> Bool {
  missing.size == problem.demands.size and every need, demand in problem.demands {
    missing[need] == demand - problem.times_met(picks, need)
  }
}

spec fn gain_of(needs: [Size], missing: [Int]) -> Int {
  needs.count(need => need < missing.size and missing[need] > 0)
}

spec fn are_gains(problem: Problem, missing: [Int], worths: [Worth]) -> Bool {
  missing.size == problem.demands.size
    and worths.size == problem.costs.size
    and every option, worth in worths { worth.gain == gain_of(problem.meets[option], missing) }
}

spec fn times_listed(queue: [Candidate], option: Int) -> Int {
  queue.count(candidate => candidate.option == option)
}

// The queue has each option that could still help, once, and none that's been picked.
spec fn are_waiting(picks: [Bool], worths: [Worth], queue: [Candidate]) -> Bool {
  picks.size == worths.size
    and (every candidate in queue { candidate.option < worths.size })
    and every option, worth in worths {
      Int(not picks[option] and worth.gain > 0)
        <= times_listed(queue, option)
        <= Int(not picks[option])
    }
}

spec fn is_stale(worths: [Worth], candidate: Candidate) -> Bool {
  candidate.option < worths.size and worths[candidate.option].score() > candidate.score
}

spec fn stale_count(worths: [Worth], queue: [Candidate]) -> Int {
  queue.count(candidate => is_stale(worths, candidate))
}

proof fn one_more(worths: [Worth], fewer: [Candidate], extra: Candidate, more: [Candidate]) {
  require is_permutation(more, fewer + [extra])
  claim stale_count(worths, more) == stale_count(worths, fewer) + Int(is_stale(worths, extra))
  claim every option in 0..worths.size {
    times_listed(more, option) == times_listed(fewer, option) + Int(option == extra.option)
  }
}

proof fn meeting_once(needs: [Size], missing: [Int], met: Int) {
  require is_set_below(needs, missing.size), 0 <= met < missing.size
  decreases needs.size
  claim gain_of(needs, missing.with_item_at(met, missing[met] - 1))
    == gain_of(needs, missing) - Int(missing[met] == 1 and any need in needs { need == met })

  if needs.size > 0 { meeting_once(needs[..needs.size - 1], missing, met) }
}

// With the queue empty, a need that's still short has had all of its options picked.
proof fn finishing(problem: Problem, picks: [Bool], missing: [Int], worths: [Worth]) {
  require are_missing(problem, picks, missing), are_gains(problem, missing, worths)
  require are_waiting(picks, worths, [])
  claim if problem.has_cover() { problem.is_cover(picks) }

  prove every need in 0..missing.size {
    if missing[need] > 0 {
      problem.times_met(picks, need) == problem.times_met(problem.all(), need)
    }
  } by {
    prove every option in 0..picks.size {
      if problem.does_meet(option, need) { picks[option] }
    }
  }
}
