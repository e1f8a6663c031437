// A cover that has been trimmed. Every answer comes through here, so the code that proposes covers
// doesn't have to be trusted.

import ./problem { Cost, Problem, add_to_each, cheapest_first, is_picked }
import ./terms { is_essential, is_within }

pub type Selection { pub readonly picks: List<Bool>, pub readonly cost: Cost }

pub spec fn Selection.is_for(self, problem: Problem) -> Bool {
  problem.is_cover(@picks) and @cost == problem.cost_of(@picks)
}

// It's what's left of some picks once the spare ones are gone, apart from those that are `fixed`.
pub spec fn Selection.is_trim_of(self, problem: Problem, picks: [Bool], fixed: Set<Size>) -> Bool {
  @is_for(problem) and is_within(@picks, picks) and every option in 0..@picks.size {
    if fixed.has(option) {
      @picks[option] == picks[option]
    } else {
      not @picks[option] or is_essential(problem, @picks, option)
    }
  }
}

// Removes the spare options from a cover, dearest first, apart from those that are `fixed`.
pub fn Selection.trimmed(
  problem: Problem,
  take cover: List<Bool>,
  fixed: Set<Size> = Set(),
) -> Selection {
  proved require problem.fits() and problem.is_cover(cover)
  claim result.is_trim_of(problem, old cover, fixed)
  claim never panics

  Selection.trimmed_if_cover(problem, cover, fixed) else panic("it's a cover")
}

// The same, for picks that may not be a cover. Returns none if they aren't.
fn Selection.trimmed_if_cover(
  problem: Problem,
  take picks: List<Bool>,
  fixed: Set<Size> = Set(),
) -> Selection? {
  proved require problem.fits() and picks.size == problem.costs.size
  claim (result is not none) == problem.is_cover(old picks)
  claim if result is some(kept) { kept.is_trim_of(problem, old picks, fixed) }
  claim never panics

  var counts = problem.tally(picks)
  for need, demand in problem.demands {
    if counts[need] < demand { return none }
  }

  order = cheapest_first(problem.costs, problem.in_use)
  for at, option in reverse order {
    invariant problem.is_cover(picks) and problem.is_tally(picks, counts)
    invariant every other in 0..picks.size {
      if fixed.has(other) { picks[other] == (old picks)[other] }
    }

    invariant every i in at..order.size {
      if is_picked(picks, order[i]) and not fixed.has(order[i]) {
        is_essential(problem, picks, order[i])
      }
    }

    needs = problem.meets[option]
    if picks[option]
        and not fixed.has(option)
        and needs.all(need => counts[need] > problem.demands[need]) {
      spec before = picks
      picks[option] = false
      add_to_each(edit counts, needs, -1)
      proof problem.changing_one(before, picks, option)
    }
  }

  Selection { cost: problem.total_cost(picks), picks }
}

// Changes to the proposed picks, trimmed, if they're a cheaper cover.
pub fn Selection.improve(edit self, problem: Problem, proposed: [Bool]) {
  proved require problem.fits() and proposed.size == problem.costs.size
  claim @cost <= old @cost
  claim if (old self).is_for(problem) { @is_for(problem) }

  if Selection.trimmed_if_cover(problem, proposed) is some(other) and other.cost < @cost {
    self = other
  }
}
