// A cover that has been trimmed. Every answer comes through here, so the code that proposes covers
// doesn't have to be trusted.

import ./problem { Cost, Problem, add_to_each, cheapest_first, is_picked }
import ./terms { is_essential, is_within }

pub type Selection { pub readonly picks: List<Bool>, pub readonly cost: Cost }

pub spec fn Selection.is_for(self, problem: Problem) -> Bool {
  problem.is_cover(@picks) and @cost == problem.cost_of(@picks)
}

// Removes the spare options from a cover, dearest first, apart from those that are `fixed`. Returns
// none if it isn't a cover.
pub fn Selection.trimmed(
  problem: Problem,
  take picks: List<Bool>,
  fixed: Set<Size> = Set(),
) -> Selection? {
  proved require problem.fits() and picks.size == problem.costs.size
  claim (result is not none) == problem.is_cover(old picks)
  claim if result is some(kept) {
    kept.is_for(problem) and every option in 0..kept.picks.size {
      if fixed.has(option) {
        kept.picks[option] == (old picks)[option]
      } else {
        not kept.picks[option] or is_essential(problem, kept.picks, option)
      }
    }
  }

  claim if result is some(kept) { is_within(kept.picks, old picks) }
  claim never panics

  var counts = problem.tally(picks)
  for need, demand in problem.demands {
    if counts[need] < demand { return none }
  }

  order = cheapest_first(problem.costs, problem.in_use)
  for at, option in reverse order {
    invariant problem.is_cover(picks) and problem.is_tally(picks, counts)
    invariant every i in at..order.size {
      if is_picked(picks, order[i]) and not fixed.has(order[i]) {
        is_essential(problem, picks, order[i])
      }
    }

    needs = problem.meets[option]
    if picks[option]
        and not fixed.has(option)
        and needs.all(need => counts[need] > problem.demands[need]) {
      spec before = picks
      picks[option] = false
      add_to_each(edit counts, needs, -1)
      proof problem.changing_one(before, picks, option)
    }
  }

  Selection { cost: problem.total_cost(picks), picks }
}

// Changes to the proposed picks, trimmed, if they're a cheaper cover.
pub fn Selection.improve(edit self, problem: Problem, proposed: [Bool]) {
  proved require problem.fits() and proposed.size == problem.costs.size
  claim @cost <= old @cost
  claim if (old self).is_for(problem) { @is_for(problem) }

  if Selection.trimmed(problem, proposed) is some(other) and other.cost < @cost { self = other }
}
