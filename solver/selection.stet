// A cover with nothing to spare. Every answer comes through here, so the code that proposes covers
// doesn't have to be trusted.

import ./problem { Cost, Problem, add_to_each, cheapest_first }

pub type Selection { pub readonly picks: List<Bool>, pub readonly cost: Cost }

// Removes the spare options from a cover, dearest first. Returns none if it isn't a cover.
pub fn Selection.trimmed(problem: Problem, take picks: List<Bool>) -> Selection? {
  var counts = problem.tally(picks)
  for need, demand in problem.demands {
    if counts[need] < demand { return none }
  }

  for option in reverse cheapest_first(problem.costs) {
    needs = problem.meets[option]
    if picks[option] and needs.all(need => counts[need] > problem.demands[need]) {
      picks[option] = false
      add_to_each(edit counts, needs, -1)
    }
  }

  Selection { cost: problem.total_cost(picks), picks }
}

// Changes to the proposed picks, trimmed, if they're a cheaper cover.
pub fn Selection.improve(edit self, problem: Problem, proposed: [Bool]) {
  if Selection.trimmed(problem, proposed) is some(other) and other.cost < @cost { self = other }
}
