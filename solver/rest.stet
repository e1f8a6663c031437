// What's left of a problem once some options are decided: the open options and the short needs,
// numbered afresh. It lets the code that proposes covers work on a plain, smaller Problem.

import ./partial { Partial }
import ./problem { Cost, Problem }

pub type Rest {
  pub readonly problem: Problem,
  // The numbers that its options and needs have in the whole problem.
  pub readonly options: List<Size>,
  pub readonly needs: List<Size>,
  // What the options that were already taken cost.
  pub readonly taken_cost: Cost,
}

pub fn Rest.new(whole: Problem, partial: Partial) -> Rest {
  var needs = List<Size>(), demands = List<Size>(), renumbered = List<Size?>()
  for need, demand in whole.demands {
    if partial.is_short(whole, need) {
      renumbered.push(needs.size)
      needs.push(need)
      demands.push(demand - partial.taken[need])
    } else {
      renumbered.push(none)
    }
  }

  var options = List<Size>(), costs = List<Cost>(), meets = List<List<Size>>()
  for option, decision in partial.decisions {
    if decision != :open { continue }
    options.push(option)
    costs.push(whole.costs[option])
    meets.push(whole.meets[option].filter_map(need => renumbered[need]))
  }

  taken_cost = whole.total_cost(partial.decisions.map(decision => decision == :taken))
  Rest { problem: Problem.new(costs, meets, demands), options, needs, taken_cost }
}

// Joins picks of the rest's options to the options that were already taken.
pub fn Rest.whole_picks(self, partial: Partial, picks: [Bool]) -> List<Bool> {
  var whole = partial.decisions.map(decision => decision == :taken)
  for at, option in @options { whole[option] = picks[at] }
  whole
}
