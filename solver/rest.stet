// What's left of a problem once some options are decided: the open options and the short needs,
// numbered afresh. It lets the code that proposes covers work on a plain, smaller Problem.

part rest_proof

import ./floors { agrees, is_floor }
import ./partial { Decision, Partial, taken_in }
import ./problem { Cost, Problem, is_picked, is_set_below }

pub type Rest {
  pub readonly problem: Problem,
  // The numbers that its options and needs have in the whole problem.
  pub readonly options: List<Size>,
  pub readonly needs: List<Size>,
  // What the options that were already taken cost.
  pub readonly taken_cost: Cost,
}

pub fn Rest.new(whole: Problem, partial: Partial) -> Rest {
  proved require partial.is_for(whole)
  claim result.is_for(whole, partial.decisions)
  claim every bound: Int {
    if result.problem.is_lower_bound(bound) {
      is_floor(whole, partial.decisions, result.taken_cost + bound)
    }
  }

  options = numbers_where(whole.costs.size, option => partial.decisions[option] == :open)
  needs = numbers_where(whole.demands.size, need => partial.is_short(whole, need))
  renumbered = positions_in(needs, whole.demands.size)
  problem = Problem.new(
    options.map(option => whole.costs[option]),
    options.map(option => whole.meets[option].filter_map(need => renumbered[need])),
    needs.map(need => whole.demands[need] - partial.taken[need]),
  )

  taken_cost = whole.total_cost(partial.decisions.map(decision => decision == :taken))
  rest = Rest { problem, options, needs, taken_cost }
  proof rest.bounds_the_whole(whole, partial.decisions)
  rest
}

fn numbers_where(limit: Size, is_wanted: pure fn(Size) -> Bool) -> List<Size> {
  claim is_set_below(result, limit)
  claim every number in 0..limit { result.has(number) == is_wanted(number) }

  var numbers = List<Size>()
  for next in 0..limit {
    if is_wanted(next) { numbers.push(next) }
  }

  numbers
}

// Returns where each number below `limit` is in a list, if it's there.
fn positions_in(numbers: [Size], limit: Size) -> List<Size?> {
  proved require is_set_below(numbers, limit)
  claim result.size == limit and every at, number in numbers { result[number] == at }

  var positions: List<Size?> = List.filled(limit, none)
  for at, number in numbers { positions[number] = at }

  positions
}

// Joins picks of the rest's options to the options that were already taken.
pub fn Rest.whole_picks(self, partial: Partial, picks: [Bool]) -> List<Bool> {
  proved require @has_open_options(partial.decisions)
  claim agrees(partial.decisions, result)

  var whole = partial.decisions.map(decision => decision == :taken)
  for at, option in @options { whole[option] = picks[at] }
  whole
}
