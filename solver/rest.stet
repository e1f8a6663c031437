// What's left of a problem once some options are decided: the open options and the short needs,
// numbered afresh. It lets the code that proposes covers work on a plain, smaller Problem.

part rest_proof

import ./floors { is_floor }
import ./partial { Decision, Partial, agrees, kept_in, taken_in }
import ./problem { Cost, Problem, is_picked, is_set_below }
import ./terms { is_within, meet_for, pays_for, pays_for_any_need }

pub type Rest {
  pub readonly problem: Problem,
  // The numbers that its options and needs have in the whole problem.
  pub readonly options: List<Size>,
  pub readonly needs: List<Size>,
  // What the options that were already taken cost.
  pub readonly taken_cost: Cost,
}

pub fn Rest.new(whole: Problem, partial: Partial) -> Rest {
  proved require partial.is_for(whole) and whole.fits()
  claim result.is_for(whole, partial.decisions) and result.problem.fits()
  claim every demand in result.problem.demands { demand > 0 }
  claim result.problem.has_cover() == whole.is_cover(kept_in(partial.decisions))
  claim every bound: Int {
    if result.problem.is_lower_bound(bound) {
      is_floor(whole, partial.decisions, result.taken_cost + bound)
    }
  }

  claim never panics

  options = numbers_where(whole.costs.size, option => partial.decisions[option] == :open)
  needs = numbers_where(whole.demands.size, need => partial.is_short(whole, need))
  renumbered = positions_in(needs, whole.demands.size)
  prove every need in needs { 0 <= partial.taken[need] < whole.demands[need] }
  problem = Problem.new(
    options.map(option => whole.costs[option]),
    options.map(option => renumber(whole.meets[option], needs, renumbered)),
    needs.map(need => whole.demands[need] - partial.taken[need]),
    whole.in_use_among(options),
  )

  taken_cost = whole.total_cost(partial.decisions.map(decision => decision == :taken))
  rest = Rest { problem, options, needs, taken_cost }
  proof rest.bounds_the_whole(whole, partial.decisions)
  proof rest.matching(whole, partial.decisions, kept_in(partial.decisions))
  proof whole.all_cost_most(kept_in(partial.decisions))
  prove rest.own_picks(kept_in(partial.decisions)) == rest.problem.all()
  rest
}

fn numbers_where(limit: Size, is_wanted: pure fn(Size) -> Bool) -> List<Size> {
  claim is_set_below(result, limit) and result.size <= limit
  claim every number in 0..limit { result.has(number) == is_wanted(number) }

  var numbers = List<Size>()
  for next in 0..limit {
    if is_wanted(next) { numbers.push(next) }
  }

  numbers
}

spec fn are_positions(numbers: [Size], positions: [Size?]) -> Bool {
  (every at, number in numbers { number < positions.size and positions[number] == at })
    and every number, position in positions {
      if position is some(at) { at < numbers.size and numbers[at] == number }
    }
}

// Returns where some needs are in the list of those that are kept.
fn renumber(needs: [Size], kept: [Size], positions: [Size?]) -> List<Size> {
  proved require is_set_below(needs, positions.size) and is_set_below(kept, positions.size)
  proved require are_positions(kept, positions)
  claim is_set_below(result, kept.size)
  claim every place, need in kept { result.has(place) == needs.has(need) }

  needs.filter_map(need => positions[need])
}

// Returns where each number below `limit` is in a list, if it's there.
fn positions_in(numbers: [Size], limit: Size) -> List<Size?> {
  proved require is_set_below(numbers, limit)
  claim result.size == limit and are_positions(numbers, result)

  var positions: List<Size?> = List.filled(limit, none)
  for at, number in numbers { positions[number] = at }

  positions
}

// Joins picks of the rest's options to the options that were already taken.
pub fn Rest.whole_picks(self, partial: Partial, picks: [Bool]) -> List<Bool> {
  proved require @has_open_options(partial.decisions) and picks.size == @options.size
  claim agrees(partial.decisions, result) and @own_picks(result) == picks
  claim never panics

  var whole = partial.decisions.map(decision => decision == :taken)
  for at, option in @options { whole[option] = picks[at] }
  whole
}
