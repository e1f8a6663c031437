// A covering problem whose options and needs are numbered. A set of options is written as `picks`,
// which has a Bool for each option.

pub type Cost = Int where it >= 0

pub type Problem {
  pub readonly costs: List<Cost>,
  // The needs that each option meets, in rising order.
  pub readonly meets: List<List<Size>>,
  // How many options each need requires.
  pub readonly demands: List<Size>,
  // The options that meet each need, cheapest first.
  pub readonly providers: List<List<Size>>,
  // The `signature` of each option's needs.
  pub readonly signatures: List<u64>,
  // About how many steps one pass over the problem takes.
  pub readonly pass_steps: Size,
}

pub fn Problem.new(
  take costs: List<Cost>,
  take meets: List<List<Size>>,
  take demands: List<Size>,
) -> Problem {
  require meets.size == costs.size

  var providers = List.filled(demands.size, List<Size>())
  for option in cheapest_first(costs) {
    for need in meets[option] { providers[need].push(option) }
  }

  pass_steps = costs.size + demands.size + meets.sum(needs => needs.size)
  signatures = meets.map(needs => signature(needs))
  Problem { costs, meets, demands, providers, signatures, pass_steps }
}

// Folds some needs into 64 bits. A set of needs has every bit that any subset of it has.
pub fn signature(needs: [Size]) -> u64 {
  var bits: u64 = 0
  for need in needs { bits |= u64(1) << (need % 64) }
  bits
}

// Returns the options' numbers in order of cost. Of two that cost the same, the earlier is first.
pub fn cheapest_first(costs: [Cost]) -> List<Size> {
  var order: List<Size> = List.filled_by(costs.size, option => option)
  order.sort_by_int(option => costs[option])
  order
}

// Counts the picked options that meet each need.
pub fn Problem.tally(self, picks: [Bool]) -> List<Int> {
  require picks.size == @costs.size

  var counts = List.filled(@demands.size, 0)
  for option, is_picked in picks {
    if is_picked { add_to_each(edit counts, @meets[option], 1) }
  }

  counts
}

pub fn add_to_each(edit counts: List<Int>, needs: [Size], amount: Int) {
  for need in needs { counts[need] += amount }
}

pub fn Problem.total_cost(self, picks: [Bool]) -> Cost {
  require picks.size == @costs.size

  var total: Cost = 0
  for option, is_picked in picks {
    if is_picked { total += @costs[option] }
  }

  total
}
