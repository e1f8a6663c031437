// Each option meets one or two of six needs in a ring, and the first need is required twice.
fn ring() -> Problem {
  meets: List<List<Size>> = [[0, 1], [1, 2], [2, 3], [3, 4], [4, 5], [0, 5], [0], [3]]
  Problem.new([2, 3, 2, 3, 2, 3, 0, 1], meets, [2, 1, 1, 1, 1, 1])
}

test "swaps lead from a dear cover to the cheapest" {
  var budget = Budget.new(100_000)
  start = [false, true, false, true, false, true, true, false]
  expect improve(ring(), start, 6, edit budget)
    == [true, false, true, false, true, false, true, false]
  expect not budget.is_spent()
}

type Index = Size where it < 8

test "the running counts and scores agree with ones that are worked out afresh" (
  flips: List<Index>,
) {
  problem = ring()
  var walk = Walk.new(problem, [true; 8]), budget = Budget.new(0)
  for flipped in flips {
    walk.flip(problem, flipped, edit budget)
    walk.step(problem, 6, edit budget)

    picks = List.filled_by(8, option => walk.picked.has(option))
    counts = problem.tally(picks)
    expect walk.counts == counts and walk.cost == problem.total_cost(picks)
    for need, demand in problem.demands { expect walk.short.has(need) == (counts[need] < demand) }
    for option, needs in problem.meets {
      at_stake = needs.filter(need => counts[need] - Int(picks[option]) < problem.demands[need])
      expect walk.scores[option] == at_stake.sum(need => walk.weights[need])
    }
  }
}
