test "the rest has the open options, and what's missing of each need" {
  problem = Problem.new([1, 2, 3, 4], [[0, 1], [0, 1, 2], [2], [1, 2]], [1, 2, 1])
  partial = Partial.new(problem, [:taken, :open, :dropped, :open])
  rest = Rest.new(problem, partial)
  expect rest.problem.costs == [2, 4] and rest.problem.demands == [1, 1]
  expect rest.problem.meets == [[0, 1], [0, 1]]
  expect rest.whole_picks(partial, [false, true]) == [true, false, false, true]
}
