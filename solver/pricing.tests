test "the ascent comes close to the cost of the best fractional cover" {
  // That takes half of each option, and costs 6.
  problem = Problem.new([3, 4, 5], [[0, 1], [1, 2], [0, 2]], [1, 1, 1])
  var prices = first_prices(problem), budget = Budget.new(1_000_000), trial = Trial.new(problem)
  expect prices == [1.5, 1.5, 2.0]
  _ = ascend(problem, edit prices, 7.0, 1000, edit budget)
  trial.run(problem, prices)
  expect 5.95 < trial.bound < 6.001
}
