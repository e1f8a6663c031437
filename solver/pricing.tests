test "the ascent comes close to the cost of the best fractional cover" {
  // That takes half of each option, and costs 6.
  problem = Problem.new([3, 4, 5], [[0, 1], [1, 2], [0, 2]], [1, 1, 1])
  var prices = first_prices(problem), budget = Budget.new(1_000_000), trial = Trial.new(problem)
  expect prices == [1.5, 1.5, 2.0]
  _ = ascend(problem, edit prices, 7.0, 1000, edit budget)
  trial.run(problem, prices)
  expect 5.95 < trial.bound < 6.001
}

test "a lift prices a need at the last of the options that it takes" {
  problem = Problem.new([1, 100, 200, 300], [[0, 1], [1], [1], [1]], [1, 3])
  var prices: List<F64> = [0.5, 0.5]
  expect not lift(problem, edit prices, 1e6) and prices == [0.5, 0.5]
  expect lift(problem, edit prices, 301.0) and prices == [0.5, 200.0]
}
