test "an option is judged by the needs that are still short" {
  problem = Problem.new([3, 4, 2], [[0, 1, 2], [1, 2, 3], [3]], [1, 1, 1, 1])
  expect pick(problem, [0.0; 4]) == [true, false, true]
}

test "a need that's required twice takes two options" {
  expect pick(Problem.new([3, 1, 2], [[0], [0], [0]], [2]), [0.0]) == [false, true, true]
}

test "prices steer it away from a bargain that leaves a dear need" {
  problem = Problem.new([1, 5, 5], [[0], [1], [0, 1]], [1, 1])
  expect pick(problem, [0.0, 0.0]) == [true, true, false]
  expect pick(problem, [0.5, 5.0]) == [false, false, true]
}
