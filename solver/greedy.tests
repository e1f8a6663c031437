test "an option is judged by the needs that are still short" {
  problem = Problem.new([3, 4, 2], [[0, 1, 2], [1, 2, 3], [3]], [1, 1, 1, 1])
  expect pick(problem) == [true, false, true]
}

test "a need that's required twice takes two options" {
  expect pick(Problem.new([3, 1, 2], [[0], [0], [0]], [2])) == [false, true, true]
}
