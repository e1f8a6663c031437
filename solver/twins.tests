test "picks move to the twins that are in use, and then to the earliest" {
  problem = Problem.new([5, 5, 5, 5], [[0], [0], [0], [0]], [2], in_use: Set.of([3]))
  var picks: List<Bool> = [false, true, true, false]
  prefer_earlier(problem, edit picks)
  expect picks == [true, false, false, true]
}
