fn sample() -> Problem { Problem.new([1, 5, 1, 0], [[0], [0, 1], [1], [1]], [1, 1]) }

test "the dearest spare options go first" {
  selection = Selection.trimmed(sample(), [true, true, true, true])
  expect selection.picks == [true, false, false, true] and selection.cost == 1
}

test "a spare option goes even if it's free" {
  expect Selection.trimmed(sample(), [false, true, false, true]).picks
    == [false, true, false, false]
}

expect Selection.trimmed_if_cover(sample(), [false, false, true, true]) is none

test "of two spare options that cost the same, the one in use stays" {
  problem = Problem.new([5, 5], [[0], [0]], [1], in_use: Set.of([1]))
  expect Selection.trimmed(problem, [true, true]).picks == [false, true]
}

test "a fixed option stays, and can make others spare" {
  expect Selection.trimmed(sample(), [true, true, true, true], Set.of([1])).picks
    == [false, true, false, false]
}
