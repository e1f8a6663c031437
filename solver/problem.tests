fn sample() -> Problem { Problem.new([5, 2, 5], [[0, 1], [1], [1, 2]], [1, 2, 1, 0]) }

expect sample().providers == [[0], [1, 0, 2], [2], []]
expect sample().tally([true, true, false]) == [1, 2, 0, 0]
