// Options 0, 2 and 4 are a chain, whose ends share no need. Options 1 and 3 are apart from them.
fn sample() -> Problem {
  Problem.new([1, 2, 3, 4, 5], [[0], [1], [2, 3], [1], [0, 3]], [1, 2, 1, 1])
}

test "each piece is a problem of its own, and their picks join up" {
  pieces = Pieces.of(sample())
  expect pieces.options.members == [[0, 2, 4], [1, 3]]
  chain = pieces.problem(sample(), 0)
  expect chain.costs == [1, 3, 5] and chain.demands == [1, 1, 1]
  expect chain.meets == [[0], [1, 2], [0, 2]]
  pair = pieces.problem(sample(), 1)
  expect pair.costs == [2, 4] and pair.demands == [2] and pair.meets == [[0], [0]]
  expect pieces.whole_picks([[true, true, false], [false, true]])
    == [true, false, true, true, false]
}

expect Pieces.of(Problem.new([], [], [])).count() == 0

type Need = Size where it < 12

// The options that a chain of shared needs joins to this one, found the slow way.
fn joined_to(meets: [List<Size>], first: Size) -> Set<Size> {
  var found: Set<Size> = Set.of([first])
  for _ in meets {
    for option, needs in meets {
      if found.any(other => meets[other].any(need => needs.has(need))) { found.add(option) }
    }
  }

  found
}

test "two options are in one piece just if a chain of shared needs joins them" (
  rows: [(Need, Need); 9],
) {
  used = Set.of(rows.flat_map(((a, b)) => [a, b])).keys()
  numbers: List<Size> = List.filled_by(used.size, at => at)
  meets = rows.map(((a, b)) => numbers.filter(at => [a, b].has(used[at])))
  pieces = Pieces.of(Problem.new(meets.map(_ => 1), meets, used.map(_ => 1)))
  for option, piece in pieces.options.piece_of {
    expect Set.of(pieces.options.members[piece]) == joined_to(meets, option)
    expect meets[option].all(need => pieces.needs.piece_of[need] == piece)
  }
}
