import ./tests/helpers { bolts_twice, names_of, option, suppliers, words }

test "every need that can't be covered is named" {
  options = [option("a", 1, "x y y"), option("b", 1, "x")]
  expect shortages(options).is_empty()
  expect shortages(options, Map.of_pairs([("x", 2), ("y", 2), ("z", 1), ("waived", 0)])) == [
    Shortage { need: "y", required: 2, available: 1 },
    Shortage { need: "z", required: 1, available: 0 },
  ]
}

test "a need that only barred options meet is still required" {
  options = [option("a", 1, "x y"), option("b", 1, "x")]
  expect shortages(options, barred: ["b", "unknown"]).is_empty()
  expect shortages(options, Map.of_pairs([("x", 2)]), barred: ["a", "a"]) == [
    Shortage { need: "x", required: 2, available: 1 },
    Shortage { need: "y", required: 1, available: 0 },
  ]
}

test "lowering each short need to what's available covers as much as can be covered" {
  var times: Map<Text, Size> = Map.of_pairs([("bolts", 4), ("rope", 1)])
  short = shortages(suppliers(), times)
  expect short == [
    Shortage { need: "bolts", required: 4, available: 3 },
    Shortage { need: "rope", required: 1, available: 0 },
  ]

  for shortage in short { times[shortage.need] = shortage.available }
  cover = solve(suppliers(), times)
  expect names_of(cover.chosen) == words("Acme Birch Dunn Fox")
  expect cover.cost == 120 == cover.lower_bound
}

test "each chosen option comes with the needs that depend on it" {
  cover = solve([option("a", 2, "x y"), option("b", 9, "x y z"), option("c", 3, "y z")])
  expect cover.cost == 5
  expect cover.chosen == [
    Choice { position: 0, name: "a", cost: 2, needed_for: ["x"] },
    Choice { position: 2, name: "c", cost: 3, needed_for: ["z"] },
  ]
}

test "a need that's required twice takes two options, and one that's waived takes none" {
  options = [option("a", 1, "x x"), option("b", 5, "x"), option("c", 4, "x"), option("d", 0, "y")]
  expect names_of(solve(options, Map.of_pairs([("x", 2), ("y", 0)])).chosen) == words("a c")
}

test "no needs take no options" {
  expect solve([]).cost == 0
  expect solve([option("idle", 0, "")]).chosen.is_empty()
}

test "input that has no clear answer is refused" {
  expect solve([], Map.of_pairs([("x", 1)])) fails :uncoverable([
    Shortage { need: "x", required: 1, available: 0 },
  ])
  expect solve([option("a", 1, "x"), option("a", 2, "y")]) fails :duplicate_name("a")
  expect solve([option("a", Int.max_value(), "x"), option("b", 1, "y")]) fails :costs_too_large
  expect solve([option("a", Int.max_value() - 1, "x"), option("b", 1, "y")]).cost == Int.max_value()
}

test "of a repeated name and an overflow, the refusal is for the one that comes first" {
  most = Int.max_value()
  times: Map<Text, Size> = Map.of_pairs([("y", 1)])
  expect solve(
    [option("a", most, "x"), option("b", 1, "x"), option("a", 1, "x")],
    times,
  ) fails :costs_too_large
  expect solve(
    [option("a", 1, "x"), option("a", 1, "x"), option("b", most, "x")],
    times,
  ) fails :duplicate_name("a")
}

test "names that differ only in case are different" {
  cover = solve([option("a", 1, "x"), option("A", 2, "X")])
  expect names_of(cover.chosen) == words("a A") and cover.cost == 3
}

test "one reduction leads to the next" {
  options = [option("a", 4, "x y"), option("b", 5, "y z"), option("c", 3, "z"), option("d", 1, "y")]
  expect solve(options).reductions == [
    Reduction { option: "a", reason: :forced_by("x") },
    Reduction { option: "d", reason: :not_needed },
    Reduction { option: "b", reason: :outclassed_by(["c"]) },
    Reduction { option: "c", reason: :forced_by("z") },
  ]
}

test "it takes two rivals to outclass an option whose need is required twice" {
  options = [option("a", 1, "x"), option("b", 2, "x"), option("c", 3, "x")]
  expect solve(options, Map.of_pairs([("x", 2)])).reductions == [
    Reduction { option: "c", reason: :outclassed_by(["a", "b"]) },
    Reduction { option: "b", reason: :forced_by("x") },
    Reduction { option: "a", reason: :forced_by("x") },
  ]
}

test "an option can be outclassed once a forced one has partly met its need" {
  options = [option("a", 3, "x z"), option("b", 2, "x z"), option("c", 1, "x y")]
  expect solve(options, Map.of_pairs([("x", 2)])).reductions == [
    Reduction { option: "c", reason: :forced_by("y") },
    Reduction { option: "a", reason: :outclassed_by(["b"]) },
    Reduction { option: "b", reason: :forced_by("x") },
  ]
}

expect names_of(solve([option("first", 1, "x"), option("second", 1, "x")]).chosen) == ["first"]

test "the earlier of two equal options is kept, even when a forced one settles it" {
  options = [option("a", 2, "x z"), option("b", 2, "x z"), option("c", 1, "x y")]
  expect names_of(solve(options, Map.of_pairs([("x", 2)])).chosen) == words("a c")
}

test "of two equal options that aren't needed, the earlier can be set aside first" {
  options = [
    option("A", 5, "x y"),
    option("B", 5, "x y"),
    option("C", 1, "x c"),
    option("D", 1, "x d"),
    option("E", 1, "y e"),
  ]

  cover = solve(options, Map.of_pairs([("x", 2)]))
  expect names_of(cover.chosen) == words("C D E") and cover.cost == 3
  expect cover.reductions == [
    Reduction { option: "E", reason: :forced_by("e") },
    Reduction { option: "D", reason: :forced_by("d") },
    Reduction { option: "C", reason: :forced_by("c") },
    Reduction { option: "A", reason: :not_needed },
    Reduction { option: "B", reason: :not_needed },
  ]
}

test "with no effort, forced options are still taken but none is outclassed" {
  cover = solve([option("a", 1, "x"), option("b", 2, "x"), option("c", 1, "y")], effort: 0)
  expect names_of(cover.chosen) == words("a c")
  expect cover.reductions == [Reduction { option: "c", reason: :forced_by("y") }]
}

test "the lower bound counts both what's forced and what's left" {
  ring = [option("a", 3, "x y"), option("b", 3, "y z"), option("c", 3, "z x"), option("d", 10, "w")]
  expect solve(ring, effort: 0).lower_bound == 15
  expect solve(ring).lower_bound == 16
}

test "an option isn't outclassed by one that only has the same signature" {
  // Needs 1 and 65 share a bit.
  all = Option { name: "all", cost: 9, meets: List.filled_by(66, need => "{need}") }
  var times = Map<Text, Size>()
  for need in all.meets[2..] { times[need] = 0 }
  expect names_of(solve([all, option("low", 2, "0 1"), option("alike", 1, "0 65")], times).chosen)
    == ["low"]
}

test "an answer reads as a report" {
  options = [option("a", 4, "x y"), option("b", 5, "y z"), option("c", 3, "z"), option("d", 1, "y")]
  expect "{solve(options)}" == """
    Cost 7, which is the least possible.
    Chosen:
      a (cost 4) is needed for x, y
      c (cost 3) is needed for z
    Settled before the search:
      a is forced: too few other options are left for x
      d is set aside: it meets no need that's still short
      b is set aside: it's outclassed by c
      c is forced: too few other options are left for z
    """
  expect "{Cover { chosen: [], cost: 9, lower_bound: 8, reductions: [] }}"
    == "Cost 9. No cover costs less than 8."
}

test "a refusal names each need that falls short" {
  short = shortages([option("a", 1, "x")], Map.of_pairs([("x", 2), ("y", 1)]))
  expect "{Refusal.uncoverable(short)}"
    == "there's no cover: x requires 2 options and has 1; y requires 1 option and has 0"
}

test "looking for outclassed options gets half of the effort" {
  options = List.filled_by(100, number => option("{number}", 7, "x"))
  numbered = numbering.number_needs(options, Map())
  var partial = Partial.all_open(numbered.problem), budget = Budget.new(default_effort)
  steps = reduce.reduce(numbered.problem, by_name(options), edit partial, edit budget)
  expect steps.size == 100
  needed = default_effort - budget.left

  expect solve(options, effort: 2 * needed).reductions.size == 100

  // It's a little over 50, since the last step is the dearest, and one that has begun is finished.
  expect solve(options, effort: needed).reductions.size is 50..=53
}

test "a refusal gives the name that's repeated, or says that the costs overflow" {
  options = [option("a", 1, "x"), option("b", 1, "x"), option("c", 1, "x"), option("b", 1, "x")]
  expect solve(options, Map.of_pairs([("y", 1)])) fails :duplicate_name("b")
  expect "{Refusal.duplicate_name("b")}" == "more than one option is named b"
  expect "{Refusal.costs_too_large}" == "the options' costs add up to more than 9223372036854775807"
}

test "long names in the reasons are paid for out of the effort" {
  options = List.filled_by(200, number => option("{number}".pad_end(1000, '.'), number, "x"))
  cover = solve(options, Map.of_pairs([("x", 100)]), effort: 1_000_000)
  named = cover.reductions.flat_map(reduction => {
    if reduction.reason is :outclassed_by(rivals) { rivals } else { [] }
  })

  // Half of the effort pays for 500 of these names, or four reasons and the start of a fifth.
  expect named.size == 400
}

test "the earlier of equal options are chosen, even when it's the search that chooses" {
  options = [
    option("a", 6, "x y"),
    option("b", 6, "x y"),
    option("c", 3, "z"),
    option("d", 3, "z"),
    option("e", 6, "x y"),
    option("f", 6, "y z"),
  ]

  expect names_of(solve(options, Map.of_pairs([("x", 2), ("y", 3)])).chosen) == words("a b f")
}

test "the first example in README.md prints what it shows" {
  expect "{solve(suppliers(), bolts_twice)}" == """
    Cost 110, which is the least possible.
    Chosen:
      Birch (cost 35) is needed for bolts
      Cole (cost 30) is needed for nuts
      Dunn (cost 20) is needed for glass
      Fox (cost 25) is needed for bolts, wire
    Settled before the search:
      Eads is set aside: it's outclassed by Dunn
      Fox is forced: too few other options are left for wire
      Dunn is forced: too few other options are left for glass
    """
}
