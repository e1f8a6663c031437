// A group that has an option in use is judged against its repair.

import cover { Dropped, Option }

import ./helpers { names_of, option, words }
import ./shapes

fn solved_names(options: [Option]) -> List<Text> { names_of(cover.solve(options).chosen) }

fn renaming(options: [Option], old_names: [Text]) -> List<Option> {
  options.map(each => {
    Option { ..each, name: if old_names.has(each.name) { "new {each.name}" } else { each.name } }
  })
}

test "a supplier that's renamed is swapped for itself, and the others stay" {
  set_time_limit(240s)
  options = shapes.dear_suppliers()
  in_use = solved_names(options)
  expect in_use.size == 69 and in_use.has("67")

  one = cover.revise(renaming(options, ["67"]), in_use, fee: 1)
  expect one.total == 672_682 and one.added == ["new 67"]
  expect one.dropped == [Dropped { name: "67", reason: :gone }]

  three =
    cover.revise(renaming(options, in_use[..3]), in_use, fee: 1, minimum_saving: Int.max_value())
  expect three.total == 672_684 and three.added == in_use[..3].map(name => "new {name}")
}

test "of options that cost the same, one that's renamed takes one swap" {
  set_time_limit(240s)
  options = shapes.equal_costs()
  in_use = solved_names(options)
  expect in_use.size == 39 and in_use.has("165")

  answer = cover.revise(renaming(options, ["165"]), in_use, minimum_saving: 2)
  expect answer.added.size == 1 == answer.dropped.size
}

test "spare suppliers are dropped, and bring in no new ones" {
  set_time_limit(240s)
  options = shapes.dear_suppliers()
  good = solved_names(options)
  spare: List<Text> = options.map(each => each.name).filter(name => not good.has(name))[..30]
  answer = cover.revise(options, good + spare, fee: 1)
  expect answer.added.is_empty() and answer.total <= 672_681
}

test "new options aren't brought in to match the best of those in use" {
  in_use = [option("A", 10, "x y"), option("B", 6, "x"), option("C", 6, "y")]
  answer = cover.revise(in_use + [option("N", 5, "x"), option("M", 5, "y")], words("A B C"))
  expect names_of(answer.chosen) == ["A"] and answer.added.is_empty()
}

test "dropping a spare option doesn't count toward the minimum" {
  options = [option("A", 10, "x"), option("B", 9, "x"), option("S", 100, "x")]
  held = cover.revise(options, words("A S"), minimum_saving: 50)
  expect names_of(held.chosen) == ["A"] and held.total == 10 and held.passed_up == 1
  expect held.dropped == [Dropped { name: "S", reason: :spare }]

  taken = cover.revise(options, words("A S"), minimum_saving: 1)
  expect names_of(taken.chosen) == ["B"] and taken.total == 9 and taken.passed_up == 0
}

test "what the plain patch adds needlessly doesn't count toward the minimum" {
  options = [
    option("U", 100, "u w"),
    option("V", 99, "u w"),
    option("X", 50, "x"),
    option("Y", 60, "x y w"),
    option("Old", 1, "x y"),
  ]

  answer = cover.revise(options, words("U Old"), ["Old"], minimum_saving: 50)
  expect names_of(answer.chosen) == words("U Y") and answer.total == 160 and answer.passed_up == 1
}

test "a group that's held keeps the cheapest cover that it already has" {
  options = [
    option("A", 10, "x y z"),
    option("B", 9, "x"),
    option("C", 9, "y"),
    option("D", 9, "z"),
  ]
  answer = cover.revise(options, words("A B C D"), minimum_saving: 30)
  expect names_of(answer.chosen) == ["A"] and answer.total == 10 and answer.passed_up == 0
}

test "a group that's held gets only what its short needs call for" {
  options = [option("A", 10, "x"), option("C", 9, "x y"), option("D", 12, "y z")]
  held = cover.revise(options, ["A"], minimum_saving: 1000)
  expect held.added == ["D"] and held.total == 22 and held.passed_up == 1

  taken = cover.revise(options, ["A"], minimum_saving: 1)
  expect names_of(taken.chosen) == words("C D") and taken.total == 21
}

test "a repair that keeps an outclassed option overrules the reductions, even with no minimum" {
  options = [option("A", 1, "y"), option("B", 1, "x z"), option("C", 3, "x"), option("D", 1, "y z")]
  answer = cover.revise(options, words("A B D"))
  expect names_of(answer.chosen) == words("A B") and answer.total == 2
  expect answer.dropped == [Dropped { name: "D", reason: :spare }]
  expect answer.reductions.is_empty()
}
