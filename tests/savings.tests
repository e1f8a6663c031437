// Revisions with a minimum saving.

import cover { Cost, Dropped, Option, Reduction, Shortage }

import ./helpers { bolts_twice, names_of, option, revised, suppliers, words }
import ./shapes

test "a saving of exactly the minimum is taken" {
  answer = revised("Acme Birch Eads Fox", minimum: each(0, 10))
  expect answer.added == words("Cole Dunn") and answer.total == 110 and answer.passed_up == 0
  expect answer == cover.revise(suppliers(), words("Acme Birch Eads Fox"), times: bolts_twice)
  expect not "{answer}".contains("passed up")
}

test "one group's small saving is passed up while another's is taken" {
  answer = revised("Acme Birch Eads Fox", minimum: each(11, 25))
  expect names_of(answer.chosen) == words("Acme Birch Dunn Fox")
  expect "{answer}".cut_text("\nChosen:").0 == """
    Cost 120 and fees 0 make 120. No cover totals less than 110.
    Savings of 10 were passed up.
    Added:
      Dunn
    Dropped:
      Eads is replaced for glass
    """
  expect answer.reductions == revised("Acme Birch Eads Fox", minimum: 0).reductions
}

test "fees count in a saving" {
  taken = revised("Acme Birch Eads Fox", fee: 9, minimum: 1)
  expect taken.added == words("Cole Dunn") and taken.total == 128

  answer = revised("Acme Birch Eads Fox", fee: 9, minimum: each(2, 16))
  expect answer.added == ["Dunn"] and answer.passed_up == 1
  expect (answer.cost, answer.fees, answer.total, answer.lower_bound) == (120, 9, 129, 128)
}

test "however large the minimum, the bound and the refusals are the same" {
  minimum: Cost = each(11, Int.max_value())
  expect "{revised("Acme Birch Dunn Fox", minimum: minimum)}".cut_text("\nChosen:").0 == """
    Cost 120 and fees 0 make 120. No cover totals less than 110.
    No change.
    Savings of 10 were passed up.
    """
  expect revised("Acme Birch Dunn Fox", barred: "Fox", minimum: minimum) fails :uncoverable([
    Shortage { need: "wire", required: 1, available: 0 },
  ])
}

fn four_options() -> List<Option> {
  [option("A", 10, "x"), option("B", 10, "y"), option("C", 12, "y"), option("D", 19, "x y")]
}

test "a group that's short and saves too little gets its repair" {
  taken = cover.revise(four_options(), words("A B"), ["B"], minimum_saving: 3)
  expect names_of(taken.chosen) == ["D"] and taken.total == 19

  answer = cover.revise(four_options(), words("A B"), ["B"], minimum_saving: 4)
  expect answer.added == ["C"] and answer.dropped == [Dropped { name: "B", reason: :barred }]
  expect (answer.total, answer.lower_bound, answer.passed_up) == (22, 19, 3)
}

test "a group with no unbarred option in use has nothing to protect" {
  answer = cover.revise(four_options(), words(each("B", "")), ["B"], minimum_saving: 100)
  expect names_of(answer.chosen) == ["D"] and answer.total == 19 and answer.passed_up == 0
}

test "a group with nothing in use is solved afresh beside one that's held" {
  options = [option("A", 10, "x"), option("B", 9, "x"), option("P", 5, "y"), option("Q", 6, "y")]
  answer = cover.revise(options, ["A"], minimum_saving: 5)
  expect names_of(answer.chosen) == words("A P") and answer.added == ["P"]
  expect (answer.total, answer.lower_bound, answer.passed_up) == (15, 14, 1)
  expect answer.reductions == [
    Reduction { option: "Q", reason: :outclassed_by(["P"]) },
    Reduction { option: "P", reason: :forced_by("y") },
  ]
}

test "small savings in many groups don't add up to the minimum" {
  options = shapes.copies(100, four_options())
  barred = List.filled_by(100, i => "copy {i} B")
  in_use = List.filled_by(100, i => "copy {i} A") + barred
  answer = cover.revise(options, in_use, barred, minimum_saving: 4)
  expect (answer.total, answer.lower_bound, answer.passed_up) == (2200, 1900, 300)
  expect cover.revise(options, in_use, barred, minimum_saving: 3).total == 1900
}

test "a hard problem's choice is left alone, whatever the effort" {
  set_time_limit(240s)
  options = shapes.equal_costs()
  in_use = names_of(cover.solve(options, effort: 0).chosen)
  expect in_use.size == 43
  for effort in [0, cover.default_effort] {
    answer = cover.revise(options, in_use, effort: effort, minimum_saving: 10)
    expect answer.total == 43 and answer.added.is_empty() and answer.dropped.is_empty()
  }
}

test "an outclassed option that stays isn't said to be set aside, nor its rival forced" {
  expect "{revised("Acme Birch Eads Fox", minimum: 26)}" == """
    Cost 145 and fees 0 make 145. No cover totals less than 110.
    No change.
    Savings of 35 were passed up.
    Chosen:
      Acme (cost 40) is needed for nuts
      Birch (cost 35) is needed for paint
      Eads (cost 45) is needed for glass
      Fox (cost 25) is needed for wire
    Settled before the search:
      Fox is forced: too few other options are left for wire
    """
}

test "a group that saves too little still loses its spare options" {
  options = four_options() + [option("E", 50, "x")]
  answer = cover.revise(options, words("A B E"), minimum_saving: each(2, 51, 52))
  expect answer.added.is_empty() and answer.dropped == [Dropped { name: "E", reason: :spare }]
  expect answer.total == 20 and answer.passed_up == 1
  expect names_of(cover.revise(options, words("A B E"), minimum_saving: 1).chosen) == ["D"]
}

test "the largest savings can be taken or passed up" {
  most = Int.max_value()
  answers = [most - 1, most].map(cost => {
    cover.revise([option("old", cost, "x"), option("new", 0, "x")], ["old"], minimum_saving: most)
  })

  expect answers.map(answer => (answer.total, answer.passed_up)) == [(most - 1, most - 1), (0, 0)]
}
