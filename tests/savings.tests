// Revisions with a minimum saving.

import cover { Cost, Dropped, Option, Revision, Shortage }

import ./revise { bolts_twice, chosen_names, names, option, suppliers }
import ./shapes

fn revised(in_use: Str, minimum: Cost, barred: Str = "", fee: Cost = 0) -> Revision {
  cover.revise(suppliers(), names(in_use), names(barred), fee, bolts_twice, minimum_saving: minimum)
}

test "a saving of exactly the minimum is taken" {
  answer = revised("Acme Birch Eads Fox", each(0, 10))
  expect answer.added == names("Cole Dunn") and answer.total == 110 and answer.passed_up == 0
  expect answer == cover.revise(suppliers(), names("Acme Birch Eads Fox"), times: bolts_twice)
  expect not "{answer}".contains("passed up")
}

test "one group's small saving is passed up while another's is taken" {
  answer = revised("Acme Birch Eads Fox", each(11, 25))
  expect chosen_names(answer) == names("Acme Birch Dunn Fox")
  expect "{answer}".cut_text("\nChosen:").0 == """
    Cost 120 and fees 0 make 120. No cover totals less than 110.
    Savings of 10 were passed up.
    Added:
      Dunn
    Dropped:
      Eads is replaced for glass
    """
  expect answer.reductions == revised("Acme Birch Eads Fox", 0).reductions
}

test "fees count in a saving" {
  taken = revised("Acme Birch Eads Fox", 1, fee: 9)
  expect taken.added == names("Cole Dunn") and taken.total == 128

  answer = revised("Acme Birch Eads Fox", each(2, 16), fee: 9)
  expect answer.added == ["Dunn"] and answer.passed_up == 1
  expect (answer.cost, answer.fees, answer.total, answer.lower_bound) == (120, 9, 129, 128)
}

test "however large the minimum, the bound and the refusals are the same" {
  minimum: Cost = each(11, Int.max_value())
  expect "{revised("Acme Birch Dunn Fox", minimum)}".cut_text("\nChosen:").0 == """
    Cost 120 and fees 0 make 120. No cover totals less than 110.
    No change.
    Savings of 10 were passed up.
    """
  expect revised("Acme Birch Dunn Fox", minimum, barred: "Fox") fails :uncoverable([
    Shortage { need: "wire", required: 1, available: 0 },
  ])
}

fn four_options() -> List<Option> {
  [option("A", 10, "x"), option("B", 10, "y"), option("C", 12, "y"), option("D", 19, "x y")]
}

test "a group that's short and saves too little gets its repair" {
  taken = cover.revise(four_options(), names("A B"), ["B"], minimum_saving: 3)
  expect chosen_names(taken) == ["D"] and taken.total == 19

  answer = cover.revise(four_options(), names("A B"), ["B"], minimum_saving: 4)
  expect answer.added == ["C"] and answer.dropped == [Dropped { name: "B", reason: :barred }]
  expect (answer.total, answer.lower_bound, answer.passed_up) == (22, 19, 3)
}

test "a group with no unbarred option in use has nothing to protect" {
  answer = cover.revise(four_options(), names(each("B", "")), ["B"], minimum_saving: 100)
  expect chosen_names(answer) == ["D"] and answer.total == 19 and answer.passed_up == 0
}

test "small savings in many groups don't add up to the minimum" {
  options = shapes.copies(100, four_options())
  barred = List.filled_by(100, i => "copy {i} B")
  in_use = List.filled_by(100, i => "copy {i} A") + barred
  answer = cover.revise(options, in_use, barred, minimum_saving: 4)
  expect (answer.total, answer.lower_bound, answer.passed_up) == (2200, 1900, 300)
  expect cover.revise(options, in_use, barred, minimum_saving: 3).total == 1900
}

test "a hard problem's choice is left alone, whatever the effort" {
  set_time_limit(240s)
  options = shapes.scattered(1000, 200, width: 6, max_cost: 1)
  in_use = cover.solve(options, effort: 0).chosen.map(choice => choice.name)
  expect in_use.size == 43
  for effort in [0, cover.default_effort] {
    answer = cover.revise(options, in_use, effort: effort, minimum_saving: 10)
    expect answer.total == 43 and answer.added.is_empty() and answer.dropped.is_empty()
  }
}

test "an outclassed option that stays isn't said to be set aside, nor its rival forced" {
  expect "{revised("Acme Birch Eads Fox", 26)}" == """
    Cost 145 and fees 0 make 145. No cover totals less than 110.
    No change.
    Savings of 35 were passed up.
    Chosen:
      Acme (cost 40) is needed for nuts
      Birch (cost 35) is needed for paint
      Eads (cost 45) is needed for glass
      Fox (cost 25) is needed for wire
    Settled before the search:
      Fox is forced: too few other options are left for wire
    """
}

test "a group that saves too little still loses its spare options" {
  options = four_options() + [option("E", 50, "x")]
  answer = cover.revise(options, names("A B E"), minimum_saving: each(2, 51, 52))
  expect answer.added.is_empty() and answer.dropped == [Dropped { name: "E", reason: :spare }]
  expect answer.total == 20 and answer.passed_up == 1
  expect chosen_names(cover.revise(options, names("A B E"), minimum_saving: 1)) == ["D"]
}

test "the largest savings can be taken or passed up" {
  most = Int.max_value()
  answers = [most - 1, most].map(cost => {
    cover.revise([option("old", cost, "x"), option("new", 0, "x")], ["old"], minimum_saving: most)
  })

  expect answers.map(answer => (answer.total, answer.passed_up)) == [(most - 1, most - 1), (0, 0)]
}
