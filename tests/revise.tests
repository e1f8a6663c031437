// Revisions of a choice that's in use.

import cover { Dropped, Option, Refusal, Revision, Shortage }

import ./helpers { bolts_twice, names_of, option, revised, suppliers, words }
import ./shapes

test "the higher the fee, the less changes" {
  acme = Dropped { name: "Acme", reason: :replaced(["nuts"]) }
  eads = Dropped { name: "Eads", reason: :replaced(["glass"]) }
  answers = [0, 9, 10, 25].map(fee => revised("Acme Birch Eads Fox", fee: fee))
  expect answers.map(answer => answer.added.join(" ")) == ["Cole Dunn", "Cole Dunn", "Dunn", ""]
  expect answers.map(answer => answer.dropped) == [[acme, eads], [acme, eads], [eads], []]
  expect answers.map(answer => (answer.cost, answer.fees, answer.total))
    == [(110, 0, 110), (110, 18, 128), (120, 10, 130), (145, 0, 145)]
  expect answers.all(answer => answer.lower_bound == answer.total)
  expect answers.map(answer => "{answer}".lines()[1] == "No change.") == [false, false, false, true]
}

test "a revision reads as a report, with a reason for each name that's dropped" {
  answer = revised("Gray Birch Cole Dunn Eads Fox Gray", barred: "Birch", fee: 5)
  expect answer.chosen.map(choice => choice.position) == [0, 2, 3, 5]
  expect "{answer}" == """
    Cost 115 and fees 5 make 120, which is the least possible.
    Added:
      Acme
    Dropped:
      Gray is no longer offered
      Birch is barred
      Eads is spare
    Chosen:
      Acme (cost 40) is needed for bolts
      Cole (cost 30) is needed for paint
      Dunn (cost 20) is needed for glass
      Fox (cost 25) is needed for bolts, wire
    Settled before the search:
      Acme is forced: too few other options are left for bolts
      Eads is set aside: it's outclassed by Dunn
      Cole is forced: too few other options are left for paint
      Fox is forced: too few other options are left for bolts
      Dunn is forced: too few other options are left for glass
    """
  expect "{Revision { ..answer, lower_bound: 100 }}".lines()[0]
    == "Cost 115 and fees 5 make 120. No cover totals less than 100."
  expect "{cover.revise([], [])}"
    == "Cost 0 and fees 0 make 0, which is the least possible.\nNo change."
}

test "a replaced option's needs come once each, in its own order" {
  options = [option("new", 1, "x y"), option("old", 9, "y z x y"), option("kept", 1, "z w")]
  expect "{cover.revise(options, words("old kept")).dropped[0]}" == "old is replaced for y, x"
}

test "barred options don't count as available" {
  expect revised("", barred: "Fox") fails :uncoverable([
    Shortage { need: "wire", required: 1, available: 0 },
  ])
  no_wire = cover.revise(suppliers(), [], ["Fox"], times: Map.of_pairs([("bolts", 2), ("wire", 0)]))
  expect no_wire.total == 95 and names_of(no_wire.chosen) == words("Acme Birch Dunn")

  short = cover.shortages(suppliers(), bolts_twice, barred: ["Acme", "Birch"])
  expect short == [Shortage { need: "bolts", required: 2, available: 1 }]
  expect revised("", barred: "Acme Birch") fails :uncoverable(named) and named == short
}

test "a barred name that no option has is refused, after bad options and before shortages" {
  expect revised("", barred: "Fox Fax Fix") fails :unknown_barred("Fax")
  expect "{Refusal.unknown_barred("Fax")}" == "Fax is barred, but no option has that name"
  expect revised("", barred: "Fax", fee: 1 << 62) fails :costs_too_large
  expect cover.revise(suppliers() + suppliers(), [], ["Fax"]) fails :duplicate_name("Acme")
}

test "it's the charges of all the options that mustn't overflow" {
  expect revised("", fee: 1 << 62) fails :costs_too_large
  expect revised("Birch Cole Dunn Fox", barred: "Acme Eads", fee: 1 << 62) fails :costs_too_large
  expect cover.revise([option("a", 1, "x")], [], fee: Int.max_value()) fails :costs_too_large
  expect cover.revise([option("a", 0, "x")], [], fee: Int.max_value()).total == Int.max_value()

  answer = revised("Acme Birch Cole Dunn Eads Fox", fee: 1 << 62)
  expect answer.total == 110
  expect answer.dropped == words("Acme Eads").map(name => Dropped { name, reason: :spare })
}

test "a barred option that's in use has no fee that could overflow" {
  options = [option("a", 0, "x"), option("b", 0, "x")]
  answer = cover.revise(options, ["a"], ["a"], fee: Int.max_value())
  expect answer.added == ["b"] and answer.total == Int.max_value()
  expect cover.revise(options, [], ["a"], fee: Int.max_value()) fails :costs_too_large
}

test "names in use and barred names are compared exactly" {
  options = [option("a", 1, "x"), option("b", 2, "x")]
  answer = cover.revise(options, ["A"])
  expect answer.added == ["a"] and answer.dropped == [Dropped { name: "A", reason: :gone }]
  expect cover.revise(options, [], ["A"]) fails :unknown_barred("A")
}

test "a deleted option takes its own needs with it, unless times lists them" {
  options = suppliers().filter(supplier => supplier.name != "Fox")
  in_use = words("Birch Cole Dunn Fox")
  answer = cover.revise(options, in_use)
  expect answer.added.is_empty() and answer.total == 85
  expect answer.dropped == [Dropped { name: "Fox", reason: :gone }]
  expect cover.revise(options, in_use, times: Map.of_pairs([("wire", 1)])) fails :uncoverable([
    Shortage { need: "wire", required: 1, available: 0 },
  ])
}

test "of two equal options, the one in use is chosen" {
  effort: Size = each(0, cover.default_effort)
  options = [option("A", 5, "x"), option("B", 5, "x")]
  expect names_of(cover.revise(options, ["B"], effort: effort).chosen) == ["B"]
}

test "with nothing in use, nothing barred and no fee, the answer is solve's" {
  answer = revised("")
  solved = cover.solve(suppliers(), bolts_twice)
  expect answer.chosen == solved.chosen and answer.reductions == solved.reductions
  expect answer.cost == 110 == answer.lower_bound
  expect answer.added == words("Birch Cole Dunn Fox") and answer.dropped.is_empty()
}

test "a choice that's as cheap as any is left alone" {
  effort: Size = each(0, cover.default_effort)
  unused = each(0..3)
  in_use = List.filled_by(300, i => i).filter(i => i % 3 != unused).map(i => "{i}")
  answer = cover.revise(shapes.triangles(100), in_use, effort: effort)
  expect answer.total == 400 and answer.added.is_empty() and answer.dropped.is_empty()
}

test "a new option that meets more for the same charge isn't brought in for nothing" {
  options = [
    option("wide", 5, "x y"),
    option("old", 5, "x"),
    option("b", 3, "y z"),
    option("c", 9, "x z"),
  ]
  expect names_of(cover.revise(options, words("old b")).chosen) == words("old b")
}

test "trouble in one trade doesn't stir up the others" {
  set_time_limit(120s)
  in_use = List.filled_by(800, i => "trade {i / 8} supplier {[3, 5, 8, 14, 18, 20, 23, 29][i % 8]}")
  barred: List<Text> = ["trade 0 supplier 8"]
  free = cover.revise(shapes.trades(100), in_use, barred)
  expect free.total == 75_305 == free.lower_bound

  charged = cover.revise(shapes.trades(100), in_use, barred, fee: 50)
  expect charged.total == 75_504 == charged.lower_bound
  expect charged.added == ["trade 0 supplier 0", "trade 0 supplier 7"]
  expect charged.dropped == [Dropped { name: barred[0], reason: :barred }]

  quick = cover.revise(shapes.trades(100), in_use, barred, fee: 50, effort: 0)
  expect quick.total <= 75_622
  for answer in [free, charged, quick] {
    changed = answer.added + answer.dropped.map(dropped => dropped.name)
    expect changed.all(name => name.starts_with("trade 0 "))
  }
}

test "a good choice for a hard problem isn't lost when the options are reordered" {
  set_time_limit(240s)
  options = shapes.equal_costs()
  in_use = names_of(cover.solve(options).chosen)
  expect in_use.size == 39
  for effort in [0, cover.default_effort] {
    answer = cover.revise(options.reversed(), in_use, effort: effort)
    expect answer.total < 39 or (answer.total == 39 and answer.added.is_empty())
    expect cover.revise(
      options.reversed() + [option("more", 1, "new")],
      in_use,
      effort: effort,
    ).total <= 40
  }
}

test "a barred option between two equal ones doesn't let the later be chosen" {
  twins = words("a barred b").map(name => option(name, 2, "x z"))
  answer =
    cover.revise(twins + [option("c", 1, "x y")], [], ["barred"], times: Map.of_pairs([("x", 2)]))
  expect names_of(answer.chosen) == words("a c")
}

test "with nothing in use, a revision still never costs more than the plain patch" {
  options = [
    option("a", 8, "z y"),
    option("b", 6, "x w"),
    option("c", 7, "x y"),
    option("d", 6, "z y"),
    option("e", 8, "y z w"),
  ]

  expect cover.solve(options, effort: 0).cost == 14
  answer = cover.revise(options, [], effort: 0)
  expect answer.total == 12 and answer.added == words("b d")
}
