// Problems that fall into pieces with nothing to do with each other.

import cover { Cover, Option }

import ./helpers { names_of }
import ./shapes

const trade_cost = 753

fn is_settled_at(answer: Cover, cost: Int) -> Bool { answer.lower_bound == cost == answer.cost }

fn suppliers_cost(answer: Cover) -> Int {
  answer.chosen.sum(choice => if choice.name.starts_with("trade") { choice.cost } else { 0 })
}

test "a hundred trades are each solved, however they're listed" {
  set_time_limit(120s)
  by_trade = shapes.trades(100)
  by_supplier = List.filled_by(3000, at => by_trade[at % 100 * 30 + at / 100])
  options = each(by_trade, by_supplier)
  answer = cover.solve(options)
  expect is_settled_at(answer, 100 * trade_cost)
  expect answer.chosen.map(choice => choice.position).is_sorted()
  expect answer.chosen.all(choice => options[choice.position].name == choice.name)
}

test "a piece's needs are required as often as the whole's" {
  set_time_limit(120s)
  var times = Map<Text, Size>()
  for trade in 0..100 {
    for part in 0..30 by 5 { times["trade {trade} part {part}"] = 2 }
  }

  expect is_settled_at(cover.solve(shapes.trades(100), times), 93_500)
}

test "a need that's waived, or that a forced option meets, joins nothing" {
  booting = shapes.triangles(100).map(option => Option { ..option, meets: option.meets + ["boot"] })
  answer = cover.solve(booting + [Option { name: "smoke", cost: 5, meets: ["boot", "login"] }])
  expect is_settled_at(answer, 405)
  expect answer.reductions.map(reduction => (reduction.option, reduction.reason))
    == [("smoke", :forced_by("login"))]
  expect is_settled_at(cover.solve(booting, Map.of_pairs([("boot", 0)])), 400)
}

test "an option that meets needs of two triangles makes them one piece" {
  all = Option { name: "all", cost: 7, meets: List.filled_by(6, need => "{need}") }
  answer = cover.solve(shapes.triangles(2) + [all])
  expect is_settled_at(answer, 7) and names_of(answer.chosen) == ["all"]
}

test "a hard piece doesn't starve the easy ones, and gets what they don't use" {
  set_time_limit(240s)
  trades = shapes.trades(100)
  hard = shapes.equal_costs()
  answer = cover.solve(each(hard + trades, trades + hard))
  expect suppliers_cost(answer) == 100 * trade_cost < answer.lower_bound
  expect answer.cost - suppliers_cost(answer) < 43
}

// A share by size alone would give the trade a fiftieth of the effort, and too little to finish.
test "a large hard piece doesn't starve a small one" {
  set_time_limit(120s)
  large = shapes.scattered(2000, 400, width: 6, max_cost: 1)
  answer = cover.solve(large + shapes.trades(1), effort: 4_000_000)
  expect suppliers_cost(answer) == trade_cost
  expect answer.lower_bound == trade_cost + cover.solve(large, effort: 3_000_000).lower_bound
}

// An equal share would pay for only a few rounds of the large piece's pricing. Its costs dwarf the
// small pieces', so their bounds can't make up for it.
test "many small hard pieces don't starve a large one" {
  set_time_limit(120s)
  large = shapes.scattered(3000, 300, width: 15, max_cost: 1_000_000)
  small = shapes.copies(50, shapes.joined_triangles(12))
  expect cover.solve(small + large, effort: 40_000_000).lower_bound
    >= cover.solve(large, effort: 8_000_000).lower_bound
}

// The trade is the smallest piece, so it has its first turn before any steps are left over.
test "a piece that has had its turn still gets what later ones don't use" {
  set_time_limit(120s)
  ring = List.filled_by(100, i => {
    Option { name: "{i}", cost: 1, meets: ["{i}", "{(i + 1) % 100}"] }
  })

  answer = cover.solve(shapes.trades(1) + shapes.copies(100, ring), effort: 4_000_000)
  expect answer.reductions.is_empty() and is_settled_at(answer, trade_cost + 100 * 50)
}

test "very many tiny pieces are no trouble" {
  set_time_limit(120s)
  effort: Size = each(0, cover.default_effort)
  answer = cover.solve(shapes.triangles(50_000), effort: effort)
  expect answer.cost == 200_000
  expect answer.lower_bound == if effort == 0 { 150_000 } else { 200_000 }
}

// These figures were recorded from a run. They change if a lone piece loses any of the effort.
test "a problem that's one piece has the whole effort, and gets its recorded answers" {
  options = shapes.scattered(400, 150, width: 6, max_cost: 20)
  answers = [0, 1_000_000, 10_000_000].map(effort => cover.solve(options, effort: effort))
  expect answers.map(answer => (answer.cost, answer.lower_bound))
    == [(113, 90), (112, 111), (112, 112)]
  expect answers.map(answer => answer.chosen.sum(choice => choice.position)) == [8177, 7811, 8030]
}
