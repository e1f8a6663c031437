// Large problems of many shapes, for the tests in this folder and for test/effort.sh.

import cover { Option }
import random

// A chain that the reductions unravel from its ends, in no order.
pub fn shuffled_chain(count: Size) -> List<Option> {
  var rng = random.new(1)
  var links = List.filled_by(count, i => Option { name: "{i}", cost: 1, meets: ["{i}", "{i + 1}"] })
  rng.shuffle(edit links)
  links
}

// A chain that the reductions unravel from its ends, and one wide option that every second step
// affects.
pub fn chain_with_wide_option(half: Size) -> List<Option> {
  var options = List.filled_by(2 * half + 1, i => {
    var meets: List<Text> = ["{i}", "{i + 1}"]
    if i % 2 == 0 { meets.push("side {i}") }
    Option { name: "{i}", cost: 1, meets }
  })

  sides = List.filled_by(half, i => "side {2 * i}")
  options.push(Option { name: "wide", cost: 1_000_000, meets: sides })
  var rng = random.new(1)
  rng.shuffle(edit options)
  options
}

pub fn scattered(count: Size, needs: Size, width: Size, max_cost: Size) -> List<Option> {
  var rng = random.new(1)
  List.filled_by(count, number => {
    meets = List.filled_by(width, _ => "{rng.below(needs)}")
    Option { name: "{number}", cost: 1 + rng.below(max_cost), meets }
  })
}

// The 1,000 options of equal cost in README.md's table. The default effort can't finish their
// search.
pub fn equal_costs() -> List<Option> { scattered(1000, 200, width: 6, max_cost: 1) }

// 1,000 suppliers of much the same cost. The default effort can't finish their search.
pub fn dear_suppliers() -> List<Option> {
  scattered(1000, 500, 10, 2000).map(option => Option { ..option, cost: option.cost + 9000 })
}

pub fn equal_options(count: Size) -> List<Option> {
  List.filled_by(count, i => Option { name: "{i}", cost: 7, meets: ["x"] })
}

// Many separate pieces, each of which takes a branch to settle.
pub fn triangles(count: Size) -> List<Option> {
  List.filled_by(3 * count, i => {
    Option { name: "{i}", cost: 2, meets: ["{i}", "{i - i % 3 + (i + 1) % 3}"] }
  })
}

// The same triangles, joined into one piece by an option that's too dear to be chosen.
pub fn joined_triangles(count: Size) -> List<Option> {
  corners = List.filled_by(count, i => "{3 * i}")
  triangles(count) + [Option { name: "joint", cost: 1_000_000, meets: corners }]
}

// Separate trades, each of 30 suppliers and 30 parts. One trade's cheapest cover costs 753.
pub fn trades(count: Size) -> List<Option> {
  List.filled_by(30 * count, number => {
    trade = number / 30
    i = number % 30
    parts = [i, i + 1, 3 * i + 2, 7 * i + 5, 11 * i + 9]
    meets = parts.map(part => "trade {trade} part {part % 30}")
    Option { name: "trade {trade} supplier {i}", cost: 80 + 17 * i % 41, meets }
  })
}

// Copies of a problem that share no need or name with it, or with each other.
pub fn copies(count: Size, options: [Option]) -> List<Option> {
  List.filled_by(count * options.size, number => {
    option = options[number % options.size]
    prefix = "copy {number / options.size} "
    Option { ..option, name: prefix + option.name, meets: option.meets.map(need => prefix + need) }
  })
}

// Revises a choice of every third option, with a fee, and with one more option that's barred.
pub fn revise_every_third(
  options: [Option],
  times: Map<Text, Size> = Map(),
  effort: Size = 0,
  minimum_saving: cover.Cost = 0,
) -> cover.Revision {
  in_use = List.filled_by(options.size / 3, i => options[3 * i].name)
  barred = Option { ..options[0], name: "barred" }
  cover.revise(
    options + [barred],
    in_use,
    [barred.name],
    fee: 1,
    times: times,
    effort: effort,
    minimum_saving: minimum_saving,
  )
}

// The same revision, with every saving passed up.
pub fn keep_every_third(
  options: [Option],
  times: Map<Text, Size> = Map(),
  effort: Size = 0,
) -> cover.Revision {
  revise_every_third(options, times, effort, Int.max_value())
}
