// Problems that are too large to try every choice, and hard enough that the search has to branch.

import cover { Option }
import random

import ./shapes

const need_count = 9

// The cost of the cheapest cover, by dynamic programming. Digit n of a state, in base 3, is how
// many more times need n has to be met.
fn cheapest(options: [Option], required: [Size]) -> Int? {
  var start = 0
  for need, times in required { start += times * 3.pow(need) }
  var costs = Map.of_pairs([(start, 0)])
  for option in options {
    places = Set.of(option.meets).map(need => 3.pow(need.to_int() else panic("needs are digits")))
    for entry in costs.entry_list() {
      next = entry.key - places.sum(place => if entry.key / place % 3 > 0 { place } else { 0 })
      edit cost = costs.get_or_insert(next, Int.max_value())
      cost = min(cost, entry.value + option.cost)
    }
  }

  costs.get(0)
}

test "the bound holds wherever the search is cut short, and a full search finds the cheapest" {
  set_time_limit(120s)
  var unfinished = 0
  for seed in 0..40 {
    var rng = random.new(seed), times = Map<Text, Size>()
    required: List<Size> = List.filled_by(need_count, _ => rng.between(1, 2))
    for need, count in required { times["{need}"] = count }
    options = List.filled_by(30, number => {
      meets = List.filled_by(4, _ => "{rng.below(need_count)}")
      Option { name: "{number}", cost: 100 + rng.below(20), meets }
    })

    least = cheapest(options, required) else panic("these seeds all have a cover")
    for effort in [1000, 20_000, 50_000, 200_000] {
      answer = cover.solve(options, times, effort)
      expect answer.lower_bound <= least <= answer.cost
      if effort == 50_000 and answer.lower_bound < least { unfinished += 1 }
    }

    answer = cover.solve(options, times)
    expect answer.lower_bound == least == answer.cost
  }

  // Otherwise these problems have become too easy to test the branching.
  expect unfinished >= 10
}

// The options are the points of a space whose coordinates are modulo 3, and the needs are its
// lines.
fn points(dimensions: Size) -> List<Option> {
  count = 3.pow(dimensions)
  List.filled_by(count, a => {
    var meets = List<Text>()
    for b in 0..count {
      var c = 0
      for place in List.filled_by(dimensions, axis => 3.pow(axis)) {
        c += (-(a / place) - b / place).floor_mod(3) * place
      }

      if a != b { meets.push("{[a, b, c].sorted()}") }
    }

    Option { name: "{a}", cost: 1, meets }
  })
}

// The largest sets with no whole line (cap sets) are known to have 4, 9 and 20 points.
test "it finds the known cheapest covers of three Steiner triple systems" {
  set_time_limit(120s)
  expect cover.solve(points(2)).lower_bound == 9 - 4
  expect cover.solve(points(3), effort: 1_000_000).cost == 27 - 9
  expect cover.solve(points(4), effort: 20_000_000).cost == 81 - 20
}

test "a search that could go on for years stops, and gives the same answer each time" {
  options = points(4)
  answer = cover.solve(options, effort: 1_000_000)
  expect answer.lower_bound < answer.cost
  expect cover.solve(options, effort: 1_000_000) == answer
}

// Prices alone show that each triangle costs 3, and it takes a branch to show that it costs 4.
test "the bound rises with the effort, long before the search can finish" {
  set_time_limit(120s)
  options = shapes.joined_triangles(12)
  bounds =
    [0, 1_000_000, 16_000_000].map(effort => cover.solve(options, effort: effort).lower_bound)
  expect 3 * 12 == bounds[0] < bounds[1] < bounds[2] < 4 * 12
  expect bounds[1] >= 39 and bounds[2] >= 42
}
