// Makes small random problems and revisions for the models to judge.

import cover { Option }
import random

import ./model { Case, times_met }
import ./revise_model { Request }

// Ties, free options, and costs that a float can't tell apart are all common.
pub fn random_case(seed: Int) -> Case {
  var rng = random.new(seed), options = List<Option>(), times = Map<Text, Size>()
  need_count = rng.between(1, 9)
  base = [0, 1, 20, 1 << 59][rng.below(4)]
  spread = [1, 3, 30][rng.below(3)]
  for number in 0..rng.between(1, 10) {
    meets = List.filled_by(rng.between(1, 5), _ => "n{rng.below(need_count)}")
    options.push(Option { name: "o{number}", cost: base + rng.below(spread), meets })
  }

  for _ in 0..rng.below(4) { times["n{rng.below(need_count)}"] = rng.below(4) }
  Case { options, times }
}

// Few needs, each required up to three times, so that one reduction often leads to another.
pub fn crowded_case(seed: Int) -> Case {
  var rng = random.new(seed), options = List<Option>(), times = Map<Text, Size>()
  need_count = rng.between(2, 6)
  for number in 0..rng.between(4, 12) {
    meets = List.filled_by(rng.between(1, 3), _ => "n{rng.below(need_count)}")
    options.push(Option { name: "o{number}", cost: rng.below(4), meets })
  }

  for need in Set.of(options.flat_map(option => option.meets)) {
    times[need] = min(rng.between(1, 3), times_met(options, need))
  }

  Case { options, times }
}

// Each option comes several times, and needs are required often enough that the reductions leave
// the search to choose among equal options.
pub fn tied_case(seed: Int) -> Case {
  var rng = random.new(seed), times = Map<Text, Size>()
  kinds = List.filled_by(8, _ => {
    meets = List.filled_by(3, _ => "n{rng.below(6)}")
    Option { name: "", cost: 10 + rng.below(5), meets }
  })

  options = List.filled_by(24, number => Option { ..kinds[rng.below(8)], name: "o{number}" })
  for need in Set.of(options.flat_map(option => option.meets)) {
    times[need] = min(rng.between(2, 4), times_met(options, need))
  }

  Case { options, times }
}

// Each option meets its own need and the next, so the reductions often leave them all.
pub fn ring_case(edit rng: random.Rng) -> Case {
  size = rng.between(3, 4)
  base = [0, 20, 1 << 58][rng.below(3)]
  options = List.filled_by(size, i => {
    Option { name: "o{i}", cost: base + rng.below(4), meets: ["n{i}", "n{(i + 1) % size}"] }
  })

  Case { options, times: Map.of_pairs([("n0", rng.below(3))]) }
}

// Problems that share no name or need, with their options dealt out in turn.
pub fn side_by_side(cases: [Case]) -> Case {
  var whole = Case { options: [], times: Map() }
  for at in 0..(cases.map(case => case.options.size).max() else 0) {
    for number, case in cases {
      option = case.options.get(at) else continue
      meets = option.meets.map(need => "{number} {need}")
      whole.options.push(Option { name: "{number} {option.name}", cost: option.cost, meets })
    }
  }

  for number, case in cases {
    for need, count in case.times { whole.times["{number} {need}"] = count }
  }

  whole
}

pub fn several_groups(seed: Int) -> Case {
  var rng = random.new(seed)
  side_by_side([crowded_case(seed), tied_case(seed), ring_case(edit rng)])
}

// Names may be repeated or unknown, and what's in use may be far too little or far too much.
pub fn random_request(case: Case, seed: Int) -> Request {
  var rng = random.new(seed + 1_000_000)
  names = case.options.map(option => option.name)
  listed = names + ["gone"]
  Request {
    case,
    in_use: List.filled_by(rng.below(2 * names.size), _ => listed[rng.below(listed.size)]),
    barred: List.filled_by(rng.below(3), _ => names[rng.below(names.size)]),
    fee: [0, 0, 1, 2, 10][rng.below(5)],
  }
}
