// Holds `solve` to its model, on random problems.

import cover { Option }
import random

import ./generators { crowded_case, random_case, ring_case, side_by_side, tied_case }
import ./model { Case }

test "random problems are answered as the spec says" {
  set_time_limit(120s)
  for seed in 0..400 { random_case(seed).check() }
}

test "the reductions go on until none is left" {
  set_time_limit(120s)
  for seed in 0..2000 {
    case = crowded_case(seed)
    for effort in [0, cover.default_effort] {
      case.check_none_is_left(case.replay(cover.solve(case.options, case.times, effort)), effort)
    }
  }
}

test "ties go to the earlier option, wherever the search stops" {
  set_time_limit(120s)
  for seed in 0..200 {
    case = tied_case(seed)
    for effort in [0, 5000, 50_000, cover.default_effort] {
      case.check_choice(cover.solve(case.options, case.times, effort))
    }
  }
}

// Whether the hub joins the rings depends on how often it's required, and on what's forced.
test "problems that may fall into pieces are answered as the spec says" {
  set_time_limit(120s)
  for seed in 0..150 {
    var rng = random.new(seed)
    var case = side_by_side(List.filled_by(3, _ => ring_case(edit rng)))
    for edit option in case.options {
      if rng.below(3) == 0 { option.meets.push("hub") }
    }

    if rng.below(2) == 0 {
      case.options.push(Option { name: "key", cost: 1, meets: ["hub", "lock"] })
    }

    case.times["hub"] = rng.below(3)
    case.check()
  }
}

// With no effort there's nothing to share, and with the default there's enough for every piece.
test "separate problems cost the same together as apart, and have the same bound" {
  set_time_limit(120s)
  for seed in 0..100 {
    cases = [crowded_case(2 * seed), tied_case(seed), crowded_case(2 * seed + 1)]
    whole = side_by_side(cases)
    for effort in [0, cover.default_effort] {
      apart = cases.map(case => cover.solve(case.options, case.times, effort))
      together = cover.solve(whole.options, whole.times, effort)
      whole.check_choice(together)
      expect together.cost == apart.sum(answer => answer.cost)
      expect together.lower_bound == apart.sum(answer => answer.lower_bound)
    }
  }
}

type Need = w | x | y | z
type Times = Int where 0 <= it <= 3

test "generated problems are answered as the spec says" (
  rows: [(u8, List<Need>)?; 6],
  times: List<(Need, Times)>,
) {
  var case = Case { options: [], times: Map() }
  for number, row in rows {
    (cost, needs) = row else continue
    case.options.push(Option { name: "o{number}", cost, meets: needs.map(need => "{need}") })
  }

  for (need, count) in times { case.times["{need}"] = count }
  case.check()
}
