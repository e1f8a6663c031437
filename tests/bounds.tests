// A few dear options mustn't make the lower bound useless.

import cover { Option }
import random

import ./helpers { option }
import ./shapes

fn cheap_options() -> List<Option> {
  shapes.scattered(3000, 1000, 6, 50).map(each => Option { ..each, cost: each.cost + 50 })
}

test "the bound counts one of two dear options that has to be chosen" {
  set_time_limit(240s)
  options = cheap_options() + [option("z1", 1_000_000, "z 1"), option("z2", 1_000_000, "z 2")]
  for effort in [0, cover.default_effort] {
    expect cover.solve(options, effort: effort).lower_bound >= 1_000_000
  }

  more = [option("w3", 1_000_000, "w 3"), option("w4", 1_000_000, "w 4")]
  expect cover.solve(options + more).lower_bound >= 2_000_000
}

// Each dear need has options of its own, so what those needs cost alone can be added up.
test "the bound counts every dear need among cheap ones, whatever their sizes" {
  set_time_limit(240s)
  for seed in 0..30 {
    var rng = random.new(seed), times = Map<Text, Size>(), least = 0
    var options =
      shapes.scattered(600, 200, 6, 50).map(each => { Option { ..each, cost: each.cost + 50 } })

    for dear in 0..rng.between(1, 8) {
      required = rng.between(1, 3)
      base = 10.pow(rng.between(5, 9))
      costs = List.filled_by(required + rng.between(1, 3), _ => base + rng.below(base))
      for at, cost in costs {
        meets = List.filled_by(rng.between(1, 4), _ => "{rng.below(200)}") + ["dear {dear}"]
        options.push(Option { name: "dear {dear} {at}", cost, meets })
      }

      times["dear {dear}"] = required
      least += costs.sorted()[..required].sum()
    }

    for effort in [0, 100_000, 5_000_000] {
      expect cover.solve(options, times, effort).lower_bound >= least - least / 100
    }
  }
}
