// A few dear options mustn't make the lower bound useless.

import cover { Option }

import ./revise { option }
import ./shapes

fn cheap_options() -> List<Option> {
  shapes.scattered(3000, 1000, 6, 50).map(each => Option { ..each, cost: each.cost + 50 })
}

test "the bound counts one of two dear options that has to be chosen" {
  set_time_limit(240s)
  options = cheap_options() + [option("z1", 1_000_000, "z 1"), option("z2", 1_000_000, "z 2")]
  for effort in [0, cover.default_effort] {
    expect cover.solve(options, effort: effort).lower_bound >= 1_000_000
  }

  more = [option("w3", 1_000_000, "w 3"), option("w4", 1_000_000, "w 4")]
  expect cover.solve(options + more).lower_bound >= 2_000_000
}
