// No part of a list may use up the effort of another that it shares no need with, at any stage.

import cover { Option }

import ./shapes

// Naming the rivals that outclass half of these would take far more than the default effort.
fn pool() -> List<Option> { shapes.equal_options(5000) }

const half_of_pool: Map<Text, Size> = Map.of_pairs([("x", 2500)])

// The trades only fall into pieces once "slow smoke" has been set aside.
fn suite(trades: Size) -> List<Option> {
  shapes.trades(trades).map(option => Option { ..option, meets: option.meets + ["boot"] }) + [
    Option { name: "smoke", cost: 5, meets: ["boot", "login"] },
    Option { name: "slow smoke", cost: 6, meets: ["boot", "login"] },
  ]
}

test "a pool of equal options doesn't starve a suite, whichever comes first" {
  set_time_limit(240s)
  (trades, cost) = each((100, 92_805), (1000, 770_505))
  options = each(suite(trades) + pool(), pool() + suite(trades))
  expect cover.solve(options, half_of_pool).cost == cost
}

test "a pool of equal options doesn't starve a chain" {
  set_time_limit(240s)
  chain = shapes.copies(1, shapes.shuffled_chain(50_000))
  expect cover.solve(chain + pool(), half_of_pool).cost == 42_501
}
