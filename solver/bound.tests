// Any two of the three options are a cover.
fn triangle() -> Problem { Problem.new([3, 3, 3], [[0, 1], [1, 2], [0, 2]], [1, 1, 1]) }

fn bound_at(price: F64, decisions: [Decision]) -> Bound {
  Bound.new(triangle(), decisions, List.filled(3, to_price(price)))
}

test "the bound is rounded up, and prices that are too high only weaken it" {
  open = List.filled(3, Decision.open)
  expect bound_at(1.5, open).cost(6) == 5
  expect bound_at(2.0, open).cost(6) == 3
  expect bound_at(1e30, open).cost(6) == 0
}

expect bound_at(0.0, [:taken, :taken, :dropped]).cost(9) == 6
expect [to_price(-1.0), to_price(0.0 / 0.0), to_price(2.5)] == [0, 0, 5 * scale / 2]

test "prices that have gone astray are cut off before their sums could overflow" {
  prices = to_prices(List.filled(100, 1e30))
  expect prices[0] == to_price(1e30) and prices[99] == 0 and prices.sum() == max_total_price
  expect to_prices([2.5, 1.0]) == [to_price(2.5), to_price(1.0)]
}
