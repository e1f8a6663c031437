// Shapes that would take quadratic time or memory if a limit on the work were lost.

import cover { Option }

import ./shapes

const count = 50_000

test "the reductions unravel a long chain, whatever order it comes in" {
  set_time_limit(120s)
  answer = cover.solve(shapes.shuffled_chain(count))
  expect answer.reductions.size == count
  expect answer.lower_bound == count / 2 + 1 == answer.cost
}

test "many equal options are no trouble, however many are required" {
  set_time_limit(120s)
  options = shapes.equal_options(count)
  required: Size = each(1, count / 2, count)
  answer = cover.solve(options, Map.of_pairs([("x", required)]), effort: 20_000_000)
  expect answer.lower_bound == 7 * required == answer.cost
}

test "a wide option that every step affects doesn't hold up the answer" {
  set_time_limit(120s)
  answer = cover.solve(shapes.chain_with_wide_option(count / 2), effort: 2_000_000)
  expect answer.lower_bound <= count / 2 + 1 <= answer.cost
}
