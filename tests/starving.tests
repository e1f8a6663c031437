// No part of a list may use up the effort of another that it shares no need with, at any stage.

import cover { Choice, Option, Reduction }

import ./generators { crowded_case }
import ./model { Case }
import ./shapes

// Naming the rivals that outclass half of these would take far more than the default effort.
fn pool() -> List<Option> { shapes.equal_options(5000) }

const half_of_pool: Map<Text, Size> = Map.of_pairs([("x", 2500)])

// The trades only fall into pieces once "slow smoke" has been set aside.
fn suite(trades: Size) -> List<Option> {
  shapes.trades(trades).map(option => Option { ..option, meets: option.meets + ["boot"] }) + [
    Option { name: "smoke", cost: 5, meets: ["boot", "login"] },
    Option { name: "slow smoke", cost: 6, meets: ["boot", "login"] },
  ]
}

test "a pool of equal options doesn't starve a suite, whichever comes first" {
  set_time_limit(240s)
  (trades, cost) = each((100, 92_805), (1000, 770_505))
  options = each(suite(trades) + pool(), pool() + suite(trades))
  expect cover.solve(options, half_of_pool).cost == cost
}

test "a pool of equal options doesn't starve a chain" {
  set_time_limit(240s)
  chain = shapes.copies(1, shapes.shuffled_chain(50_000))
  expect cover.solve(chain + pool(), half_of_pool).cost == 42_501
}

// A list that could use any amount of effort, and the names of it that are in use.
data Glutton { case: Case, in_use: List<Text> = [] }

// Each is costly at some stage: the reductions, the search, or either half of a repair.
fn gluttons() -> List<Glutton> {
  equal = shapes.equal_options(400)
  long = equal[..40].map(option => Option { ..option, name: option.name.pad_end(3000, '.') })
  hard = Case { options: shapes.scattered(300, 100, width: 6, max_cost: 1), times: Map() }
  [
    Glutton { case: Case { options: equal, times: Map.of_pairs([("x", 200)]) } },
    Glutton { case: Case { options: long, times: Map.of_pairs([("x", 20)]) } },
    Glutton { case: hard, in_use: ["0"] },
    Glutton { case: hard, in_use: hard.options.map(option => option.name) },
  ]
}

// What an answer says of the options of one small list, whose names begin with "o".
fn small_part(chosen: [Choice], reductions: [Reduction]) -> (List<Text>, List<Reduction>) {
  (
    chosen.map(choice => choice.name).filter(name => name.starts_with("o")),
    reductions.filter(reduction => reduction.option.starts_with("o")),
  )
}

test "a small list gets the same answer beside any glutton as it does alone" {
  set_time_limit(240s)
  effort = 2_000_000
  for seed in 0..40 {
    small = crowded_case(seed)
    in_use = small.options[..seed % 4 + 1].map(option => option.name)
    minimum: cover.Cost = [0, Int.max_value()][seed % 3 / 2]
    solved = cover.solve(small.options, small.times)
    revised = cover.revise(small.options, in_use, times: small.times, minimum_saving: minimum)
    for Glutton { case, in_use: used } in gluttons() {
      // Whatever the order of the work, the glutton sometimes comes first.
      large = case.options.map(option => Option { ..option, cost: [1, 100][seed / 2 % 2] })
      options = if seed % 2 == 0 { small.options + large } else { large + small.options }
      var times = copy small.times
      for need, count in case.times { times[need] = count }

      answer = cover.solve(options, times, effort)
      expect small_part(answer.chosen, answer.reductions)
        == small_part(solved.chosen, solved.reductions)

      revision = cover.revise(options, in_use + used, [], 0, times, effort, minimum)
      expect small_part(revision.chosen, revision.reductions)
        == small_part(revised.chosen, revised.reductions)
    }
  }
}

test "a list that takes more than the effort just to read doesn't starve a small one" {
  set_time_limit(120s)
  small = crowded_case(0)
  alone = cover.solve(small.options, small.times)
  answer = cover.solve(shapes.shuffled_chain(20_000) + small.options, small.times, 100_000)
  expect small_part(answer.chosen, answer.reductions) == small_part(alone.chosen, alone.reductions)
}

test "what other groups don't use goes to one that still has outclassed options" {
  set_time_limit(120s)
  loners = List.filled_by(2000, i => Option { name: "loner {i}", cost: 1, meets: ["{i}"] })
  options = shapes.equal_options(200) + loners

  // The equal options need about 600,000 steps, and their own share is under 50,000.
  answer = cover.solve(options, Map.of_pairs([("x", 100)]), effort: 1_500_000)
  expect answer.reductions.size == options.size
}
