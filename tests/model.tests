// Judges the package's answers by the spec's words, on problems small enough to try every choice.

import cover { Cover, Option, Shortage }
import random

pub data Case { options: List<Option>, times: Map<Text, Size> }

pub fn Case.needs(self) -> List<Text> {
  Set.of(@options.flat_map(option => option.meets) + @times.keys()).keys()
}

pub fn Case.required(self, need: Str) -> Size { @times.get(need) else 1 }

pub fn times_met(options: [Option], need: Str) -> Size {
  options.count(option => option.meets.any(met => met == need))
}

pub fn Case.left_short(self, chosen: [Option]) -> List<Text> {
  @needs().filter(need => times_met(chosen, need) < @required(need))
}

fn without(options: [Option], name: Str) -> List<Option> {
  options.filter(option => option.name != name)
}

// The cost of the cheapest cover that has all of `taken` and any of `rest`.
pub fn Case.cheapest(self, taken: [Option], rest: [Option]) -> Int? {
  if not @left_short(taken + rest).is_empty() { return none }
  next = rest.first() else return taken.sum(option => option.cost)
  [@cheapest(taken + [next], rest[1..]), @cheapest(taken, rest[1..])].filter_map(cost => cost).min()
}

// The most that any one need would cost to meet alone, as often as it's required.
pub fn Case.dearest_need(self) -> Int {
  costs = @needs().map(need => {
    providers = @options.filter(option => option.meets.has(need))
    providers.map(option => option.cost).sorted()[..@required(need)].sum()
  })

  costs.max() else 0
}

// Of two options with the same cost and needs, it's never just the later that's kept.
fn Case.check_ties(self, kept: [Option]) {
  names = Set.of(kept.map(option => option.name))
  for at, later in @options {
    for earlier in @options[..at] {
      if names.has(later.name) and not names.has(earlier.name) {
        expect earlier.cost != later.cost or Set.of(earlier.meets) != Set.of(later.meets)
      }
    }
  }
}

pub fn Case.check_choice(self, answer: Cover) {
  chosen = answer.chosen.map(choice => @options[choice.position])
  expect answer.chosen.map(choice => (choice.name, choice.cost))
    == chosen.map(option => (option.name, option.cost))
  expect Set.of(chosen.map(option => option.name)).size == chosen.size
  expect @left_short(chosen).is_empty()
  expect answer.cost == chosen.sum(option => option.cost)
  @check_ties(chosen)
  for choice in answer.chosen {
    expect not choice.needed_for.is_empty()
    expect choice.needed_for == @left_short(without(chosen, choice.name))
  }
}

fn Case.named(self, name: Str) -> Option {
  @options.first_where(option => option.name == name) else panic("no option is named {name}")
}

// The options that the reductions took, and those that they left to the search.
pub data Reduced { taken: List<Option>, open: List<Option> }

// Replays the reductions, and checks each reason against what was decided before it.
pub fn Case.replay(self, answer: Cover) -> Reduced {
  var taken = List<Option>(), open = copy @options
  for reduction in answer.reductions {
    option = @named(reduction.option)
    expect open.has(option)
    open = without(open, option.name)
    short = @left_short(taken).filter(need => option.meets.has(need))
    match reduction.reason {
      :forced_by(need) => {
        expect @left_short(taken + open).has(need)
        taken.push(option)
      }
      :not_needed => expect short.is_empty()
      :outclassed_by(names) => {
        rivals = open.filter(rival => names.has(rival.name))
        expect rivals.size == names.size
        expect rivals.all(rival => rival.cost <= option.cost)
        expect rivals.all(rival => short.all(need => rival.meets.has(need)))
        expect short.all(need => not @left_short(taken + rivals).has(need))
      }
    }

    expect answer.chosen.any(choice => choice.name == option.name) == taken.has(option)
  }

  @check_ties(taken + open)
  Reduced { taken, open }
}

// No option that's left is forced or unneeded, and with effort to spare, none is outclassed.
pub fn Case.check_none_is_left(self, reduced: Reduced, effort: Size) {
  still_short = @left_short(reduced.taken)
  for option in reduced.open {
    others = without(reduced.open, option.name)
    short = still_short.filter(need => option.meets.has(need))
    expect @left_short(reduced.taken + others).is_empty()
    expect not short.is_empty()
    if effort == cover.default_effort {
      rivals = others.filter(rival => {
        rival.cost <= option.cost and short.all(need => rival.meets.has(need))
      })

      expect @left_short(reduced.taken + rivals).any(need => short.has(need))
    }
  }
}

fn Case.check(self) {
  short = @left_short(@options).map(need => {
    Shortage { need, required: @required(need), available: times_met(@options, need) }
  })

  expect cover.shortages(@options, @times) == short
  cheapest = @cheapest([], @options) else {
    expect cover.solve(@options, @times) fails :uncoverable(named) and named == short
    return
  }

  for effort in [0, 300, 5000, cover.default_effort] {
    answer = cover.solve(@options, @times, effort)
    @check_choice(answer)
    reduced = @replay(answer)
    expect @cheapest(reduced.taken, reduced.open) == cheapest
    @check_none_is_left(reduced, effort)
    expect @dearest_need() <= answer.lower_bound <= cheapest <= answer.cost

    // The default effort is enough to finish the search on a problem of this size.
    if effort == cover.default_effort { expect answer.lower_bound == answer.cost }
  }
}

// Ties, free options, and costs that a float can't tell apart are all common.
pub fn random_case(seed: Int) -> Case {
  var rng = random.new(seed), options = List<Option>(), times = Map<Text, Size>()
  need_count = rng.between(1, 9)
  base = [0, 1, 20, 1 << 59][rng.below(4)]
  spread = [1, 3, 30][rng.below(3)]
  for number in 0..rng.between(1, 10) {
    meets = List.filled_by(rng.between(1, 5), _ => "n{rng.below(need_count)}")
    options.push(Option { name: "o{number}", cost: base + rng.below(spread), meets })
  }

  for _ in 0..rng.below(4) { times["n{rng.below(need_count)}"] = rng.below(4) }
  Case { options, times }
}

test "random problems are answered as the spec says" {
  set_time_limit(120s)
  for seed in 0..400 { random_case(seed).check() }
}

// Few needs, each required up to three times, so that one reduction often leads to another.
pub fn crowded_case(seed: Int) -> Case {
  var rng = random.new(seed), options = List<Option>(), times = Map<Text, Size>()
  need_count = rng.between(2, 6)
  for number in 0..rng.between(4, 12) {
    meets = List.filled_by(rng.between(1, 3), _ => "n{rng.below(need_count)}")
    options.push(Option { name: "o{number}", cost: rng.below(4), meets })
  }

  for need in Set.of(options.flat_map(option => option.meets)) {
    times[need] = min(rng.between(1, 3), times_met(options, need))
  }

  Case { options, times }
}

test "the reductions go on until none is left" {
  set_time_limit(120s)
  for seed in 0..2000 {
    case = crowded_case(seed)
    for effort in [0, cover.default_effort] {
      case.check_none_is_left(case.replay(cover.solve(case.options, case.times, effort)), effort)
    }
  }
}

// Each option comes several times, and needs are required often enough that the reductions leave
// the search to choose among equal options.
pub fn tied_case(seed: Int) -> Case {
  var rng = random.new(seed), times = Map<Text, Size>()
  kinds = List.filled_by(8, _ => {
    meets = List.filled_by(3, _ => "n{rng.below(6)}")
    Option { name: "", cost: 10 + rng.below(5), meets }
  })

  options = List.filled_by(24, number => Option { ..kinds[rng.below(8)], name: "o{number}" })
  for need in Set.of(options.flat_map(option => option.meets)) {
    times[need] = min(rng.between(2, 4), times_met(options, need))
  }

  Case { options, times }
}

test "ties go to the earlier option, wherever the search stops" {
  set_time_limit(120s)
  for seed in 0..200 {
    case = tied_case(seed)
    for effort in [0, 5000, 50_000, cover.default_effort] {
      case.check_choice(cover.solve(case.options, case.times, effort))
    }
  }
}

// Problems that share no name or need, with their options dealt out in turn.
pub fn side_by_side(cases: [Case]) -> Case {
  var whole = Case { options: [], times: Map() }
  for at in 0..(cases.map(case => case.options.size).max() else 0) {
    for number, case in cases {
      option = case.options.get(at) else continue
      meets = option.meets.map(need => "{number} {need}")
      whole.options.push(Option { name: "{number} {option.name}", cost: option.cost, meets })
    }
  }

  for number, case in cases {
    for need, count in case.times { whole.times["{number} {need}"] = count }
  }

  whole
}

// Each option meets its own need and the next, so the reductions often leave them all.
pub fn ring_case(edit rng: random.Rng) -> Case {
  size = rng.between(3, 4)
  base = [0, 20, 1 << 58][rng.below(3)]
  options = List.filled_by(size, i => {
    Option { name: "o{i}", cost: base + rng.below(4), meets: ["n{i}", "n{(i + 1) % size}"] }
  })

  Case { options, times: Map.of_pairs([("n0", rng.below(3))]) }
}

// Whether the hub joins the rings depends on how often it's required, and on what's forced.
test "problems that may fall into pieces are answered as the spec says" {
  set_time_limit(120s)
  for seed in 0..150 {
    var rng = random.new(seed)
    var case = side_by_side(List.filled_by(3, _ => ring_case(edit rng)))
    for edit option in case.options {
      if rng.below(3) == 0 { option.meets.push("hub") }
    }

    if rng.below(2) == 0 {
      case.options.push(Option { name: "key", cost: 1, meets: ["hub", "lock"] })
    }

    case.times["hub"] = rng.below(3)
    case.check()
  }
}

// With no effort there's nothing to share, and with the default there's enough for every piece.
test "separate problems cost the same together as apart, and have the same bound" {
  set_time_limit(120s)
  for seed in 0..100 {
    cases = [crowded_case(2 * seed), tied_case(seed), crowded_case(2 * seed + 1)]
    whole = side_by_side(cases)
    for effort in [0, cover.default_effort] {
      apart = cases.map(case => cover.solve(case.options, case.times, effort))
      together = cover.solve(whole.options, whole.times, effort)
      whole.check_choice(together)
      expect together.cost == apart.sum(answer => answer.cost)
      expect together.lower_bound == apart.sum(answer => answer.lower_bound)
    }
  }
}

type Need = w | x | y | z
type Times = Int where 0 <= it <= 3

test "generated problems are answered as the spec says" (
  rows: [(u8, List<Need>)?; 6],
  times: List<(Need, Times)>,
) {
  var case = Case { options: [], times: Map() }
  for number, row in rows {
    (cost, needs) = row else continue
    case.options.push(Option { name: "o{number}", cost, meets: needs.map(need => "{need}") })
  }

  for (need, count) in times { case.times["{need}"] = count }
  case.check()
}
