// Judges the package's answers by the spec's words, on problems small enough to try every choice.

import cover { Cover, Option, Shortage }

pub data Case { options: List<Option>, times: Map<Text, Size> }

pub fn Case.needs(self) -> List<Text> {
  Set.of(@options.flat_map(option => option.meets) + @times.keys()).keys()
}

pub fn Case.required(self, need: Str) -> Size { @times.get(need) else 1 }

pub fn times_met(options: [Option], need: Str) -> Size {
  options.count(option => option.meets.any(met => met == need))
}

pub fn Case.left_short(self, chosen: [Option]) -> List<Text> {
  @needs().filter(need => times_met(chosen, need) < @required(need))
}

fn without(options: [Option], name: Str) -> List<Option> {
  options.filter(option => option.name != name)
}

// The cost of the cheapest cover that has all of `taken` and any of `rest`.
pub fn Case.cheapest(self, taken: [Option], rest: [Option]) -> Int? {
  if not @left_short(taken + rest).is_empty() { return none }
  next = rest.first() else return taken.sum(option => option.cost)
  [@cheapest(taken + [next], rest[1..]), @cheapest(taken, rest[1..])].filter_map(cost => cost).min()
}

// The most that any one need would cost to meet alone, as often as it's required.
pub fn Case.dearest_need(self) -> Int {
  costs = @needs().map(need => {
    providers = @options.filter(option => option.meets.has(need))
    providers.map(option => option.cost).sorted()[..@required(need)].sum()
  })

  costs.max() else 0
}

// Of two options with the same cost and needs, it's never just the later that's kept.
fn Case.check_ties(self, kept: [Option]) {
  names = Set.of(kept.map(option => option.name))
  for at, later in @options {
    for earlier in @options[..at] {
      if names.has(later.name) and not names.has(earlier.name) {
        expect earlier.cost != later.cost or Set.of(earlier.meets) != Set.of(later.meets)
      }
    }
  }
}

pub fn Case.check_choice(self, answer: Cover) {
  chosen = answer.chosen.map(choice => @options[choice.position])
  expect answer.chosen.map(choice => (choice.name, choice.cost))
    == chosen.map(option => (option.name, option.cost))
  expect Set.of(chosen.map(option => option.name)).size == chosen.size
  expect @left_short(chosen).is_empty()
  expect answer.cost == chosen.sum(option => option.cost)
  @check_ties(chosen)
  for choice in answer.chosen {
    expect not choice.needed_for.is_empty()
    expect choice.needed_for == @left_short(without(chosen, choice.name))
  }
}

fn Case.named(self, name: Str) -> Option {
  @options.first_where(option => option.name == name) else panic("no option is named {name}")
}

// The options that the reductions took, and those that they left to the search.
pub data Reduced { taken: List<Option>, open: List<Option> }

// Replays the reductions, and checks each reason against what was decided before it.
pub fn Case.replay(self, answer: Cover) -> Reduced {
  var taken = List<Option>(), open = copy @options
  for reduction in answer.reductions {
    option = @named(reduction.option)
    expect open.has(option)
    open = without(open, option.name)
    short = @left_short(taken).filter(need => option.meets.has(need))
    match reduction.reason {
      :forced_by(need) => {
        expect @left_short(taken + open).has(need)
        taken.push(option)
      }
      :not_needed => expect short.is_empty()
      :outclassed_by(names) => {
        rivals = open.filter(rival => names.has(rival.name))
        expect rivals.size == names.size
        expect rivals.all(rival => rival.cost <= option.cost)
        expect rivals.all(rival => short.all(need => rival.meets.has(need)))
        expect short.all(need => not @left_short(taken + rivals).has(need))
      }
    }

    expect answer.chosen.any(choice => choice.name == option.name) == taken.has(option)
  }

  @check_ties(taken + open)
  Reduced { taken, open }
}

// No option that's left is forced or unneeded, and with effort to spare, none is outclassed.
pub fn Case.check_none_is_left(self, reduced: Reduced, effort: Size) {
  still_short = @left_short(reduced.taken)
  for option in reduced.open {
    others = without(reduced.open, option.name)
    short = still_short.filter(need => option.meets.has(need))
    expect @left_short(reduced.taken + others).is_empty()
    expect not short.is_empty()
    if effort == cover.default_effort {
      rivals = others.filter(rival => {
        rival.cost <= option.cost and short.all(need => rival.meets.has(need))
      })

      expect @left_short(reduced.taken + rivals).any(need => short.has(need))
    }
  }
}

pub fn Case.check(self) {
  short = @left_short(@options).map(need => {
    Shortage { need, required: @required(need), available: times_met(@options, need) }
  })

  expect cover.shortages(@options, @times) == short
  cheapest = @cheapest([], @options) else {
    expect cover.solve(@options, @times) fails :uncoverable(named) and named == short
    return
  }

  for effort in [0, 300, 5000, cover.default_effort] {
    answer = cover.solve(@options, @times, effort)
    @check_choice(answer)
    reduced = @replay(answer)
    expect @cheapest(reduced.taken, reduced.open) == cheapest
    @check_none_is_left(reduced, effort)
    expect @dearest_need() <= answer.lower_bound <= cheapest <= answer.cost

    // The default effort is enough to finish the search on a problem of this size.
    if effort == cover.default_effort { expect answer.lower_bound == answer.cost }
  }
}
