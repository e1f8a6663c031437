// Turns a caller's named needs into a numbered Problem. Options keep their positions.

import ../cover { Option, cost_of, is_cover, times_met, times_required }
import ./problem { Cost, Problem, is_set_below }

pub data Numbered { problem: Problem, need_names: List<Text> }

// The numbered problem says just what the caller's does.
pub spec fn Numbered.is_for(self, options: [Option], times: Map<Text, Size>) -> Bool {
  @has_needs_of(options, times)
    and every at, option in options { @problem.costs[at] == option.cost }
}

// The same, apart from the costs.
pub spec fn Numbered.has_needs_of(self, options: [Option], times: Map<Text, Size>) -> Bool {
  @problem.costs.size == options.size
    and @problem.demands.size == @need_names.size < 1 << 32
    and @need_names.all_distinct(name => name)
    and (every need, name in @need_names {
      @problem.demands[need] == times_required(options, times, name)
    })
    and (every name: Text {
      if times_required(options, times, name) > 0 { @need_names.has(name) }
    })
    and every at, option in options {
      every need, name in @need_names { @problem.does_meet(at, need) == option.meets.has(name) }
    }
}

// Needs are numbered as they first appear in the options, and then in `times`. The problem's costs
// are the options' charges.
pub fn number_needs(
  options: [Option],
  times: Map<Text, Size>,
  in_use: Set<Text> = Set(),
  fee: Cost = 0,
) -> Numbered {
  proved require every option in options {
    option.cost + fee_for(option, in_use, fee) <= Int.max_value()
  }

  claim result.has_needs_of(options, times)
  claim result.problem.in_use.is_empty() == every option in options { not in_use.has(option.name) }
  claim every at, option in options {
    result.problem.costs[at] == option.cost + fee_for(option, in_use, fee)
      and result.problem.in_use.has(at) == in_use.has(option.name)
  }

  claim never panics

  names = all_needs(options, times)
  need_names = names.keys()
  meets = options.map(option => numbers_of(option.meets, names))
  demands: List<Size> = need_names.map(name => times.get(name) else 1)
  prove every need, name in need_names {
    names.has(name) and demands[need] == times_required(options, times, name)
  }

  prove every needs in meets { is_set_below(needs, demands.size) }
  charges: List<Cost> = options.map(option => option.cost + fee_for(option, in_use, fee))
  problem = Problem.new(charges, meets, demands, positions_of(options, in_use))
  Numbered { problem, need_names }
}

pub fn fee_for(option: Option, in_use: Set<Text>, fee: Cost) -> Cost {
  if in_use.has(option.name) { 0 } else { fee }
}

fn positions_of(options: [Option], names: Set<Text>) -> Set<Size> {
  claim every at, option in options { result.has(at) == names.has(option.name) }
  claim result.is_empty() == every option in options { not names.has(option.name) }

  var positions = Set<Size>()
  for at, option in options {
    invariant every other: Size {
      positions.has(other) == (other < at and names.has(options[other].name))
    }

    if names.has(option.name) { positions.add(at) }
  }

  positions
}

fn all_needs(options: [Option], times: Map<Text, Size>) -> Set<Text> {
  claim every name: Text {
    result.has(name) == (times.has(name) or any option in options { option.meets.has(name) })
  }

  var names = Set<Text>()
  for at, option in options {
    invariant every name: Text {
      names.has(name) == any i in 0..at { options[i].meets.has(name) }
    }

    names.extend(option.meets)
  }

  for name, _ in times { names.add(name) }

  names
}

// Returns the numbers of these needs in rising order, with no repeats.
fn numbers_of(needs: [Text], names: Set<Text>) -> List<Size> {
  proved require every name in needs { names.has(name) }
  claim is_set_below(result, names.size)
  claim never panics
  claim every number in 0..names.size { result.has(number) == needs.has(names.keys()[number]) }

  var numbers = List<Size>()
  for name in needs {
    numbers.push(names.position(name) else panic("every need has a number"))
  }

  numbers.sort()
  numbers.dedup()
  numbers
}

pub proof fn Numbered.agrees_on(self, options: [Option], times: Map<Text, Size>, picks: [Bool]) {
  require @has_needs_of(options, times)
  claim every need, name in @need_names {
    @problem.times_met(picks, need) == times_met(options, picks, name)
  }

  claim @problem.is_cover(picks) == is_cover(options, times, picks)
  claim if @is_for(options, times) { @problem.cost_of(picks) == cost_of(options, picks) }
}
