// Turns a caller's named needs into a numbered Problem. Options keep their positions.

import ../cover { Option }
import ./problem { Problem }

pub data Numbered { problem: Problem, need_names: List<Text> }

// Needs are numbered as they first appear in the options, and then in `times`.
pub fn number_needs(options: [Option], times: Map<Text, Size>) -> Numbered {
  var names = Set<Text>()
  for option in options {
    for name in option.meets { names.add(name) }
  }

  for name, _ in times { names.add(name) }

  need_names = names.keys()
  problem = Problem.new(
    options.map(option => option.cost),
    options.map(option => numbers_of(option.meets, names)),
    need_names.map(name => times.get(name) else 1),
  )

  Numbered { problem, need_names }
}

// Returns the numbers of these needs in rising order, with no repeats.
fn numbers_of(needs: [Text], names: Set<Text>) -> List<Size> {
  var numbers = List<Size>()
  for name in needs {
    numbers.push(names.position(name) else panic("every need has a number"))
  }

  numbers.sort()
  numbers.dedup()
  numbers
}
