// Picks a low-cost set of options that meets every need as often as required.

pub module

import ./solver/numbering { Numbered }
import ./solver/problem

// A whole number that isn't negative, in any unit, such as cents or milliseconds.
pub type Cost = problem.Cost

// Something that can be chosen once. It meets each of its needs once, even one that's listed twice.
pub data Option { name: Text, cost: Cost, meets: List<Text> }

// A need that's required more often than all the options together can meet it.
pub data Shortage { need: Text, required: Size, available: Size }

// Returns every need that can't be met as often as required, so an empty list means that there's a
// cover. A need is required once if an option meets it, unless `times` gives another number.
pub fn shortages(options: [Option], times: Map<Text, Size> = Map()) -> List<Shortage> {
  shortages_in(numbering.number_needs(options, times))
}

fn shortages_in(numbered: Numbered) -> List<Shortage> {
  available = numbered.problem.tally(List.filled(numbered.problem.costs.size, true))
  var found = List<Shortage>()
  for need, required in numbered.problem.demands {
    if available[need] < required {
      found.push(Shortage { need: numbered.need_names[need], required, available: available[need] })
    }
  }

  found
}
