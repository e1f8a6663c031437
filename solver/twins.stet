// Links the options that have the same cost and needs, so that the reductions can keep the earlier.

import ./problem { Cost, Problem }

// For an option that has twins, the nearest one on each side.
pub data Twins { earlier: Map<Size, Size> = Map(), later: Map<Size, Size> = Map() }

pub fn Twins.of(problem: Problem) -> Twins {
  var twins = Twins {}, latest = Map<(Cost, [Size]), Size>()
  for option, needs in problem.meets {
    edit before = latest.get_or_insert((problem.costs[option], needs[..]), option)
    if before != option {
      twins.earlier[option] = before
      twins.later[before] = option
      before = option
    }
  }

  twins
}
