// Links the options that have the same cost and needs, so that the reductions can keep the earlier.

import ./problem { Cost, Problem }

// For an option that has twins, the nearest one on each side.
pub data Twins { earlier: Map<Size, Size> = Map(), later: Map<Size, Size> = Map() }

pub spec fn Twins.are_below(self, count: Int) -> Bool {
  (every _, twin in @earlier { twin < count }) and every _, twin in @later { twin < count }
}

pub fn Twins.of(problem: Problem) -> Twins {
  claim result.are_below(problem.costs.size)
  claim never panics

  var twins = Twins {}, latest = Map<(Cost, [Size]), Size>()
  for option, needs in problem.meets {
    invariant twins.are_below(option) and every _, last in latest { last < option }

    edit before = latest.get_or_insert((problem.costs[option], needs[..]), option)
    if before != option {
      twins.earlier[option] = before
      twins.later[before] = option
      before = option
    }
  }

  twins
}
