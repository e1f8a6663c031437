// Links the options that have the same cost and needs, so that the earlier can be kept. Here an
// option that's in use counts as earlier than any that isn't.

import ./partial { Decision }
import ./problem { Cost, Problem, preferred_first }

// For an option that has twins, the nearest one on each side.
pub data Twins { earlier: Map<Size, Size> = Map(), later: Map<Size, Size> = Map() }

pub spec fn Twins.are_below(self, count: Int) -> Bool {
  (every _, twin in @earlier { twin < count }) and every _, twin in @later { twin < count }
}

// Only open options are linked, since a barred one would part the twins on each side of it.
pub fn Twins.of(problem: Problem, decisions: [Decision]) -> Twins {
  proved require decisions.size == problem.costs.size
  claim result.are_below(problem.costs.size)
  claim never panics

  var twins = Twins {}, latest = Map<(Cost, [Size]), Size>()
  for option in preferred_first(problem.costs.size, problem.in_use) {
    invariant twins.are_below(problem.costs.size)
    invariant every _, last in latest { last < problem.costs.size }

    if decisions[option] != :open { continue }
    edit before = latest.get_or_insert((problem.costs[option], problem.meets[option][..]), option)
    if before != option {
      twins.earlier[option] = before
      twins.later[before] = option
      before = option
    }
  }

  twins
}

// Moves a cover's picks to the earliest options of each set of twins.
pub fn prefer_earlier(problem: Problem, edit picks: List<Bool>) {
  proved require problem.is_cover(picks)
  claim problem.is_cover(picks) and problem.cost_of(picks) == problem.cost_of(old picks)
  claim never panics

  options = preferred_first(picks.size, problem.in_use)
  for _, twins in options.group_by(option => (problem.costs[option], problem.meets[option][..])) {
    invariant problem.is_cover(picks) and problem.cost_of(picks) == problem.cost_of(old picks)

    pick_first(problem, twins, edit picks)
  }
}

// Picks as many of some twins as before, from the start of their list.
fn pick_first(problem: Problem, twins: [Size], edit picks: List<Bool>) {
  proved require problem.is_cover(picks)
  proved require every a in twins {
    a < picks.size and every b in twins {
      problem.costs[a] == problem.costs[b] and problem.meets[a] == problem.meets[b]
    }
  }

  claim problem.is_cover(picks) and problem.cost_of(picks) == problem.cost_of(old picks)
  claim never panics

  var filled = 0
  for option in twins {
    invariant problem.is_cover(picks) and problem.cost_of(picks) == problem.cost_of(old picks)

    if not picks[option] { continue }
    spec before = picks
    spec halfway = picks.with_item_at(option, picks[twins[filled]])
    picks.swap(option, twins[filled])
    proof problem.changing_one(before, halfway, option)
    proof problem.changing_one(halfway, picks, twins[filled])
    filled += 1
  }
}
