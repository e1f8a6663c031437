// Splits a problem into pieces that share no option and no need. Two options are in the same piece
// if they meet the same need, or if a chain of such options joins them.

import graph { UnionFind }

import ./grouping { Grouping }
import ./problem { Problem }

// The piece that each option and each need is in. Pieces are numbered by their first options.
pub type Pieces { options: Grouping, needs: Grouping }

pub fn Pieces.of(whole: Problem) -> Pieces {
  var joined = UnionFind.new()
  for options in whole.providers {
    for option in options { _ = joined.union(options[0], option) }
  }

  roots = joined.labels(whole.costs.size)
  distinct = Set.of(roots)
  of_options: List<Size> =
    roots.map(root => distinct.position(root) else panic("every root is in the set"))
  of_needs: List<Size> = whole.providers.map(options => of_options[options[0]])
  Pieces {
    options: Grouping.new(of_options, distinct.size),
    needs: Grouping.new(of_needs, distinct.size),
  }
}

pub fn Pieces.count(self) -> Size { @options.members.size }

// One piece as a problem of its own. Its options and needs keep their order.
pub fn Pieces.problem(self, whole: Problem, piece: Size) -> Problem {
  options = @options.members[piece]
  Problem.new(
    options.map(option => whole.costs[option]),
    options.map(option => whole.meets[option].map(need => @needs.places[need])),
    @needs.members[piece].map(need => whole.demands[need]),
  )
}

// Joins picks of each piece's options into picks of the whole's.
pub fn Pieces.whole_picks(self, picks: [List<Bool>]) -> List<Bool> {
  List.filled_by(@options.groups.size, option => {
    picks[@options.groups[option]][@options.places[option]]
  })
}
