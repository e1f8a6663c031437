// Splits a problem into pieces that share no option and no need. Two options are in the same piece
// if they meet the same need, or if a chain of such options joins them. The problem is what the
// reductions leave, so one of the caller's groups may fall into several pieces.

part pieces_proof

import ./groups { Groups, are_linked }
import ./partition { Partition }
import ./problem { Cost, Problem, is_picked, is_set_below }
import ./terms { meet_for, pays_for, pays_for_any_need }

// The piece that each option and each need is in. Pieces are numbered by their first options.
pub type Pieces { options: Partition, needs: Partition }

pub fn Pieces.of(whole: Problem) -> Pieces {
  proved require whole.fits() and whole.has_cover()
  proved require every demand in whole.demands { demand > 0 }
  claim result.is_for(whole)
  claim never panics
  claim terminates

  prove every need, options in whole.providers { options.size > 0 } by {
    prove whole.times_met(whole.all(), need) > 0
    prove any option in 0..whole.costs.size { whole.does_meet(option, need) }
  }

  // With every option allowed and no need waived, each group is a piece.
  spec everything = whole.all()
  roots = Groups.of(whole, whole.costs.map(_ => true)).labels
  prove every need, options in whole.providers {
    every option in options {
      are_linked(whole, everything, need, options[0], option) and roots[option] == roots[options[0]]
    }
  }

  distinct = Set.of(roots)
  of_options: List<Size> =
    roots.map(root => distinct.position(root) else panic("every root is in the set"))
  of_needs: List<Size> = whole.providers.map(options => of_options[options[0]])
  prove every piece in 0..distinct.size {
    any option in 0..roots.size { of_options[option] == piece }
  } by {
    prove distinct.has(distinct.keys()[piece])
    prove roots.has(distinct.keys()[piece])
  }

  Pieces {
    options: Partition.new(of_options, distinct.size),
    needs: Partition.new(of_needs, distinct.size),
  }
}

pub fn Pieces.count(self) -> Size { @options.members.size }

// One piece as a problem of its own. Its options and needs keep their order.
pub fn Pieces.problem(self, whole: Problem, piece: Size) -> Problem {
  proved require @is_for(whole) and piece < @count() and whole.fits() and whole.has_cover()
  claim @is_piece(whole, piece, result) and result.fits() and result.has_cover()
  claim result.costs.size > 0
  claim never panics

  options = @options.members[piece]
  problem = Problem.new(
    options.map(option => whole.costs[option]),
    options.map(option => @renumber(whole.meets[option], piece)),
    @needs.members[piece].map(need => whole.demands[need]),
    whole.in_use_among(options),
  )

  proof no_more_than(options, whole.costs.size)
  proof no_more_than(@needs.members[piece], whole.demands.size)
  proof @matching(whole, piece, problem, whole.all())
  prove @own_picks(piece, whole.all()) == problem.all()
  problem
}

// Returns where some of a piece's needs are among all of its needs.
fn Pieces.renumber(self, needs: [Size], piece: Size) -> List<Size> {
  proved require is_set_below(needs, @needs.piece_of.size) and piece < @needs.members.size
  proved require every need in needs { @needs.piece_of[need] == piece }
  claim is_set_below(result, @needs.members[piece].size)
  claim every place, need in @needs.members[piece] { result.has(place) == needs.has(need) }
  claim never panics

  needs.map(need => @needs.places[need])
}

// Joins picks of each piece's options into picks of the whole's.
pub fn Pieces.whole_picks(self, picks: [List<Bool>]) -> List<Bool> {
  proved require picks.size == @count()
  proved require every piece, own in picks { own.size == @options.members[piece].size }
  claim result.size == @options.piece_of.size
  claim every piece, own in picks { @own_picks(piece, result) == own }
  claim never panics

  List.filled_by(@options.piece_of.size, option => {
    picks[@options.piece_of[option]][@options.places[option]]
  })
}
