// Why the pieces of a problem can stand for the whole: a cover of the whole is just a cover of each
// piece, and costs what those do together.

part of pieces

// No piece is empty, and every option is in the same piece as each of its needs.
pub spec fn Pieces.is_for(self, whole: Problem) -> Bool {
  @options.piece_of.size == whole.costs.size
    and @needs.piece_of.size == whole.demands.size
    and @needs.members.size == @options.members.size
    and (every options in @options.members { options.size > 0 })
    and every option, needs in whole.meets {
      every need in needs { @needs.piece_of[need] == @options.piece_of[option] }
    }
}

// The problem says just what the whole does about one piece's options and needs.
pub spec fn Pieces.is_piece(self, whole: Problem, piece: Int, problem: Problem) -> Bool {
  @is_for(whole)
    and 0 <= piece < @options.members.size
    and problem.costs.size == @options.members[piece].size
    and problem.demands.size == @needs.members[piece].size
    and (every at, option in @options.members[piece] { problem.costs[at] == whole.costs[option] })
    and (every place, need in @needs.members[piece] {
      problem.demands[place] == whole.demands[need]
    })
    and every at, option in @options.members[piece] {
      every place, need in @needs.members[piece] {
        whole.does_meet(option, need) == problem.does_meet(at, place)
      }
    }
}

pub spec fn Pieces.are_pieces(self, whole: Problem, problems: [Problem]) -> Bool {
  @is_for(whole)
    and problems.size == @options.members.size
    and every piece, problem in problems { @is_piece(whole, piece, problem) }
}

pub spec fn Pieces.own_picks(self, piece: Int, picks: [Bool]) -> [Bool] {
  options = @options.members.get(piece) else return []
  options.map(option => is_picked(picks, option))
}

// What's paid for an option, if it's in this piece.
spec fn Pieces.paid_in(self, whole: Problem, picks: [Bool], piece: Int, option: Int) -> Int {
  if @options.piece_of.get(option) == piece { whole.paid_for(picks, option) } else { 0 }
}

spec fn Pieces.cost_in(self, whole: Problem, picks: [Bool], piece: Int) -> Int {
  range_list(0, whole.costs.size).sum(option => @paid_in(whole, picks, piece, option))
}

// Picks that cover each piece cover the whole.
pub proof fn Pieces.covering(self, whole: Problem, problems: [Problem], picks: [Bool]) {
  require @are_pieces(whole, problems), picks.size == whole.costs.size
  require every piece, problem in problems { problem.is_cover(@own_picks(piece, picks)) }
  claim whole.is_cover(picks)

  prove every need, piece in @needs.piece_of {
    whole.times_met(picks, need) >= whole.demands[need]
  } by {
    @matching(whole, piece, problems[piece], picks)
  }
}

// The pieces' lower bounds add up to one for the whole.
pub proof fn Pieces.bounding(self, whole: Problem, problems: [Problem], bounds: [Cost]) {
  require @are_pieces(whole, problems), bounds.size == problems.size
  require every piece, problem in problems { problem.is_lower_bound(bounds[piece]) }
  claim whole.is_lower_bound(bounds.sum())

  prove every picks: List<Bool> {
    if whole.is_cover(picks) { bounds.sum() <= whole.cost_of(picks) }
  } by {
    @adding_bounds(whole, problems, bounds, picks, bounds.size)
    sum_by_rows_or_columns(
      range_list(0, bounds.size),
      range_list(0, whole.costs.size),
      (piece, option) => @paid_in(whole, picks, piece, option),
      piece => @cost_in(whole, picks, piece),
      option => range_list(0, bounds.size).sum(piece => @paid_in(whole, picks, piece, option)),
    )
    prove every option in 0..whole.costs.size {
      range_list(0, bounds.size).sum(piece => @paid_in(whole, picks, piece, option))
        == whole.paid_for(picks, option)
    } by {
      @option_is_paid_once(whole, picks, option, bounds.size)
    }
  }
}

// A need is in one piece, so what pays for it there pays for it in the whole.
pub proof fn Pieces.bounds_pay_for_any_need(
  self,
  whole: Problem,
  problems: [Problem],
  bounds: [Cost],
) {
  require @are_pieces(whole, problems), whole.fits(), bounds.size == problems.size
  require every piece, problem in problems {
    pays_for_any_need(problem, problem.all(), bounds[piece])
  }

  claim pays_for_any_need(whole, whole.all(), bounds.sum())

  prove every need, piece in @needs.piece_of {
    pays_for(whole, whole.all(), need, bounds.sum())
  } by {
    problem = problems[piece]
    prove bounds[piece] <= bounds.sum()
    prove every own: List<Bool> {
      if meet_for(problem, own, @needs.places[need], bounds[piece]) {
        pays_for(whole, whole.all(), need, bounds.sum())
      }
    } by {
      picks = range_list(0, whole.costs.size).map(option => {
        @options.piece_of[option] == piece and is_picked(own, @options.places[option])
      })

      prove @own_picks(piece, picks) == own
      prove @cost_in(whole, picks, piece) == whole.cost_of(picks)
      @matching(whole, piece, problem, picks)
      terms.picks_pay_for_need(whole, whole.all(), picks, need, bounds.sum())
    }
  }
}

proof fn Pieces.option_is_paid_once(self, whole: Problem, picks: [Bool], option: Int, count: Int) {
  require 0 <= option < @options.piece_of.size, count >= 0
  decreases count
  claim range_list(0, count).sum(piece => @paid_in(whole, picks, piece, option))
    == if @options.piece_of[option] < count { whole.paid_for(picks, option) } else { 0 }

  if count > 0 { @option_is_paid_once(whole, picks, option, count - 1) }
}

// A cover of the whole pays at least each of the first `count` pieces' bounds within that piece.
proof fn Pieces.adding_bounds(
  self,
  whole: Problem,
  problems: [Problem],
  bounds: [Cost],
  picks: [Bool],
  count: Int,
) {
  require @are_pieces(whole, problems), 0 <= count <= bounds.size == problems.size
  require every piece, problem in problems { problem.is_lower_bound(bounds[piece]) }
  require whole.is_cover(picks), picks.size <= 1 << 48
  decreases count
  claim bounds[..count].sum() <= range_list(0, count).sum(piece => @cost_in(whole, picks, piece))

  if count > 0 {
    @adding_bounds(whole, problems, bounds, picks, count - 1)
    @matching(whole, count - 1, problems[count - 1], picks)
  }
}

proof fn Pieces.matching(self, whole: Problem, piece: Int, problem: Problem, picks: [Bool]) {
  require @is_piece(whole, piece, problem)
  claim problem.cost_of(@own_picks(piece, picks)) == @cost_in(whole, picks, piece)
  claim @cost_in(whole, picks, piece) <= whole.cost_of(picks)
  claim every place, need in @needs.members[piece] {
    problem.times_met(@own_picks(piece, picks), place) == whole.times_met(picks, need)
  }

  claim if whole.is_cover(picks) { problem.is_cover(@own_picks(piece, picks)) }

  @splitting(whole, piece, problem, picks, whole.costs.size, problem.costs.size)
}

// Of the first `count` options of the whole, only the first `own_count` of the piece's count
// toward its cost and its needs.
proof fn Pieces.splitting(
  self,
  whole: Problem,
  piece: Int,
  problem: Problem,
  picks: [Bool],
  count: Int,
  own_count: Int,
) {
  require @is_piece(whole, piece, problem)
  require 0 <= count <= whole.costs.size, 0 <= own_count <= problem.costs.size
  require every at, option in @options.members[piece] { (at < own_count) == (option < count) }
  decreases count
  claim range_list(0, count).sum(option => @paid_in(whole, picks, piece, option))
    == range_list(0, own_count).sum(at => problem.paid_for(@own_picks(piece, picks), at))
  claim every place, need in @needs.members[piece] {
    range_list(0, count).count(option => is_picked(picks, option) and whole.does_meet(option, need))
      == range_list(0, own_count)
        .count(at => is_picked(@own_picks(piece, picks), at) and problem.does_meet(at, place))
  }

  if count > 0 and @options.piece_of[count - 1] == piece {
    prove own_count > 0 and @options.members[piece][own_count - 1] == count - 1
    @splitting(whole, piece, problem, picks, count - 1, own_count - 1)
  } else if count > 0 {
    prove every need in @needs.members[piece] { not whole.does_meet(count - 1, need) }
    @splitting(whole, piece, problem, picks, count - 1, own_count)
  }
}

proof fn no_more_than(numbers: [Size], limit: Int) {
  require is_set_below(numbers, limit), limit >= 0
  decreases numbers.size
  claim numbers.size <= limit

  if numbers.last() is some(last) { no_more_than(numbers[..numbers.size - 1], last) }
}
