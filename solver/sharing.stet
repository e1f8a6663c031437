// Searches each piece of a problem apart, and shares one budget among them.
//
// The pieces that aren't settled take turns, in rounds. Every piece's part of a round is fixed at
// its start, so a hard piece can't starve the others. What's unused goes to the pieces that aren't
// settled, later in that round or in the next.

import ./budget { Budget }
import ./pieces { Pieces }
import ./problem { Cost, PassSteps, Problem }
import ./search { Search }

pub data Outcome { picks: List<Bool>, lower_bound: Cost }

pub fn solve(whole: Problem, edit budget: Budget) -> Outcome {
  pieces = Pieces.of(whole)

  // One piece needs no copy of the problem, and no sharing.
  if pieces.count() == 1 {
    var only = Search.new(whole)
    only.take_turn(whole, edit budget)
    return Outcome { picks: only.best.picks, lower_bound: only.lower_bound() }
  }

  problems = List.filled_by(pieces.count(), piece => pieces.problem(whole, piece))
  searches = search_all(problems, edit budget)
  Outcome {
    picks: pieces.whole_picks(searches.map(each => each.best.picks)),
    lower_bound: searches.sum(each => each.lower_bound()),
  }
}

fn search_all(problems: [Problem], edit budget: Budget) -> List<Search> {
  var searches = problems.map(problem => Search.new(problem))

  // Small pieces go first. They're the likeliest to leave steps over, and a large piece does better
  // with one long turn than with two short ones.
  var waiting: List<Size> = List.filled_by(problems.size, piece => piece)
  waiting.sort_by_int(piece => problems[piece].pass_steps)
  loop {
    waiting = take_turns(problems, waiting, edit searches, edit budget)

    // A round is paid for, even if too few steps were left for any piece to get one.
    budget.spend(waiting.size)
    if waiting.is_empty() or budget.is_spent() { return searches }
  }
}

// Gives each waiting piece one turn, and returns those that still aren't settled.
fn take_turns(
  problems: [Problem],
  waiting: [Size],
  edit searches: List<Search>,
  edit budget: Budget,
) -> List<Size> {
  steps = budget.left
  all = Sharers {
    count: waiting.size,
    size: waiting.sum(piece => i128(problems[piece].pass_steps)),
  }

  var unsettled = all, unused = Budget.empty(), still_waiting = List<Size>()
  for piece in waiting {
    size = problems[piece].pass_steps
    var share = budget.split_off(all.part_of(steps, size))
    share.take_back(unused.split_off(unsettled.part_of(unused.left, size)))
    searches[piece].take_turn(problems[piece], edit share)
    unused.take_back(share)
    if searches[piece].is_settled() {
      unsettled = Sharers { count: unsettled.count - 1, size: unsettled.size - size }
    } else {
      still_waiting.push(piece)
    }
  }

  budget.take_back(unused)
  still_waiting
}

// The pieces that some steps are shared among: how many they are, and their sizes added up.
data Sharers { count: Int, size: i128 }

// One piece's part of some steps. Half of them are shared equally, so that a large piece can't
// starve small ones, and half by size, so that many small pieces can't starve a large one.
fn Sharers.part_of(self, steps: Size, size: PassSteps) -> Size {
  Size((steps / @count + i128(steps) * size / @size) / 2)
}
