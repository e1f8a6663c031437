// Searches each piece of a problem apart, and shares one budget among them.
//
// The pieces that aren't settled take turns, in rounds. Every piece's part of a round is fixed at
// its start, so a hard piece can't starve the others. What's unused goes to the pieces that aren't
// settled, later in that round or in the next.

import ./budget { Budget }
import ./pieces { Pieces }
import ./problem { Cost, Problem }
import ./search { Finding, Search }
import ./shares { Sharers }

pub fn solve(whole: Problem, edit budget: Budget) -> Finding {
  proved require whole.fits() and whole.has_cover()
  proved require every demand in whole.demands { demand > 0 }
  claim result.is_for(whole) and budget.left <= old budget.left
  claim never panics
  claim terminates

  pieces = Pieces.of(whole)

  // One piece needs no copy of the problem, and no sharing.
  if pieces.count() == 1 {
    var only = Search.new(whole)
    only.take_turn(whole, edit budget)
    return only.finding()
  }

  problems = List.filled_by(pieces.count(), piece => pieces.problem(whole, piece))
  findings = search_all(problems, edit budget)
  picks = pieces.whole_picks(findings.map(finding => finding.picks))
  bounds: List<Cost> = findings.map(finding => finding.lower_bound)
  prove pieces.are_pieces(whole, problems)
  prove every piece, problem in problems { problem.is_lower_bound(bounds[piece]) }
  proof pieces.covering(whole, problems, picks)
  proof pieces.bounding(whole, problems, bounds)
  proof pieces.bounds_pay_for_any_need(whole, problems, bounds)
  Finding { picks, lower_bound: total_of(bounds) }
}

// Unlike `sum`, this can be proved not to overflow.
fn total_of(costs: [Cost]) -> Cost {
  proved require costs.sum() <= Int.max_value()
  claim result == costs.sum()
  claim never panics

  var total: Cost = 0
  for cost in costs { total += cost }
  total
}

fn search_all(problems: [Problem], edit budget: Budget) -> List<Finding> {
  proved require every problem in problems {
    problem.fits() and problem.has_cover() and problem.pass_steps > 0
  }

  claim result.size == problems.size
  claim every piece, finding in result { finding.is_for(problems[piece]) }
  claim budget.left <= old budget.left
  claim never panics
  claim terminates

  var searches = problems.map(problem => Search.new(problem))

  // Small pieces go first. They're the likeliest to leave steps over, and a large piece does better
  // with one long turn than with two short ones.
  var waiting: List<Size> = List.filled_by(problems.size, piece => piece)
  waiting.sort_by_int(piece => problems[piece].pass_steps)
  loop {
    invariant are_for(searches, problems) and every piece in waiting { piece < problems.size }
    decreases budget.left

    waiting = take_turns(problems, waiting, edit searches, edit budget)

    // A round is paid for, even if too few steps were left for any piece to get one.
    budget.spend(waiting.size)
    if waiting.is_empty() or budget.is_spent() { return searches.map(each => each.finding()) }
  }
}

spec fn are_for(searches: [Search], problems: [Problem]) -> Bool {
  searches.size == problems.size and every piece, each in searches { each.is_for(problems[piece]) }
}

// Gives each waiting piece one turn, and returns those that still aren't settled.
fn take_turns(
  problems: [Problem],
  waiting: [Size],
  edit searches: List<Search>,
  edit budget: Budget,
) -> List<Size> {
  proved require every problem in problems { problem.pass_steps > 0 }
  proved require are_for(searches, problems) and every piece in waiting { piece < problems.size }
  claim are_for(searches, problems) and every piece in result { piece < problems.size }
  claim budget.left <= old budget.left
  claim never panics
  claim terminates

  steps = budget.left
  all = sharers_of(problems, waiting)
  var unsettled = all, unused = Budget.empty(), still_waiting = List<Size>()
  for at, piece in waiting {
    invariant are_for(searches, problems) and every other in still_waiting { other < problems.size }
    invariant budget.left + unused.left <= steps
    invariant waiting.size - at <= unsettled.count <= all.count
    invariant all.size - size_of(problems, waiting[..at]) <= unsettled.size <= all.size

    size = problems[piece].pass_steps
    prove size_of(problems, waiting[..at]) + size == size_of(problems, waiting[..=at]) <= all.size
    var share = budget.split_off(all.part_of(steps, size))
    share.take_back(unused.split_off(unsettled.part_of(unused.left, size)))
    searches[piece].take_turn(problems[piece], edit share)
    unused.take_back(share)
    if searches[piece].is_settled() {
      unsettled = Sharers { count: unsettled.count - 1, size: unsettled.size - size }
    } else {
      still_waiting.push(piece)
    }
  }

  budget.take_back(unused)
  still_waiting
}

spec fn size_of(problems: [Problem], pieces: [Size]) -> Int {
  pieces.sum(piece => if piece < problems.size { problems[piece].pass_steps } else { 0 })
}

fn sharers_of(problems: [Problem], pieces: [Size]) -> Sharers {
  proved require every piece in pieces { piece < problems.size }
  claim result.count == pieces.size and result.size == size_of(problems, pieces)
  claim never panics

  var size: i128 = 0
  for piece in pieces { size += problems[piece].pass_steps }

  Sharers { count: pieces.size, size }
}
