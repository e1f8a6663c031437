// Builds a cover quickly, one option at a time.

part greedy_proof

import ./problem { Problem, is_set_below }

// How many short needs an option meets, and its cost less those needs' prices.
data Worth { gain: Int, margin: F64 }

data Candidate { score: F64, option: Size }

// Keeps picking the option with the lowest score, until none helps. With prices of 0, that's the
// one that costs least for each short need that it meets. Good prices usually give a better cover.
pub fn pick(problem: Problem, prices: [F64]) -> List<Bool> {
  proved require prices.size == problem.demands.size
  claim result.size == problem.costs.size
  claim if problem.has_cover() { problem.is_cover(result) }
  claim never panics
  claim terminates

  var picks = List.filled(problem.costs.size, false)
  var missing: List<Int> = problem.demands.map(demand => demand)
  var worths =
    List.filled_by(problem.costs.size, option => Worth.new(problem, option, missing, prices))
  var queue = first_queue(worths)
  loop {
    invariant picks.size == problem.costs.size and are_missing(problem, picks, missing)
    invariant are_gains(problem, missing, worths)
    invariant are_waiting(picks, worths, queue.items())
    decreases (queue.size, stale_count(worths, queue.items()))

    spec waiting = queue.items()
    first = queue.pop(is_better) else break
    proof one_more(worths, queue.items(), first, waiting)
    option = first.option
    prove option < picks.size and not picks[option] and times_listed(queue.items(), option) == 0
    if worths[option].gain == 0 { continue }

    // Scores only get worse, so a stale one needn't be mended until it reaches the front.
    score = worths[option].score()
    if score > first.score {
      spec others = queue.items()
      prove is_stale(worths, first) and not is_stale(worths, Candidate { score, option })
      queue.push(Candidate { score, option }, is_better)
      proof one_more(worths, others, Candidate { score, option }, queue.items())
      continue
    }

    spec before = picks
    picks[option] = true
    proof problem.changing_one(before, picks, option)
    meet_needs(problem, option, prices, edit missing, edit worths)
  }

  proof finishing(problem, picks, missing, worths)
  picks
}

fn first_queue(worths: [Worth]) -> Heap<Candidate> {
  claim every candidate in result.items() { candidate.option < worths.size }
  claim every option, worth in worths {
    times_listed(result.items(), option) == Int(worth.gain > 0)
  }

  var queue = Heap<Candidate>()
  for option, worth in worths {
    invariant every other in 0..worths.size {
      times_listed(queue.items(), other) == Int(other < option and worths[other].gain > 0)
    }

    if worth.gain > 0 {
      queue.push(Candidate { score: worth.score(), option }, is_better)
    }
  }

  queue
}

// Counts a picked option toward its needs. One that's now met no longer adds to any option's worth.
fn meet_needs(
  problem: Problem,
  option: Size,
  prices: [F64],
  edit missing: List<Int>,
  edit worths: List<Worth>,
) {
  proved require option < problem.costs.size and prices.size == missing.size
  proved require are_gains(problem, missing, worths)
  proved require every count in missing { count >= -problem.costs.size }
  claim are_gains(problem, missing, worths)
  claim every need in 0..missing.size {
    missing[need] == (old missing)[need] - Int(problem.does_meet(option, need))
  }

  claim every other in 0..worths.size { worths[other].gain <= (old worths)[other].gain }
  claim never panics

  needs = problem.meets[option]
  for at, need in needs {
    invariant are_gains(problem, missing, worths)
    invariant every each in 0..missing.size {
      missing[each] == (old missing)[each] - Int(any i in 0..at { needs[i] == each })
    }

    spec before = missing
    missing[need] -= 1
    prove every other in 0..worths.size {
      gain_of(problem.meets[other], missing)
        == gain_of(problem.meets[other], before)
          - Int(missing[need] == 0 and problem.does_meet(other, need))
    } by {
      meeting_once(problem.meets[other], before, need)
    }

    if missing[need] == 0 { discount(edit worths, problem.providers[need], prices[need]) }
  }
}

fn discount(edit worths: List<Worth>, options: [Size], price: F64) {
  proved require options.all_distinct(option => option)
  proved require every option in options { option < worths.size and worths[option].gain >= 0 }
  claim worths.size == (old worths).size
  claim every option in 0..worths.size {
    worths[option].gain == (old worths)[option].gain - Int(options.has(option))
  }

  claim never panics

  for option in options { worths[option].count_need(-1, price) }
}

fn Worth.new(problem: Problem, option: Size, missing: [Int], prices: [F64]) -> Worth {
  proved require option < problem.costs.size and missing.size == prices.size == problem.demands.size
  claim result.gain == gain_of(problem.meets[option], missing)
  claim never panics

  var worth = Worth { gain: 0, margin: F64(problem.costs[option]) }
  for need in problem.meets[option] {
    if missing[need] > 0 { worth.count_need(1, prices[need]) }
  }

  worth
}

fn Worth.count_need(edit self, change: Int, price: F64) {
  @gain += change
  @margin -= F64(change) * price
}

// Meeting more needs lowers the score, whichever sign the margin has.
fn Worth.score(self) -> F64 {
  if @margin > 0.0 { @margin / F64(@gain) } else { @margin * F64(@gain) }
}

fn is_better(a: Candidate, b: Candidate) -> Bool {
  a.score < b.score or (a.score == b.score and a.option < b.option)
}
