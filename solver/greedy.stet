// Builds a cover quickly, one option at a time.

import ./problem { Problem }

// How many short needs an option meets, and its cost less those needs' prices.
data Worth { gain: Int, margin: F64 }

data Candidate { score: F64, option: Size }

// Keeps picking the option with the lowest score, until none helps. With prices of 0, that's the
// one that costs least for each short need that it meets. Good prices usually give a better cover.
pub fn pick(problem: Problem, prices: [F64]) -> List<Bool> {
  claim result.size == problem.costs.size

  var picks = List.filled(problem.costs.size, false)
  var missing: List<Int> = problem.demands.map(demand => demand)
  var worths = problem.costs.map(cost => Worth { gain: 0, margin: F64(cost) })
  var queue = Heap<Candidate>()
  for option, edit worth in worths {
    for need in problem.meets[option] {
      if missing[need] > 0 { worth.count_need(1, prices[need]) }
    }

    if worth.gain > 0 {
      queue.push(Candidate { score: worth.score(), option }, is_better)
    }
  }

  while queue.pop(is_better) is some(first) {
    option = first.option
    if worths[option].gain == 0 { continue }

    // Scores only get worse, so a stale one needn't be mended until it reaches the front.
    score = worths[option].score()
    if score > first.score {
      queue.push(Candidate { score, option }, is_better)
      continue
    }

    picks[option] = true
    for need in problem.meets[option] {
      missing[need] -= 1
      if missing[need] == 0 {
        for other in problem.providers[need] { worths[other].count_need(-1, prices[need]) }
      }
    }
  }

  picks
}

fn Worth.count_need(edit self, change: Int, price: F64) {
  @gain += change
  @margin -= F64(change) * price
}

// Meeting more needs lowers the score, whichever sign the margin has.
fn Worth.score(self) -> F64 {
  if @margin > 0.0 { @margin / F64(@gain) } else { @margin * F64(@gain) }
}

fn is_better(a: Candidate, b: Candidate) -> Bool {
  a.score < b.score or (a.score == b.score and a.option < b.option)
}
