// Builds a cover quickly, one option at a time.

import ./problem { Problem }

data Candidate { score: F64, option: Size }

// Keeps picking the option that costs least for each short need that it meets, until none helps.
pub fn pick(problem: Problem) -> List<Bool> {
  var picks = List.filled(problem.costs.size, false)
  var missing: List<Int> = problem.demands.map(n => n)
  var gains = problem.meets.map(needs => needs.count(need => missing[need] > 0))
  var queue = Heap<Candidate>()
  for option, gain in gains {
    if gain > 0 {
      queue.push(Candidate { score: score(problem.costs[option], gain), option }, is_better)
    }
  }

  while queue.pop(is_better) is some(first) {
    option = first.option
    if gains[option] == 0 { continue }

    // Scores only get worse, so a stale one needn't be mended until it reaches the front.
    current = score(problem.costs[option], gains[option])
    if current > first.score {
      queue.push(Candidate { score: current, option }, is_better)
      continue
    }

    picks[option] = true
    for need in problem.meets[option] {
      missing[need] -= 1
      if missing[need] == 0 {
        for other in problem.providers[need] { gains[other] -= 1 }
      }
    }
  }

  picks
}

fn score(cost: Int, gain: Int) -> F64 { F64(cost) / F64(gain) }

fn is_better(a: Candidate, b: Candidate) -> Bool {
  a.score < b.score or (a.score == b.score and a.option < b.option)
}
