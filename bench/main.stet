// Times the package on large problems of several shapes, and prints how close each bound is.

import cover { Option }
import random

// The options are dealt out among `pieces`, each of which has its own part of the needs.
data Shape {
  name: Str,
  options: Size,
  needs: Size,
  width: Size,
  max_cost: Size,
  times: Size = 1,
  pieces: Size = 1,
}

const shapes = [
  Shape { name: "small", options: 60, needs: 40, width: 5, max_cost: 100 },
  Shape { name: "small, equal costs", options: 80, needs: 60, width: 5, max_cost: 1 },
  Shape { name: "sparse", options: 1000, needs: 200, width: 4, max_cost: 100 },
  Shape {
    name: "sparse, three times",
    options: 1000,
    needs: 200,
    width: 4,
    max_cost: 100,
    times: 3,
  },
  Shape { name: "medium", options: 3000, needs: 300, width: 15, max_cost: 100 },
  Shape { name: "dense", options: 5000, needs: 500, width: 50, max_cost: 100 },
  Shape { name: "equal costs", options: 1000, needs: 200, width: 6, max_cost: 1 },
  Shape {
    name: "equal costs, twice",
    options: 1000,
    needs: 1000,
    width: 20,
    max_cost: 1,
    times: 2,
  },
  Shape { name: "many needs", options: 10_000, needs: 100_000, width: 100, max_cost: 5000 },
  Shape { name: "many options", options: 200_000, needs: 20_000, width: 10, max_cost: 1000 },
  Shape {
    name: "one need, many times",
    options: 100_000,
    needs: 1,
    width: 1,
    max_cost: 1000,
    times: 50_000,
  },
  Shape { name: "easy pieces", options: 4000, needs: 3000, width: 5, max_cost: 100, pieces: 100 },
  Shape { name: "hard pieces", options: 20_000, needs: 4000, width: 6, max_cost: 1, pieces: 20 },
]

fn main() {
  for shape in shapes {
    var rng = random.new(1)
    options = List.filled_by(shape.options, number => {
      own_needs = shape.needs / shape.pieces
      first = number % shape.pieces * own_needs
      meets = List.filled_by(shape.width, _ => "need {first + rng.below(own_needs)}")
      Option { name: "option {number}", cost: 1 + rng.below(shape.max_cost), meets }
    })

    var times = Map<Text, Size>()
    if shape.times > 1 {
      for need in 0..shape.needs { times["need {need}"] = shape.times }
    }

    quick = cover.solve(options, times, effort: 0)
    start = Clock.monotonic()
    full = cover.solve(options, times)
    elapsed = Clock.monotonic() - start
    Console.print(
      "{shape.name}: cost {full.cost}, bound {full.lower_bound}, in {elapsed.ms()} ms. With no effort, {quick.cost} and {quick.lower_bound}."
    )
  }
}
