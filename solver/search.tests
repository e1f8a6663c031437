// Four triangles as one problem. Each costs 4, and prices alone show only 3.
fn triangles() -> Problem {
  meets: List<List<Size>> = List.filled_by(12, option => {
    first = option - option % 3
    [[first, first + 1], [first + 1, first + 2], [first, first + 2]][option % 3].map(n => Size(n))
  })

  Problem.new(List.filled(12, 2), meets, List.filled(12, 1))
}

test "turns that are each too short to finish add up to a settled search" {
  problem = triangles()
  var search = Search.new(problem), turns = 0
  while not search.is_settled() and turns < 100 {
    before = search.lower_bound()
    var budget = Budget.new(100_000)
    search.take_turn(problem, edit budget)
    expect before <= search.lower_bound() and (search.is_settled() or budget.is_spent())
    turns += 1
  }

  expect turns > 1 and search.lower_bound() == 16 == search.best.cost
}

test "only the first turn does any work that it can't pay for" {
  problem = triangles()
  var search = Search.new(problem)
  for _ in 0..1000 {
    var budget = Budget.new(10)
    search.take_turn(problem, edit budget)
    expect search.lower_bound() == 12
  }
}
