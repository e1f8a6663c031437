// Option 0 is in use. Option 1 meets its need too, and is one side of a triangle.
fn steps_with_rival(cost: Size) -> List<Step> {
  meets: List<List<Size>> = [[0], [0, 1], [1, 2], [0, 2]]
  problem = Problem.new([5, cost, 9, 9], meets, [1, 1, 1], in_use: Set.of([0]))
  var partial = Partial.all_open(problem), budget = Budget.new(10_000)
  reduce(problem, :by_name([1, 1, 1, 1]), edit partial, edit budget)
}

test "a new option only outclasses one in use if it's cheaper" {
  expect steps_with_rival(5).is_empty()
  expect steps_with_rival(4) == [Step { option: 0, reason: :outclassed_by([1]) }]
}
