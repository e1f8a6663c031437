// The first two options are one group, and the others are another, in which the last is barred.
fn two_groups() -> Problem {
  Problem.new([1, 2, 1, 2, 1, 1, 1], [[0], [0], [1, 2], [1], [2, 3], [2], [3]], [1, 1, 1, 1])
}

const all_but_last = [true, true, true, true, true, true, false]

const all_steps: List<Step> = [
  Step { option: 3, reason: :outclassed_by([2]) },
  Step { option: 1, reason: :outclassed_by([0]) },
  Step { option: 2, reason: :forced_by(1) },
  Step { option: 5, reason: :not_needed },
  Step { option: 4, reason: :forced_by(3) },
  Step { option: 0, reason: :forced_by(0) },
]

fn steps_with(picked: [Size]) -> List<Step> {
  picks = List.filled_by(all_but_last.size, option => picked.has(option))
  steps_for(two_groups(), all_but_last, Groups.of(two_groups(), all_but_last), all_steps, picks)
}

test "a cover with no outclassed option keeps every step" {
  expect steps_with([0, 2, 4]) == all_steps
}

test "a group with an outclassed option keeps only what's still forced or unneeded" {
  expect steps_with([1, 2, 4]) == [0, 2, 3, 4].map(at => all_steps[at])
  expect steps_with([0, 3, 4]) == [1, 5, 4, 3].map(at => all_steps[at])
}
