// A chain of five options, whose last link is a need that's waived.
fn chain() -> Problem {
  Problem.new([1, 2, 4, 8, 16], [[0], [0, 1], [1, 2], [2, 3], [3]], [1, 1, 1, 0])
}

test "a waived need joins nothing, and nor does a barred option" {
  expect Groups.of(chain(), [true, true, true, true, true]).labels == [0, 0, 0, 0, 4]
  expect Groups.of(chain(), [true, false, true, true, true]).labels == [0, 1, 2, 2, 4]
}

test "picks are added up and mixed by group" {
  groups = Groups.of(chain(), [true, false, true, true, true])
  expect groups.costs(chain(), [true, false, true, true, false]) == [1, 0, 12, 0, 0]
  expect groups.mix([false; 5], [true; 5], [false, false, true, false, false])
    == [false, false, true, true, false]
}
