test "independent moves share a round, and dependent ones don't" {
  // The third splits what the first filled, and the fourth merges the second's page into that.
  sources: List<Size?> = [none, none, none, none, 1, none, 3, 5]
  expect plan(sources, [true; 8]) == [0, 0, 1, 2]
}

test "a move is left out only if nothing comes of it" {
  sources: List<Size?> = [none, none, 0, none, 1, none]
  expect plan(sources, [false, false, false, false, false, true]) == [0, none, 1]
  expect plan(sources, [false; 6]) == [none, none, none]
  expect plan([], []).is_empty()
}
