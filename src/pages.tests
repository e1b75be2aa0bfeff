fn after(change: Change) -> List<u8> {
  var page = copy "abcdef".bytes
  apply(edit page, change)
  page
}

test "each change, worked by hand" {
  expect after(:write(1, "XY")) == "aXYdef".bytes
  expect after(:insert(1, "XY")) == "aXYbcd".bytes
  expect after(:insert(4, "XY")) == "abcdXY".bytes
  expect after(:delete(1, 2)) == ['a', 'd', 'e', 'f', 0, 0]
  expect after(:delete(0, 6)) == blank(6)
  expect after(:insert(6, "")) == "abcdef".bytes
}

test "a split moves the end of one page to the start of another" {
  var left = copy "abcdef".bytes, right = copy "UVWXYZ".bytes
  receive(edit right, 0, give(edit left, 4))
  expect left == ['a', 'b', 'c', 'd', 0, 0]
  expect right == ['e', 'f', 0, 0, 0, 0]
}

test "a merge keeps as much as fits" {
  var left = copy "abcdef".bytes, right = copy "UVWXYZ".bytes
  receive(edit left, 4, give(edit right, 0))
  expect left == "abcdUV".bytes
  expect right == blank(6)
}
