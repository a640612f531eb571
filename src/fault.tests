test "a cut keeps the first bytes, and never the last" {
  expect Step.cut(1).distort([1, 2, 3, 4, 5]) == [1]
  expect Step.cut(each(4, 5, 7)).distort([1, 2, 3, 4, 5]) == [1, 2, 3, 4]
}

test "a flip inverts that byte, or the last if there are fewer" {
  expect Step.flip(1).distort([1, 2, 3, 4, 5]) == [0xfe, 2, 3, 4, 5]
  expect Step.flip(each(5, 6, 8)).distort([1, 2, 3, 4, 5]) == [1, 2, 3, 4, 0xfa]
}
