test "a delay moves by itself" {
  wand = wand_of([(2, 0), (5, 1)])
  expect wand.nudged(1, 1, -3) == wand_of([(2, 0), (6, -2)])
  expect wand.nudged(0, 2, 0) == wand_of([(4, 0), (5, 1)])
}

test "the release stays late, unshifted and ahead of the repeats" {
  wand = wand_of([(1, 0), (2, 1)])
  (index, later, higher) = each((0, -1, 0), (0, 0, 1), (0, 1, 0), (1, -1, 0))
  expect wand.nudged(index, later, higher) is none
}

test "two repeats may share a step, but not a pitch as well" {
  wand = wand_of([(1, 0), (4, 1), (5, 2)])
  expect wand.nudged(2, -1, 0) == wand_of([(1, 0), (4, 1), (4, 2)])
  expect wand.nudged(2, -1, -1) is none
}

test "the release and the last repeat can't be removed" {
  wand = wand_of([(1, 0), (4, 0), (5, 2)])
  expect wand.without_repeat(0) is none
  expect wand.without_repeat(1) == wand_of([(1, 0), (5, 2)])
  expect wand_of([(1, 0), (5, 2)]).without_repeat(1) is none
}

test "repeats can be added until the wand is full, even at the longest delay" {
  var wand = wand_of([(15, 0), (16, 0)])
  while wand.with_another_repeat() is some(longer) { wand = longer }
  expect wand == wand_of([(15, 0), (16, 0), (16, 1), (16, 2), (16, 3)])
}
