test "a strand's strength follows its twist, its thickness and the wet" {
  expect strength(10, 100, false) == 58_200
  expect strength(40, 100, false) == 31_200
  expect strength(40, 50, false) == 15_600
  expect strength(40, 100, true) == 24_960
}

test "a join's grip follows its overlap, its twist and the wet" {
  expect grip(1, 10, false) == 3400
  expect grip(3, 25, false) == 25_500
  expect grip(3, 25, true) == 16_500
}
