test "what's left of one bundle goes into the next length" {
  stock = charge(10, [2500, 1500, 300])
  expect (stock.opened, stock.loose_mm) == (3, 1700)
}

test "the last millimetre can be used, and no more" {
  expect charge(2, [3000, 1000]).opened == 2
  expect charge(2, [3000, 1001]) fails TooLittleGrass {}
}

test "no cord costs nothing" {
  expect charge(0, []).opened == 0 and charge(5, [0]).opened == 0
}
