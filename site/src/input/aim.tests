test "each corner of a half metre of cord is that place, and nothing round the cords is any" {
  (span, cords) = (each(20, 26, 56), each(2, 3, 4, 9, 10))
  reach = lane_height(cords) / 2.0 - 0.1
  for cord in 0..cords {
    for mark in 0..span {
      for x in [x_of(span, mark) + 0.1, x_of(span, mark + 1) - 0.1] {
        for y in [lane_y(cords, cord) - reach, lane_y(cords, cord) + reach] {
          expect place_at(span, cords, (x, y)) == Place { cord, mark }
        }
      }
    }
  }

  (above, below) = (lane_y(cords, 0) - reach - 0.2, lane_y(cords, cords - 1) + reach + 0.2)
  outside = [(61.9, 94.0), (984.1, 94.0), (500.0, above), (500.0, below), (500.0, 194.0)]
  expect outside.all(point => place_at(span, cords, point) is none)
}
