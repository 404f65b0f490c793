test "wherever a cable parts, its halves end up hanging from their own banks" {
  banks = Stage(20)
  cable = List.filled_by(21, at => banks.point(F64(at), 0.0))
  var wreck = Wreck(banks, cable, each(0, 9, 19))
  wreck.advance(60.0)
  for side, x in [banks.left, banks.right] {
    expect wreck.halves[side].points[0] == (x, stage.bank_y)
    expect wreck.halves[side].points.all(point => (point.0 - x).abs() < 15.0)
  }
}
