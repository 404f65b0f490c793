test "a margin of under a kilogram is given to the gram" {
  close = Margin { mark: 0, bears: 318_040, pull: 318_300 }
  expect margin(:floor, close) == "Floor: bears 318.040 kg, but meets 318.300 kg"
}
