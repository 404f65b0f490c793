import ./rules/cable { Spot }

test "a margin of under a kilogram is given to the gram" {
  close = Margin { mark: 0, bears: 318_040, pull: 318_300 }
  expect margin(:floor, close) == "Floor: bears 318.040 kg, but meets 318.300 kg"
}

test "a break's load and its limit are given to the gram" {
  snap = Break { spot: Spot { mark: 0, strand: 5 }, failure: :snapped, load: 31_002, limit: 30_950 }
  expect cause(snap) == "Strand 2c snapped under 31.002 kg. It could bear 30.950 kg."
  expect cause(Break { ..snap, failure: :slipped })
    == "Strand 2c slipped out of its join under 31.002 kg. It could grip 30.950 kg."
}
