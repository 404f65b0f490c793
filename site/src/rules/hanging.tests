fn is_near(found: F64, expected: F64) -> Bool { (found - expected).abs() < expected / 200.0 }

test "an empty cable is the textbook's parabola, with a level pull of wL²/8s" {
  empty = hang(40, 10, 1000, [])
  expect is_near(empty.depth_at(20.0), 4.0) and is_near(empty.depth_at(10.0), 3.0)
  expect is_near(F64(empty.pulls[20]), 50_000.0)
  expect is_near(F64(empty.pulls[0]), 53_668.0)
}

test "half the sag is twice the pull" {
  expect is_near(F64(hang(40, 5, 1000, []).pulls[20]), 100_000.0)
}

test "one heavy weight pulls the cable into a V" {
  // Each side's slope is 0.1 × √(16/3), which is 0.2309, and holds up 50 kg.
  loaded = hang(40, 10, 1, [Weight { at: 20.0, grams: 100_000 }])
  expect is_near(loaded.depth_at(20.0), 4.619) and is_near(loaded.depth_at(10.5), 2.425)
  expect is_near(F64(loaded.pulls[5]), 222_205.0)
}

test "weights on the banks do nothing" {
  waiting = [Weight { at: -1.0, grams: 9000 }, Weight { at: 40.0, grams: 9000 }]
  expect hang(40, 10, 1000, waiting).pulls == hang(40, 10, 1000, []).pulls
}

test "the cable reaches the far bank wherever the weight is" (span: Span, sag: Sag, at: u8) {
  loaded = hang(span, sag, 500, [Weight { at: F64(at) / 4.0, grams: 130_000 }])
  expect loaded.depths[span].abs() < 0.0001
}
