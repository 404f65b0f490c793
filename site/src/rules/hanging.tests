fn is_near(found: F64, expected: F64) -> Bool { (found - expected).abs() < expected / 200.0 }

test "an empty cable is the textbook's parabola, with a level pull of wL²/8s" {
  empty = hang(40, 10, 1000, [])
  expect is_near(empty.depth_at(20.0), 4.0) and is_near(empty.depth_at(10.0), 3.0)
  expect is_near(F64(empty.pulls[20]), 50_000.0)
  expect is_near(F64(empty.pulls[0]), 53_668.0)
}

test "half the sag is twice the pull" {
  expect is_near(F64(hang(40, 5, 1000, []).pulls[20]), 100_000.0)
}

test "one heavy weight pulls the cable into a V" {
  // Each side's slope is 0.1 × √(16/3), which is 0.2309, and holds up 50 kg.
  loaded = hang(40, 10, 1, [Weight { at: 20.0, grams: 100_000 }])
  expect is_near(loaded.depth_at(20.0), 4.619) and is_near(loaded.depth_at(10.5), 2.425)
  expect is_near(F64(loaded.pulls[5]), 222_205.0)
}

test "weights on the banks do nothing" {
  waiting = [Weight { at: -1.0, grams: 9000 }, Weight { at: 40.0, grams: 9000 }]
  expect hang(40, 10, 1000, waiting).pulls == hang(40, 10, 1000, []).pulls
}

test "the cable reaches the far bank wherever the weight is" (span: Span, sag: Sag, at: u8) {
  loaded = hang(span, sag, 500, [Weight { at: F64(at) / 4.0, grams: 130_000 }])
  expect loaded.depths[span].abs() < 0.0001
}

type Grams = Int where 0 <= it <= 130_000

// The bending moment that a plain beam would have under the same loads.
fn beam_moment(span: F64, grams_per_mark: F64, weights: [Weight], x: F64) -> F64 {
  on_bridge = weights.filter(it => 0.0 < it.at < span)
  from_weights = on_bridge.sum(it => F64(it.grams) * min(x, it.at) * (span - max(x, it.at)) / span)
  from_weights + grams_per_mark * x * (span - x) / 2.0
}

test "under any weights, the depth times the level pull is a beam's bending moment" (
  span: Span,
  sag: Sag,
  party: List<(u8, Grams)>,
) {
  weights = party.map(((at, grams)) => Weight { at: F64(at) / 4.0, grams })
  loaded = hang(span, sag, 500, weights)
  level = beam_moment(F64(span), 500.0, weights, 10.0) / loaded.depths[10]
  var slack = 0.0
  for mark in 0..span {
    moment = beam_moment(F64(span), 500.0, weights, F64(mark))
    expect (loaded.depths[mark] - moment / level).abs() < 0.000001

    // The pull runs along the cable, and is rounded down to a gram.
    slope = loaded.depths[mark + 1] - loaded.depths[mark]
    expect -0.001 < level * slope.hypot(1.0) - F64(loaded.pulls[mark]) < 1.001
    slack += slope * slope / 2.0
  }

  // The cable doesn't stretch, so it's still longer than its span by 8s²/3.
  expect (slack / F64(span) - F64(8 * sag * sag) / 30_000.0).abs() < 0.000001
}
