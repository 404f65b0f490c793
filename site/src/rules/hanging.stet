// The shape of a hanging cable and the pull along it, by the statics of a shallow cable that
// doesn't stretch.
import ./cord { Span }
import ./design { Sag }
import ./grass { Force }

// `at` is in marks from the first bank. A weight that's on either bank has no effect.
pub data Weight { at: F64, grams: Int }

// There's a pull for each mark, and a depth, in marks, for each end of each mark.
pub data Hang { pulls: List<Force>, depths: List<F64> }

pub fn hang(span: Span, sag: Sag, grams_per_mark: Int, weights: [Weight]) -> Hang {
  require grams_per_mark > 0

  upward = upward_pulls(gather(span, grams_per_mark, weights))

  // Each mark's slope is its upward pull over the level pull, which is the same all along. The
  // level pull is whatever makes those slopes use up just the slack that the cable has.
  slack = F64(span * sag * sag) * 8.0 / 30_000.0
  level = (upward.sum(up => up * up) / (2.0 * slack)).sqrt()

  var depths: List<F64> = [0.0]
  for mark, up in upward { depths.push(depths[mark] + up / level) }

  Hang { pulls: upward.map(up => level.hypot(up).to_int_clamped(0, 1_000_000_000)), depths }
}

// Shares each weight between the two ends of the mark that it's on.
fn gather(span: Span, grams_per_mark: Int, weights: [Weight]) -> List<F64> {
  var loads = List.filled(span + 1, F64(grams_per_mark))
  for weight in weights {
    if not (0.0 < weight.at < F64(span)) { continue }
    mark = weight.at.floor().to_int_clamped(0, span - 1)
    beyond = weight.at - F64(mark)
    loads[mark] += F64(weight.grams) * (1.0 - beyond)
    loads[mark + 1] += F64(weight.grams) * beyond
  }

  loads
}

fn upward_pulls(loads: [F64]) -> List<F64> {
  span = loads.size - 1
  var carried = 0.0
  for at, load in loads { carried += load * F64(span - at) / F64(span) }

  var pulls = List<F64>()
  for load in loads[..span] {
    carried -= load
    pulls.push(carried)
  }

  pulls
}

// The depth anywhere, which is 0 on the banks.
pub fn Hang.depth_at(self, at: F64) -> F64 {
  if not (0.0 < at < F64(@pulls.size)) { return 0.0 }
  mark = at.floor().to_int_clamped(0, @pulls.size - 1)
  @depths[mark] + (@depths[mark + 1] - @depths[mark]) * (at - F64(mark))
}
