// Moving or resizing one join by a run of presses.
import ./cord { Join, Span }
import ./design { Rope }
import ./grass { Overlap }

// Each moves a join along by some marks, and lengthens it by some.
pub table Nudge | along: Int | growth: Int {
  left          | -1         | 0
  right         | 1          | 0
  longer        | 0          | 1
  shorter       | 0          | -1
}

table opposite(nudge: Nudge) -> Nudge {
  :left    => :right
  :right   => :left
  :longer  => :shorter
  :shorter => :longer
}

// A join with no room at the far end grows toward the first bank.
fn moved(span: Span, join: Join, nudge: Nudge) -> Join {
  overlap = Overlap.of(join.overlap + nudge.growth) else return join
  cord.fitted_join(span, join.from + nudge.along, overlap)
}

// Some nudges in a row, which have turned the `original` join of one cord into `join`.
pub type Run { before: Rope, cord: Size, span: Span, original: Join, pub readonly join: Join }
  claim 0 < @join.from and @join.to() < @span

pub fn Run.new(before: Rope, cord: Size, join: Join) -> Run {
  require cord < before.cords.size and before.cords[cord].joins.has(join)

  Run { before, cord, span: before.cords[cord].span, original: join, join }
}

// As in a drag, this starts again from the rope as it was, so the joins that were passed aren't
// lost.
pub fn Run.rope(self) -> Rope { @before.with_join_changed(@cord, @original, @join) }

pub fn Run.after(self, nudge: Nudge) -> Run { Run { ..self, join: moved(@span, @join, nudge) } }

// A nudge either does nothing at all, or is wholly taken back by its opposite. Since that gives the
// very same run, any number of them can be taken back in turn.
pub proof fn can_be_taken_back(run: Run, nudge: Nudge) {
  next = run.after(nudge)
  claim if next.join == run.join { next == run } else { next.after(opposite(nudge)) == run }
}
