// Moving or resizing one join by a run of presses.
import ./cord { Join, Span }
import ./design { Rope }
import ./grass { Overlap }
import ./wear { Wear }

// Each moves a join along by some marks, and lengthens it by some.
pub table Nudge | along: Int | growth: Int {
  left          | -1         | 0
  right         | 1          | 0
  longer        | 0          | 1
  shorter       | 0          | -1
}

table opposite(nudge: Nudge) -> Nudge {
  :left    => :right
  :right   => :left
  :longer  => :shorter
  :shorter => :longer
}

// A join with no room at the far end grows toward the first bank.
fn moved(span: Span, join: Join, nudge: Nudge) -> Join {
  overlap = Overlap.of(join.overlap + nudge.growth) else return join
  cord.fitted_join(span, join.from + nudge.along, overlap)
}

// A nudge that changed the join, and what the join was until then.
data Step { nudge: Nudge, from: Join }

// Some nudges in a row, which have turned the `original` join of one cord into `join`.
pub type Run {
  before: Rope,
  pub readonly wear: Wear,
  cord: Size,
  span: Span,
  original: Join,
  pub readonly join: Join,
  // Those that haven't been taken back.
  steps: List<Step> = [],
}
  claim is_clear_of_ends(@span, @join)
  // Each step leads to the next, and none takes back the one before.
  claim every at, step in @steps {
    to = if @steps.get(at + 1) is some(next) { next.from } else { @join }
    is_clear_of_ends(@span, step.from)
      and moved(@span, step.from, step.nudge) == to
      and to != step.from
  }
  claim every at in 1..@steps.size { @steps[at].nudge != opposite(@steps[at - 1].nudge) }

spec fn is_clear_of_ends(span: Span, join: Join) -> Bool {
  0 < join.from and join.from + join.overlap < span
}

pub fn Run.new(before: Rope, wear: Wear, cord: Size, join: Join) -> Run {
  require cord < before.cords.size and before.cords[cord].joins.has(join)

  Run { before, wear, cord, span: before.cords[cord].span, original: join, join }
}

// As in a drag, this starts again from the rope as it was, so no join that was passed is lost.
pub fn Run.rope(self) -> Rope { @before.with_join_changed(@cord, @original, @join) }

// Whether a bench is as this run left it. A new year or a Renew switch gives the bench another
// cord, even if its joins are the same.
pub fn Run.is_current(self, rope: Rope, wear: Wear) -> Bool { rope == @rope() and wear == @wear }

pub fn Run.after(self, nudge: Nudge) -> Run {
  // Each nudge does what it says, unless that would pass an end or a limit of the overlap.
  spec from = Int(@join.from)
  spec overlap = Int(@join.overlap)
  claim match nudge {
    :left => result.join.from == max(from - 1, 1) and result.join.overlap == overlap
    :right =>
      result.join.from == min(from + 1, @span - 1 - overlap) and result.join.overlap == overlap
    :longer => result.join.overlap == min(overlap + 1, 5)
    :shorter => result.join.overlap == max(overlap - 1, 1)
  }

  if @steps.last() is some(last) and nudge == opposite(last.nudge) {
    return Run { ..self, join: last.from, steps: @steps[..@steps.size - 1] }
  }

  join = moved(@span, @join, nudge)
  if join == @join { return self }
  Run { ..self, join, steps: @steps + [Step { nudge, from: @join }] }
}

// A nudge either does nothing at all, or is wholly taken back by its opposite. Since that gives the
// very same run, any number of them can be taken back in turn.
pub proof fn can_be_taken_back(run: Run, nudge: Nudge) {
  next = run.after(nudge)
  claim if next.join == run.join { next == run } else { next.after(opposite(nudge)) == run }
}
