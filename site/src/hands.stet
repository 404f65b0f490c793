// Moving one join at a time, by the pointer or the keys.
import ./rules/cord { Join }
import ./rules/design { Role }
import ./rules/grass { Overlap }
import ./workshop

pub data Pick { role: Role, cord: Size, join: Join }

// The pointer's place is in marks.
data Drag { pointer: Int, start: F64, original: Pick }

var latest: Pick? = none
var drag: Drag? = none

// A pick lapses if its join has gone, as after a slider or Undo.
pub live picked: Pick? = if @latest is some(pick) and is_on_bench(pick) { pick } else { none }

fn is_on_bench(pick: Pick) -> Bool {
  pick.role == workshop.role
    and workshop.rope.cords.get(pick.cord) is some(cord)
    and cord.joins.has(pick.join)
}

pub fn pick(cord: Size, join: Join) {
  if @drag is none { @latest = Pick { role: workshop.role, cord, join } }
}

fn try_join(original: Pick, from: Int, overlap: Overlap) {
  join = cord.fitted_join(workshop.gorge.span, from, overlap)
  workshop.try_rope(:join, rope => rope.with_join_changed(original.cord, original.join, join))
  @latest = Pick { ..original, join }
}

// Moves the picked join by some marks, and lengthens it by some.
pub fn nudge(along: Int, longer: Int) {
  let_go()
  original = @picked else return
  overlap = Overlap.of(original.join.overlap + longer) else return
  try_join(original, original.join.from + along, overlap)
  workshop.settle()
}

pub fn grab(pointer: Int, at: F64) {
  if @drag is not none { return }
  workshop.settle()
  @drag = @picked.map(original => Drag { pointer, start: at, original })
}

pub fn move(pointer: Int, at: F64) {
  held = @drag else return
  if held.pointer != pointer { return }

  // A key or another finger may have changed the design since the drag began.
  if @picked is none or not workshop.has_settled(held.original.cord, held.original.join) {
    let_go()
    return
  }

  moved = (at - held.start).round().to_int_clamped(-99, 99)
  try_join(held.original, held.original.join.from + moved, held.original.join.overlap)
}

pub fn is_held_by(pointer: Int) -> Bool { @drag?.pointer == pointer }

pub fn let_go() {
  @drag = none
  workshop.settle()
}

// Puts the join back where the drag began.
pub fn cancel() {
  held = @drag else return
  @latest = held.original
  @drag = none
  workshop.abandon(:join)
}
