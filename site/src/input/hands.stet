// Adding, moving or removing one join at a time, by the pointer or the keys.
import widgets/toasts
import ../rules/cord { Join, Mark }
import ../rules/design { Role, Rope }
import ../rules/nudges { Nudge, Run }
import ../rules/wear { Wear }
import ../words
import ../workshop

pub data Pick { role: Role, cord: Size, join: Join }

// The pointer's place is in marks.
data Drag { pointer: Int, start: F64, original: Pick }

// A run of presses, and the bench as it left it.
data Nudges { run: Run, after: Rope, wear: Wear }

// A new year or a Renew switch gives the bench another cord, even if its joins are the same.
fn Nudges.is_current(self) -> Bool { @after == workshop.rope and @wear == workshop.wear }

var latest: Pick? = none
var drag: Drag? = none
var nudges: Nudges? = none

// A run can take away the joins that it added, so it mustn't outlast any other change to the rope.
tested claim if @nudges is some(so_far) {
  so_far.after == workshop.rope and so_far.wear == workshop.wear
}

task end_nudges {
  restart on workshop.rope, workshop.wear

  if @nudges is some(so_far) and not so_far.is_current() { @nudges = none }
}

// A pick lapses if its join has gone, as after a slider or Undo.
pub live picked: Pick? = if @latest is some(pick) and is_on_bench(pick) { pick } else { none }

fn is_on_bench(pick: Pick) -> Bool {
  pick.role == workshop.role
    and workshop.rope.cords.get(pick.cord) is some(cord)
    and cord.joins.has(pick.join)
}

pub fn pick(cord: Size, join: Join) {
  // A drag lapses with its pick.
  if @picked is none { @drag = none }
  chosen = Pick { role: workshop.role, cord, join }
  if @drag is not none or @latest == chosen { return }
  @latest = chosen
  @nudges = none
}

// Whether a cord's joins have to stay as they are this year. If so, a notice says why.
pub fn refuses(cord: Size) -> Bool {
  if not workshop.is_fixed(workshop.role, cord) { return false }
  toasts.show(if workshop.is_finished { words.finished } else { words.kept(cord) }, duration: 8s)
  true
}

// Moves the picked join, or changes its overlap.
pub fn nudge(way: Nudge) {
  let_go()
  current = @picked else return
  if refuses(current.cord) { return }
  run = match @nudges {
    some(so_far) if so_far.is_current() => so_far.run.after(way)
    else => Run(workshop.rope, current.cord, current.join).after(way)
  }

  after = run.rope()
  workshop.try_rope(:join, _ => after)
  workshop.settle()
  @latest = Pick { ..current, join: run.join }
  @nudges = Nudges { run, after, wear: workshop.wear }
}

// Picks the join that's over a mark, or else adds one there. If it can't, a notice says why.
pub fn add(cord: Size, mark: Mark) {
  let_go()
  if workshop.rope.cords[cord].join_at(mark) is some(there) {
    pick(cord, there)
    return
  }

  if refuses(cord) { return }
  (after, join) = workshop.rope.with_join_over(cord, mark) else {
    toasts.show(words.no_room(cord, mark, workshop.rope.pattern.overlap), duration: 8s)
    return
  }

  workshop.try_rope(:join, _ => after)
  workshop.settle()
  pick(cord, join)
}

// Takes away the picked join, and picks the nearest on its cord. Returns false if it has to stay.
pub fn remove() -> Bool {
  let_go()
  current = @picked else panic("no join is picked")
  whole = workshop.rope.cords[current.cord]
  place = whole.joins.find(current.join) else panic("a picked join is on the bench")
  rest = whole.without(place) else return false
  workshop.try_rope(:join, rope => rope.with_cord(current.cord, rest))
  workshop.settle()
  nearest = rest.joins.min_by(join => (join.from - current.join.from).abs())
  pick(current.cord, nearest else panic("no gorge is crossed by a single length"))
  true
}

pub fn grab(pointer: Int, at: F64) {
  if @drag is not none { return }
  workshop.settle()
  @drag = @picked.map(original => Drag { pointer, start: at, original })
}

pub fn move(pointer: Int, at: F64) {
  held = @drag else return
  if held.pointer != pointer { return }

  // A key or another finger may have changed the design since the drag began.
  if @picked is none or not workshop.has_settled(held.original.cord, held.original.join) {
    let_go()
    return
  }

  moved = (at - held.start).round().to_int_clamped(-99, 99)
  original = held.original
  if workshop.is_fixed(original.role, original.cord) {
    // A press that goes nowhere only picks the join.
    if moved != 0 and refuses(original.cord) { let_go() }
    return
  }

  join = cord.fitted_join(workshop.gorge.span, original.join.from + moved, original.join.overlap)
  workshop.try_rope(:join, rope => rope.with_join_changed(original.cord, original.join, join))
  @latest = Pick { ..original, join }
  if join != original.join { @nudges = none }
}

pub fn is_held_by(pointer: Int) -> Bool { @drag?.pointer == pointer }

pub fn let_go() {
  @drag = none
  workshop.settle()
}

// Puts the join back where the drag began.
pub fn cancel() {
  held = @drag else return
  @latest = held.original
  @drag = none
  workshop.abandon(:join)
}
