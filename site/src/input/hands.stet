// Picking one join at a time, and adding, moving or removing it. Each change that's refused shows a
// notice that says why.
import widgets/toasts
import ../draft
import ../rules/cord { Join, Mark }
import ../rules/design { CordId, Design, Role, Rope }
import ../rules/nudges { Nudge, Run }
import ../tending
import ../words
import ../workshop

pub data Pick { role: Role, cord: Size, join: Join }

// The pointer's place is in marks.
data Drag { pointer: Int, start: F64, original: Pick }

var latest: Pick? = none
var drag: Drag? = none

// The presses that have brought the latest pick to where it is.
var run: Run? = none

// A run can take away the joins that it added, so it mustn't outlast any other change to the rope.
tested claim if @run is some(run) { run.rope() == workshop.rope and run.wear == workshop.wear }

task end_run {
  restart on workshop.rope, workshop.wear

  if @run is some(run) and not run.is_current(workshop.rope, workshop.wear) { @run = none }
}

// A run belongs to its pick, so the two are only ever replaced together.
fn replace_pick(pick: Pick, run: Run? = none) {
  if pick == @latest { return }
  @latest = pick
  @run = run
}

// A pick lapses if its join has gone, as after a slider or Undo.
pub live picked: Pick? = if @latest is some(pick) and is_on_bench(pick) { pick } else { none }

fn is_on_bench(pick: Pick) -> Bool { pick.role == workshop.role and is_in(workshop.design, pick) }

fn is_in(design: Design, pick: Pick) -> Bool {
  design.rope(pick.role).cords.get(pick.cord) is some(cord) and cord.joins.has(pick.join)
}

pub fn pick(cord: Size, join: Join) {
  // A drag lapses with its pick.
  if @picked is none { @drag = none }
  if @drag is none { replace_pick(Pick { role: workshop.role, cord, join }) }
}

// Whether a cord's joins have to stay as they are this year.
pub fn is_fixed(cord: Size) -> Bool {
  tending.is_finished or workshop.wear.is_kept(CordId { role: workshop.role, index: cord })
}

fn why_fixed(cord: Size) -> Text {
  if tending.is_finished { words.finished } else { words.kept(cord) }
}

fn tell(why: Str) { toasts.show(why, duration: 8s) }

// Puts a rope on the bench, as one step to undo.
fn change_to(rope: Rope) {
  draft.try_rope(:join, _ => rope)
  draft.end_gesture()
}

// Moves the picked join, or changes its overlap.
pub fn nudge(way: Nudge) {
  let_go()
  current = @picked else return
  if is_fixed(current.cord) { return tell(why_fixed(current.cord)) }
  so_far = @run else Run(workshop.rope, workshop.wear, current.cord, current.join)
  next = so_far.after(way)
  change_to(next.rope())
  replace_pick(Pick { ..current, join: next.join }, run: next)
}

// Picks the join that's over a mark, or else adds one there.
pub fn add(cord: Size, mark: Mark) {
  let_go()
  if workshop.rope.cords[cord].join_at(mark) is some(there) { return pick(cord, there) }
  if is_fixed(cord) { return tell(why_fixed(cord)) }
  (after, join) = workshop.rope.with_join_over(cord, mark)
    else return tell(words.no_room(cord, mark, workshop.rope.pattern.overlap))

  change_to(after)
  pick(cord, join)
}

// Adds a join in the longest unjoined stretch of the picked join's cord.
pub fn add_to_picked_cord() {
  index = @picked?.cord else return
  add(index, workshop.rope.cords[index].roomiest_mark())
}

// Takes away the picked join, and picks the nearest on its cord.
pub fn remove() {
  current = @picked else return
  if is_fixed(current.cord) { return tell(why_fixed(current.cord)) }
  let_go()
  whole = workshop.rope.cords[current.cord]
  place = whole.joins.find(current.join) else panic("a picked join is on the bench")
  rest = whole.without(place) else return tell(words.needed(current.cord, current.join))
  change_to(workshop.rope.with_cord(current.cord, rest))
  nearest = rest.joins.min_by(join => (join.from - current.join.from).abs())
  pick(current.cord, nearest else panic("no gorge is crossed by a single length"))
}

pub fn grab(pointer: Int, at: F64) {
  if @drag is not none { return }
  draft.end_gesture()
  @drag = @picked.map(original => Drag { pointer, start: at, original })
}

pub fn move(pointer: Int, at: F64) {
  held = @drag else return
  if held.pointer != pointer { return }
  original = held.original

  // A key or another finger may have changed the design since the drag began.
  if @picked is none or not is_in(draft.before_gesture.design, original) { return let_go() }

  moved = (at - held.start).round().to_int_clamped(-99, 99)
  if is_fixed(original.cord) {
    // A press that goes nowhere only picks the join.
    if moved == 0 { return }
    tell(why_fixed(original.cord))
    return let_go()
  }

  join = cord.fitted_join(workshop.gorge.span, original.join.from + moved, original.join.overlap)
  draft.try_rope(:join, rope => rope.with_join_changed(original.cord, original.join, join))
  replace_pick(Pick { ..original, join })
}

pub fn is_held_by(pointer: Int) -> Bool { @drag?.pointer == pointer }

pub fn let_go() {
  @drag = none
  draft.end_gesture()
}

// Puts the join back where the drag began.
pub fn cancel() {
  held = @drag else return
  replace_pick(held.original)
  @drag = none
  draft.cancel_gesture(:join)
}
