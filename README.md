# A Bridge Made of Grass

A game about making rope. Twist grass into cords and cords into two cables, hang them over a gorge,
and send the village across. There are six gorges, and the fewer bundles a bridge takes, the more
tassels it earns. It's inspired by the Andean communities that renew grass bridges together. Its
places and numbers are made up, and are no guide to real rope.

It's written in Stet, whose pages are experimental. It has only been tried in Chromium.

    stet run --watch    # serves it at http://127.0.0.1:8080, with Node 22.15 or later
    stet prove          # proves the claims
    stet test           # runs the tests, which need Chromium

## An open question

Should the advice leave out a remedy that the village can't afford? Today it's still offered, since
the control allows it and the grass can often be saved elsewhere. So a player who adds a cord may be
told that the village is short, and have to trim something else before sending anyone across.

## How to play

1. Set the **cords**, **twist**, **overlap** and **stagger** of the floor and the handrail, and the
   bridge's **sag**. The chart under the cords shows what the cable bears, and how hard it's pulled.
2. Drag any join along its cord. With a join picked, Left and Right move it, and Up and Down change
   its overlap. The Overlap and Stagger sliders lay all the joins afresh, and Undo brings yours back.
3. **Send them across.** If a strand goes, **Magnify the break** replays each break in turn.

Both cables have to hold, though they may lose strands. Each try starts with the whole stock and the
same grass, so the same design always ends the same way. The browser keeps your designs and scores.

## The rules, and how they're checked

The rules are in site/src/rules, the drawing in site/src/paint, and the controls in site/src/views.
Most of the proofs are about calls that return. That nothing panics or runs forever is only tested.

**A broken strand's load passes to its surviving neighbors before the next break is decided.** Its
neighbors are the rest of its cord, and the nearest surviving cord on each side of the ring. It's
slack for two metres each way.

- Proved: at every point of a cable, a broken strand carries nothing and the survivors' shares add up
  to the whole pull. A break gives each neighbor an equal part, to a millionth of the pull, and
  changes no other strand's share. So a cable can't be in a state where the load has yet to move.
- Proved: each recorded break was over its limit, breaks stop only when no strand is overloaded or
  the cable has parted, and a crossing with a parted cable never counts as a success.
- Only tested: which strands count as neighbors, the order of the breaks, the pull that the party
  and the sag put on a cable, and that the replay matches the crossing.

**A join slips according to its overlap and twist.** Its grip is in proportion to both, and is less
in the river's spray. If the grip is more than the grass itself bears, the strand snaps instead.

- Proved: more overlap or more twist always grips better, and more twist always weakens a strand. A
  strand has a grip just where its cord is joined, and its failure is a slip just when that grip is
  less than its strength.
- Only tested: the figures themselves, and that a strand is given the grip of its own join.

**Every length of cord is charged exactly against the village's stock.** A bundle makes two metres,
and what's left of one goes into the next length. Lacing and mats are free.

- Proved: the lengths that are charged add up, to the millimetre, to every cord's span plus its
  overlaps, with the allowance for sag. The ledger's three parts add up to the same. A bridge is
  refused just when that's more than the stock, and its score is the fewest bundles that cover it.
- Only tested: the size of the allowance for sag.
- Checked whenever a cord is made or loaded: its joins don't touch, and no length is too long.

**The advice after a collapse is about the break that began it.** A cable parts at the place of its
last break. That break belongs to the collapse, and so does any earlier one in that cable that's two
metres or less from a later one that belongs. The earliest of them began it. The advice opens by
naming that break. If the crossing's first break was another, the verdict says that it wasn't the cause.

- Proved: a break is blamed just when a cable has parted. It's in that cable, and is the earliest
  that belongs.
- Only tested: that the verdict's words are about that break, which cause they give, and that the
  replay marks it.

**Any change that's advised can be made, and the party won't refuse it.** A remedy is left out if it
would take a control past its end, take the sag past what the party will walk, or put a join on the
first or last half metre. If none is left, the cause stands alone. Overlap goes by the join that
slipped, and not by the slider. Once Stagger is at its end, the advice is to drag the joins apart.
Building stronger is offered while a cord can be added, or the twist or the overlap could help.
The stock isn't considered, as the open question above says.

- Proved: a sag is found too steep just when someone in the party won't walk it, and the traveler
  who's picked has the party's lowest limit.
- Only tested: that the warning and the refusal name that traveler, and which remedies are offered,
  on drawn designs with a break at every mark.

All that the page shows is only tested, by reading back its words, its figures and some of its pixels.
A test also plays a three-tassel design for each gorge.

## Stet's parts

The page uses the starter's look, tabs, dialog, icons and extra/undo. It leaves two that might fit.
extra/data_table is for rows to sort and filter, and the ledger is four fixed figures.
extra/zoomable enlarges a finished picture, and the magnifier draws one of its own that follows the
break.
