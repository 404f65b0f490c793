# A Bridge Made of Grass

A game about making rope. Twist grass into cords and cords into two cables, hang them over a gorge,
and send the village across. There are six gorges, and the fewer bundles a bridge takes, the more
tassels it earns. It's inspired by the Andean communities that renew grass bridges together. Its
places and numbers are made up, and are no guide to real rope.

It's written in Stet, whose pages are experimental. It has only been tried in Chromium.

    stet run --watch    # serves it at http://127.0.0.1:8080, with Node 22.15 or later
    stet prove          # proves the claims
    stet test           # runs the tests, which need Chromium

## How to play

1. Set the **cords**, **twist**, **overlap** and **stagger** of the floor and the handrail, and the
   bridge's **sag**. The chart under the cords shows what the cable bears, and how hard it's pulled.
2. Drag any join along its cord. Left and Right move the join that has the focus, or that's being
   dragged, and Up and Down change its overlap. **Remove** takes away the picked join, and so does
   Delete or Backspace anywhere on the bench. Keys pressed with Alt, Ctrl or Meta are left to the
   browser. The Overlap and Stagger sliders lay all the joins afresh, and Undo brings yours back.
3. Double-click or double-tap a cord to add a join there. **Add a join** puts one in the longest
   unjoined stretch of the picked join's cord, and so does the A key anywhere on the bench.
4. **Send them across.** If a strand goes, **Magnify the break** replays each break in turn.

On a sideways phone, the verdict stands beside the page, and the view doesn't close in on the party as
it does in a wide gorge on other screens. So the whole bridge shows as it's crossed and as it falls.
On a page of at least 667 by 375 or 360 by 640, the replay keeps its heading, its buttons and the whole
picture of the strands in sight. The rest may need a scroll. On a smaller page, it opens at its top.

Scrolling never changes your bridge or what's saved. A slider waits to see what a finger does. It moves
for a tap, or for a drag that starts along it, and not for one that starts up or down or that only
stops the page from gliding. The bench has one rule: **if the middle of the touch lands on a join, it
drags that join. Anywhere else, it scrolls and changes nothing.** That's to within a pixel or so. A tap
close to a join still picks it.

Closing a dialog changes nothing either, unless you agree to something. A double click or double tap
that closes one does just what one click does, since that spot takes no press for half a second.

Both cables have to hold, though they may lose strands. Each try starts with the year's whole stock and
the same grass, so the same design always ends the same way. The browser keeps your designs and scores.
Two tabs at one gorge show the same design, and a change in one empties the other's Undo. So does a
reload, or a visit to another gorge. A saved design that can't be read gives way to the gorge's first
design, and the rest are kept.

## Keeping it standing

When a bridge holds, **Keep it standing** makes that crossing year 1 of seven. Each later year, you
choose cords to renew, and send the same party across. The aim is the lowest total of bundles.

- **Wear.** A cord's age is 0 in the year that it's made. Each year of age takes a tenth of its
  strands' original strength and grip. What's left is rounded down to the gram once, so 29,698 g is
  20,788 g at age 3. Age changes neither weight nor shares of the pull.
- **Old breaks.** A broken strand stays broken until its cord is renewed. Each year starts from the
  cables as now laid, with the remaining breaks made again in their old order. The verdict counts
  and blames only this year's.
- **Renewing.** Each cord has a Renew switch, which is one step to undo, within that year. A renewed
  cord is whole, of age 0 and from the same grass. It starts with the old cord's joins, which you can
  then change or add to. Switching off restores the old cord. Any other cord is *kept*, and trying to
  change its joins, or to add one, says why you can't. The sliders and Bring back are disabled.
- **Grass.** Each later year has a harvest, of 19, 28, 40, 58, 74 or 120 bundles in the gorges' order,
  and nothing carries over. Renewed cords are charged in full, and rounded up to bundles together.
- **What's shown.** A cord has a warning triangle if the forecast finds one of its strands
  overloaded, which a new bridge never shows. With six cords or more, the bench gives each one's number
  on a tag, beside its age. The total counts what this year's choices would take. Little Brook's story
  leaves out last year's builder, who is now you.
- **A collapse** costs nothing. If it began in a kept cord, the advice gives that cord's age and says
  to renew it. Otherwise it's the usual advice, without the remedies that need a slider.
- **Next year** goes on from a year that held, and nothing is spent or worn until then. From year 3,
  **Back a year** reopens the year before as you sent it, and forgets the later one.
- **When year 7 holds,** the upkeep is finished, and each gorge's tab shows its lowest total. Year 7
  stays on the bench, and can't be changed, until you leave its verdict. After that or **Give up**,
  which asks first, the bench has year 1's design. No later year changes a best score or a tassel.
- **Each gorge's upkeep is saved,** with this year's choices, and two tabs share it. One that's
  damaged is dropped, and costs nothing else.

## Known limits

- Lowering Cords forgets the joins that you placed on the cords that go. Only Undo brings them back.
- Undo and Redo cover both cables, so they can change the one that isn't on the bench.
- If you put a second finger on a join while you drag a slider, its value at that moment can be
  saved. Drag it back to where it began, and the save differs from the bench until your next change.
- A slow double tap on Back a year can forget two years, and there's no Undo for that.
- If another tab starts a new upkeep while Give up's question is open, a yes ends the new one.
- One saved score that can't be read sets the whole save aside, with no notice.
- The advice can say to cover a spot with a join where there's no room to add one. Drag a join there,
  or change an overlap.
- A kept cord takes no new join until it's renewed.
- Once an upkeep is over, Little Brook's story blames last year's builder again.
- In a small, wide window, such as 412 by 380, the verdict takes most of the width.
- A light high-contrast theme hides the ledger's gauge, the unearned tassels and the legend's colors,
  and the joins' outlines are hard to see.

## The rules, and how they're checked

The rules are in site/src/rules, the drawing in site/src/paint, and the controls in site/src/views.

The proofs are about the rules, and not about the page around them. **What the page shows, what each
click, tap or key does, and what reaches the browser's storage are only tested.** Nor is it proved
that nothing crashes or runs forever. The known limits above are exceptions to the rules below.

Some tests make up *random designs*, at all six gorges. Each has a sag that the party will walk, and
two different cables of 2 to 10 cords, with some joins moved or added. A *random upkeep* starts from
one that holds, at any gorge but Great River, and renews cords at random.

**A broken strand's load passes to its surviving neighbors before the next break is decided.** Its
neighbors are the rest of its cord, and the nearest surviving cord on each side of the ring. It's
slack for two metres each way.

- Proved: at every point of a cable, a broken strand carries nothing and the survivors' shares add up
  to the whole pull. A break gives each neighbor an equal part, to a millionth of the pull, and
  changes no other strand's share. So a cable can't be in a state where the load has yet to move.
- Proved: the neighbors are just those above, and a break changes the cable for two metres each way
  and no further.
- Proved: strands break one at a time. Each is the most overloaded in its cable, to a thousandth, once
  the earlier breaks have passed on their load. It's recorded with its load and limit at that step of
  the walk. Breaks stop only when no strand is overloaded or the cable parts.
- Proved: in a new cable, a strand in a join takes three parts of the pull to any other's five.
- Proved: during a crossing, nothing changes a cable but its recorded breaks. The replay has the same
  cables, before and after each break.
- Proved: a success takes every step of the walk, and each step leaves both cables unparted, with no
  strand overloaded. A crossing only fails if the cable that's named has no strand left at some
  place, or someone won't walk it.
- Only tested: the pull that the party and the sag put on a cable, which is compared with a beam's
  statics. Also where the party stands at each step, and how ties go. For these, random designs are
  compared break for break with a slow model, in site/src/rules/model.tests.
- Only tested, on random designs: the replay's pull, and which strands it says took the load. Also that
  the forecast finds each cable's tightest spot, and warns just when that cable would lose a strand.

**A join slips according to its overlap and twist.** Its grip is in proportion to both, and is less
in the river's spray. If the grip is more than the grass itself bears, the strand snaps instead.

- Proved: grip is in proportion to overlap and twist, more twist always weakens a strand, and the
  spray always lessens both grip and strength. A failure is a slip just when the grip is less than
  the strength.
- Proved: in a new cord, a strand has a grip just where its cord is joined. Its grip and its strength
  come from its own join, its own cable's twist, the spray at its own place, and outside a join, the
  grass there.
- Only tested: the figures themselves, and which places are in the spray or have thin grass.

**Every length of cord is charged exactly against the village's stock.** A bundle makes two metres,
and what's left of one goes into the next length. Lacing and mats are free.

- Proved: each cord that's made that year is charged, to the millimetre, for the gorge's span, its own
  overlaps and the sag. For a new bridge, that's every cord in both cables. A sag of s adds 8s²/3 of
  the length, rounded up to a millimetre in each half metre. The ledger's three parts add up to that.
- Proved: a bridge is refused for want of grass just when it needs more than the year's stock. Its
  score is the fewest bundles that cover it.
- Only tested: the size of a bundle, that the party crosses the bridge that's on the bench, and that
  the ledger is of the same bridge.
- Checked whenever a cord is made or loaded: its joins touch neither each other nor its ends, and no
  length crosses more than eight metres. The check is proved to accept just those cords.

**Your best design, brought back and sent across, holds on just the score that's shown.** Each
gorge's is kept with its score, until a bridge holds on as few bundles or fewer. **Bring back** puts
both its cables and its sag on the bench, as one step to undo, and is disabled while they're there.
If the design is missing or damaged, its score stays, with no button until it's matched or beaten.
If a saved score itself can't be read, the whole save is set aside, and every gorge starts over.

- Proved: recording a crossing replaces its gorge's score and best design together, just when it's of
  year 1 and there was no lower score. No other gorge's score or best design changes.
- Checked whenever a best design is loaded or replaced: it's sent across unseen, and is only offered
  if it holds on its score.
- Only tested: that a crossing is recorded just when it held, and reading old and damaged saves.

**Moving a join, or changing its overlap, never takes away another that it doesn't touch or cover.**
Where a length would pass eight metres, the next join is drawn just near enough, or one is added if
there's none. Within one drag or one run of key presses, going back restores everything. The
presses are the arrows, Longer and Shorter, and taking them back in reverse order restores the cord at
each step. One that changed nothing needs no taking back. A join with no room at the far end grows
toward 0 m. A run ends when a join is dragged or another is picked, or anything else changes the rope
on the bench, or the year, or a switch.

- Proved: a move keeps every other join on that cord that the moved one doesn't touch or cover, in
  order and with its old overlap. Each stays in its place, unless that would make a length of over
  eight metres. Then it's drawn in until the length is just eight.
- Proved: in a run, a press either changes nothing or is wholly taken back by its opposite, and so on
  back to the run's start. Left and Right move the join half a metre, and the others change its overlap
  by as much, unless it's at its limit.
- Only tested: that a join is added only where one is needed, and that the other cords don't change.
  Also where a longer join goes, when a run ends, that the page shows the run's rope, and dragging back.

**A spare join stays until it's removed, which changes no other.** That's saved, and is one step to
undo. The nearest join on its cord is then picked, and has the focus. A double click or a held key
removes just one. If a length would be over eight metres, nothing changes, and a notice says why.

- Proved: a removal leaves the cord's other joins as they were, and is refused just when the two
  lengths would make one of over eight metres.
- Only tested: that it's the picked join that goes, and all the rest of the above.

**An added join covers the spot that you pointed at, and changes no other. Removing it gives back the
same rope and cost.** A spot is half a metre of one cord. The join has the overlap of that cable's
slider, and needs half a metre of unjoined cord on each side. Of the places that fit and cover the
spot, it takes the most nearly centered. If none fits, nothing changes, and a notice says why. Pointing
at a join only picks it, and the chart, the labels, a single tap and a swipe add nothing. Both
taps have to be on one cord within half a second, and the first gives the spot. **Add a join** points
at the middle of the longest unjoined stretch, once for a double click or a held key. Every tie goes to
the nearer 0 m. The new join is picked and has the focus. It's saved, and is one step to undo, even if
the village can't afford it. A click or a tap on the cords doesn't scroll the bench.

- Proved: given a cord and a spot, the new join covers that spot, has the slider's overlap, and is the
  most nearly centered that fits. It's refused for want of room just when no place fits.
- Proved: every other join of that cable stays as it was. Removing the new one straight away is never
  refused, and gives back the same rope, from which the cost is worked out.
- Proved: finding the middle of a cord's longest unjoined stretch, for Add a join.
- Only tested: which cord and spot you pointed at, telling a double click or tap from a drag or a
  swipe, and that the page puts the new rope on the bench and leaves the other cable alone.

**The verdict gives a place where no strand is left, and its advice is about the break that began
the collapse.** Such a place is *bare*. A cable parts, and the picture tears, at the bare place that's
nearest its last break, or of two as near, the one nearer 0 m. A break in that cable belongs to the
collapse if it's two metres or less from any bare place, or from a later break that belongs. The
earliest of them began it. The advice opens by naming that break. If the crossing's first break was
another, the verdict says that it wasn't the cause.

- Proved: a place is named, and a break is blamed, just when a cable has parted. Both are in that
  cable, and are the ones that this rule gives.
- Proved: no break before the blamed one is within two metres of a bare place in its own cable. When a
  cable parts, every bare place is within two metres of its last break.
- Only tested: that the verdict's words are about that place and that break, and which cause they
  give, on random designs. Also that the picture tears there, and that the replay marks the break.

**Any change that's advised can be made, and the party won't refuse it.** A remedy is left out if it
would take a control past its end, take the sag past what the party will walk, or put a join on the
first or last half metre. If none is left, the cause stands alone. Overlap goes by the join that
slipped, and not by the slider. Once Stagger is at its end, the advice is to drag the joins apart.
In a later year, no remedy needs a slider, and a kept cord's only remedy is to renew it.
Building stronger is offered while a cord can be added, or the twist or the overlap could help.
A remedy that the village can't afford is still offered, since grass can be saved elsewhere.

- Proved: a sag is found too steep just when someone in the party won't walk it. The traveler who
  refuses is the one with the lowest limit.
- Only tested: the advice itself, on random designs and upkeeps, and with a break at every half metre
  of Little Brook. Also that the warning and the refusal name that traveler.

**From year to year, a cord only gets younger, whole or differently joined by being renewed, and is
then charged exactly to that harvest.**

- Proved: in each year of an upkeep, the renewed cords are of age 0 and have no old break. Every other
  is a year older, with the same joins and all its old breaks, in their order. The sag, the twists and
  the numbers of cords stay the same. The cords of age 0 are the ones that are charged, as above.
- Proved: each strand's strength and grip are worn by its own cord's age, and its share of the pull is
  as if it were new. The old breaks are then made again, by the usual rule, and a strand starts slack
  just where it's within two metres of one of its own.
- Proved: a cord gets a warning triangle just when the forecast's pull would overload one of its
  strands. That this is the crossing's hardest pull is only tested.
- Checked whenever a crossing starts: its old breaks don't part a cable.
- Only tested: that the cords renewed in each year are just the ones that you switched on, with the
  joins that you gave them. Also the harvests' sizes, and that each break is put down to the right
  cable and cord. Random upkeeps are compared with the slow model, break for break and bundle for
  bundle.

**The same first bridge and renewals always give the same years.** Only those are saved, and the
earlier years are played again from them, unseen, whenever an upkeep is opened or its year changes.
That takes about a quarter of a second in year 7 at Great River.

- Proved: every year that's over held, and there are at most six. Going on a year and then back gives
  the same first bridge and renewals, whatever was chosen in between.
- Proved: ending an upkeep never raises the gorge's lowest total, and records a lower one. It changes
  no best score or best design, and no other gorge's upkeep, total or design.
- Proved: Give up only acts after a yes. Nothing checks that it's still the same upkeep, so if another
  tab starts a new one while the question is open, the yes ends that one.
- Checked whenever an upkeep is loaded: each earlier year can be paid for and holds, and each renewal
  is of a cord that's there. If not, the gorge has its own design on the bench.
- Only tested: that the years come out the same after other tries, Undo, reloads and a second tab. Also
  that the total is the seven years' sum, and that year 1's design comes back at the end.

The page's tests read back its words, its figures and some of its pixels. After every event, they
check that the next change would start from the bridge that's saved. They compare random moves of a
join by the keys with the same moves by a drag. A test also plays a three-tassel design for each gorge.
Others scroll from every control and from the edges of joins, close each dialog with a double click and
a double tap, and open the replay at many sizes. Touch is emulated, and no real phone has been tried.
A touch that stops a glide, and a double click slower than half a second, have no test.

## Stet's parts

The page uses the starter's look, tabs, dialog, toasts, tooltips, icons and extra/undo. It leaves
three that might fit. extra/data_table is for rows to sort and filter, and the ledger and the years
are a few fixed figures. extra/zoomable enlarges a finished picture, and the magnifier draws one of
its own that follows the break. widgets/shortcuts feeds a page's commands to a palette and a help
sheet, and the only keys here are the bench's own.
