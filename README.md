# A Bridge Made of Grass

This is a game about making rope, which you play in a browser. You twist grass into two cables, hang
them over a gorge, and send a party of villagers across. If the bridge falls, a replay shows which
strand gave first. There are six gorges, and the fewer bundles of grass a bridge takes, the more
tassels it earns.

It's inspired by the Andean communities that renew grass bridges together. Its places and numbers
are made up, and are no guide to real rope.

To start it, you need Stet and Node 22.15 or later. Run this in the project's folder, and then open
http://127.0.0.1:8080.

    stet run --watch

Stet's pages are experimental, and this one has only been tried in Chromium.

## Your first bridge

A bridge has two *cables*, the floor and the handrail. A cable is a ring of *cords*, and each cord
is three *strands* twisted together. Cord is made in lengths of eight metres at most, so the lengths
have to overlap, and each such place is a *join*. Joins are weak, and weakest when they lie side by
side. To *stagger* them is to shift each cord's joins along from those of the cord before.

Under the picture of the gorge is the *bench*, where one cable's cords are laid out, with a box
round each join. The chart under the cords shows what the cable bears, and how hard it's pulled.

1. A new game opens at Little Brook, with the floor's four joins in line. The cost is "42 of the
   village's 48 bundles", and the forecast under it warns "Floor: bears 318 kg, but meets 326 kg".
2. Press **Send them across**. The verdict is "The floor cable parted at 7.5 m", and its advice ends
   "Stagger them." You can press **Magnify the break** to watch each of the 12 breaks in turn.
3. Set the **Stagger** slider to 1.5 m. The forecast now says "Floor: bears 477 kg, and meets
   326 kg".
4. Send them across again. The verdict is "It held, on 42 bundles", which earns one tassel.
5. To save grass, set **Cords** to 3. Then choose **Handrail**, set its **Cords** to 2, and send
   them across. The verdict is "It held, on 30 bundles", which earns all three.

From there you can go on to the next gorge, or press **Keep it standing**. That begins an *upkeep*,
in which you keep the same bridge up for seven years by renewing its cords as they wear.

## What is proved, and what is only tested

Stet proves these things about the rules, for every design:

- A broken strand's load passes to its surviving neighbors before the next break is decided.
- A join's grip is in proportion to its overlap and its twist.
- Every length of new cord is charged exactly against the village's stock.
- The place where a cable parted has no strand left, and the break that's blamed is in that cable.
- Moving, adding or removing a join takes away no other on its cord, unless a moved one touches or
  covers it.
- From year to year, a cord only gets younger, whole or differently joined by being renewed.

**What the page shows, what each click, tap or key does, and what reaches the browser's storage are
only tested.** So are the pull on a cable, the grass's figures and the advice. It isn't proved that
nothing crashes or runs forever. Touch is emulated in the tests, and no real phone has been tried.

    stet prove    # proves the claims
    stet test     # runs the tests, which need Chromium

## The rules

The known limits, further down, are exceptions to these rules. Some tests make up *random designs*,
at all six gorges. Each has a sag that the party will walk, and two different cables of 2 to 10
cords, with some joins moved or added. A *random upkeep* starts from one that holds, at any gorge
but Great River, and renews cords at random.

### Crossing and breaking

You set each cable's **Cords**, **Twist**, **Overlap** and **Stagger**, and the bridge's **Sag**,
which is how far its middle hangs down. Both cables have to hold, though they may lose strands. Each
try starts with the year's whole stock and the same grass, so the same design always ends the same
way.

These things are proved:

- At every point of a cable, a broken strand carries nothing and the survivors' shares add up to the
  whole pull.
- A broken strand is slack for two metres each way, and the cable changes no further than that. Its
  neighbors are the rest of its cord, and the nearest surviving cord on each side of the ring. Each
  surviving neighbor takes an equal part of its load, to a millionth of the pull, and no other
  strand does.
- Strands break one at a time. Each is the most overloaded in its cable, to a thousandth, once the
  earlier breaks have passed on their load. It's recorded with its load and limit at that step of
  the walk. Breaks stop only when no strand is overloaded or the cable parts.
- In a new cable, a strand in a join takes three parts of the pull to any other's five.
- During a crossing, nothing changes a cable but its recorded breaks. The replay has the same
  cables, before and after each break.
- A success takes every step of the walk, and each step leaves both cables unparted, with no strand
  overloaded. A crossing only fails if the cable that's named has no strand left at some place, or
  someone won't walk it.
- A sag is found too steep just when someone in the party won't walk it. The traveler who refuses is
  the one with the lowest limit.

The rest is only tested. The pull that the party and the sag put on a cable is compared with a
beam's statics. Random designs are compared break for break with a slow model, in
site/src/rules/model.tests, which checks where the party stands at each step and how ties go. They
also check the replay's pull and which strands it says took the load, and that the forecast finds
each cable's tightest spot and warns just when that cable would lose a strand. Other tests check
that the warning of a steep sag and the refusal both name the right traveler.

### Slipping and snapping

These things are proved:

- Grip is in proportion to overlap and twist, more twist always weakens a strand, and the river's
  spray always lessens both grip and strength. An overloaded strand slips if its grip is less than
  its strength, and otherwise snaps.
- In a new cord, a strand has a grip just where its cord is joined. Its grip and its strength come
  from its own join, its own cable's twist, the spray at its own place, and outside a join, the
  grass there.

The figures themselves are only tested, and so is which places are in the spray or have thin grass.

### The cost

A bundle makes two metres of cord, and what's left of one goes into the next length. Lacing and mats
are free. The *ledger*, under the sliders, shows the cost. These things are proved:

- Each cord that's made that year is charged, to the millimetre, for the gorge's span, its own
  overlaps and the sag. For a new bridge, that's every cord in both cables. A sag of s adds 8s²/3 of
  the length, rounded up to a millimetre in each half metre. The ledger's three parts add up to
  that.
- A bridge is refused for want of grass just when it needs more than the year's stock. Its score is
  the fewest bundles that cover it.

The size of a bundle is only tested, as is that the party crosses the bridge that's on the bench and
in the ledger.

### The verdict and its advice

A place where no strand is left is *bare*. A cable parts, and the picture tears, at the bare place
that's nearest its last break, or of two as near, the one nearer 0 m. A break in that cable belongs
to the collapse if it's two metres or less from any bare place, or from a later break that belongs.
The earliest of them began it, and the advice opens by naming that break. If the crossing's first
break was another, the verdict says that it wasn't the cause.

It's proved that a place is named and a break is blamed just when a cable has parted, and that
they're the ones that this rule gives. It's also proved that no break before the blamed one is
within two metres of a bare place in its own cable, and that every bare place is within two metres
of the last break.

Any change that's advised can be made, and the party won't refuse it. A remedy is left out if it
would take a control past its end, take the sag past what the party will walk, or put a join on the
first or last half metre. If none is left, the cause stands alone. Overlap goes by the join that
slipped, and not by the slider. Once Stagger is at its end, the advice is to drag the joins apart.
Building stronger is offered while a cord can be added, or the twist or the overlap could help. A
remedy that the village can't afford is still offered, since grass can be saved elsewhere. In a
later year, no remedy needs a slider. If the collapse began in a cord from an earlier year, the
advice gives that cord's age, and its only remedy is to renew it.

The advice is only tested, on random designs and upkeeps, and with a break at every half metre of
Little Brook. It's also only tested that the verdict's words are about the right place, break and
cause, that the picture tears there, and that the replay marks that break.

### Moving a join

The Overlap and Stagger sliders lay all of a cable's joins afresh, and Undo brings yours back. You
can drag any join along its cord. Left and Right move the join that has the focus, or that's being
dragged. Up and Down change its overlap, as do **Longer** and **Shorter**, and a join with no room
at the far end grows toward 0 m. Keys that are pressed with Alt, Ctrl or Meta are left to the
browser.

Within one drag, going back restores everything. Presses of the arrows, Longer and Shorter make a
*run*, which ends when a join is dragged or another is picked, or when anything else changes the
rope on the bench, the year or a Renew switch. These things are proved:

- Moving a join, or changing its overlap, keeps every other on that cord that it doesn't touch or
  cover, in order and with its old overlap. Each stays in its place, unless that would make a length
  of over eight metres. Then it's drawn in until the length is just eight.
- In a run, a press either changes nothing or is wholly taken back by its opposite, and so on back
  to the run's start. Left and Right move the join half a metre, and the others change its overlap
  by as much, unless it's at its limit.

Whenever a cord is made or loaded, it's checked that its joins touch neither each other nor its
ends, and that no length crosses more than eight metres. That check is proved to accept just those
cords.

If a length would be too long and there's no join to draw in, one is added, and otherwise none is.
The other cords don't change. Those two rules are only tested, as are dragging back, where a longer
join goes, when a run ends, and that the page shows the run's rope.

### Adding a join

Double-click or double-tap a cord to add a join at that *spot*, which is half a metre of one cord.
Both taps have to be on one cord within half a second, and the first gives the spot. Pointing at a
join only picks it, and the chart, the labels, a single tap and a swipe add nothing. **Add a join**,
or the A key anywhere on the bench, adds one to the picked join's cord, and just one for a double
click or a held key.

A join needs half a metre of unjoined cord on each side. If there's no room, nothing changes, and a
notice says why. The new join is picked and has the focus. It's saved, and is one step to undo, even
if the village can't afford it. These things are proved:

- The new join covers the spot, has the overlap of that cable's slider, and is the most nearly
  centered that fits. It's refused for want of room just when no place fits.
- Every other join of that cable stays as it was. Removing the new one straight away is never
  refused, and gives back the same rope, from which the cost is worked out.
- The spot for Add a join is the middle of the cord's longest unjoined stretch. Here and in
  centering, a tie goes to the nearer 0 m.

It's only tested which cord and spot you pointed at, that a double click or tap is told from a drag
or a swipe, and that the page puts the new rope on the bench and leaves the other cable alone.

### Removing a join

A spare join stays until it's removed. **Remove** takes away the picked join, and so does Delete or
Backspace anywhere on the bench. A double click or a held key removes just one. That's saved, and is
one step to undo. The nearest join on its cord is then picked, and has the focus. If it's refused,
nothing changes, and a notice says why.

It's proved that a removal leaves the cord's other joins as they were, and is refused just when the
two lengths would make one of over eight metres. All the rest is only tested, including that it's
the picked join that goes.

### Keeping it standing

When a bridge holds, **Keep it standing** makes that crossing year 1 of seven. Each later year, you
choose cords to renew, and send the same party across. The aim is the lowest total of bundles.

- Each cord has a **Renew** switch, which is one step to undo, within that year. A renewed cord is
  from the same grass, and starts with the old cord's joins, which you can then change or add to.
  Switching off restores the old cord. Any other cord is *kept*, and trying to change its joins says
  why you can't. The sliders and Bring back are disabled.
- Each later year has a harvest, of 19, 28, 40, 58, 74 or 120 bundles in the gorges' order, and
  nothing carries over. Renewed cords are charged in full, and rounded up to bundles together. The
  total counts what this year's choices would take.
- A cord wears as it ages, but weighs the same. A broken strand stays broken until its cord is
  renewed, and the verdict counts and blames only this year's breaks.
- With six cords or more, the bench gives each one's number on a tag, beside its age. A new bridge
  shows no warning triangles. Little Brook's story leaves out last year's builder, who is now you.
- **Next year** goes on from a year that held. Nothing is spent or worn until then, so a collapse
  costs nothing. From year 3, **Back a year** reopens the year before as you sent it, and forgets
  the later one.
- When year 7 holds, the upkeep is finished, and each gorge's tab shows its lowest total. Year 7
  stays on the bench, and can't be changed, until you leave its verdict. After that or **Give up**,
  the bench has year 1's design. No later year changes a best score or a tassel.

These things are proved:

- In each year, the renewed cords are whole and of age 0. Every other is a year older, with the same
  joins and all its old breaks. The sag, the twists and the numbers of cords stay the same. The
  cords of age 0 are the ones that are charged to that harvest.
- Each year of a cord's age takes a tenth of its strands' original strength and grip, and leaves
  their shares of the pull as if they were new. What's left is rounded down to the gram once, so
  29,698 g is 20,788 g at age 3.
- A year starts from the cables as now laid, with their old breaks made again in order, by the usual
  rule. A strand starts slack just where it's within two metres of one of its own.
- A cord gets a warning triangle just when the forecast's pull would overload one of its strands.
- Every year that's over held, and there are at most six. Going on a year and then back gives the
  same first bridge and renewals, whatever was chosen in between.
- Ending an upkeep never raises the gorge's lowest total, and records a lower one. It changes no
  best score or best design, and no other gorge's upkeep, total or design.
- Give up only acts after you've said yes.

Whenever a crossing starts, it's checked that its old breaks don't part a cable.

It's only tested that the cords renewed in each year are just the ones that you switched on, with
the joins that you gave them, and that each break is put down to the right cable and cord. The same
goes for the harvests' sizes, that the forecast's pull is the crossing's hardest, that the total is
the seven years' sum, and that year 1's design comes back at the end. Random upkeeps are compared
with the slow model, break for break and bundle for bundle.

### What's saved

The browser keeps each gorge's design, best score and upkeep, with this year's choices. Two tabs at
one gorge show the same design or upkeep, and a change in one empties the other's Undo. So does a
reload, or a visit to another gorge. A saved design that can't be read gives way to the gorge's
first design, and a damaged upkeep to the gorge's own. Neither costs anything else.

Each gorge's best design is saved with its score, until a new bridge holds on as few bundles or
fewer. **Bring back** puts both its cables and its sag on the bench, as one step to undo, and is
disabled while they're there. The design is sent across unseen whenever it's loaded or replaced, and
is only offered if it holds on just that score. If it's missing or damaged, its score stays, with no
button until it's matched or beaten.

The same first bridge and renewals always give the same years. Only those are saved, and the earlier
years are played again from them, unseen, whenever an upkeep is opened or its year changes. That
takes about a quarter of a second in year 7 at Great River.

- It's proved that recording a crossing replaces its gorge's score and best design together, just
  when it's of year 1 and there was no lower score. No other gorge's score or best design changes.
- Whenever an upkeep is loaded, it's checked that each earlier year can be paid for and holds, and
  that each renewal is of a cord that's there. If not, it's dropped as damaged.
- It's only tested that a crossing is recorded just when it held, that old and damaged saves are
  read, and that the years come out the same after other tries, Undo, reloads and a second tab.

### Touch, dialogs and small screens

Scrolling never changes your bridge or what's saved. A finger on the bench drags a join if its
middle lands on one, to within a pixel or so, and anywhere else it scrolls. A tap close to a join
still picks it, and a click or a tap on the cords doesn't scroll the bench.

A slider waits to see what a finger does. It moves for a tap, or for a drag that starts along it,
and not for one that starts up or down or that only stops the page from gliding.

Closing a dialog changes nothing, unless you agree to something. A double click or double tap that
closes one does just what one click does, since that spot takes no press for half a second.

On a sideways phone, the verdict stands beside the page, and the view doesn't close in on the party
as it does in a wide gorge on other screens. So the whole bridge shows as it's crossed and as it
falls. On a page of at least 667 by 375 or 360 by 640, the replay keeps its heading, its buttons and
the whole picture of the strands in sight. The rest may need a scroll. On a smaller page, it opens
at its top.

None of this is proved. Tests scroll from every control and from the edges of joins, close each
dialog with a double click and a double tap, and open the replay at many sizes. A touch that stops a
glide, and a double click slower than half a second, have no test.

## Known limits

- Lowering Cords forgets the joins that you placed on the cords that go. Only Undo brings them back.
- Undo and Redo cover both cables, so they can change the one that isn't on the bench.
- If you put a second finger on a join while you drag a slider, its value at that moment can be
  saved. Drag it back to where it began, and the save differs from the bench until your next change.
- A slow double tap on Back a year can forget two years, and there's no Undo for that.
- If another tab starts a new upkeep while Give up's question is open, a yes ends the new one.
- If one saved score can't be read, the whole save is set aside with no notice, and every gorge
  starts over.
- The advice can say to cover a spot with a join where there's no room to add one. Drag a join
  there, or change an overlap.
- A kept cord takes no new join until it's renewed, and a notice says so.
- Once an upkeep is over, Little Brook's story blames last year's builder again.
- In a small, wide window, such as 412 by 380, the verdict takes most of the width.
- A light high-contrast theme hides the ledger's gauge, the unearned tassels and the legend's
  colors, and the joins' outlines are hard to see.

## The code and its tests

The code is in site/src. The rules and their proofs are in rules/, the drawing is in paint/, and the
controls are in views/. What a pointer or a key does on the bench is in input/, starting from
pointer.stet and keys.stet. To see how the page holds its bridge, start from workshop.stet.

A file's tests are beside it, except that the bench's are in input/ by subject: picking, dragging,
nudging, adding, removing and scrolling. The page's tests read back its words, its figures and some
of its pixels. After every event, they check that the next change would start from the bridge that's
saved. They compare random moves by the keys with the same moves by a drag. One test plays the first
bridge above, and another plays a three-tassel design for each gorge.

The page uses Stet's starter look, tabs, dialog, toasts, tooltips, icons and extra/undo. It leaves
three parts that might fit. extra/data_table is for rows to sort and filter, and the ledger and the
years are a few fixed figures. extra/zoomable enlarges a finished picture, and the magnifier draws
one of its own that follows the break. widgets/shortcuts feeds a page's commands to a palette and a
help sheet, and the only keys here are the bench's own.
