# Reviews

These describe the commits that they name. Their bugs have since been fixed, but for the second finger
on a dragged slider, and the owner has settled their ten questions as built. README.md gives those as
known limits.

## 2027-01-08, at 2130b07

I played the built page in Chromium, with a mouse, keys and emulated touch, but on no real phone.
These all came out right:

- 360 random designs and 49 later years, against a model of my own: the verdict, the number of breaks,
  the break that's blamed and the cost. By that model, every gorge can be kept up for seven years.
- 725 random double clicks and taps, on large and small screens: the new join's place, the pick, the
  focus and the cost, with Undo, Redo, Delete or the arrows after some.
- Storage that's full or blocked, which gives a notice, and coming back to a tab that another has
  passed. Also a drag that ends off the bench, and 270 joins on a cable, where a key takes about 0.5 s.

### Bugs, worst first

**1. On a phone, a swipe that starts on unjoined cord can add a join.**

- Input: the ticket's case 7, which is Great River, 9 cords, twist 22° and stagger 1.0 m, on a screen
  of 390 by 844. Put a finger in the middle of cord 4's half metre at 12.0 m, which is 8 pixels from
  the nearest join, and swipe 240 pixels to the left.
- Right: the bench scrolls, and the bridge still takes 210 bundles. The ticket and README.md both say
  that a swipe adds nothing.
- Seen: the bench doesn't scroll. Cord 3 gains a join at 1.5 m, the bridge takes 211, and that's saved
  with no notice. I tried 40 random swipes from unjoined cord near the right of the screen, with a touch
  24 pixels wide. 25 changed the design, and 24 of those added a join. Undo takes it back.

**2. On a phone, scrolling the page can erase the joins that you placed.**

- Input: Little Brook's first design, at 390 by 844. Double-tap cord 1 at 3.0 m, so its joins are at
  2.5 and 6.5 m. Scroll down to the sliders. Put a finger four fifths of the way along the Overlap
  slider, well clear of its knob, and swipe straight down 150 pixels to get back to the bench.
- Right: the page scrolls, and the design stays. The player slid nothing, and README.md says that a
  spare join stays until it's removed.
- Seen: the page scrolls, and Overlap also jumps to 2.0 m and lays all the joins afresh. Cord 1 has one
  join, at 6.0 m. That's saved with no notice, and Undo can only bring yours back until a reload or a
  visit to another gorge. Stagger does the same, and Cords went from 4 to 9. A double tap on "Give it
  up" can also land on a slider, and changed year 1's stagger from 1.5 to 3.0 m.

**3. At a cord's far end, Up and then Down doesn't restore the cord.**

- Input: Little Brook's first design. Pick cord 1's join and press Left. Double-click that cord at
  8.5 m, so its joins are at 6.0 and 8.0 m. Press Up and then Down, or Longer and then Shorter.
- Right: the joins are at 6.0 and 8.0 m again. README.md says that within one run of key presses, going
  back restores everything.
- Seen: they're at 1.0 and 7.5 m. The join at 6.0 m is gone, and the one at 1.0 m is new. Pressing
  Right as well brings them back. With no join nearby, the picked one still ends half a metre off.

### For the owner to decide

- **Give up can end a different upkeep from the one that it asked about.** Leave its question open in
  one tab. In another, give up and keep a new bridge standing. A yes in the first tab ends the new one.
- **One unreadable score costs the whole save.** With a score edited by hand to `"x"`, every gorge's
  design, score and upkeep is gone from the page, with no notice. The old text stays in the browser's
  storage. A damaged design, upkeep or total costs only itself.
- **The advice can say "Cover that spot with a join" where a double click is refused.** At Llama Ford,
  with 5 cords and a stagger of 2.5 m, cord 5 has no room at 2.5 m. The player has to drag a join there
  or change an overlap, and the advice doesn't say so.
- **Little Brook blames last year's builder again once an upkeep is over,** though that builder was the
  player, and the joins on the bench are staggered. README.md only promises years 2 to 7.
- **A kept cord refuses a new join,** though the ticket says "any cord". README.md gives this rule, and
  the notice says to renew the cord first.

## 2027-01-08, at 3f4697b

A second review of the same code, so the bugs above still stand. I played the built page in Chromium,
with a mouse, keys and emulated touch, but on no real phone. Sizes are of the page, in CSS pixels.
These all came out right:

- 38 replays of random designs, 8 of them in later years, with 676 breaks in all. Each caption's load
  was over its limit, and the replay marked just the break that the verdict blames.
- 833 random steps in two tabs, with keys, buttons or the other tab cutting into drags. After each, I
  compared both tabs' joins, sliders, cost and year with the save. The one mismatch led to bug 3.
- Saves made by three older builds, storage that fills up during an upkeep and is then freed, a burst
  of arrow keys, and Enter held on Back a year, Next year, Give up and Send them across.

### Bugs, worst first

**1. A double click on the replay's Close changes the bridge.**

- Input: Little Brook's first design, at 1536 by 730. Send them across, press Magnify the break, and
  double-click the middle of Close.
- Right: the replay closes, and the verdict and the design stay, as after one click. The player touched
  no slider, and Send, Remove, Add a join and Back a year all count a double click once.
- Seen: the floor goes from 4 cords to 8, and from 42 bundles to 66. The verdict and its advice are
  gone, and the village is 18 bundles short. That's saved with no notice, and Undo only lasts until a
  reload or another gorge. Cords also goes to 8 at 1280 by 720, and at 1920 by 950 Twist goes from 26°
  to 17°. It didn't happen at 1400 by 900 or 1920 by 1080.

**2. On a small or sideways phone, the replay plays with the breaking strand out of sight.**

- Input: Little Brook's first design, at 667 by 375 or 360 by 640. Send them across, and tap Magnify
  the break.
- Right: the replay opens on strand 1a slipping, which began the collapse. SPEC.md says that it follows
  the break from strand to strand.
- Seen: it opens scrolled to its bottom, and starts playing. At 667 by 375, none of the strands' picture
  shows, and strand 1a is cut off the end-on picture too. At 360 by 640, the strands' picture shows only
  cord 4. The heading and Close are out of sight at both, and at 390 by 664 and 844 by 390. Scrolling up
  finds them, but takes Pause and Next away. At 390 by 844, all of it fits.

**3. A second finger can leave the bench showing one design while another is saved.**

- Input: Little Brook's first design, on a touch screen of 820 by 1180. Drag Cords from 4 to 6, and keep
  that finger down. Touch cord 1's join with another finger, and lift it. Drag Cords back to 4, let go,
  and reload.
- Right: 4 cords and 42 bundles, as the bench showed. README.md says that the browser keeps your designs.
- Seen: 6 cords and 54 bundles. Without the second finger, it's 4 and 42.

### For the owner to decide

- **A slow double tap on Back a year forgets two years.** Taps 0.45 s apart took year 7 to year 5, and
  there's no Undo for that. Taps 0.3 s apart count once. On a cord, a double tap can take half a second.
- **Lowering Cords forgets the joins that were placed on those cords.** With a join added to cord 4,
  Left and then Right on the slider gives that cord back without it. Undo is the only way back, and
  README.md and How to play only warn of this for Overlap and Stagger.
- **Undo can change the cable that isn't on the bench.** Change the floor's twist, choose Handrail and
  press Undo. The floor's twist goes back, while the bench and the sliders stay on the handrail.
- **In a small, wide window, the verdict takes most of the width.** At 412 by 380, as on a phone's split
  screen, the game gets 148 pixels and the gorges' names overlap. At 341 by 162, which is a small laptop
  zoomed to 400%, it gets 62.
- **In a light high-contrast theme, the ledger's gauge and unearned tassels don't show,** nor do the
  legend's colors. The joins' outlines are black on the dark bench.
