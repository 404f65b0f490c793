# Reviews

## 2027-01-08, at 2130b07

I played the built page in Chromium, with a mouse, keys and emulated touch, but on no real phone.
These all came out right:

- 360 random designs and 49 later years, against a model of my own: the verdict, the number of breaks,
  the break that's blamed and the cost. By that model, every gorge can be kept up for seven years.
- 725 random double clicks and taps, on large and small screens: the new join's place, the pick, the
  focus and the cost, with Undo, Redo, Delete or the arrows after some.
- Storage that's full or blocked, which gives a notice, and coming back to a tab that another has
  passed. Also a drag that ends off the bench, and 270 joins on a cable, where a key takes about 0.5 s.

### Bugs, worst first

**1. On a phone, a swipe that starts on unjoined cord can add a join.**

- Input: the ticket's case 7, which is Great River, 9 cords, twist 22° and stagger 1.0 m, on a screen
  of 390 by 844. Put a finger in the middle of cord 4's half metre at 12.0 m, which is 8 pixels from
  the nearest join, and swipe 240 pixels to the left.
- Right: the bench scrolls, and the bridge still takes 210 bundles. The ticket and README.md both say
  that a swipe adds nothing.
- Seen: the bench doesn't scroll. Cord 3 gains a join at 1.5 m, the bridge takes 211, and that's saved
  with no notice. I tried 40 random swipes from unjoined cord near the right of the screen, with a touch
  24 pixels wide. 25 changed the design, and 24 of those added a join. Undo takes it back.

**2. On a phone, scrolling the page can erase the joins that you placed.**

- Input: Little Brook's first design, at 390 by 844. Double-tap cord 1 at 3.0 m, so its joins are at
  2.5 and 6.5 m. Scroll down to the sliders. Put a finger four fifths of the way along the Overlap
  slider, well clear of its knob, and swipe straight down 150 pixels to get back to the bench.
- Right: the page scrolls, and the design stays. The player slid nothing, and README.md says that a
  spare join stays until it's removed.
- Seen: the page scrolls, and Overlap also jumps to 2.0 m and lays all the joins afresh. Cord 1 has one
  join, at 6.0 m. That's saved with no notice, and Undo can only bring yours back until a reload or a
  visit to another gorge. Stagger does the same, and Cords went from 4 to 9. A double tap on "Give it
  up" can also land on a slider, and changed year 1's stagger from 1.5 to 3.0 m.

**3. At a cord's far end, Up and then Down doesn't restore the cord.**

- Input: Little Brook's first design. Pick cord 1's join and press Left. Double-click that cord at
  8.5 m, so its joins are at 6.0 and 8.0 m. Press Up and then Down, or Longer and then Shorter.
- Right: the joins are at 6.0 and 8.0 m again. README.md says that within one run of key presses, going
  back restores everything.
- Seen: they're at 1.0 and 7.5 m. The join at 6.0 m is gone, and the one at 1.0 m is new. Pressing
  Right as well brings them back. With no join nearby, the picked one still ends half a metre off.

### For the owner to decide

- **Give up can end a different upkeep from the one that it asked about.** Leave its question open in
  one tab. In another, give up and keep a new bridge standing. A yes in the first tab ends the new one.
- **One unreadable score costs the whole save.** With a score edited by hand to `"x"`, every gorge's
  design, score and upkeep is gone from the page, with no notice. The old text stays in the browser's
  storage. A damaged design, upkeep or total costs only itself.
- **The advice can say "Cover that spot with a join" where a double click is refused.** At Llama Ford,
  with 5 cords and a stagger of 2.5 m, cord 5 has no room at 2.5 m. The player has to drag a join there
  or change an overlap, and the advice doesn't say so.
- **Little Brook blames last year's builder again once an upkeep is over,** though that builder was the
  player, and the joins on the bench are staggered. README.md only promises years 2 to 7.
- **A kept cord refuses a new join,** though the ticket says "any cord". README.md gives this rule, and
  the notice says to renew the cord first.
