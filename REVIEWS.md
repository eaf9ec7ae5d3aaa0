# Reviews

## 2027-01-09, at 878c7f1

One small bug, and none in the packing, the verdicts, the hints or the way out. Stacks A to D are
those in site/src/rules/dead_ends.tests. The window is 1280 by 800, unless another size is given.

### What was tried

All of it was on the built page, in Chromium, in real time. Touch was emulated.

- 315 random stacks, 45 on each display, against a solver written for this review. It agreed with
  every verdict and count of crosses, 82 hints, and 613 ways out with up to two pins. Nothing ran
  out of time. With the processor slowed six times, stack D's way out took five seconds.
- 4,400 random clicks, taps, drags, keys and resizes, with no error and no orange out of place.
- Arrows one after another, double clicks, keys while How to play is open, and 28 window sizes.
- Two tabs, a frozen tab, Back to a page that another tab had changed, saves that were cut short or
  edited, storage that was full, blocked or wiped, and a killed browser.

### Bugs

**1. When a save fails, the notice covers buttons, and its Dismiss can't be seen.**

- **Input:** Block site data in the browser's settings, or fill the site's storage. Open the page,
  and lower a cluster in.
- **Right answer:** The notice shows how to put it away, since the game goes on without saving and
  needs the buttons under it.
- **What it did:** "Your changes couldn't be saved on this device" lay over Next fit, Slide and
  Lower in, and over half of Next on a finished pyramid. At 390 by 800 it lay over Undo, Redo and
  Start over. It was still there after 40 seconds. Its Dismiss is rgb(246 239 220) on
  rgb(242 240 236), in light mode and dark, so that end of the notice looks blank. A click on that
  blank spot does dismiss it.

### For the owner to decide

Each of these follows from a rule or a gap that README.md names, but could hurt a player.

1. **An arrow inside the dashed outline doesn't lift its cluster,** though the ticket says that it
   should. This is README.md's open question, and it's easy to meet. On stack B, pick the King, ask,
   move the mouse to the Jaffa's third arrow from the top, and click. The King is lowered in, the
   Jaffa stays, and the answer is gone. On stack D, lifting one named cluster leaves its outline
   over the middle of another's arrow in 18 of the 115 pairs of cluster and arrow. In 10 of those
   the middle is just outside the outline as it's drawn. For one, lift the Seville, and click the
   Bergamot's lowest arrow: the Seville goes back in. A finger may aim at a gap instead, and then
   nothing says why the arrow didn't work.
2. **A double click or double tap on an arrow lifts nothing, and loses the answer and the pins.** On
   stack C, ask, pin the Clementine, and double-click one of the Bergamot's arrows. It comes out and
   goes straight back, and Undo brings back neither the answer nor the pin. If the mouse shifts one
   pixel between the clicks, the cluster can land somewhere else: from its top arrow, stack A's
   Blood moved to the peak. A double click that lowers a cluster is already kept from lifting it
   again. Should the reverse be too?
3. **A killed browser can lose a finished display.** The shop window was finished in about eight
   seconds, and the browser killed a second later. It came back empty, with the market stall locked.
   README.md warns of lost moves, and an opened display goes with them.
4. **Lift them never asks, however many it lifts, and Undo doesn't outlast a change of display.** On
   stack D, press Lift them, look at the counter, and come back. The six clusters' places are lost.
   Start over would have asked about that many.
5. **On a short phone on its side, an answer squeezes the crate to a sliver.** With stack D's answer
   up, it's 23 pixels high at 667 by 331, and 12 at 568 by 320, where a row needs 45. No cluster's
   name shows. It fits at 640 by 360.
