# Reviews

## 2027-01-09, at 878c7f1

One small bug, and none in the packing, the verdicts, the hints or the way out. Stacks A to D are
those in site/src/rules/dead_ends.tests. The window is 1280 by 800, unless another size is given.

### What was tried

All of it was on the built page, in Chromium, in real time. Touch was emulated.

- 315 random stacks, 45 on each display, against a solver written for this review. It agreed with
  every verdict and count of crosses, 82 hints, and 613 ways out with up to two pins. Nothing ran
  out of time. With the processor slowed six times, stack D's way out took five seconds.
- 4,400 random clicks, taps, drags, keys and resizes, with no error and no orange out of place.
- Arrows one after another, double clicks, keys while How to play is open, and 28 window sizes.
- Two tabs, a frozen tab, Back to a page that another tab had changed, saves that were cut short or
  edited, storage that was full, blocked or wiped, and a killed browser.

### Bugs

**1. When a save fails, the notice covers buttons, and its Dismiss can't be seen.**

- **Input:** Block site data in the browser's settings, or fill the site's storage. Open the page,
  and lower a cluster in.
- **Right answer:** The notice shows how to put it away, since the game goes on without saving and
  needs the buttons under it.
- **What it did:** "Your changes couldn't be saved on this device" lay over Next fit, Slide and
  Lower in, and over half of Next on a finished pyramid. At 390 by 800 it lay over Undo, Redo and
  Start over. It was still there after 40 seconds. Its Dismiss is rgb(246 239 220) on
  rgb(242 240 236), in light mode and dark, so that end of the notice looks blank. A click on that
  blank spot does dismiss it.

### For the owner to decide

Each of these follows from a rule or a gap that README.md names, but could hurt a player.

1. **An arrow inside the dashed outline doesn't lift its cluster,** though the ticket says that it
   should. This is README.md's open question, and it's easy to meet. On stack B, pick the King, ask,
   move the mouse to the Jaffa's third arrow from the top, and click. The King is lowered in, the
   Jaffa stays, and the answer is gone. On stack D, lifting one named cluster leaves its outline
   over the middle of another's arrow in 18 of the 115 pairs of cluster and arrow. In 10 of those
   the middle is just outside the outline as it's drawn. For one, lift the Seville, and click the
   Bergamot's lowest arrow: the Seville goes back in. A finger may aim at a gap instead, and then
   nothing says why the arrow didn't work.
2. **A double click or double tap on an arrow lifts nothing, and loses the answer and the pins.** On
   stack C, ask, pin the Clementine, and double-click one of the Bergamot's arrows. It comes out and
   goes straight back, and Undo brings back neither the answer nor the pin. If the mouse shifts one
   pixel between the clicks, the cluster can land somewhere else: from its top arrow, stack A's
   Blood moved to the peak. A double click that lowers a cluster is already kept from lifting it
   again. Should the reverse be too?
3. **A killed browser can lose a finished display.** The shop window was finished in about eight
   seconds, and the browser killed a second later. It came back empty, with the market stall locked.
   README.md warns of lost moves, and an opened display goes with them.
4. **Lift them never asks, however many it lifts, and Undo doesn't outlast a change of display.** On
   stack D, press Lift them, look at the counter, and come back. The six clusters' places are lost.
   Start over would have asked about that many.
5. **On a short phone on its side, an answer squeezes the crate to a sliver.** With stack D's answer
   up, it's 23 pixels high at 667 by 331, and 12 at 568 by 320, where a row needs 45. No cluster's
   name shows. It fits at 640 by 360.

## 2027-01-09, second review, at d59eb87

Two bugs, neither in the rules. This looked where the review above didn't, and the code is the same.
The stacks and the window are as above.

### What was tried

All of it was on the built page, in Chromium. Touch and a pen were emulated, and the GPU was a
software one. Both bugs were also seen in the release build.

- Every spot of every cluster on the seven empty displays, 7,818 in all, against a list made for
  this review. Next fit and Slide reached just those, and each caption named the right layers. A tap
  on each of the 220 gaps in the exploded view aimed the cluster rightly.
- 800 random moves, Undos, Redos, Start overs and Lift thems, against a plain list of stacks. All
  seven displays in one sitting, with the count of leaning clusters and the notes that were played.
- Double clicks and taps on the buttons that move or vanish, at seven window sizes. Enter held or
  repeated on them, the other mouse buttons, a pen, two fingers, a long press, and a drag that ends
  off the canvas.
- Larger text, short desktop windows, high contrast, muting from another tab, two idle minutes (no
  growth in memory to speak of), and a restart of the browser's GPU process.

### Bugs

**1. Once the browser has reset its graphics, the oranges are invisible until a reload.**

- **Input:** With graphics acceleration on, open the page and lower a cluster in. Have the browser's
  GPU process restart, as it does when a graphics driver is reset. Here that was done by DevTools'
  `Browser.crashGpuProcess`, with Chromium started with `--use-gl=angle --use-angle=swiftshader
  --enable-unsafe-swiftshader --ignore-gpu-blocklist --enable-gpu-rasterization --enable-gpu`.
- **Right answer:** The pyramid and the crate are drawn again. The browser gave every canvas back,
  and the game was still running.
- **What it did:** The pyramid and the crate's pictures went blank, with no message. Turning the
  table brought back the board, the gaps, the skewers and the stalks, but no orange, in the pyramid
  or in hand. On stack C it looked as if all twelve clusters were gone. Waiting half a minute didn't
  help, nor did opening another display and coming back. A reload did, with the stack intact, but a
  reload forgets Undo.

**2. A double click on Keep it lifts a cluster out of the stack that was to be kept.**

- **Input:** On stack D, press Way out and wait for the answer. Press Start over, and double-click
  the middle of Keep it. Anything from 80 to 300 ms between the clicks did it.
- **Right answer:** Nothing changes. README.md says that Keep it changes nothing, and the way out's
  ticket says that it doesn't drop the answer.
- **What it did:** The Satsuma, which is behind the button, came out into the hand. There were 13
  gaps in place of 10, that was saved, and the answer was gone. Undo puts the Satsuma back but not
  the answer, and after a reload there's no Undo. A double tap at 1024 by 768 does the same, and at
  1920 by 1000 stack C loses its Seville. It didn't happen at the three phone sizes that were tried.

### For the owner to decide

1. **The mouse changes the aim on its way to Lower in.** On the empty barrow, pick the Blood and
   click the top gap: it leans through layers 2 to 4. Move straight to Lower in and click. It lands
   in layers 1 to 3, and the top gap is still empty. Of 18 aims that were set by a click, on three
   displays, 10 moved like this. It follows from aiming by hovering. Should a clicked aim stay put,
   as a hint does?
2. **On a phone, tapping a cluster in the crate again can lift a second one.** At 390 by 800 on
   stack C, tap the Blood, and a second later tap the same place to put it back. The crate has
   reordered itself, so the Jaffa comes out too. The Blood has gone to the front of the row, half out
   of sight, and without Escape its button is the way to put it back.
3. **"This cluster can't reach that gap" covers Undo, just when it's wanted.** On stack C, pick the
   Oroblanco and click the top gap. The notice lies over Undo, Redo and Start over for about five
   seconds, and on a phone over Way out too. With the mouse waiting where Undo is, it was still there
   after 20 seconds. It does have a × that can be seen.
4. **In a light high-contrast theme, the Sound button can hardly be seen** while the sound is on,
   and nor can the current display's number. Both are cream on white.
