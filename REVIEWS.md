# Reviews

## 2027-01-08, of f337b66

I found one bug, and four things for the owner to decide.

### The bug: a marble that's dropped in a steeply turned loop falls through its rim

- **Input.** On a bare wall, hang a loop of size 160 at (800, 500), turned by 90 degrees. Pour 1 glass
  marble, with the drain off and "Drop the marble" on. Click (770, 480), in the loop's hollow.
- **The right answer.** It lands on the rim that's drawn under it. SPEC.md says that no marble passes
  through a track, and README.md that a loop's hollow is a fine place for a drop. From (770, 520), on
  the same line of fall, that rim does catch it.
- **What it did.** On the page, it fell straight through the rim, left its trail across it, and spilled
  under "Touched no piece".

On the CPU I tried 365 points in the hollow of a loop of size 100. At 45, 60 and 90 degrees, the marble
left the ring without touching it from 30, 76 and 81 of them, and at -45, -60 and -90 from 28, 51 and 37.
It never did at 0 or 180, or at 8, 20 or 30 either way. README.md's rule for a loop's layers allows
this, so no claim is broken and the referee doesn't object.

### For the owner to decide

I saw each of these, and none breaks a written rule.

1. **The best wall can be lost with no warning.** Have 30 entries, none renamed, where Test 1 has the
   most points and its hand-built wall is hanging. Choose "Bare wall", which asks nothing since the wall
   is in the book, and test it. The page only says "Saved as Test 31", but Test 1 is pushed out, and
   after a reload its wall is nowhere. Should the result say what it pushed out, or the best be kept?
2. **A replaced run can be lost while its page is still open.** "Replace your run?" says that Undo can
   bring it back until the page is closed or reloaded. Agree, and then add a ramp in a second tab.
   Neither tab's Undo now brings it back. Nor does it after 1,000 more edits, and each press of a key
   that turns a piece is one. Should the question promise less, or the run be kept?
3. **A pinch that starts near a piece moves it, and calls off a test.** In a window 390 pixels wide,
   test a ramp at (800, 500), turned by 20 degrees. Pinch with the first finger at (800, 540). Nothing
   zooms, the ramp follows that finger, and the test ends with no result. Should a second finger turn
   the drag into a pinch?
4. **In a flood, most spills can be blamed on no piece.** One ramp of size 160 at (330, 400), turned by
   20 degrees, spills all of 50,000 mixed marbles. On the CPU it's charged with 4,689, and "Touched no
   piece" with 45,311. On the grand tour that row has 11,238 of 20,976 spills, so the worst piece is
   chosen from fewer than half of them. Is that enough to go by?

### What else I tried, and found sound

- **On the page, with a software GPU.** Drops on both sides of each edge of the room, in the bottle,
  under the chute and in the lift's mouth. A click that's held, one that ends outside the picture, and
  the switch turned off during one. Losing the GPU during a drop. The key D after nine kinds of click.
  Names with markup, emoji or another entry's name, over a reload. An edit with storage full, two tabs,
  and 400 random steps with a full book.
- **On the CPU, with the referee.** About 8,500 drops: all over the ready-made runs, in and round loops
  of three sizes at 24 angles, and among edits on 150 random walls of 30 pieces.
- **On the CPU, without it.** About 3,800 drops on each kind of piece in turn, none of which froze in
  the air. Each material tips the smallest and the largest cup. Four whole tests of 50,000 marbles and
  one of 10,000 added up to the bag, and their blame to the tray. All 50,000 do fit in the tray.

I didn't try a real GPU, or a whole test of a crowd on the page.

## 2027-01-09, of 84d344e

The code is the same as above, so that bug is still open. I found two more, and four more things for the
owner to decide. I saw each on the built page, in Chromium with a software GPU and, for a phone, its
emulated touch screen.

### Bug 1: a tap that chooses a piece can also turn it, flip it, resize it or take it down

- **Input.** On a touch screen of 390 by 844, open a new page, which has the grand tour. Press "Zoom in"
  once, and with no piece chosen, tap the long ramp at (830, 810) on the wall.
- **The right answer.** The ramp is chosen, and the wall stays as it is. TICKET.md's case 7 says that a
  tap chooses the ramp, and nobody asked for an edit.
- **What it did.** The piece's tools appeared under the finger, and the same tap pressed Flip. The
  flipped ramp was saved. A tap at (770, 816) turned it, and one at (900, 802) made it smaller.

At that zoom, with one level ramp of size 100 at (1100, 790), a tap at (1135, 790) took the ramp down, and
called off the test that was running. With the phone on its side, at 844 by 390, it needs no zoom: a tap
on the grand tour's loop at (532, 340) turned it. Undo brings back the wall, but not the test. It didn't
happen with a mouse, or with "Drop the marble" on. To see it, send the touches to Chromium itself, by
`Input.dispatchTouchEvent`.

### Bug 2: marbles pour through a spatula that's right under the spout

- **Input.** On a bare wall, hang a level spatula of size 100 at (150, 197). It lies across the whole
  spout, one unit too low to block the bottle. Test 100 steel marbles.
- **The right answer.** Each marble lands on the spatula or waits in the bottle, and can only get past it
  by an end. SPEC.md says that no marble passes through a track.
- **What it did.** Some came out underneath it, and left a trail straight down from the spout to the
  chute. On the CPU, I counted 10 of the 100.

This one is narrow. On the CPU, 6 glass marbles got through, and no wooden one. At y = 198 it was 1 of
steel and 1 of glass, and from 199 to 201 none.

### For the owner to decide

None of these breaks a rule in README.md.

1. **A marble can be called stuck in midair.** Hang a ramp of size 70 at (200, 240), turned by 1 degree,
   and a level one of size 160 at (540, 252). Test 1 wood marble. It rolls slowly along the second and off
   its end, and the test ends as it falls past (825, 458). The label says "1 stuck here" at the empty ramp,
   and that result is saved. Points reward slow runs, so should a marble that's getting somewhere be given
   more than 15 seconds?
2. **A poured marble crosses a turned loop's rim too.** Hang a loop of size 160 at (315, 500), turned by
   90 degrees, and test 1 glass marble. It falls in through the top of the ring without touching it, and
   is then stuck inside. That's README.md's rule for layers, but it looks like passing through a track,
   and a cure for drops alone would leave it. Is it wanted?
3. **On a phone, scrolling from the drawer adds a piece, and calls off a test.** At 390 by 844, the
   buttons for pieces lie across the middle of the screen, and a test's figures are below its foot. Swipe
   up 70 pixels from "Spatula" during a test. The finger never reaches the picture, but a spatula is hung
   on the tray's rim, and the test ends with no result. Should a piece wait until it's over the picture?
4. **A new piece can be hung out of sight.** At 390 by 844, with one ramp at (800, 500), zoom in once and
   tap "Cup". It's hung at (1340, 240), outside the view. Should it go in the part that's shown?

### What else I tried, and found sound

- **In Chromium.** Whole tests of 100 and 1,000 on the grand tour. Their figures, blame, lists of stuck
  marbles and labels all agreed, and the test of 100 gave the same again. Keys after the button with the
  focus is removed or disabled. Escape in the renaming dialog. A window too short for any picture, and
  then a tall one. Coming Back to a cached page after another tab had edited the wall, and editing there.
- **On the CPU.** Cups of three sizes tip under 100 and 1,000 marbles of each material. A flood of 50,000
  on the fruit salad, and one crushed into a bowl with an orange slice under the spout, left no marble
  inside a slice, in three looks a second for 21 seconds.

I didn't try a real phone, a real GPU or another browser.
