# Reviews

## 2027-01-08, of f337b66

I found one bug, and four things for the owner to decide.

### The bug: a marble that's dropped in a steeply turned loop falls through its rim

- **Input.** On a bare wall, hang a loop of size 160 at (800, 500), turned by 90 degrees. Pour 1 glass
  marble, with the drain off and "Drop the marble" on. Click (770, 480), in the loop's hollow.
- **The right answer.** It lands on the rim that's drawn under it. SPEC.md says that no marble passes
  through a track, and README.md that a loop's hollow is a fine place for a drop. From (770, 520), on
  the same line of fall, that rim does catch it.
- **What it did.** On the page, it fell straight through the rim, left its trail across it, and spilled
  under "Touched no piece".

On the CPU I tried 365 points in the hollow of a loop of size 100. At 45, 60 and 90 degrees, the marble
left the ring without touching it from 30, 76 and 81 of them, and at -45, -60 and -90 from 28, 51 and 37.
It never did at 0 or 180, or at 8, 20 or 30 either way. README.md's rule for a loop's layers allows
this, so no claim is broken and the referee doesn't object.

### For the owner to decide

I saw each of these, and none breaks a written rule.

1. **The best wall can be lost with no warning.** Have 30 entries, none renamed, where Test 1 has the
   most points and its hand-built wall is hanging. Choose "Bare wall", which asks nothing since the wall
   is in the book, and test it. The page only says "Saved as Test 31", but Test 1 is pushed out, and
   after a reload its wall is nowhere. Should the result say what it pushed out, or the best be kept?
2. **A replaced run can be lost while its page is still open.** "Replace your run?" says that Undo can
   bring it back until the page is closed or reloaded. Agree, and then add a ramp in a second tab.
   Neither tab's Undo now brings it back. Nor does it after 1,000 more edits, and each press of a key
   that turns a piece is one. Should the question promise less, or the run be kept?
3. **A pinch that starts near a piece moves it, and calls off a test.** In a window 390 pixels wide,
   test a ramp at (800, 500), turned by 20 degrees. Pinch with the first finger at (800, 540). Nothing
   zooms, the ramp follows that finger, and the test ends with no result. Should a second finger turn
   the drag into a pinch?
4. **In a flood, most spills can be blamed on no piece.** One ramp of size 160 at (330, 400), turned by
   20 degrees, spills all of 50,000 mixed marbles. On the CPU it's charged with 4,689, and "Touched no
   piece" with 45,311. On the grand tour that row has 11,238 of 20,976 spills, so the worst piece is
   chosen from fewer than half of them. Is that enough to go by?

### What else I tried, and found sound

- **On the page, with a software GPU.** Drops on both sides of each edge of the room, in the bottle,
  under the chute and in the lift's mouth. A click that's held, one that ends outside the picture, and
  the switch turned off during one. Losing the GPU during a drop. The key D after nine kinds of click.
  Names with markup, emoji or another entry's name, over a reload. An edit with storage full, two tabs,
  and 400 random steps with a full book.
- **On the CPU, with the referee.** About 8,500 drops: all over the ready-made runs, in and round loops
  of three sizes at 24 angles, and among edits on 150 random walls of 30 pieces.
- **On the CPU, without it.** About 3,800 drops on each kind of piece in turn, none of which froze in
  the air. Each material tips the smallest and the largest cup. Four whole tests of 50,000 marbles and
  one of 10,000 added up to the bag, and their blame to the tray. All 50,000 do fit in the tray.

I didn't try a real GPU, or a whole test of a crowd on the page.
