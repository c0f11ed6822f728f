# Kitchen Marble Flood

Kitchen Marble Flood lets you build a marble run on a kitchen wall, and find out how well it works
for one marble or for fifty thousand. Marbles of glass, wood and steel pour from a bottle and have
to reach the checkered chute, where a lift takes them back up. Those that miss land in the spill
tray, and the page points at the piece that spills the most. It runs in a browser that has WebGPU.

## Start it, build a run and test it

Run `stet run` in this folder, and open http://127.0.0.1:8080. On a first visit, a thousand marbles
are already pouring down the grand tour, which is one of three ready-made runs. Then try this:

1. Choose "Bare wall" from the Runs menu. Under Pour, choose 1 and Glass.
2. Click Ramp in the drawer under the wall. Press L six times to make it larger, and the left arrow
   five times to bring its end under the bottle.
3. Click "Test this run". The marble rolls down the ramp and spills, for 0 points. A red label
   points at the ramp, and says "Worst piece: 1 of 1 spill".
4. Press F to flip the ramp, and test again. The marble gets home, for a Score of 100%, a Ride of
   2.1 s and 210 points.
5. Choose "Grand tour" from the Runs menu, and test that. Its Ride is 13.9 s, for 1,390 points.

Points reward a long ride that loses few marbles, so try a larger bag next. Every test is kept in
the scorebook, which can bring its wall back. You can also drag a piece to move it, or its knob to
turn it. Zoom in or slow things down to see the marbles spin, and press `?` for all the keys.

## What's proved and what's only tested

`stet prove` proves the claims, and `stet test` runs the tests. They take about twenty minutes,
since the page's tests draw in software.

**Proved** holds for every input. **Proved of the source** is proved too, but Stet doesn't promise
it on a browser's GPU, since that code also works with floats. **Checked** means that the page tests
it as it runs. Each proof covers one step, such as rolling a marble or charging a spill. That the
page takes those steps at the right times and with the right values is only tested, so no rule in
bold below is proved from end to end.

Much of the testing is done by a referee, which follows every marble through every tick against the
shapes that are drawn, and works out each touch, spill, drop and finish for itself. It runs on the
CPU with up to 400 marbles of any size, on chosen walls and random ones, among edits and crushes.

**Every marble is on the run, in the lift or in the spill tray.** Its type allows no other place,
and one in the tray is always below the tray's rim.
- Proved: rolling never changes a marble's place, and never brings one back above the rim. Only a
  marble in the lift can be poured, and one below the rim can only board by way of the tray. Sending
  a marble back puts it in the lift's shaft, unless it has a fall to be charged first.
- Proved of the source: each marble is counted once, in the place where it is.
- Only tested: when a marble boards, and that the lift pours in order, never two in one place at
  once, and just while the bottle is clear. Every page test checks that the three counts add up to
  the bag.

**No marble passes through a track,** whether it's rolling, dropped or being poured, and even during
an edit. Each piece has thin wires along the middle of its rim, kept in whole numbers. Physics only
proposes a marble's move, and an exact check decides. Each piece then makes the move that it
planned, unless a marble in its way objects. Here, "a wire" is one that stops the marble's layer
(see [Loops](#loops)).
- Proved: a marble's center never rolls onto or across a wire, however far it's asked to go. One
  that starts exactly on a wire may leave by either side. A move within the room is only refused by
  that check or by the tray's rim.
- Proved: a marble that's poured meets no wire between the top of the bottle and where it starts.
  That's at the spout, unless a wire is in its way or within half a unit under it.
- Proved: no marble boards the lift through a piece's wire, and none gets home from lower down than
  the foot of the chute.
- Proved: a marble objects to every planned move that would carry a wire over its center, and a
  piece that obeys carries none over a marble. Adding a wire or planning its move changes no other,
  and a piece that's held keeps its wires where they are.
- Proved: a marble is poured in the back layer, and setting its layer at one loop changes it at no
  other.
- Proved of the source: in the marbles' turn, each moves only as the check allows, and a piece is
  marked as held whenever a marble objects. In the pieces' turn, none comes off the wall or is hung
  again, and each that's on the wall keeps all its wires and obeys its mark.
- Only tested: that a tick takes those turns in order with the same marks, that the wires lie inside
  the drawn pieces and move with them, and that the check lets ordinary moves through. So are the
  other rules for loops, which marbles an edit sends back, and that no piece comes off the wall by
  itself.

**Each spill is charged to the last piece that the marble touched, so the blame adds up to the
spills.**
- Proved: a marble that falls below the tray's rim is charged once, for the last touch that was
  noticed before it fell, and can't be sent back until then. The blame adds up to the spills, and so
  does its ranked list. No piece is charged with more than the one that's named as the worst.
- Proved of the source: counting the spills adds one to the right counter for each fall, and nothing
  else. A counter has 32 bits, and is emptied four times a second.
- Only tested: noticing a touch, forgetting a piece that's gone, counting the marbles that get home,
  and showing the counts. On the page, that's tried with the first 6,000 marbles of a bag of 50,000,
  and with counts that come back after the run or the bag has changed.

**In a test every marble has exactly one go, so Got home, Spilled and Stuck add up to the bag.**
- Proved: pouring a test's marble uses up its go, and it can't be poured again. Rolling, spilling,
  boarding and being sent back don't give it another. A test has no figures until every marble has
  been poured, and each is then counted as just one of home, spilled and stuck.
- Checked whenever figures are made or read from the browser: the three add up to the bag.
- Only tested: that a test starts each marble with one go, which those proofs rely on. So are
  pouring the whole bag, keeping the tray shut, and ending at the right step however late the page
  hears from the GPU.

**A stuck marble is never a spill.**
- Proved: a marble counts as stuck just if it's on the run and not below the tray's rim, and as
  spilled just if it's in the tray or has fallen. The list of stuck marbles adds up to Stuck, most
  first.
- Only tested: finding the nearest rim, the order of ties, and keeping the two labels apart. Every
  page test checks that a result agrees with the blame, and with where the marbles are.

**An entry's figures come from one whole test of exactly the wall, bag and material saved with it.**
- Proved: Score, Ride and Points are rounded as their table says, and Score is 100% only if no
  marble was lost.
- Proved: a new entry has the figures that it was given, and a number higher than any before.
  Renaming changes nothing but that entry's name, and deleting removes only that entry. A group has
  just its own entries, in order, and its latest is the one with the highest number.
- Checked on every call: a test's pieces are never rearranged.
- Only tested: timing each marble, saving the wall, bag and material that were really used, calling
  a test off, that a renaming takes effect, and sharing the book between tabs. On the page, whole
  tests are tried with 1 marble and with 100.

**A group's best entry is never pushed out, and the result names any entry that is.**
- Proved: a full book pushes out just the entry that [its rule](#the-scorebook) names and reports
  it, and refuses a new one only if there's none.
- Only tested: what the result then says.

**A dropped marble is let go exactly where it was asked for, or isn't moved at all. A drop never
changes the wall.**
- Proved: a drop puts the marble on the run at the spot that it's given, having touched no piece, or
  else leaves it just as it was. It never takes a test's marble or one whose fall hasn't been
  charged, and never puts one below the tray's rim.
- Proved of the source: a drop leaves the marble at rest with no spin, at the point to the nearest
  sixteenth of a unit, or else leaves it untouched, and says which. It changes nothing in the
  simulation's copy of the wall.
- Only tested: whether the marble fits, that it's at the exact point, that it gives up its seat in
  the lift, and all of the page's part in a drop.

**A tap or a pinch on the picture never changes the wall or calls off a test.**
- Only tested, with Chromium's own touch events. It hasn't been tried on a real phone, or with a
  pen.

Everything else is only tested, including spin, bounces, collisions, springs, trails, editing,
saving and all that the page shows. Every page test checks that the wall is saved whenever no piece
is held. The page has only been run on a software GPU, so its frame rate on a real one hasn't been
measured.

## The rules

Lengths are in the wall's units, of which it's 1,600 across, and y runs down. Times are the marbles'
own, so pausing, slow motion and a slow computer don't affect them.

### Building

The wall holds 30 pieces, each in a numbered slot. They can be ramps, spoons, funnels, tubes, bowls,
loops, springy spatulas, tipping cups and orange slices. The room's walls and the chute aren't
pieces.

One run is saved in the browser, besides those in the scorebook. You're asked before another
replaces it, unless it's ready-made or in the scorebook. Choosing the wall that's already there
isn't an edit. The keys do nothing while a menu or a dialog is open.

No edit is refused while the marbles run. A piece that's dragged gently pushes marbles along, and
one that's taken down lets its marbles fall. Any other change sends back to the lift each marble
that's in or beside the piece, in its old place and its new. That means a marble whose center is
inside a rubber band stretched round the piece, or within 25 units of the band. All others run on
undisturbed, even between the two places.

- That goes for adding, resizing, flipping, and moving or turning in a pause. Undo, Redo and the
  nudge keys count as whichever change they make.
- When another run is chosen, the old pieces are taken down and the new ones added. Where the same
  kind takes the same slot, it counts as moved.
- A piece that's snatched or jammed comes off the wall, and clears the place that it leaves. It's
  then drawn faint, and marbles pass it. Once the hand is steady it's hung again, and clears the
  place that it takes.
- A marble that's sent back, from the run or the tray, is neither home nor a new spill. It turns up
  at the foot of the lift's shaft, rides up, and is poured in its turn.

### The bottle and the lift

A bag has 1, 100, 1,000, 10,000 or 50,000 marbles. A larger bag has smaller marbles, so that they
all fit in the tray. A marble boards the lift from within 20 units of its shaft, unless a piece is
in the way. The tray drains into the lift unless its gate is shut.

The bottle is blocked while the middle of any piece's rim, as it hangs at rest, lies within the
bottle's glass, from its top at y = 60 down to the spout at y = 196, both included. It then pours
nothing, and marbles that board the lift wait there. The page says "The bottle is blocked by
Orange", and of several pieces names the one in the lowest slot. Once it's clear, pouring goes on in
order at the usual rate. A piece that's dragged gently lags behind the hand, so the bottle also
waits the moment that it takes to get out.

A spatula or a cup that hangs clear can still swing into the bottle, and that doesn't block it or
slow it. Each marble comes straight down the bottle, so it then starts on top of the piece, and can
only get past it round an end.

### Loops

A loop has to cross itself, so its way out is a layer in front of its way in. A marble's center can
only cross the ring where those meet, within 30 units of the line along the middle of the straight
rim. There, each foot of the ring only stops the marbles in its own layer. Everywhere else the ring
stops every marble from both sides, at any angle, size or flip. A marble that lands on the outside
of a turned loop can still roll down to the straight rim, and get in by the way in.

A marble changes layer as it goes over the top, or if it stalls at the bottom, so one that doesn't
get round rolls back down the side that it came up. One that's dropped in the hollow starts in the
layer of the side that it's on. Where loops overlap, a marble has a layer at each.

### Spills, blame and trails

A marble has spilled as soon as its center passes the tray's rim, and it can't roll back over. So a
piece that hangs across the rim is only blamed for what it touches above it. Marbles that it catches
below count as in the tray, and stay there until they roll off or it's changed.

- The blame has a row for marbles that touched no piece, and one for those whose last piece was
  taken down before they landed. When several pieces change at once, as they do for another run,
  each counts as taken down.
- A marble that leaves two pieces at the same instant is charged to the one in the later slot.
- The red label appears once some piece is charged. If that piece is out of view, it waits at the
  nearest edge.
- Changing the run or the bag starts the count again.
- Chalk trails go from blue to gold as a route gets popular. Only a new bag wipes them, and
  otherwise they lose half of their chalk in a minute and a half.

### Tests and points

"Test this run" pours a fresh bag of the chosen size and material. It ends any pause, and can't
start while the bottle is blocked. Pieces start at rest, marbles that get home wait in the lift, and
the tray stays shut whatever its switch says.

A test ends when every marble is home or spilled, or after 15 seconds in which none was poured, got
home, spilled or touched a piece that was new to it, even in the tray. Those still on the run are
then stuck.

| Figure | What it is |
|-|-|
| Score | The percentage of the bag that got home, rounded down |
| Ride | Their mean time from spout to lift, to the nearest tenth of a second, or "–" if none got home |
| Points | Score times Ride as they're shown, rounded down, or 0 with no Ride |

The bottle is right above the chute, so even a bare wall gets a lone marble home, in 2.5 s for 250
points.

The result also gives the blame, and the latest earlier entry for the same bag and material, even if
it has just pushed that one out. It lists each stuck marble under the piece whose rim is nearest as
it's drawn when the test ends, or under "No piece" on a bare wall. Ties go to the lower slot, and an
amber label points at the first piece.

The world stands still at the result until Done is pressed. Stop, any edit in any tab, choosing a
bag or a material, or losing the GPU calls off a test, which records nothing, and closes a result.
Ordinary play then begins with a fresh bag.

### The scorebook

Each finished test is saved in the browser with its wall, bag, material and figures, as "Test 1",
"Test 2" and so on. No number is reused, and all tabs share the book. It groups the entries by bag
and material, most points first, and the earlier first on a tie.

- "Bring back" hangs an entry's wall, as choosing a ready-made run does, and Undo reverses it. It
  leaves the bag and the material as they are.
- An entry can be renamed, with up to 40 characters once they're trimmed. A longer name can't be
  saved, and a blank name or the one that it has already changes nothing. Deleting an entry asks
  first. A renaming or a deletion that the browser can't save is refused, with a notice.
- The book holds 30. A new entry then pushes out the oldest that was never renamed and isn't first
  in its group, as the book stood before. The result says "Test 2 was pushed out to make room", and
  goes on saying so whatever becomes of the new entry.
- The result says "Not saved in the scorebook" if no entry can be pushed out, if the browser can't
  save, or once its entry has left the book by any tab.
- A browser has no lock on what it saves, so two tabs that save within a few milliseconds can clash.
  A tab looks again a second after it adds an entry, and adds it afresh if it was written over. A
  notice then names any entry that's pushed out. A renaming or a deletion in such a clash has to be
  made again, and two identical tests would be kept as one.

### Dropping the marble

"Drop the marble", in the tools under the wall or by the key D, lets you try any part of a run. It's
a switch that starts off, and a bag larger than 1 turns it off and disables it. While it's on, a
click or a tap on the picture takes the marble from wherever it is, and lets it go with its center
at that point, at rest and with no spin. A press that strays a few pixels still counts, at the point
where it ends. No piece is left chosen, even if there's no room. Dragging, pinching and scrolling
work as usual, and drop nothing.

- The marble has to fit among the pieces as they are at that moment, or else the page says "There's
  no room for the marble there". It may touch a rim, but mustn't overlap one, an orange slice or the
  chute. Its center can be from x = 133 to 1,567, and from y = 13 down to just above the tray's rim.
  The hollow of a bowl, cup, funnel, tube or loop is fine. The bottle's glass isn't in its way, and
  nor is a piece that's off the wall.
- It starts afresh, having touched no piece, and being picked up is neither home nor a spill. When
  it does get home or spill, that counts as usual, and the lift later pours it from the bottle.
- In a pause, it's shown at that point and waits there. A blocked bottle doesn't prevent a drop, but
  nothing is dropped while the GPU is away.
- Undo, the trails and the counts so far are left as they are.
- It can't be dropped during a test or while the result is on show. The page says so, the test goes
  on, and the switch stays as it is.

### Touch screens

A tap on a piece chooses it, and a tap on the bare wall chooses none. A touch that begins on the
picture never presses a tool, even one that appears under the finger. The next tap does.

A finger doesn't choose, move or turn a piece until it's lifted or has strayed more than 10 pixels.
If a second finger lands before then, it's a pinch, wherever on the picture either is, even on the
chosen piece's tools. A pinch only moves the view, and leaves the choice as it was. Fingers that
land during a drag can't drag anything, zoom or drop the marble. A pen waits as a finger does, and a
mouse takes its piece at once.

## Limits

- **The 15 seconds can end a slow marble's go.** Rolling along a piece that it has already touched
  isn't news, and nor is falling. So a very slow marble can be called stuck while it's still moving,
  even in midair.
- **In a flood, most spills can be under "Touched no piece",** since many marbles ride on the
  others. The worst piece is then chosen from the rest, which may be fewer than half.
- **Undo can be lost.** It doesn't outlast the page, an edit in another tab clears it, and it only
  goes back 1,000 edits, of which each press of a key is one. A replaced run that isn't in the
  scorebook is then gone.
- **On a phone, a swipe up that starts on a piece in the drawer adds that piece,** and doesn't
  scroll, even if it never reaches the picture. That's an edit, so it calls off a test.
- **A new piece can be hung out of sight.** A click or a tap in the drawer hangs it in the clearest
  part of the wall, which may be outside the view when that's zoomed in.
- **The same test of a crowd may give slightly different figures** on another GPU, or a second time.
- **A marble can sink into a rim in a crush.** On a curve, its center can get up to 2 units past the
  middle of the rim, which is 8 thick.

## The code

It's all in site/src.

| Part | Modules |
|-|-|
| The proved rules | wires, tracks, marbles, counts, ledger, scores, scorebook |
| The room and the bags | room, bags, bottle |
| The pieces | strokes, pieces, loops, layout, runs, fittings |
| Motion, on the GPU | simulation (start here), bodies, crowd, contacts, rig, mounts, hinges, lift, tally, stopwatch |
| The picture | world, trails, viewpoint, art/ |
| The page's state | workshop, trial, progress, bookshelf, pointer |
| The page's views | app, stage, labels, placards, drawer, panel, album, commands |

A module's tests are beside it, as loops.tests is beside loops.stet. simulation.tests also has the
helpers for running a simulation, and referee.tests has the referee. The referee and the spec
functions repeat the code on purpose, so they keep their own geometry and numbers. The page's tests
are in page_tests/, with a file for each subject, and app.tests has those of how it starts.

The page uses Stet's look, icons, menus, dialog, toasts, tooltips, shortcuts, extra/gestures,
extra/undo, and extra/data_table for the scorebook. It leaves extra/zoomable, which would enlarge
the canvas's pixels and take the drags that move pieces. The blame and the stuck marbles are bar
charts in a fixed order, and not tables.
