# Kitchen Marble Flood

A marble run on a kitchen wall, simulated and drawn in the browser by WebGPU. Marbles of glass, wood
and steel pour from a bottle, and have to reach the checkered chute, where a lift takes them back up.
Those that miss land in the spill tray.

- **Build** from ramps, spoons, funnels, tubes, bowls, loops, springy spatulas, tipping cups and
  orange slices, or start from one of three ready-made runs. Drag a piece to move it, and its knob to
  turn it. The run is saved in the browser, and you're asked before another replaces it, unless it's
  ready-made or in the scorebook. `?` lists the keys, which do nothing while a menu or a dialog is
  open.
- **Pour** 1, 100, 1,000, 10,000 or 50,000 marbles. Zoom in, or slow things down, to see them spin.
- **Read the wall.** Chalk trails go from blue to gold as a route gets popular, and a red label points
  at the piece that spills most, as in "Worst piece: 3,759 of 24,115 spills". If that piece is out of
  view, the label waits at the nearest edge.
- **Drop** a lone marble by hand, to try any part of the run without waiting for it to get there.
- **Test** the run to see whether a change helped. Each test earns points, and goes in a scorebook.

```
stet run      # serves it at http://127.0.0.1:8080
stet prove    # proves the claims
stet test     # takes about twenty minutes, since the page's tests draw in software
```

## On a touch screen

A tap on a piece chooses it, and a tap on the bare wall chooses none. A touch that begins on the
picture never presses a tool, even one that appears under the finger. The next tap does.

A finger doesn't choose, move or turn a piece until it's lifted, or has strayed more than 10 pixels,
which is too far for a tap. If a second finger lands before then, it's a pinch, wherever on the picture
either is, even on the chosen piece's tools. A pinch only moves the view, and leaves the choice as it
was. Once a drag has begun, other fingers can't drag anything, zoom or drop the marble. A pen waits as
a finger does, and a mouse takes its piece at once.

## Dropping the marble

"Drop the marble", in the tools under the wall or by the key D, is a switch that starts off. It's only
for the bag of 1, and a larger bag turns it off and disables it. While it's on, a click or a tap on the
picture takes the marble from wherever it is, and lets it go with its center at that point, at rest and
with no spin. No piece is chosen. Dragging, pinching and scrolling work as usual, and drop nothing.

- The marble has to fit, with the pieces as they are at that moment. It mustn't overlap a rim, an orange
  slice or the chute, or reach outside the room, and its center must be above the tray's rim. Otherwise
  it's left alone, and the page says "There's no room for the marble there". The hollow of a bowl, cup,
  funnel, tube or loop is fine.
- It starts afresh, having touched no piece. Being picked up is neither home nor a spill. When it does
  get home or spill, that counts as usual, and the lift later pours it from the bottle.
- In a pause, it's shown at that point and waits there. A blocked bottle doesn't prevent a drop.
- The wall, Undo, the trails and the counts so far are left as they are.
- **It can't be dropped during a test, or while the result is on show,** since a test gives each marble
  exactly one go, from the spout. The page says so, the test goes on, and the switch stays as it is.

## Tests and points

"Test this run" pours a fresh bag of the chosen size and material, and gives each marble one go. It
ends any pause, and can't start while the bottle is blocked. Pieces start at rest, marbles that get
home wait in the lift, and the tray stays shut whatever its switch says.

A test ends when every marble is home or spilled, or after 15 seconds in which none was poured, got
home, spilled or touched a piece that was new to it. Those still on the run are then stuck. All times
are the marbles' own, so pausing, slow motion and a slow computer don't affect them.

| | |
|-|-|
| Score | The percentage of the bag that got home, rounded down |
| Ride | Their mean time from spout to lift, to the nearest tenth of a second, or "–" if none got home |
| Points | Score times Ride as they're shown, rounded down, or 0 with no Ride |

So a bare wall gets a lone marble home in 2.5 s for 250 points, and a longer ride that loses few
marbles beats it. The result also gives the latest earlier entry for the same bag and material, the
blame, and a list of where marbles stuck. Each of those counts under the piece whose rim is nearest,
or "No piece" on a bare wall. Ties go to the lower slot, and an amber label points at the first piece.

The world stands still at the result until Done is pressed. Stop, any edit in any tab, or choosing a
bag or a material calls off a test, which records nothing, and closes a result. Ordinary play then
begins with a fresh bag.

## The scorebook

Each finished test is saved in the browser, with its wall, bag, material and figures, as "Test 1",
"Test 2" and so on. No number is reused, and all tabs share the book. It groups the entries by bag and
material, most points first, and the earlier first on a tie.

- "Bring back" hangs an entry's wall, as choosing a ready-made run does, and Undo reverses it.
- An entry can be renamed, with up to 40 characters, trimmed. A blank name changes nothing. Deleting
  an entry asks first.
- The book holds 30. A new entry then pushes out the oldest that was never renamed and isn't first in
  its group, as the book stood before. The result says "Test 2 was pushed out to make room".
- If there's no such entry, or the browser can't save, the result says "Not saved in the scorebook". It
  also says that once its entry has left the book, by any tab, and it still names any that was pushed out.

## Editing while the marbles run

No edit is refused. A piece that's dragged gently pushes marbles along, and one that's taken down lets
its marbles fall. **Any other change sends back to the lift each marble that's in the piece or beside
it, in its old place and its new.** That means a marble whose center is inside a rubber band stretched
round the piece, or within 25 units of the band. All others run on undisturbed, even between the two
places.

- That goes for adding, resizing, flipping, and moving or turning in a pause. Undo, Redo and the
  nudge keys count as whichever change they make.
- When another run is chosen, the old pieces are taken down and the new ones added. Where the same
  kind takes the same slot, it counts as moved.
- A piece that's snatched or jammed comes off the wall, and clears the place that it leaves. It's
  then drawn faint and is no track, so marbles that arrive pass it. Once the hand is steady it's hung
  again, and clears the place that it takes.
- A marble that's sent back, from the run or the tray, is neither home nor a new spill. It turns up at
  the foot of the lift's shaft, rides up, and is poured in its turn.

## A blocked bottle

The bottle is blocked while the middle of any piece's rim, as it hangs at rest, lies within the
bottle's glass, from its top at y = 60 down to the spout at y = 196, both included. It then pours
nothing, and marbles that board the lift wait there. The page says "The bottle is blocked by Orange",
and of several pieces names the one in the lowest slot. Once it's clear, pouring goes on in order at
the usual rate.

A piece that's dragged gently lags a little behind the hand. So the bottle also waits the moment that
it takes to get out, or an orange slice would carry off the first marbles inside it.

A spatula or a cup that hangs clear of the bottle can still swing into it. That doesn't block it, and
pouring goes on at the usual rate. But each marble comes straight down the bottle, so it then starts on
top of the piece instead of at the spout, and can only get past it round an end.

## Loops

A loop has to cross itself, so its way out is a layer in front of its way in. A marble's center can only
cross the ring where those meet, within 30 units of the middle of the straight rim. Everywhere else the
ring stops every marble from both sides, at any angle, size or flip.

- The 30 units are measured from the line along the middle of that rim, and not from its midpoint. A lone
  marble that rolls along the rim meets the ring 35 to 53 units from that point.
- So a marble that lands on the outside of a turned loop can still roll down to the straight rim, and get
  in by the way in.
- A marble changes layer as it goes over the top, or if it stalls at the bottom, so one that doesn't get
  round rolls back down the side that it came up. Where loops overlap, a marble has a layer at each.

## Its rules

There are four kinds of check below. **Proved** holds for every input. **Proved of the source** is
proved too, and `stet prove` fails if it's broken, but Stet doesn't promise it on a browser's GPU,
since that code also works with floats. **Checked** means that the page tests it as it runs. The rest
is **only tested**.

Each proof covers one step, such as rolling a marble or charging a spill. That the page takes those
steps at the right times, and gives them the right values, is only tested. So no rule in bold is proved
from end to end.

Much of that testing is done by a referee, in referee.tests. It follows every marble through every
tick, against the shapes that are drawn, and works out each touch, spill and finish for itself. It
runs on the CPU, with up to 400 marbles of any size, on chosen walls and on random ones.

**Every marble is on the run, in the lift or in the spill tray.** A marble's place is one of those
three by its type, and one in the tray is always below the tray's rim.
- Proved: rolling never changes a marble's place, and never brings one back above the rim. Only a
  marble in the lift can be poured, and one that's below the rim can only board the lift by way of
  the tray. Sending a marble back puts it in the lift's shaft, unless it has a fall to be charged first.
- Proved of the source: each marble is counted once, in the place where it is.
- Only tested: that a marble boards when it reaches the lift, and that the lift pours marbles in order,
  never two in one place at once, and just while the bottle is clear. Every page test checks, after
  each event, that the three counts add up to the bag.

**No marble passes through a track,** whether it's rolling, dropped or being poured, and even while the
run is being edited. Each piece has thin wires along the middle of its rim, kept in whole numbers.
Physics only proposes a marble's move, and an exact check decides. Then each piece makes the move that
it planned, unless a marble in its way objects, which holds the piece still. Every wire stops every
marble, except at the foot of a loop's ring. That has two layers, and each of them only stops the
marbles in its own.
- Proved: a marble's center never rolls onto or across a wire of its layer, however far it's asked to
  go. One that starts exactly on a wire may leave by either side. A move within the room is only
  refused by that check or by the tray's rim.
- Proved: a marble that's poured meets no such wire between the top of the bottle and where it starts.
  That's at the spout, unless a wire is in its way or within half a unit under it.
- Proved: no marble boards the lift through such a wire of a piece, and none gets home from lower
  down than the foot of the chute.
- Proved: a marble objects to every planned move that would carry such a wire over its center, and a
  piece that obeys the objections carries none over a marble. Adding a wire or planning its move
  changes no other, and a piece that's held keeps its wires where they are.
- Proved: a marble is poured in the back layer, and setting its layer at one loop leaves it as it was
  at every other.
- Proved of the source: in the marbles' turn, each moves only as that check allows, and a piece is
  marked as held whenever a marble objects. In the pieces' turn, none comes off the wall or is hung
  again, and each that's on the wall keeps all its wires and obeys its mark.
- Only tested: that a ring can only be crossed within 30 units of its straight rim, when a marble changes
  layer, and which one a dropped marble starts in. The referee watches loops of any angle, size and flip.
- Only tested: which marbles an edit sends back, and that this is done whenever a piece is hung or
  comes off the wall. The referee watches every kind of edit, made at any instant.
- Only tested: that a tick takes those two turns in order, with the same marks. That the wires lie
  inside the drawn pieces and move with them, and that the check lets ordinary moves through. That a
  piece never comes off the wall by itself, and that a change of layer never drops a marble through the
  side of a loop. The referee watches crowds that are crushed against each stroke of each kind of piece,
  that swing a cup or a spatula, that are poured on a piece just under the spout, and that go through
  overlapping loops.
- A marble's edge can sink into a rim in a crush. On a curve, its center can get up to 2 units past
  the middle of the rim, which is 8 thick.

**Each spill is charged to the last piece that the marble touched, so the blame adds up to the
spills.** The blame also has a row for marbles that touched no piece, and one for pieces that are gone.
- Proved: a marble that falls below the tray's rim is charged once, for the last touch that was noticed
  before it fell, whatever it meets down there. It can't be sent back until it's charged. The blame
  adds up to the spills, and so does the ranked list. No piece is charged with more than the one that's
  named as the worst.
- Proved of the source: counting the spills adds one to the right piece's counter for each fall, and
  adds nothing else to it. A counter has 32 bits, and is emptied four times a second.
- Only tested: noticing a touch, forgetting a piece that's gone, counting the marbles that get home,
  and bringing the counts back and showing them. On the page, that's tried with the first 6,000
  marbles of a bag of 50,000, with the tray shut and then open, and with counts that come back after
  the run or the bag has changed.

**In a test every marble has exactly one go, so Got home, Spilled and Stuck add up to the bag.**
- Proved: pouring a test's marble uses up its go, and one that has used it up can't be poured. Rolling,
  spilling, boarding and being sent back don't give it another. A test has no figures until every marble
  has been poured, and each is then counted as just one of home, spilled and stuck.
- Checked whenever figures are made or read from the browser: the three add up to the bag.
- Only tested: that a test starts each marble with just one go. Every proof about "a test's marble"
  relies on that.
- Only tested: that the lift pours the whole bag, that the tray stays shut, and when a test ends. The
  referee works out that moment for itself, and it's the same however late the page hears from the GPU.

**A stuck marble is never a spill.**
- Proved: a marble counts as stuck just if it's on the run and not below the tray's rim, and as spilled
  just if it's in the tray or has fallen. The list of stuck marbles adds up to Stuck, most first.
- Only tested: finding the nearest rim, the order of ties, and keeping the two labels apart. Every page
  test checks that a result agrees with the blame, and with where the marbles are.

**An entry's figures come from one whole test of exactly the wall, bag and material saved with it.**
- Proved: a test's Score, Ride and Points are rounded as the table above says, and its Score is 100% only
  if no marble was lost.
- Checked on every call: a test's pieces are never rearranged.
- Only tested: timing each marble, and that the figures are saved with the wall, the bag and the material
  that were really used.
- Proved: a new entry has the figures that it was given, and a number higher than any before. Renaming
  changes nothing but that entry's name, and deleting removes only that entry. A group has just its own
  entries, in order, and the latest of a group is the one with the highest number.
- Only tested: calling a test off, that a renaming takes effect, saving, sharing the book between tabs,
  and all that the page shows. On the page, whole tests are tried with 1 marble and with 100.

**A group's best entry is never pushed out, and the result names any entry that is.**
- Proved: a full book pushes out just the oldest entry that was never renamed and isn't first in its
  group, and refuses a new one only if there's none. Adding an entry reports any that it pushed out.
- Only tested: that the page shows that report, and that it says "Saved" just while the entry is there.

**A dropped marble is let go exactly where it was asked for, or isn't moved at all. A drop never changes
the wall.**
- Proved: a drop puts the marble on the run at the spot that it's given, having touched no piece, or else
  leaves it just as it was. It never takes a test's marble, never puts one below the tray's rim, and
  can't take one that has fallen until that's been charged.
- Proved of the source: a drop leaves the marble at rest and with no spin, at the point to the nearest
  sixteenth of a unit, or else leaves it untouched, and says which. It changes nothing in the
  simulation's own copy of the wall.
- Only tested: that the marble is let go whenever it fits and never when it doesn't, that it's at the
  exact point, and that it gives up its seat in the lift. The referee watches drops on random walls,
  among edits, and works out for itself whether each fits.
- Only tested: the switch, finding the point under the pointer, telling a tap from a drag, and that a tap
  chooses no piece and leaves the saved wall, Undo, the trails and the counts alone.

**A tap or a pinch on the picture never changes the wall or calls off a test.**
- Only tested, with Chromium's own touch events: taps under each tool in three windows, and pinches between
  pieces, a knob, the tools and the bare wall. It hasn't been tried on a real phone, or with a pen.

Spin, bounces, collisions, loops, springs, trails, editing and the picture are only tested. Every page
test also checks that the wall is saved whenever no piece is held. It has only been run on a software
GPU, so its frame rate on a real one hasn't been measured.

## Limits

- **The 15 seconds can end a slow marble's go.** Rolling along a piece that it has already touched isn't
  news, and nor is falling. So a very slow marble can be called stuck while it's still moving, even in
  midair.
- **In a flood, most spills can be under "Touched no piece",** since many marbles ride on the others. The
  worst piece is then chosen from the rest, which may be fewer than half.
- **Undo can be lost while the page is still open.** An edit in another tab clears it, and it only goes
  back 1,000 edits, of which each press of a key is one. A replaced run that isn't in the scorebook is
  then gone.
- **On a phone, a swipe up that starts on a piece in the drawer adds that piece,** and doesn't scroll,
  even if it never reaches the picture. That's an edit, so it calls off a test.
- **A new piece can be hung out of sight.** A click or a tap in the drawer hangs it in the clearest part
  of the wall, which may be outside the view when that's zoomed in.

## What the brief left open

- A larger bag has smaller marbles, so that all of them fit in the tray.
- Marbles that spill without touching any piece have a row of their own in the blame, as do those whose
  last piece was taken down before they landed. No piece is charged for a marble that didn't touch it,
  and there's no label until some piece is charged. The room's walls and the chute aren't pieces. When
  several pieces change at once, as they do for another run, each counts as taken down in the blame.
- A marble that leaves two pieces at the same instant is charged to just one, whichever has the later
  slot on the wall.
- A marble has spilled as soon as its center passes the tray's rim, and it can't roll back over. So a
  piece that hangs across the rim is only blamed for what it touches above it. Marbles that it
  catches below count as in the tray, and stay there until they roll off or it's changed.
- Changing the run or the bag starts the count again. Only a new bag wipes the trails, which
  otherwise lose half of their chalk in a minute and a half.
- A bare wall scores 100% for a lone marble, since the bottle is right above the chute.
- One run is saved besides those in the scorebook, and Undo doesn't outlast the page.
- The same test of a crowd may give slightly different figures on another GPU, or a second time.
- In a test, a marble that has spilled still counts as touching a new piece in the tray. The nearest
  rim is the one that's drawn when the test ends, so a tipped cup counts as tipped.
- Choosing the wall that's already there isn't an edit, so it doesn't call off a test. Losing the GPU
  does. "Bring back" leaves the bag and the material as they are.
- A result is compared with the latest earlier entry even if it has just pushed that one out.
- A name that's too long can't be saved, and saving the name that an entry has already isn't a renaming.
  A renaming or a deletion that the browser can't save is refused, with a notice.
- A browser has no lock on what it saves, so two tabs that save within a few milliseconds can clash. A
  tab looks again a second after it adds an entry, and adds it afresh if it was written over. A notice
  then names any entry that's pushed out. A renaming or a deletion in such a clash has to be made again,
  and two identical tests would be kept as one.
- A dropped marble may touch a rim. The room ends at the faces that marbles bounce off, so its center can
  be from x = 133 to 1,567, and from y = 13 down. The bottle's glass isn't in its way, and nor is a piece
  that's off the wall. In the hollow of a loop, it starts in the layer of the side that it's on.
- While "Drop the marble" is on, a press that strays a few pixels is still a tap, and the marble is let go
  where it ends. Any piece that was chosen no longer is, even if there's no room. A tap does nothing to
  the marble while the GPU is away.
- A marble boards the lift from within 20 units of the shaft, unless a piece is in the way.
- The tray drains into the lift unless its gate is shut. The wall holds 30 pieces.

## The code

It's all in site/src.

| | |
|-|-|
| The proved rules | wires, tracks, marbles, ledger, scores, scorebook |
| The pieces | strokes, pieces, layout, runs, fittings |
| Motion, on the GPU | simulation (start here), bodies, crowd, contacts, rig, mounts, hinges, lift, bottle, tally, stopwatch |
| The picture | world, trails, viewpoint, art/ |
| The page | app, stage, labels, placards, drawer, panel, album, commands, pointer, workshop, trial, progress, bookshelf |

The page uses Stet's look, icons, menus, dialog, toasts, tooltips, shortcuts, extra/gestures,
extra/undo, and extra/data_table for the scorebook. It leaves extra/zoomable, which would enlarge the
canvas's pixels and take the drags that move pieces. The blame and the stuck marbles are bar charts in a
fixed order, and not tables.
