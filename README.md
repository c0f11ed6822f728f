# Kitchen Marble Flood

A marble run on a kitchen wall, simulated and drawn in the browser by WebGPU. Marbles of glass, wood
and steel pour from a bottle, and have to reach the checkered chute, where a lift takes them back up.
Those that miss land in the spill tray.

- **Build** from ramps, spoons, funnels, tubes, bowls, loops, springy spatulas, tipping cups and
  orange slices, or start from one of three ready-made runs. Drag a piece to move it, and its knob to
  turn it. The run is saved in the browser, and `?` lists the keys.
- **Pour** 1, 100, 1,000, 10,000 or 50,000 marbles. Zoom in, or slow things down, to see them spin.
- **Read the wall.** Chalk trails go from blue to gold as a route gets popular, and a red label points
  at the piece that spills most.

```
stet run      # serves it at http://127.0.0.1:8080
stet prove    # proves the claims
stet test     # takes a few minutes, since the page's tests draw in software
```

## Its rules

**Every marble is on the run, in the lift or in the spill tray.** A marble's place is one of those
three by its type, and one in the tray is always below the tray's rim.
- Proved: rolling never changes a marble's place, only a marble in the lift can be poured, and one
  that's below the rim can only board the lift by way of the tray.
- Only tested: that the three counts on the page add up to the bag, and that the lift pours marbles
  in order and never two in one place.

**No marble passes through a track.** Each piece has thin wires along the middle of its rim, kept in
whole numbers. Physics only proposes a marble's move, and an exact check decides.
- Proved: a marble's center that's off a wire of its layer never rolls onto or across it, however far
  it's asked to go. A move within the room is only refused by that check or by the tray's rim. If a
  piece's planned move would carry such a wire over a marble's center, the check for that says so,
  and the wires of a piece that's held stay where they are.
- Only tested: that the wires lie inside the pieces, that the check lets ordinary moves through,
  which layer a marble is in, and that the marbles' objections reach the piece in time. A marble's
  edge can sink into a rim in a crush.

**Each spill is charged to the last piece that the marble touched, so the blame adds up to the
spills.**
- Proved: a marble on the run that's found below the rim is charged once, to the last piece that it
  was told it touched. The ledger's blame adds up to its spills, and so does the ranked list. No piece
  has spilled more than the one that's named as the worst.
- Only tested: noticing a touch, adding up the charges on the GPU, and showing them on the page.

Spin, bounces, collisions, loops, springs, trails, editing and the picture are only tested. It has
only been run on a software GPU, so its frame rate on a real one hasn't been measured.

## What the brief left open

- A larger bag has smaller marbles, so that all of them fit in the tray.
- In a flood, many marbles ride on the others and spill without touching any piece. They have a row
  of their own in the blame, as do those whose last piece was taken down before they landed. The
  room's walls and the chute aren't pieces.
- Changing the run or the bag starts the count again. Only a new bag wipes the trails.
- A loop has to cross itself, so its way out is a layer in front of its way in. Each of its two lower
  quarters only stops the marbles in its own layer.
- A piece that's dragged gently pushes marbles along. One that's snatched or jammed comes off the
  wall, and isn't a track until it's hung again. A piece that's added, flipped, resized or moved in a
  pause is hung afresh too. Marbles that it lands on roll out by the nearer side, or by either if
  they're exactly on a wire.
- The tray drains into the lift unless its gate is shut. The wall holds 30 pieces.

## The code

It's all in site/src.

| | |
|-|-|
| The proved rules | wires, tracks, marbles, ledger |
| The pieces | strokes, pieces, layout, runs, fittings |
| Motion, on the GPU | simulation (start here), bodies, crowd, contacts, rig, mounts, hinges, lift, tally |
| The picture | world, trails, viewpoint, art/ |
| The page | app, stage, labels, drawer, panel, commands, pointer, workshop, trial |

The page uses Stet's look, icons, menus, dialog, toasts, tooltips, shortcuts, extra/gestures and
extra/undo. It leaves extra/zoomable, which would enlarge the canvas's pixels and take the drags that
move pieces, and extra/data_table, since the blame is a bar chart in a fixed order and not a table.
