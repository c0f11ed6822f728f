import random
import shading { vec2 }
import ./bags { Bag }
import ./layout { Layout }
import ./pieces { Kind, Piece }
import ./referee { Referee }
import ./simulation {
  Start, alter_each, launch_each, launched, part_of, pelt, random_wall, report_after,
}
import ./tally { Census }
import ./tracks { Layer }

// ## Marbles inside a rim

test "a marble whose center is exactly on a wire isn't pinned there" {
  var run = launched([Piece { kind: :spatula, x: 700, y: 400 }], vec2(800, 400))
  expect (await report_after(edit run, 3)).census == Census { in_tray: 1 }
}

test "marbles that find themselves in the rim of any kind of piece all work their way out" {
  piece = Piece { kind: Kind.all[each(0..Kind.all.size)], x: 800, y: 400, angle: 7, size: 160 }
  chords =
    piece.strokes().filter(stroke => stroke.depth == :full).flat_map(stroke => stroke.chords())

  // They're strung along the wires, and miss them by anything from a grain's width to two units.
  places = List.filled_by(120, k => {
    (from, to) = chords[k % chords.size]
    miss =
      (to - from).normalize_or_zero().perpendicular() * ((shading.random(k) * 2 - 1).powi(3) * 2)
    piece.pose().to_wall(from.mix(to, F32(k + 1) / 121) + miss)
  })

  var run = part_of(:flood, places.size, [piece])
  launch_each(edit run, k => Start { at: places[k] })
  for _ in 0..10 { run.step() }
  for body in run.bodies.items() {
    at = piece.pose().to_local(body.position())
    expect piece.strokes().all(rim => rim.depth != :full or (at - rim.nearest(at)).length() > 2)
  }
}

// ## No marble is forced through a track

test "no marble gets out of a ring that's crammed with four times what fits, and then dragged about" {
  ring = Piece { kind: :orange, x: 800, y: 400 }
  var run = part_of(:jar, 200, [ring])
  launch_each(edit run, k => Start { at: vec2(800, 400) + shading.direction(F32(k)) * F32(k % 25) })
  for step in 0..90 {
    run.rearrange(Layout.of([Piece { ..ring, x: 800 + min(step, 90 - step) * 5, angle: step / 2 }]))
    run.step()
    mount = run.rig.mounts.items()[0]
    expect mount.is_on_wall()
    expect run.bodies.items().all(body => (body.position() - mount.pose.at).length() < 34.1)
  }
}

test "marbles that are pinched hold a piece back, until it gives up and comes off the wall" {
  (ring, press) = (Piece { kind: :orange, x: 800, y: 400 }, Piece { kind: :ramp, x: 800, y: 410 })
  var run = part_of(:jar, 3, [ring, press]), was_held = false
  launch_each(edit run, k => Start { at: vec2(792 + 8 * F32(k), 424) })
  alter_each(edit run, (_, edit body) => body.material = :glass)
  run.rearrange(Layout.of([ring, Piece { ..press, y: 445 }]))
  while run.rig.mounts.items()[1].is_on_wall() {
    mount = run.rig.mounts.items()[1]
    was_held = was_held or mount.ticks_jammed > 0
    expect run.time.steps < 600
    expect run.bodies.items().all(body => mount.pose.at.y - 0.07 < body.position().y < 434.07)
    run.step()
  }

  for _ in 0..10 { run.step() }
  expect was_held and run.rig.pose(1).at == vec2(800, 445) and run.rig.tracks.items()[1].count == 1
}

// Turns and moves a piece so that one of its strokes lies level across a point.
fn laid_across(point: Vec2, kind: Kind, stroke: Size, is_upside_down: Bool) -> Piece {
  upright = Piece { kind, x: 800, y: 400 }
  chords = upright.strokes()[stroke].chords()
  (from, to) = chords[chords.size / 2]
  along = if is_upside_down { from - to } else { to - from }
  level = upright.turned(-along.y.atan2(along.x).to_degrees().to_int_clamped(-180, 180))
  level.moved_by(
    point - level.pose().to_wall(from.mix(to, if kind == :spatula { 0.15 } else { 0.5 }))
  )
}

// A bounce keeps a marble off the wires unless it's pinched. So the marbles are shut in a ring, and
// the piece is dragged down through it. Which of the two they sink into depends on the order.
fn presses_from(press: Piece, bag: Bag, slot: Size, layer: Layer) -> Int {
  ring = Piece { kind: :orange, x: 800, y: 400, size: 70 }
  var hung = [ring, ring]
  hung[slot] = press
  var run = part_of(bag, 60, hung)
  launch_each(edit run, k => Start { at: vec2(800, 406) + shading.direction(F32(k)) * F32(k % 11) })
  alter_each(edit run, (_, edit body) => body.marble.set_layer(slot, layer))

  var referee = Referee(run)
  for step in 0..24 {
    hung[slot] = press.moved_by(vec2(0, F32(min(step * 4, 40))))
    referee.rearrange(Layout.of(hung))
    referee.play(1)
  }

  referee.presses
}

test "no marble is crushed through any stroke of any kind of piece, from either side" {
  set_time_limit(120s)
  kind = Kind.all[each(0..Kind.all.size)]
  shape = Piece.fresh(kind).strokes()
  stroke = each(0..shape.size)
  layer: Layer = if shape[stroke].depth == :front { :front } else { :back }
  var presses = 0
  for is_upside_down in [false, true] {
    press = laid_across(vec2(800, 390), kind, stroke, is_upside_down)
    for (bag, slot) in [(Bag.jar, 1), (Bag.flood, 0), (Bag.flood, 1)] {
      presses += presses_from(press, bag, slot, layer)
    }
  }

  expect presses > 100
}

test "no marble passes through a cup or a spatula that swings under a crowd" {
  set_time_limit(120s)
  (kind, bag) = (each(Kind.cup, Kind.spatula), each(Bag.jar, Bag.bucket))
  swinging = Piece { kind, x: if kind == :cup { 255 } else { 160 }, y: 300, size: 70 }

  // The bowl keeps the marbles where the piece has to swing through them.
  bowl = Piece { kind: :bowl, x: 255, y: if kind == :cup { 300 } else { 265 }, size: 80 }
  var referee = Referee(part_of(bag, 400, [swinging, bowl])), widest: F32 = 0
  for _ in 0..240 {
    referee.play(1)
    widest = max(widest, referee.run.rig.mounts.items()[0].stance.swing)
  }

  expect widest > (if kind == :cup { 1.8 } else { 0.1 })
}

test "the rules hold on any wall, while its pieces are dragged about and replaced" (
  seed: u32,
  bag: Bag,
  is_tray_open: Bool,
) {
  set_time_limit(120s)
  var hung = random_wall(seed), rng = random.new(seed)
  var run = part_of(bag, min(bag.count, 120), hung)
  pelt(edit run, hung, seed)
  run.is_tray_open = is_tray_open
  var referee = Referee(run)
  for round in 0..12 {
    slot = rng.below(hung.size)
    if round % 4 == 3 {
      hung[slot].kind = Kind.all[(Int(hung[slot].kind) + 1 + rng.below(8)) % Kind.all.size]
      referee.rearrange(Layout.of(hung))
    }

    pull = vec2(F32(rng.below(61) - 30), F32(rng.below(61) - 30))
    hung[slot] = hung[slot].moved_by(pull).turned(rng.below(17) - 8)
    referee.rearrange(Layout.of(hung))
    referee.play(5)
    referee.audit()
  }
}
