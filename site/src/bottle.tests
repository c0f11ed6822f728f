import random
import ./bags { Bag, Material }
import ./bodies { Body }
import ./pieces { Kind, Piece, stopper }
import ./referee { Referee }
import ./runs { Run }
import ./simulation { Simulation, film, launched, part_of, random_wall, report_after, tested }
import ./tally { Census }

// ## What blocks it

const ramp = Piece { kind: :ramp, x: 265, y: 188 }

fn blocks(piece: Piece) -> Bool { blocker(Layout.of([piece])) is not none }

test "no ready-made run blocks the bottle" {
  expect Run.all.all(run => blocker(run.layout()) is none)
}

test "a rim that just touches the bottle blocks it, and one that's a unit away doesn't" {
  (orange, upright) = (Piece { kind: :orange, x: 265, y: 230 }, Piece { ..ramp, angle: 90 })
  expect blocks(orange) and not blocks(Piece { ..orange, y: 231 })
  expect blocks(Piece { ..upright, x: 377 }) and not blocks(Piece { ..upright, x: 378 })

  // The neck is narrower than the body.
  expect blocks(Piece { ..ramp, x: 469, y: 192 }) and not blocks(Piece { ..ramp, x: 470, y: 192 })
}

test "of several pieces that block the bottle, the one in the lowest slot is named" {
  expect blocker(Layout.of([Piece { ..ramp, y: 230 }, Piece { ..ramp, y: 100 }, ramp])) == 1
}

test "a spatula that's level with the spout blocks the bottle" {
  expect blocker(Layout.of([Piece { kind: :spatula, x: 150, y: 196 }])) == 0
}

test "a bowl whose lip is just over the bottle's top doesn't block it" {
  var referee =
    Referee(part_of(:jar, 10, [Piece { kind: :bowl, x: 380, y: 119, angle: -138, size: 123 }]))
  referee.play(20)
  expect referee.count(:run) == 10
}

// ## Pouring while it's blocked

fn poured_in_a_second(edit run: Simulation) -> Int {
  before = (await run.take_tally().read()).census.on_run
  (await report_after(edit run, 1)).census.on_run - before
}

test "a bottle with an orange over its spout pours nothing, and goes on at its usual rate once clear" {
  set_time_limit(120s)
  var run = Simulation(Layout.of([stopper]), :jar, none)
  expect (await report_after(edit run, 10)).census == Census { in_lift: 1_000 }

  run.rearrange(Layout.of([]))
  var fresh = Simulation(Layout.of([]), :jar, none)
  expect (await poured_in_a_second(edit run) - await poured_in_a_second(edit fresh)).abs() <= 1
}

test "a level ramp blocks the bottle from its top down to its spout, and nowhere else" {
  y = each(59, 60, 188, 196, 197, 230)
  var run = Simulation(Layout.of([Piece { ..ramp, y }]), :handful, none)
  expect await poured_in_a_second(edit run) == (if 60 <= y <= 196 { 0 } else { 5 })
}

test "a marble that boards while the bottle is blocked waits there, and is poured as soon as it's clear" {
  var run = launched([stopper], vec2(265, 700))
  waiting = await report_after(edit run, 10)
  expect waiting.census == Census { in_lift: 1 } and waiting.finishes == 1

  run.rearrange(Layout.of([]))
  expect film(run, 10)[9].marble.place == :run
}

test "the bottle pours, in order and at its usual rate, just while no piece of any kind is in it" (
  seed: u32,
  kind: Kind,
  bag: Bag,
) {
  set_time_limit(120s)
  var rng = random.new(seed)
  var piece = Piece { ..random_wall(seed)[0], kind, x: 120 + rng.below(400), y: rng.below(350) }
  var referee = Referee(part_of(bag, min(bag.count, 200), [piece]))
  for _ in 0..8 {
    piece = piece.moved_by(vec2(F32(rng.below(81) - 40), F32(rng.below(81) - 40)))
    referee.rearrange(Layout.of([piece]), is_paused: rng.below(3) == 0)
    for _ in 0..1 + rng.below(2 * Int(bag.beat)) {
      referee.play(1)
      is_anyone_waiting = referee.run.bodies.items()
        .any(body => body.marble.place == :lift and body.seat.has_arrived())
      expect referee.steps_stalled < bag.beat or not is_anyone_waiting
    }
  }

  referee.audit()
}

// ## Pieces on their way out of it

test "no marble is poured into an orange that's drawn gently down off the spout" {
  var run = part_of(:flood, 400, [stopper])
  for step in 0..90 {
    run.rearrange(Layout.of([Piece { ..stopper, y: 196 + min(step, 60) }]))
    run.step()
    center = run.rig.pose(0).at
    expect run.bodies.items().all(body => (body.position() - center).length() > 32)
  }

  expect run.bodies.items().all(body => body.marble.place == :run)
}

test "no marble is poured under a piece that's hung again just as it's drawn out of the bottle" {
  var referee = Referee(part_of(:flood, 40, [Piece { ..ramp, x: 800, y: 100 }]))
  referee.rearrange(Layout.of([Piece { ..ramp, y: 194 }]))
  referee.play(each(1..12))
  referee.rearrange(Layout.of([Piece { ..ramp, y: 198 }]))
  referee.play(30)
}

// ## Pieces that swing into it

// How far a marble is under a spatula of size 100, or none if it's beyond either end.
fn depth_under(pose: Pose, body: Body) -> F32? {
  at = pose.to_local(body.position())
  if body.marble.place == :run and 0 < at.x < 170 { at.y } else { none }
}

test "no marble starts under a spatula that's just below the spout, or crosses it, and the test ends" {
  set_time_limit(10m)
  wall = Layout.of([Piece { kind: :spatula, x: 150, y: each(197, 198, 199) }])
  material = each(some(Material.steel), some(Material.glass), none)
  expect blocker(wall) is none

  var run = Simulation(wall, :handful, material, is_test: true)
  for _ in 0..21 * 480 {
    (pose, earlier) = (run.rig.pose(0), copy run.bodies.items())
    run.tick()
    for k, body in run.bodies.items() {
      was_over = earlier[k].marble.place == :lift or (depth_under(pose, earlier[k]) else 1) < 0
      if was_over { expect (depth_under(run.rig.pose(0), body) else 0) < 0.1 }
    }
  }

  card = (await tested(wall, :handful, material)).0.card
  expect card.home + card.spilled + card.stuck == 100
}

// The piece is drawn out of the bottle, mostly downward, until it's only just clear.
fn just_clear(kind: Kind, seed: u32) -> Piece {
  var rng = random.new(seed)
  tilt = if rng.below(2) == 0 { rng.below(21) - 10 } else { rng.below(361) - 180 }
  upright = Piece { ..random_wall(seed)[0], kind, angle: tilt }
  chords = upright.strokes().flat_map(stroke => stroke.chords())
  (from, to) = chords[rng.below(chords.size)]
  piece = upright.moved_by(vec2(265, 190) - upright.pose().to_wall(from.mix(to, F32(rng.float()))))
  away = vec2(F32(rng.float()) - 0.5, 1)
  var distance: F32 = 0
  while blocker(Layout.of([piece.moved_by(away * distance)])) is not none { distance += 1 }
  piece.moved_by(away * distance)
}

test "a test's whole bag is poured on time past any piece that's just clear of the bottle, and not through it" (
  seed: u32,
  bag: Bag,
) {
  set_time_limit(10m)
  count = min(bag.count, if bag == :handful { 20 } else { 80 })
  for kind in [Kind.spatula, Kind.cup, Kind.all[seed % Kind.all.size]] {
    var referee = Referee(part_of(bag, count, [just_clear(kind, seed)], is_test: true))
    referee.play(count.ceil_div(Int(bag.lanes)) * bag.beat)
    expect referee.run.bodies.items().all(body => body.marble.goes == :spent)
    referee.play(10)
    referee.audit()
  }
}
