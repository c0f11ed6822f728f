import random
import shading { vec2 }
import ./bags { Bag, Material }
import ./bodies { Body }
import ./layout { Layout }
import ./pieces { Piece }
import ./referee { Referee }
import ./runs { Run }
import ./simulation {
  Simulation, Start, alter_each, drop_by_hand, film, launch_each, launched, lone_marble, part_of,
  random_wall,
}

fn is_in_ring(ring: Piece, body: Body) -> Bool {
  (body.position() - ring.pose().at).length() < 68 * ring.scale()
}

// ## Going round

test "a fast marble goes over the top of a loop, a slow one doesn't, and both come out beyond it" {
  (is_fast, is_flipped) = (each(true, false), each(true, false))
  ring = Piece {
    kind: :loop_the_loop,
    x: 800,
    y: 400,
    angle: if is_flipped { -6 } else { 6 },
    is_flipped,
  }

  pose = ring.pose()
  speed: F32 = if is_fast { 520 } else { 200 }
  frames = film(
    launched([ring], pose.to_wall(vec2(-140, 55)), velocity: pose.facing * (speed * pose.mirror)),
    480,
  )
  route = frames.map(body => pose.to_local(body.position()))
  expect route.any(at => at.y < -50 and at.x.abs() < 20) == is_fast
  expect route.any(at => at.x > 140 and at.y.is_near(55, 2))
}

test "a marble that gets just over halfway up a loop rolls back down the rim that it came up" {
  ring = Piece { kind: :loop_the_loop, x: 800, y: 400 }
  frames = film(launched([ring], vec2(660, 455), velocity: vec2(280, 0)), 150)
  route = frames.map(body => body.position() - ring.pose().at)
  peak = route.find_where(at => at.y < 0) else panic("it didn't get halfway up")
  expect route[peak..].any(at => at.x < 0)

  // At the bottom it steps down to the floor, which is just outside the ring.
  expect route[peak..].all(at => at.length() < 56 or (at.x.abs() < 21 and at.y < 55.1))
}

test "on the grand tour, a lone marble of any material goes over the top of the loop and gets home" {
  wall = Run.grand_tour.layout()
  ring = wall.get(1) else panic("the loop is the second piece")
  frames = film(Simulation(wall, :single, Material.all[each(0..3)], is_test: true), 16 * 60)
  expect frames.any(body => is_in_ring(ring, body) and body.position().y < F32(ring.y) - 45)
  expect frames[16 * 60 - 1].marble.place == :lift
}

test "a marble that's sent round a loop, either way and at any speed, never falls out of its side" (
  seed: u32,
  bag: Bag,
  is_flipped: Bool,
  is_backward: Bool,
) {
  set_time_limit(120s)
  var rng = random.new(seed)
  ring = Piece {
    kind: :loop_the_loop,
    x: 800,
    y: 400,
    angle: rng.below(121) - 60,
    size: 70 + rng.below(91),
    is_flipped,
  }

  // It starts on the floor, in the middle of the ring.
  pose = ring.pose()
  start = pose.to_wall(vec2(0, 68 * ring.scale() - 4 - bag.radius))
  speed = F32(150 + rng.below(400)) * (if is_backward { -pose.mirror } else { pose.mirror })
  var run = part_of(bag, 1, [ring])
  launch_each(edit run, _ => Start { at: start, velocity: pose.facing * speed })
  var referee = Referee(run)
  referee.play(120)
}

// ## The ring stops marbles

const turned_loop = Piece { kind: :loop_the_loop, x: 800, y: 500, angle: 90, size: 160 }

test "a marble that's poured on a turned loop meets the outside of its ring, and doesn't fall in" {
  ring = Piece { ..turned_loop, x: 315 }
  frames = film(Simulation(Layout.of([ring]), :single, :glass, is_test: true), 300)
  met = frames.first_where(body => body.touched != 0) else panic("it missed the loop")
  expect not is_in_ring(ring, met) and met.position().y < 400

  // It can only get in along the straight rim, whose middle is at x = 206.2.
  entry = frames.first_where(body => is_in_ring(ring, body))
  expect entry is none or (entry is some(body) and body.position().x < 236.2)
}

test "a ring of any angle, size or flip stops marbles in either layer, from inside and outside" (
  seed: u32,
  bag: Bag,
) {
  set_time_limit(10m)
  ring = Piece { ..random_wall(seed)[0], kind: :loop_the_loop, x: 800, y: 400 }
  var run = part_of(bag, min(bag.count, 90), [ring])

  // Each is thrown straight at the ring, from somewhere round it.
  launch_each(edit run, k => {
    spoke = shading.direction(shading.random(seed +% u32(k)) * 6.28)
    side: F32 = if k % 2 == 0 { 1 } else { -1 }
    at = ring.pose().at + spoke * (68 * ring.scale() + side * (bag.radius + 5))
    Start { at, velocity: spoke * (-side * F32(200 + k * 7)) }
  })

  alter_each(edit run, (k, edit body) => {
    body.marble.set_layer(0, if k % 4 < 2 { :back } else { :front })
  })

  var referee = Referee(run)
  referee.play(45)
}

// ## Dropping the marble in a loop

test "a marble that's dropped in either side of a loop is caught by the rim that's drawn under it" {
  ring = Piece { kind: :loop_the_loop, x: 800, y: 400, is_flipped: each(false, true) }
  var run = lone_marble([ring])
  for _ in 0..each(0, 3) { run.tick() }
  expect drop_by_hand(edit run, each(F32(755), F32(845)), each(F32(380), F32(410)))

  route = film(run, 120).map(body => body.position() - ring.pose().at)
  bottom = route.find_where(at => at.x.abs() < 21) else panic("it fell through the side")
  expect route[..bottom].all(at => at.length() < 57)
}

test "a marble that's dropped on a loop's way in passes behind its way out" {
  var run = lone_marble([Piece { kind: :loop_the_loop, x: 800, y: 400, angle: 8 }])
  expect drop_by_hand(edit run, 720, 440)
  expect film(run, 180).any(body => body.position().x > 800)
}

test "a marble that's dropped in the hollow of a turned loop lands on the rim, and stays in the ring" {
  var run = lone_marble([turned_loop], is_tray_open: false)
  expect drop_by_hand(edit run, 770, each(F32(480), F32(520)))
  frames = film(run, 600)
  expect frames.all(body => is_in_ring(turned_loop, body))
  expect frames[599].marble.last_touched == 0 and frames[599].position().y > 580
}

test "a marble that's dropped in or over a loop at any angle only crosses its ring at the bottom" (
  seed: u32,
) {
  set_time_limit(10m)
  var rng = random.new(seed)
  ring = Piece { ..random_wall(seed)[0], kind: :loop_the_loop, x: 800, y: 400 }
  var referee = Referee(lone_marble([ring]))
  for _ in 0..6 {
    scatter = vec2(F32(rng.below(137) - 68), F32(rng.below(170) - 102))
    if referee.drop_at(ring.pose().at + scatter * ring.scale()) { referee.play(90) }
  }
}

// ## Loops that overlap

test "a marble that has gone over the top of a loop stays in it, though it passes through another" {
  ring = Piece { kind: :loop_the_loop, x: 800, y: 400, size: 160 }

  // The marble comes in along this one's straight rim, and through its upper half.
  other = Piece { kind: :loop_the_loop, x: 705, y: 420, angle: 180, size: 70 }
  hung: List<Piece> = each([ring, other], [other, ring])
  frames = film(launched(hung, vec2(770, 386), velocity: vec2(-400, 0)), 60)
  expect frames.all(body => (body.position() - ring.pose().at).length() < 109)
  expect frames.any(body => body.marble.layer_at(0) == :front and body.marble.layer_at(1) == :front)
}

test "a crowd is stopped by the rims of loops that overlap, and of one that's dragged" {
  set_time_limit(120s)
  (bag, count, is_dragged) = (each(Bag.jar, Bag.flood), each(1, 3), each(false, true))
  var hung = List.filled_by(count, k => Piece {
    kind: :loop_the_loop,
    x: 800 + k * 25,
    y: 400 + k * 16,
    angle: 6,
    size: 110 - k * 20,
  })

  // They come in along the first loop's floor, and some are too slow to get over its top.
  entrance = hung[0].pose()
  var run = part_of(bag, 150, hung)
  launch_each(edit run, k => Start {
    at: entrance.to_wall(vec2(F32(k / 5) * -8.5 - 80, 65 - F32(k % 5) * 8.5)),
    velocity: entrance.facing * F32(700 - k * 3),
  })

  var referee = Referee(run), went_over = Set<u32>()
  for step in 0..120 {
    if is_dragged and step % 15 == 0 {
      hung[0] = hung[0].moved_by(vec2(if step % 30 == 0 { 35 } else { -35 }, 0))
      referee.rearrange(Layout.of(hung))
    }

    referee.play(1)
    for body in referee.run.bodies.items() {
      for slot, ring in hung {
        at = referee.run.rig.pose(slot).to_local(body.position())
        if at.length() < 68 * ring.scale() and at.y < -20 { went_over.add(body.number) }
      }
    }
  }

  expect went_over.size >= 10 and referee.run.rig.mounts.items()[0].is_on_wall()
}
