import ./pieces { Piece }
import ./simulation { alter_each, film, launched }

// Starts a marble anywhere, even where a hand couldn't drop it, such as inside a rim. It's poured
// past no wires, so that none can stop it short of that point.
pub fn launch(edit body: Body, at: Vec2, velocity: Vec2) { body.pour(at, velocity, []) }

test "a marble rolls down a ramp without slipping, at five sevenths of a slide's pace" {
  ramp = Piece { kind: :ramp, x: 800, y: 400, angle: 20, size: 160 }
  body = film(launched([ramp], ramp.pose().to_wall(vec2(-200, -13)), material: :steel), 60)[59]

  // 420 × sin 20° × 5/7 is 102.6.
  expect body.velocity.length().is_near(102.6, 1.5)
  expect body.spin.is_near(102.6, 1.5) and body.marble.last_touched == 0
}

test "a marble rolls down a ramp that sticks out of the room, and stops on nothing above it" {
  ramp = Piece { kind: :ramp, x: 150, y: 500, angle: 30, size: 160 }
  frames = film(launched([ramp], vec2(135, 400)), 120)
  expect frames.all(body => body.velocity != Vec2.zero())
  expect frames[119].position().x > 300 and frames[119].marble.last_touched == 0
}

test "a spinning marble that's dropped on a level ramp runs off the way it spins" {
  var run = launched([Piece { kind: :ramp, x: 800, y: 400 }], vec2(800, 380))
  alter_each(edit run, (_, edit body) => body.spin = -140)
  expect film(run, 60)[59].velocity.x.is_near(-40, 2)
}

test "a marble's pattern turns clockwise as it rolls to the right, a radian for each radius" {
  var run = launched([Piece { kind: :ramp, x: 800, y: 400 }], vec2(800, 387), velocity: vec2(45, 0))
  alter_each(edit run, (_, edit body) => body.spin = 45)
  body = film(run, 24)[23]
  expect body.position().x.is_near(818, 0.2) and body.angle.is_near(2, 0.03)
}

test "a spatula bounces glass highest, then steel, then wood" {
  materials: List<Material> = [:glass, :steel, :wood]
  peaks = materials.map(material => {
    frames = film(
      launched([Piece { kind: :spatula, x: 700, y: 600 }], vec2(800, 390), material: material),
      130,
    )
    frames[65..].map(body => body.marble.spot.y / 16).min() else panic("there are frames")
  })

  expect 390 < peaks[0] < 500 and peaks[0] + 20 < peaks[1] and peaks[1] + 20 < peaks[2]
}
