import shading { random, vec2 }
import ./bodies { launch }
import ./ledger { Slot }
import ./marbles
import ./simulation { Start, alter_each, launch_each, part_of }

fn scattered(seed: Int) -> Body {
  var body = Body { material: :glass }
  launch(
    edit body,
    vec2(300 + random(2 * seed) * 90, 300 + random(2 * seed + 1) * 90),
    direction(F32(seed % 9)) * 40,
  )
  body
}

test "the grid finds the same knocks as trying every pair" (seed: u8) {
  all = List.filled_by(60, k => scattered(Int(seed) * 60 + k))
  var crowd = Crowd(all.size, 4)
  crowd.jostle(gpu.Buffer.of(all))
  for k, body in all {
    var expected = Vec2.zero()
    for j, other in all {
      apart = body.position() - other.position()
      if j != k and apart.length() < 8 {
        expected += from_one(
          body,
          other,
          apart.normalize() else direction(F32(k)),
          8 - apart.length(),
        ).velocity
      }
    }

    expect (crowd.knocks.items()[k].velocity - expected).length() < 0.01
  }
}

test "a spinning marble turns its neighbor the other way, as gears do" {
  spinning = Body { material: :wood, spin: 100 }
  expect from_one(Body { material: :wood }, spinning, vec2(1, 0), 0.1).spin < 0
}

test "two marbles only pass each other at a loop that one is crossing and the other isn't in" {
  (behind, other) = (Body { material: :glass }, Slot(each(0, 29)))
  var crossing = Body { ..behind, crossings: marbles.bit(3) }
  crossing.marble.set_layer(3, :front)
  expect pass_each_other(crossing, behind) and pass_each_other(behind, crossing)

  var in_both = Body { ..crossing, crossings: 0 }
  in_both.marble.set_layer(other, :front)
  expect not pass_each_other(crossing, in_both) and not pass_each_other(in_both, behind)
}

test "a steel marble knocks a wooden one away faster than it came, and momentum is kept" {
  var run = part_of(:handful, 2, [])
  starts = [Start { at: vec2(500, 300), velocity: vec2(150, 0) }, Start { at: vec2(520, 300) }]
  launch_each(edit run, k => starts[k])
  alter_each(edit run, (k, edit body) => body.material = if k == 0 { :steel } else { :wood })
  for _ in 0..6 { run.step() }

  (steel, wood) = (run.bodies.items()[0].velocity.x, run.bodies.items()[1].velocity.x)
  expect steel < 120 and wood > 160
  expect (steel * 2 + wood * 0.45).is_near(300, 1)
}
