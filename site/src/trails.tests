import ./bodies { launch }

fn marble_at(point: Vec2, velocity: Vec2) -> gpu.Buffer<Body> {
  var body = Body { material: :glass }
  launch(edit body, point, velocity)
  gpu.Buffer.of([body])
}

test "a busy route is brighter than a rare one, and a marble at rest leaves no mark" {
  var chalked = Trails()
  chalked.mark(marble_at(vec2(900, 300), vec2(600, 0)), :single, 1)
  for steps in 1..=20 {
    chalked.mark(marble_at(vec2(500, 300), vec2(600, 0)), :single, u32(steps))
    chalked.mark(marble_at(vec2(700, 300), Vec2.zero()), :single, u32(steps))
  }

  expect chalked.color_at(vec2(495, 300)).r > chalked.color_at(vec2(895, 300)).r > 0
  expect chalked.color_at(each(vec2(700, 300), vec2(510, 300))) == shading.transparent
}

test "a trail keeps about half of its chalk for a minute and a half" {
  set_time_limit(120s)
  var chalked = Trails()
  chalked.mark(marble_at(vec2(500, 300), vec2(600, 0)), :single, 1)
  fresh = chalked.specks_at(vec2(495, 300))
  for _ in 0..90 {
    chalked.mark(marble_at(vec2(700, 300), Vec2.zero()), :single, 60)
  }

  expect (chalked.specks_at(vec2(495, 300)) / fresh).is_near(0.5, 0.03)
}
