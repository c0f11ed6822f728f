test "zooming keeps a point under the pointer, and zooming out shows the whole room again" {
  var eye = Viewpoint { canvas: vec2(800, 600) }
  pixel = vec2(200, 400)
  eye.follow(pixel, pixel, 4)
  expect eye.to_wall(pixel) == vec2(400, 730) and eye.pixels_per_unit() == 2

  eye.follow(pixel, vec2(9000, 9000), 1)
  expect eye.camera().top_left == Vec2.zero()

  eye.follow(pixel, pixel, 0.01)
  expect eye == Viewpoint { canvas: vec2(800, 600) }
}
