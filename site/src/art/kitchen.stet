// The room behind the run: glazed tiles, a counter, and a shelf of jars.
import shading { Rgb, Rgba, Vec2, abs, floor, noise, rgb, smoothstep, transparent, vec2 }
import ../room
import ./light { box, bulge, over, paint, wood }

const tile_size = vec2(106, 53)

pub fn wall(at: Vec2, pixel: F32) -> Rgb {
  var color = tiles(at, pixel).opaque()
  if at.y < shelf_top + 50 and abs(at.x - shelf_middle) < 300 {
    color = over(shelf(at, pixel), color)
  }

  if at.y < 40 or at.y > room.height - 40 or abs(at.x - room.right_edge) < 30 {
    color = over(woodwork(at, pixel), color)
  }

  color.rgb() * lamps(at)
}

fn tiles(at: Vec2, pixel: F32) -> Rgb {
  row = floor(at.y / tile_size.y)
  place = at / tile_size + vec2(row * 0.5, 0)
  tile = place.map(floor)
  within = (place - tile - 0.5) * tile_size
  edge = box(within, tile_size / 2 - 1.1, 4)

  glaze = rgb(0.007, 0.04, 0.06)
    .mix(rgb(0.01, 0.062, 0.074), noise(tile * 7) * 0.65 + noise(at * 0.025 + tile * 3) * 0.35)
  bevel = smoothstep(-6, 0, edge) * -(within / tile_size).dot(vec2(0.5, 1.3))
  over(paint(glaze * (1 + bevel), edge, pixel), rgb(0.035, 0.07, 0.078).opaque()).rgb()
}

// Lamps under the cupboards throw scallops of warm light down the wall.
fn lamps(at: Vec2) -> Rgb {
  (across, down) = (light.stripes(at.x - 290, 520), max(at.y, 0))
  beam = smoothstep(1.2, 0.3, across / (30 + down.sqrt() * 10)) * smoothstep(560, 0, down)
  rgb(0.85, 0.85, 0.9) + rgb(2.6, 1.2, 0.55) * (beam * shading.step(4, at.y))
}

fn woodwork(at: Vec2, pixel: F32) -> Rgba {
  depth = at.y - room.height
  counter = paint(wood(at * 0.35) * (0.14 + 0.4 * smoothstep(44, 40, depth)), -depth, pixel)
  door = box(vec2(light.stripes(at.x - 160, 260), at.y + 330), vec2(100, 290), 4)
  cupboards = paint(
    light.cream * (0.3 - 0.1 * smoothstep(5, 0, abs(door)) - 0.14 * smoothstep(-8, -6, at.y)),
    at.y - 4,
    pixel,
  )
  batten = paint(wood(vec2(at.y, at.x)) * 0.45, abs(at.x - room.right_edge - 6) - 10, pixel)
  over(counter, over(cupboards, batten))
}

const shelf_top: F32 = 132
const shelf_middle: F32 = 1290

fn shelf(at: Vec2, pixel: F32) -> Rgba {
  offset = at - vec2(shelf_middle, shelf_top)
  shadow = paint(shading.black, box(offset - vec2(8, 22), vec2(240, 10), 8), 22) * 0.5
  board = paint(wood(at) * 0.2, box(offset - vec2(0, 6), vec2(240, 6), 2), pixel)
  over(board, over(if abs(offset.x) < 222 { jar(offset, pixel) } else { transparent }, shadow))
}

const spices = [
  rgb(0.3, 0.03, 0.01), rgb(0.36, 0.22, 0.02), rgb(0.05, 0.1, 0.02), rgb(0.3, 0.3, 0.28),
  rgb(0.1, 0.04, 0.02), rgb(0.34, 0.11, 0.02),
]

fn jar(offset: Vec2, pixel: F32) -> Rgba {
  number = floor(offset.x / 74)
  half_size = vec2(21 + noise(vec2(number, 2)) * 9, 22 + noise(vec2(number, 9)) * 22)
  at = offset - vec2(number * 74 + 37, -half_size.y)
  normal = bulge(vec2(shading.clamp(at.x / half_size.x, -1, 1), 0))
  spice = spices[(number + 3).to_int_clamped(0, 5)] * (0.35 + noise(offset * 0.6) * 0.35)
  contents = rgb(0.03, 0.08, 0.11).mix(spice, shading.step(half_size.y * -0.55, at.y))
  glass = paint(
    light.matte(contents, normal) + smoothstep(0.14, 0, abs(normal.x + 0.55)) * 0.05,
    box(at, half_size, 7),
    pixel,
  )
  label =
    paint(light.matte(rgb(0.2, 0.24, 0.24), normal), box(at - vec2(0, 5), vec2(13, 7), 2), pixel)
  lid = paint(
    light.matte(wood(at) * 0.2, normal),
    box(at + vec2(0, half_size.y + 4), vec2(half_size.x - 4, 5), 2),
    pixel,
  )
  over(lid, over(label, glass))
}
