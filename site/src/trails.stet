// Marbles leave chalk on the wall. It builds up along the popular routes, and fades over minutes.
import gpu
import graphics { Grid }
import math { tau }
import shading { Rgba, Vec2, direction, ln, random, rgb, smoothstep, vec2 }
import ./bags { Bag }
import ./bodies { Body }
import ./room

const cell_size = 2
const columns = room.width / cell_size
const rows = room.tray_rim / cell_size

// A cell counts its specks in fractions, so that even one can fade slowly.
const speck = 256

// Each second, the chalk loses one part in this many. That's half in a minute and a half.
const fading = 128

pub type Trails { chalk: Grid<u32> }

pub fn Trails.new() -> Trails { Trails { chalk: Grid.filled(columns, rows, u32(0)) } }

// Each marble drops a few specks along the way that it came in the last step. The fewer marbles
// there are, the more each drops, so that a lone one draws a clear line.
pub fn Trails.mark(edit self, all: gpu.Buffer<Body>, bag: Bag, steps: u32) {
  specks = (8_000 / bag.count).clamp(1, 64)
  weight: u32 = if bag == :single { 4 * speck } else { speck }
  count = u32(all.size)
  @chalk.cells.scatter(
    all.size * specks,
    (a, b) => a +% b,
    k => {
      body = all.items()[u32.wrap(k) % count]
      if body.marble.place != :run or body.velocity.length() < 20 { return none }
      (try cell_at(speck_behind(body, bag.radius, (steps *% 65_537 +% u32.wrap(k)) *% 3)), weight)
    },
  )
  if steps % 60 == 0 {
    @chalk.cells.each((_, edit amount) => amount -= min(amount, amount / fading + 1))
  }
}

fn speck_behind(body: Body, radius: F32, seed: u32) -> Vec2 {
  scatter = direction(random(seed) * tau) * (random(seed +% 1) * (1 + radius / 3))
  body.position() - body.velocity * (random(seed +% 2) / 60) + scatter
}

fn cell_at(point: Vec2) -> Int? {
  row = try (point.y / cell_size).floor().to_int(0, rows - 1)
  row * columns + try (point.x / cell_size).floor().to_int(0, columns - 1)
}

// A rare route is blue, and busier ones go through pink to gold.
pub fn Trails.color_at(self, point: Vec2) -> Rgba {
  if cell_at(point) is none { return shading.transparent }
  traffic = ln(1 + @specks_at(point)) / 8
  color = rgb(0.1, 0.1, 0.6)
    .mix(rgb(0.46, 0.03, 0.27), smoothstep(0.15, 0.55, traffic))
    .mix(rgb(0.72, 0.27, 0.05), smoothstep(0.6, 1, traffic))
  color.opaque() * min(traffic * 1.1, 0.75)
}

fn Trails.specks_at(self, point: Vec2) -> F32 {
  place = point / cell_size - 0.5
  (x, y) = (place.x.to_int_clamped(0, columns), place.y.to_int_clamped(0, rows))
  within = place.map(shading.fract)
  above = shading.mix(F32(@chalk.at(x, y)), F32(@chalk.at(x + 1, y)), within.x)
  below = shading.mix(F32(@chalk.at(x, y + 1)), F32(@chalk.at(x + 1, y + 1)), within.x)
  shading.mix(above, below, within.y) / speck
}
