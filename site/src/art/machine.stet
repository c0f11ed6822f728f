// The fixed parts of the run: the lift's scoops, the bottle that they fill, the chute and the tray.
import shading {
  Quad, Rgba, Vec2, abs, clamp, modulo, noise, random, rgb, saturate, smoothstep, transparent, vec2,
}
import ../bags { Bag }
import ../bodies { Body, Time, ticks_per_step }
import ../bottle { breadth_at }
import ../fittings
import ../lift { Timetable }
import ../room { shaft_middle }
import ../strokes { Stroke, half_width }
import ./light { box, bulge, metal, over, paint, stripes }

const scoop_speed: F32 = 5
const steps_between_scoops = 20
const scoop_spacing: F32 = scoop_speed * steps_between_scoops

// A scoop tosses its marbles toward the bottle as it reaches this height.
const shaft_top: F32 = 48

const pale_glass = rgb(0.55, 0.85, 0.9)

fn unfinished(time: Time) -> F32 { F32(time.ticks_left) / ticks_per_step }

// How far below `y` the next scoop is.
fn next_scoop(y: F32, time: Time) -> F32 {
  modulo(
    -(F32(time.steps % steps_between_scoops) - unfinished(time)) * scoop_speed - y,
    scoop_spacing,
  )
}

// Where to draw a marble that's in the lift. It hops on a scoop, rides up, and joins the queue.
pub fn rider_position(body: Body, bag: Bag, timetable: Timetable, time: Time) -> Vec2 {
  (boarded_at, ridden) = (body.position(), F32(body.seat.ridden) - unfinished(time))
  boarding_time = Time { steps: time.steps -% body.seat.ridden }
  scoop_y = boarded_at.y + next_scoop(boarded_at.y, boarding_time) - ridden * scoop_speed
  across = random(body.number) * 2 - 1
  loft = random(body.number +% 70_000)
  heap = loft * loft * (1 - across * across) * (4.5 - bag.radius) * 8
  in_scoop = vec2(
    shaft_middle + across * (36 - bag.radius),
    max(scoop_y, shaft_top) - bag.radius * 0.6 - max(heap, 0),
  )

  // Some fly for longer than others, so that a scoopful lands as a shower.
  flight = saturate((shaft_top - scoop_y) / (110 + 70 * loft))
  toss = if body.seat.has_arrived() { 1 } else { flight }

  // One that has had its only go lies still, and doesn't edge forward for each beat.
  until_beat = if body.marble.can_be_poured() { timetable.until_beat } else { 0 }
  in_bottle = queue_position(Timetable { ..timetable, until_beat }.wait(body.seat), across, bag)
  arch = vec2(120, 10 - in_bottle.y) * (toss * (1 - toss))

  // One that was sent back is in its scoop from the start.
  hop = if boarded_at.x < room.left_edge { 1 } else { smoothstep(0, 12, ridden) }
  boarded_at.mix(in_scoop, hop).mix(in_bottle, toss) + arch
}

// A bag that's too large to lie flat in the bottle fills it several marbles deep.
fn queue_position(wait: u32, across: F32, bag: Bag) -> Vec2 {
  ahead = F32(wait) * F32(bag.lanes) / F32(bag.beat)
  fullness = saturate(ahead / max(F32(bag.count), 7000 / (bag.radius * bag.radius)))
  height = fullness.pow(0.8) * (bottle.full_height - 10)
  vec2(
    room.spout_x + across * (breadth_at(height) - bag.radius - 3) * saturate(height / 8),
    room.spout_y - height,
  )
}

pub type Part = shaft | bottle | tray

pub fn quad(part: Part) -> Quad {
  (low, high) = match part {
    :shaft => (vec2(0, 0), vec2(room.chute_start + 10, room.height))
    :bottle => (vec2(room.spout_x - 125, 40), vec2(room.spout_x + 125, room.spout_y + 20))
    :tray => (vec2(room.left_edge, room.tray_rim - 6), vec2(room.right_edge, room.height))
  }

  Quad.rectangle(low.mix(high, 0.5).to_f32(), (high - low).to_f32(), 0)
}

pub fn behind_marbles(part: Part, at: Vec2, pixel: F32, time: Time) -> Rgba {
  match part {
    :shaft => if at.x < room.left_edge { shaft(at, pixel, time) } else { chute(at, pixel) }
    :bottle => paint(pale_glass * 0.35, bottle.edge(at), pixel) * 0.25
    :tray => tray(at, pixel)
  }
}

pub fn before_marbles(part: Part, at: Vec2, pixel: F32, time: Time, is_tray_open: Bool) -> Rgba {
  match part {
    :shaft => if at.x < 135 {
      over(posts(at, pixel, is_tray_open), scoop(at, pixel, time))
    } else {
      transparent
    }
    :bottle => glass_and_cap(at, pixel)
    :tray => rod(fittings.tray_floor, at, pixel)
  }
}

fn rod(stroke: Stroke, at: Vec2, pixel: F32) -> Rgba {
  offset = at - stroke.nearest(at)
  paint(
    metal(light.steel, bulge(offset / max(half_width, offset.length()))),
    offset.length() - half_width,
    pixel,
  )
}

fn shaft(at: Vec2, pixel: F32, time: Time) -> Rgba {
  board = paint(light.wood(vec2(at.y, at.x) * 0.5) * 0.09, abs(at.x - shaft_middle) - 54, pixel)
  link = box(vec2(at.x - shaft_middle, stripes(next_scoop(at.y, time), 25)), vec2(4.5, 13), 4.5)
  over(paint(light.steel * 0.22, abs(link) - 1.2, pixel), board)
}

fn scoop(at: Vec2, pixel: F32, time: Time) -> Rgba {
  depth = scoop_spacing / 2 - next_scoop(at.y - scoop_spacing / 2, time)
  offset = vec2((at.x - shaft_middle) / 40, depth / 22)
  bowl = paint(
    metal(light.copper, bulge(vec2(clamp(offset.x, -1, 1), offset.y - 0.5) * 0.8)),
    max((offset.length() - 1) * 24, -depth),
    pixel,
  )
  bowl * smoothstep(shaft_top - 35, shaft_top, at.y - depth)
}

// The right post has a gap at the top and another at the mouth, and ends in the tray's red gate.
fn posts(at: Vec2, pixel: F32, is_tray_open: Bool) -> Rgba {
  is_right = at.x > shaft_middle
  across = at.x - (if is_right { room.left_edge - 2 } else { 10 })
  is_gate = is_right and at.y > room.tray_rim
  is_gap = at.y < 90
    or room.mouth_top < at.y < room.chute_bottom
    or (is_tray_open and at.y > room.tray_rim + 24)
  if is_right and is_gap { return transparent }

  color = if is_gate { light.cherry } else { light.wood(vec2(at.y, at.x)) * 0.7 }
  paint(light.matte(color, bulge(vec2(clamp(across / 6, -1, 1), 0))), abs(across) - 6, pixel)
}

// The chute's back is a checkered flag.
fn chute(at: Vec2, pixel: F32) -> Rgba {
  (start, span) = (fittings.chute.from, fittings.chute.to - fittings.chute.from)
  along = vec2((at - start).dot(span), span.cross(at - start)) / span.length()
  checker = (stripes(along.x - 7, 28) - 7) * (stripes(along.y - 7, 28) - 7)
  cloth = rgb(0.02, 0.025, 0.03).mix(light.cream * 0.4, saturate(0.5 + checker / (3 * pixel)))
  over(
    rod(fittings.chute, at, pixel),
    paint(cloth, box(along - vec2(130, -14), vec2(150, 14), 2), pixel),
  )
}

fn glass_and_cap(at: Vec2, pixel: F32) -> Rgba {
  offset = at - vec2(room.spout_x, room.spout_y)
  (edge, across) = (bottle.edge(at), offset.x / breadth_at(-offset.y))
  shine = smoothstep(0.09, 0, abs(across + 0.7)) * 0.3 + smoothstep(-4, -1, edge) * 0.55
  ridges = light.cherry * (0.75 + stripes(offset.x, 6) * 0.12)
  cap = paint(
    light.matte(ridges, bulge(vec2(clamp(offset.x / 62, -1, 1), 0))),
    box(offset + vec2(0, 2), vec2(59, 13), 4),
    pixel,
  )
  over(cap, paint(pale_glass, edge, pixel) * shine)
}

// A speckled enamel roasting tin.
fn tray(at: Vec2, pixel: F32) -> Rgba {
  depth = at.y - room.tray_rim
  below_floor = at.y - fittings.tray_floor.nearest(at).y
  speckle = smoothstep(0.86, 0.95, noise(at * 0.45 + noise(at * 0.11) * 9)) * 0.035
  enamel = rgb(0.012, 0.018, 0.045) * (0.4 + smoothstep(0, 60, depth)) + speckle
  inside = paint(if below_floor > 0 { light.wood(at * 0.5) * 0.2 } else { enamel }, -depth, pixel)
  over(
    paint(rgb(0.1, 0.14, 0.24) * (1 - clamp(depth, -3, 3) * 0.2), abs(depth) - 2.5, pixel),
    inside,
  )
}
