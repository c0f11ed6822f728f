// How the pieces look. Each has a rim, which is exactly the shape that marbles roll on, and a far
// side, which is only there to be seen.
import shading { Quad, Rgb, Rgba, Vec2, abs, clamp, cos, noise, rgb, smoothstep, transparent, vec2 }
import ../fittings { Fitting }
import ../loops
import ../pieces { Kind, Pose }
import ../strokes { half_width }
import ./light { box, bulge, glossy, matte, metal, over, paint, stripes }

const cardboard = rgb(0.62, 0.42, 0.23)
const china_blue = rgb(0.05, 0.17, 0.6)
const mint = rgb(0.2, 0.75, 0.42)
const peel = rgb(1, 0.27, 0.01)
const glass = rgb(0.6, 0.82, 0.88)

// The margin leaves room for handles and tape.
pub fn quad(fitting: Fitting, pose: Pose) -> Quad {
  if fitting.kind is none { return Quad.square(Vec2.zero(), 0) }
  half_size = (fitting.high - fitting.low) / 2 + 36
  Quad {
    center: pose.to_wall(fitting.low.mix(fitting.high, 0.5)),
    across: pose.facing * half_size.x,
    down: pose.facing.perpendicular() * half_size.y,
  }
}

// The way from the middle of the nearest stroke to a point on the wall.
fn offset_from_rim(fitting: Fitting, pose: Pose, point: Vec2) -> Vec2 {
  at = pose.to_local(point)
  var nearest = vec2(9999, 9999)
  for stroke in fitting.strokes[..fitting.stroke_count] {
    candidate = stroke.nearest(at)
    if (at - candidate).length_squared() < (at - nearest).length_squared() { nearest = candidate }
  }

  point - pose.to_wall(nearest)
}

// The strength of a glow around the rim.
pub fn halo(fitting: Fitting, pose: Pose, point: Vec2) -> F32 {
  distance = offset_from_rim(fitting, pose, point).length()
  smoothstep(2, 5, distance) * smoothstep(26, 0, distance).powi(3) * 0.6
}

pub fn color_at(fitting: Fitting, pose: Pose, point: Vec2, pixel: F32) -> Rgba {
  kind = fitting.kind else return transparent
  at = pose.to_local(point)
  over(
    rim(kind, at, offset_from_rim(fitting, pose, point), pixel),
    far_side(kind, at, fitting.scale, pixel),
  )
}

// The quarter of a loop that's drawn over the marbles, which pass behind its foot on their way in.
pub fn front_color_at(fitting: Fitting, pose: Pose, point: Vec2, pixel: F32) -> Rgba {
  ring = fitting.ring() else return transparent
  at = pose.to_local(point)
  depth = loops.depth_in_front_quarter(at)
  if depth < 0 { return transparent }

  spoke = at.normalize() else return transparent
  offset = point - pose.to_wall(spoke * ring.radius)
  shadow = paint(shading.black, offset.length() - 8, 8) * (0.5 * smoothstep(0, 25, depth))
  over(rim(:loop_the_loop, at, offset, pixel), shadow)
}

fn rim(kind: Kind, at: Vec2, offset: Vec2, pixel: F32) -> Rgba {
  if offset.length() > half_width + pixel { return transparent }
  normal = bulge(offset / max(half_width, offset.length()))
  color = match kind {
    :ramp => matte(light.wood(at), normal)
    :spoon => metal(light.steel, normal)
    :funnel => glossy(mint, normal)
    :tube => matte(cardboard * 1.2, normal)
    :bowl => glossy(light.cream, normal)
    :loop_the_loop => metal(light.copper, normal)
    :spatula => glossy(light.cherry, normal)
    :cup => glossy(glass, normal)
    :orange => glossy(peel, normal)
  }

  paint(color, offset.length() - half_width, pixel)
}

fn far_side(kind: Kind, at: Vec2, scale: F32, pixel: F32) -> Rgba {
  match kind {
    :ramp => ruler(at, 150 * scale, pixel)
    :spoon => spoon(at / scale, pixel / scale)
    :funnel => funnel(at / scale, pixel / scale)
    :tube => towel_tube(at, 120 * scale, pixel)
    :bowl => mixing_bowl(at / scale, pixel / scale)
    :loop_the_loop => sieve(at / scale, pixel / scale)
    :spatula => spatula(at / scale, pixel / scale)
    :cup => measuring_cup(at / scale, pixel / scale)
    :orange => orange_slice(at / scale, pixel / scale)
  }
}

// A strip of masking tape, with torn ends.
fn tape(at: Vec2, pixel: F32) -> Rgba {
  slanted = vec2(at.x + at.y * 0.18, at.y + stripes(at.x, 5))
  paint(
    light.cream * (0.6 + noise(at * vec2(0.2, 0.9)) * 0.12),
    box(slanted, vec2(9, 23), 0),
    pixel,
  ) * 0.8
}

fn ruler(at: Vec2, half_length: F32, pixel: F32) -> Rgba {
  board = box(at - vec2(0, 9), vec2(half_length, 10), 3)
  mark_length: F32 = if stripes(at.x, 50) < 2 { 15 } else { 10 }
  marks = paint(
    rgb(0.08, 0.03, 0.01),
    max(max(stripes(at.x, 10) - 0.5, at.y - mark_length), board + 2),
    pixel,
  )
  over(
    over(marks * 0.8, paint(light.wood(at) * 0.7, board, pixel)),
    tape(vec2(abs(at.x) - half_length * 0.7, at.y - 8), pixel),
  )
}

fn spoon(at: Vec2, pixel: F32) -> Rgba {
  in_bowl = (at - vec2(52, 6)) / vec2(56, 25)
  hollow = bulge(in_bowl / max(in_bowl.length(), 1) * -0.75)
  bowl = paint(metal(light.steel * 0.62, hollow), (in_bowl.length() - 1) * 28, pixel)

  // The handle's x runs from its neck to its end, where it's broadest.
  along = (at - vec2(0, 16.6)).rotate(vec2(-0.866, 0.5))
  breadth = 3 + 8 * smoothstep(30, 140, along.x)
  across = along.y - breadth + 3
  handle = paint(
    metal(light.steel * 0.6, bulge(vec2(0, clamp(across / breadth, -1, 1) * -0.35 - 0.1))),
    box(vec2(along.x - 78, across), vec2(80, breadth), breadth),
    pixel,
  )
  over(over(bowl, handle), tape(along - vec2(85, 3), pixel))
}

fn funnel(at: Vec2, pixel: F32) -> Rgba {
  breadth = max(31 + (25 - at.y) * 0.822, 30)
  across = clamp(at.x / breadth, -1, 1)
  plastic =
    matte(mint, bulge(vec2(-across * 0.9, 0))) + smoothstep(0.16, 0, abs(across - 0.5)) * 0.25
  mouth = (((at - vec2(0, -65)) / vec2(105, 13)).length() - 1) * 13
  cone = paint(plastic, max(abs(at.x) - breadth, abs(at.y + 2) - 63), pixel) * 0.42
  over(paint(mint * 0.8, abs(mouth) - 1, pixel), over(paint(mint * 0.12, mouth, pixel) * 0.7, cone))
}

fn towel_tube(at: Vec2, half_length: F32, pixel: F32) -> Rgba {
  radius = pieces.tube_radius * (1 + 0.5 * shading.saturate((36 - half_length - at.x) / 36))
  seam = smoothstep(1.8, 0.4, stripes(at.x + at.y * 1.1, 75))
  inside = matte(
    cardboard * (0.42 - seam * 0.18 + noise(at * 0.5) * 0.05),
    bulge(vec2(0, clamp(-at.y / radius, -1, 1) * 0.9)),
  )
  over(
    paint(inside, box(at, vec2(half_length, radius), 0), pixel),
    tape(vec2(at.x - 20, abs(at.y) - 24), pixel),
  )
}

fn mixing_bowl(at: Vec2, pixel: F32) -> Rgba {
  hollow = bulge(at / max(at.length(), pieces.bowl_radius) * -0.8)
  glaze = light.cream.mix(china_blue, shading.saturate(0.5 + (stripes(at.y - 4, 22) - 5.5) / pixel))
  paint(matte(glaze * 0.5, hollow), max(at.length() - pieces.bowl_radius, -at.y), pixel)
}

fn sieve(at: Vec2, pixel: F32) -> Rgba {
  bulged = at * (1 + at.length_squared() * 0.00005)
  threads = min(stripes(bulged.x + bulged.y, 12), stripes(bulged.x - bulged.y, 12)) - 0.5
  mesh = paint(light.copper * 0.5, max(threads, at.length() - loops.usual_radius), pixel) * 0.3
  over(mesh, tape(vec2(abs(at.x) - 115, at.y - loops.usual_radius), pixel))
}

fn spatula(at: Vec2, pixel: F32) -> Rgba {
  blade = box(at - vec2(132, 12), vec2(41, 15), 8)
  slots = box(vec2(at.x - 134, abs(at.y - 14) - 4.5), vec2(26, 1.6), 1.6)
  handle = paint(light.wood(at) * 0.75, box(at - vec2(36, 5), vec2(60, 7), 6), pixel)
  over(
    light.stud(at, 11, pixel),
    over(paint(light.cherry * 0.62, max(blade, -slots), pixel), handle),
  )
}

fn measuring_cup(at: Vec2, pixel: F32) -> Rgba {
  across = (at.x - 13) / (40 + (34 - at.y) * 0.186)
  body = paint(glass, max((abs(across) - 1) * 48, abs(at.y + 9) - 43), pixel)
    * (0.12 + smoothstep(0.2, 0, abs(across + 0.6)) * 0.16)
  mark_length: F32 = if stripes(at.y + 38, 28) < 7 { 13 } else { 7 }
  marks = paint(
    light.cherry * 1.2,
    max(stripes(at.y + 38, 14) - 1, box(at - vec2(30, -10), vec2(mark_length, 32), 0)),
    pixel,
  )
  handle = paint(
    glass * 0.7,
    max(abs(box(at - vec2(-40, -14), vec2(24, 24), 17)) - 3.5, (across + 1) * 48),
    pixel,
  ) * 0.6
  over(light.stud(at, 6, pixel), over(marks, over(body, handle)))
}

fn orange_slice(at: Vec2, pixel: F32) -> Rgba {
  (angle, radius) = (at.y.atan2(at.x + 0.001), at.length())
  segment = max(1 - stripes(angle, 0.6283) * radius, radius - pieces.orange_radius + 7)
  pulp = rgb(1, 0.3, 0.01).mix(rgb(1, 0.5, 0.04), noise(vec2(angle * 14, radius * 0.15)))
  over(paint(pulp * 0.9, segment, pixel), paint(light.cream, radius - pieces.orange_radius, pixel))
}
