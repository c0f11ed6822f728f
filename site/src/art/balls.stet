// How the marbles look. Each has a pattern that turns with it, under a light that doesn't.
import shading { Rgb, Rgba, Vec2, Vec3, abs, direction, random, rgb, sin, smoothstep, vec2 }
import ../bodies { Body }
import ./light

const glass_tints = [
  rgb(0.02, 0.62, 1), rgb(0.02, 0.9, 0.72), rgb(0.1, 0.3, 1), rgb(0.02, 0.75, 0.95),
  rgb(1, 0.08, 0.36), rgb(0.02, 0.5, 1),
]

// `offset` is from the marble's center, and it and `pixel` are measured in radii.
pub fn color_at(body: Body, offset: Vec2, pixel: F32) -> Rgba {
  // A marble that's only a few pixels wide is shaded almost flat, or it would shimmer.
  detail = smoothstep(1.3, 0.3, pixel)
  normal = light.bulge(vec2(-0.1, -0.25).mix(offset / max(offset.length(), 1), detail))
  turned = offset.rotate(direction(-body.angle))
  color = match body.material {
    :glass => cats_eye(glass_tints[body.number % 6], normal, turned, detail)
    :wood => bead(random(body.number), normal, turned * detail)
    :steel => bearing(normal, turned * detail)
  }

  light.paint(color * (0.85 + 0.3 * random(body.number +% 1)), offset.length() - 1, pixel)
}

// Glass gathers the light into a bright spot on its far side.
fn cats_eye(tint: Rgb, normal: Vec3, turned: Vec2, detail: F32) -> Rgb {
  focus = smoothstep(0.9, 0, (normal.xy() - vec2(0.28, 0.48)).length())
  vane = smoothstep(
    0.1,
    -0.1,
    abs(turned.y - sin(turned.x * 3.6) * 0.24) - 0.2 + turned.x * turned.x * 0.3,
  )
  (tint * (0.3 + normal.z * 0.4 + focus * 0.7)).mix(rgb(1, 0.95, 0.85), vane * detail * 0.7)
    + light.glint(normal) * detail
}

fn bead(shade: F32, normal: Vec3, turned: Vec2) -> Rgb {
  rings = smoothstep(0.1, 0.9, sin((turned - vec2(1.6, 0)).length() * 9 + shade * 6))
  light.matte(rgb(1, 0.5, 0.12).mix(rgb(0.6, 0.19, 0.03), rings * 0.8), normal) * 1.1
}

// A scuff shows how a steel ball is turning.
fn bearing(normal: Vec3, turned: Vec2) -> Rgb {
  (light.metal(light.steel, normal) + 0.05)
    * (0.45 + 0.55 * smoothstep(0.12, 0.26, (turned - vec2(0.55, 0)).length()))
}
