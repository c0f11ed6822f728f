// The kitchen's light. Everything is shaded by it, which makes the parts look like one room.
// A layer of paint is an Rgba whose color has already been scaled by its alpha.
import shading { Rgb, Rgba, Vec2, Vec3, abs, noise, rgb, saturate, smoothstep, sqrt, vec2, vec3 }

const toward_lamp = vec3(-0.36, -0.66, 0.66)
const lamplight = rgb(1, 0.92, 0.78)
const skylight = rgb(0.24, 0.28, 0.33)

pub const steel = rgb(0.8, 0.84, 0.9)
pub const copper = rgb(1, 0.42, 0.2)
pub const cream = rgb(0.9, 0.8, 0.6)
pub const cherry = rgb(0.78, 0.04, 0.03)

// The normal of a ball or a rod, at an offset from its middle that's measured in radii.
pub fn bulge(offset: Vec2) -> Vec3 { Vec3.of(offset, sqrt(max(1 - offset.length_squared(), 0))) }

pub fn matte(color: Rgb, normal: Vec3) -> Rgb {
  color * (skylight + lamplight * (0.85 * saturate(normal.dot(toward_lamp))))
}

pub fn glint(normal: Vec3) -> Rgb {
  lamplight * smoothstep(0.93, 0.99, normal.dot(vec3(-0.26, -0.47, 0.84)))
}

pub fn glossy(color: Rgb, normal: Vec3) -> Rgb { matte(color, normal) + glint(normal) * 0.45 }

// Metal mirrors the room: a bright ceiling, a dark band of cupboards and a warm counter.
pub fn metal(tint: Rgb, normal: Vec3) -> Rgb {
  down = normal.y + normal.x * 0.45
  ceiling = lamplight * smoothstep(0.25, -0.45, down)
  counter = rgb(0.42, 0.33, 0.25) * smoothstep(0.35, 0.95, down)
  tint * (skylight * 0.4 + ceiling * 0.8 + counter) + glint(normal) * 0.6
}

// The grain runs along x.
pub fn wood(at: Vec2) -> Rgb {
  grain = noise(at * vec2(0.015, 0.5)) * 0.65 + noise(at * vec2(0.06, 1.6)) * 0.35
  rgb(0.48, 0.22, 0.07).mix(rgb(0.92, 0.6, 0.27), grain)
}

// Paints wherever `distance` is negative, with an edge that's one pixel wide.
pub fn paint(color: Rgb, distance: F32, pixel: F32) -> Rgba {
  color.opaque() * saturate(0.5 - distance / pixel)
}

pub fn over(top: Rgba, under: Rgba) -> Rgba { top + under * (1 - top.a) }

// The distance from a box with round corners, whose center is the origin.
pub fn box(at: Vec2, half_size: Vec2, corner: F32) -> F32 {
  beyond = at.abs() - half_size + corner
  beyond.max(Vec2.zero()).length() + min(max(beyond.x, beyond.y), 0) - corner
}

// The distance from the nearest multiple of `spacing`.
pub fn stripes(x: F32, spacing: F32) -> F32 {
  abs(shading.modulo(x + spacing / 2, spacing) - spacing / 2)
}

pub fn stud(at: Vec2, radius: F32, pixel: F32) -> Rgba {
  paint(metal(steel, bulge(at / max(radius, at.length()))), at.length() - radius, pixel)
}
