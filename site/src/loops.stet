// A loop's shape, and the rules for its two layers. A marble comes in along the straight rim in the
// back layer, goes up the right side and over the top, and comes down the left in the front one.
//
// Every point here is in the loop's own coordinates. The ring is centered on the origin, the
// straight rim runs under it, and marbles come from the left.
import shading { Vec2, vec2 }
import ./strokes { Stroke, arc, half_width, line }
import ./tracks { Layer }

// The ring's radius, in a loop of the usual size.
pub const usual_radius: F32 = 68

// The way in and the way out pass through the ring, up to this far from the middle of the straight
// rim. That leaves the largest marble a little headroom.
const crossing_height: F32 = 30

// The bottom of the ring, where the layers meet, begins this far under its center and is this far
// to each side. Both are shares of its radius.
const bottom_depth: F32 = 0.5
const bottom_breadth: F32 = 0.3

// A marble that's going forward more slowly than this at the bottom has stalled.
const stalling_speed: F32 = 120

// A marble in the front layer may meet the way in once it's this share of the radius under the
// center.
const way_in_depth: F32 = 0.2

pub data Ring { radius: F32 }

pub fn Ring.new(scale: F32) -> Ring { Ring { radius: usual_radius * scale } }

// The straight rim, and then the ring. Only the ring's two feet let marbles through, and each stops
// those in the layer of its own side.
pub fn shape(scale: F32) -> List<Stroke> {
  radius = Ring(scale).radius
  crossing = (1 - crossing_height / radius).acos().to_degrees()
  [
    line(vec2(-150 * scale, radius), vec2(150 * scale, radius)),
    arc(Vec2.zero(), radius, 90 - crossing, 90, depth: :back),
    arc(Vec2.zero(), radius, 90 + crossing, 450 - crossing),
    arc(Vec2.zero(), radius, 90, 90 + crossing, depth: :front),
  ]
}

// How far a point is into the front side, which is the left. It's negative in the back side.
fn depth_in_front(at: Vec2) -> F32 { -at.x }

// How far a point is into the lower half of the front side, which marbles pass behind on their way
// in. It's negative anywhere else.
pub fn depth_in_front_quarter(at: Vec2) -> F32 { min(depth_in_front(at), at.y) }

fn Ring.holds(self, at: Vec2) -> Bool { at.length() < @radius }

// A marble that's dropped into the ring starts in the layer of the side that it's on, as if it had
// come down from the top. In the other, it would fall through the foot of that side.
pub fn Ring.first_layer(self, at: Vec2) -> Layer {
  if @holds(at) and depth_in_front(at) > 0 { :front } else { :back }
}

// In the upper half of the ring, a marble is in the layer of the side that it's on, so it changes
// as it goes over the top. It also comes to the front if it stalls at the bottom, and stays there
// until it's clear of the ring. `speed` is how fast it's going toward the way out.
pub fn Ring.next_layer(self, layer: Layer, at: Vec2, speed: F32, marble_radius: F32) -> Layer {
  is_at_bottom = at.y > @radius * bottom_depth and at.x.abs() < @radius * bottom_breadth
  is_in_front = if @holds(at) and at.y < 0 {
    depth_in_front(at) > 0
  } else if layer == :front {
    at.length() < @radius + half_width + marble_radius
  } else {
    @holds(at) and is_at_bottom and speed < stalling_speed
  }

  if is_in_front { :front } else { :back }
}

// Whether a marble is passing in front of the way in. It then goes by the marbles that are behind
// it without knocking into them.
pub fn Ring.is_crossing(self, layer: Layer, at: Vec2) -> Bool {
  layer == :front and at.y > @radius * way_in_depth
}
