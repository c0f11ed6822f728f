// The shape of the bottle that pours the marbles, and what blocks it.
import shading { Vec2, abs, smoothstep, vec2 }
import ./fittings { Fitting }
import ./layout { Layout }
import ./ledger { Slot }
import ./pieces { Pose }
import ./room

pub const full_height: F32 = room.spout_y - room.bottle_top
const neck_breadth: F32 = 54
const body_breadth: F32 = 112
const middle = vec2(room.spout_x, room.spout_y - full_height / 2)

// A stroke is tried at this many points, which are less than half a unit apart on the longest.
const samples = 1024

// A rim that just touches the outline is in the bottle, however the sums are rounded.
const rounding: F32 = 0.01

// How far each side is from the middle, at a height above the spout.
pub fn breadth_at(height: F32) -> F32 {
  shading.mix(neck_breadth, body_breadth, smoothstep(8, 70, height))
}

// About how far a point is outside the bottle. It's negative inside.
pub fn edge(at: Vec2) -> F32 {
  height = room.spout_y - at.y
  max(abs(at.x - room.spout_x) - breadth_at(height), max(-height, height - full_height))
}

// Whether the middle of a piece's rim lies anywhere within the bottle.
pub fn is_blocked_by(fitting: Fitting, pose: Pose) -> Bool {
  seen = pose.to_local(middle)
  for stroke in fitting.strokes[..fitting.stroke_count] {
    if (stroke.nearest(seen) - seen).length() > vec2(body_breadth, full_height / 2).length() + 1 {
      continue
    }

    for k in 0..=samples {
      if edge(pose.to_wall(stroke.point_along(F32(k) / samples))) <= rounding { return true }
    }
  }

  false
}

// Of the pieces that block the bottle as they hang at rest, the one in the lowest slot.
pub fn blocker(wall: Layout) -> Slot? {
  try wall.slots.find_where(
    entry => entry is some(piece) and is_blocked_by(Fitting.of(piece), piece.pose())
  )
}
