// The lines and arcs that pieces are made of. Marbles roll on these smooth shapes, and the exact
// wires lie inside them as a last line of defense.
import shading { Vec2, direction }
import ./tracks { Depth }

// A stroke is solid for this far on each side of its middle.
pub const half_width: F32 = 4

// An arc's wires each turn through no more than this many radians.
const longest_turn: F32 = 0.36

// No wire is as far as this from the middle of its stroke.
pub const widest_sag: F32 = 2

// A stroke with no radius is straight. An arc bulges from its center toward `middle`, and turns
// clockwise through `sweep` radians.
pub data Stroke {
  from: Vec2,
  to: Vec2,
  center: Vec2 = Vec2.zero(),
  middle: Vec2 = Vec2.zero(),
  radius: F32 = 0,
  sweep: F32 = 0,
  depth: Depth = :full,
}

pub fn line(from: Vec2, to: Vec2) -> Stroke { Stroke { from, to } }

// The angles are in degrees, clockwise from three o'clock.
pub fn arc(center: Vec2, radius: F32, start: F32, end: F32, depth: Depth = :full) -> Stroke {
  Stroke {
    from: center + direction(start.to_radians()) * radius,
    to: center + direction(end.to_radians()) * radius,
    center,
    middle: direction(((start + end) / 2).to_radians()),
    radius,
    sweep: (end - start).to_radians(),
    depth,
  }
}

pub fn Stroke.nearest(self, point: Vec2) -> Vec2 {
  if @radius == 0 {
    span = @to - @from
    return @from + span * shading.saturate((point - @from).dot(span) / span.length_squared())
  }

  spoke = (point - @center).normalize() else @middle
  if spoke.dot(@middle) * @radius >= (@from - @center).dot(@middle) {
    return @center + spoke * @radius
  }

  if (point - @from).length_squared() < (point - @to).length_squared() { @from } else { @to }
}

// The point that's a share of the way from one end to the other.
pub fn Stroke.point_along(self, share: F32) -> Vec2 {
  if @radius == 0 { return @from.mix(@to, share) }
  @center + (@from - @center).rotate(direction(@sweep * share))
}

// The straight lines that stand in for the stroke.
pub fn Stroke.chords(self) -> List<(Vec2, Vec2)> {
  if @radius == 0 { return [(@from, @to)] }

  count = (@sweep / longest_turn).ceil().to_int_clamped(1, tracks.most_rails)
  corners = List.filled_by(
    count,
    k => @center + (@from - @center).rotate(direction(@sweep * F32(k) / F32(count))),
  )
  List.filled_by(count, k => (corners[k], corners.get(k + 1) else @to))
}
