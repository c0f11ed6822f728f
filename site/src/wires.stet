// Exact geometry. Every track has a thin wire along its middle, and this module decides whether a
// marble's center could meet one. It uses whole numbers, so every GPU gives the same answer.

// Coordinates are counted in grains. With no more than this between two spots, a cross product fits
// in a GPU's 32 bits.
const widest_gap = 32767

// A piece may stick out of the room on any side, so the spots go beyond it.
pub const least_x = -2816
pub const least_y = -8192
pub const most_x = least_x + widest_gap
pub const most_y = least_y + widest_gap

pub type Grains = i32 where 0 <= it <= widest_gap
pub type X = i32 where least_x <= it <= most_x
pub type Y = i32 where least_y <= it <= most_y
pub data Spot { x: X, y: Y }
pub data Wire { from: Spot, to: Spot }

type Gap = i32 where -widest_gap <= it <= widest_gap
data Offset { x: Gap, y: Gap }

fn Spot.seen_from(self, eye: Spot) -> Offset { Offset { x: @x - eye.x, y: @y - eye.y } }

fn cross(a: Offset, b: Offset) -> i32 { a.x * b.y - a.y * b.x }

fn have_one_sign(a: i32, b: i32, c: i32, d: i32) -> Bool {
  min(min(a, b), min(c, d)) > 0 or max(max(a, b), max(c, d)) < 0
}

// Whether a point that goes from `start` to `end` is sure to miss a wire that meanwhile goes from
// `before` to `after`. It is if the wire stays wholly above, below or beside the point, or if the
// point stays on one side of the wire.
pub fn stays_clear(start: Spot, end: Spot, before: Wire, after: Wire) -> Bool {
  (a, b) = (before.from.seen_from(start), before.to.seen_from(start))
  (c, d) = (after.from.seen_from(end), after.to.seen_from(end))
  have_one_sign(a.x, b.x, c.x, d.x)
    or have_one_sign(a.y, b.y, c.y, d.y)
    or have_one_sign(cross(a, b), cross(a, d), cross(c, b), cross(c, d))
}

pub fn Spot.is_on(self, wire: Wire) -> Bool {
  spec from = wire.from
  spec to = wire.to
  spec is_in_line = (to.x - from.x) * (@y - from.y) == (to.y - from.y) * (@x - from.x)
  spec is_between =
    min(from.x, to.x) <= @x <= max(from.x, to.x) and min(from.y, to.y) <= @y <= max(from.y, to.y)
  claim result == (is_in_line and is_between)

  not stays_clear(self, self, wire, wire)
}

// A fraction of the way from one thing to another, given as a weight for each.
pub spec data Blend { first: Int, second: Int }

spec fn Blend.is_valid(self) -> Bool { @first >= 0 and @second >= 0 and @first + @second > 0 }

// The weighted sum is never divided by the weights, so nothing is rounded.
spec fn Blend.of(self, first: Int, second: Int) -> Int { @first * first + @second * second }

// This is what `stays_clear` means: at no instant of the move is the point on any part of the wire.
pub proof fn clear_means_never_touching(
  start: Spot,
  end: Spot,
  before: Wire,
  after: Wire,
  instant: Blend,
  part: Blend,
) {
  require instant.is_valid() and part.is_valid() and stays_clear(start, end, before, after)

  spec from_x = instant.of(before.from.x - start.x, after.from.x - end.x)
  spec from_y = instant.of(before.from.y - start.y, after.from.y - end.y)
  spec to_x = instant.of(before.to.x - start.x, after.to.x - end.x)
  spec to_y = instant.of(before.to.y - start.y, after.to.y - end.y)
  claim part.of(from_x, to_x) != 0 or part.of(from_y, to_y) != 0

  spec (a, b) = (before.from.seen_from(start), before.to.seen_from(start))
  spec (c, d) = (after.from.seen_from(end), after.to.seen_from(end))
  keeps_sign(instant, a.x, c.x)
  keeps_sign(instant, b.x, d.x)
  keeps_sign(part, from_x, to_x)
  keeps_sign(instant, a.y, c.y)
  keeps_sign(instant, b.y, d.y)
  keeps_sign(part, from_y, to_y)

  spec (early, late) = (instant.of(cross(a, b), cross(a, d)), instant.of(cross(c, b), cross(c, d)))

  // The side that the point is on at any instant is a blend of the four that were tested.
  prove from_x * to_y - from_y * to_x == instant.of(early, late)
  keeps_sign(instant, cross(a, b), cross(a, d))
  keeps_sign(instant, cross(c, b), cross(c, d))
  keeps_sign(instant, early, late)
  touching_is_on_neither_side(part, from_x, from_y, to_x, to_y)
}

proof fn keeps_sign(blend: Blend, a: Int, b: Int) {
  require blend.is_valid()
  claim if a > 0 and b > 0 { blend.of(a, b) > 0 }
  claim if a < 0 and b < 0 { blend.of(a, b) < 0 }
}

proof fn touching_is_on_neither_side(part: Blend, from_x: Int, from_y: Int, to_x: Int, to_y: Int) {
  require part.is_valid()
  claim if part.of(from_x, to_x) == 0 and part.of(from_y, to_y) == 0 {
    from_x * to_y == from_y * to_x
  }

  spec side = from_x * to_y - from_y * to_x
  prove part.first * side == part.of(from_x, to_x) * to_y - part.of(from_y, to_y) * to_x
}
