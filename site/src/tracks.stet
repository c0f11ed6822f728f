// A track is the wires of one piece. It answers two questions: whether it's in a marble's way, and
// whether a marble is in the way of its own next move.
import ./wires { Spot, Wire, stays_clear }

pub const most_rails = 24

// A loop crosses itself by standing out from the wall, so its way out is in front of its way in.
// Every other rail is deep enough to stop a marble in either layer.
pub type Layer = back | front
pub type Depth = full | back | front

pub table stops(depth: Depth, layer: Layer) -> Bool {
  :back  | :front => false
  :front | :back  => false
  _      | _      => true
}

// `plan` is where the wire will be after the next tick, unless a marble holds it back.
pub data Rail { wire: Wire, plan: Wire, depth: Depth = :full }

data Bounds { low: Spot, high: Spot }

spec fn Bounds.holds(self, wire: Wire) -> Bool {
  @low.x <= min(wire.from.x, wire.to.x)
    and max(wire.from.x, wire.to.x) <= @high.x
    and @low.y <= min(wire.from.y, wire.to.y)
    and max(wire.from.y, wire.to.y) <= @high.y
}

fn Bounds.around(self, wire: Wire) -> Bounds {
  (from, to) = (wire.from, wire.to)
  Bounds {
    low: Spot { x: min(@low.x, min(from.x, to.x)), y: min(@low.y, min(from.y, to.y)) },
    high: Spot { x: max(@high.x, max(from.x, to.x)), y: max(@high.y, max(from.y, to.y)) },
  }
}

pub type RailCount = Int where 0 <= it <= most_rails

// The bounds let a marble skip the many tracks that it's nowhere near.
pub type Track {
  pub readonly rails: [Rail; most_rails],
  pub readonly count: RailCount,
  bounds: Bounds,
}
  claim every k in 0..@count {
    @bounds.holds(@rails[k].wire) and @bounds.holds(@rails[k].plan)
  }

pub fn Track.new() -> Track {
  (origin, far) = (Spot { x: 0, y: 0 }, Spot { x: wires.last_grain, y: wires.last_grain })
  unused = Wire { from: origin, to: origin }
  Track {
    rails: [Rail { wire: unused, plan: unused }; most_rails],
    count: 0,
    bounds: Bounds { low: far, high: origin },
  }
}

pub fn Track.add(edit self, rail: Rail) {
  require @count < most_rails

  @bounds = @bounds.around(rail.wire).around(rail.plan)
  @rails[@count] = rail
  @count += 1
}

// Carries out the last plan unless it's held, and makes the next. So a wire only ever makes a move
// that the marbles have had the chance to refuse.
pub fn Track.advanced(self, is_held: Bool, next_plan: pure fn(RailCount) -> Wire) -> Track {
  claim result.count == @count
  claim every k in 0..@count {
    result.rails[k].wire == (if is_held { @rails[k].wire } else { @rails[k].plan })
      and result.rails[k].depth == @rails[k].depth
  }

  var moved = Track()
  for k in 0..@count {
    rail = @rails[k]
    moved.add(Rail {
      ..rail,
      wire: if is_held { rail.wire } else { rail.plan },
      plan: next_plan(k),
    })
  }

  moved
}

// Whether a path comes within `margin` of the box around the track.
pub fn Track.is_near(self, start: Spot, end: Spot, margin: wires.Grains = 0) -> Bool {
  max(start.x, end.x) + margin >= @bounds.low.x
    and min(start.x, end.x) - margin <= @bounds.high.x
    and max(start.y, end.y) + margin >= @bounds.low.y
    and min(start.y, end.y) - margin <= @bounds.high.y
}

pub spec fn Track.lets_pass(self, start: Spot, end: Spot, layer: Layer) -> Bool {
  every k in 0..@count {
    if stops(@rails[k].depth, layer) { stays_clear(start, end, @rails[k].wire, @rails[k].wire) }
  }
}

pub fn Track.blocks(self, start: Spot, end: Spot, layer: Layer) -> Bool {
  claim result == not @lets_pass(start, end, layer)

  if not @is_near(start, end) { return false }
  for k in 0..@count {
    rail = @rails[k]
    if stops(rail.depth, layer) and not stays_clear(start, end, rail.wire, rail.wire) {
      return true
    }
  }

  false
}

// Whether the planned move could carry a wire over a marble that's at this spot.
pub fn Track.would_sweep(self, spot: Spot, layer: Layer) -> Bool {
  claim result == any k in 0..@count {
    stops(@rails[k].depth, layer) and not stays_clear(spot, spot, @rails[k].wire, @rails[k].plan)
  }

  if not @is_near(spot, spot) { return false }
  for k in 0..@count {
    rail = @rails[k]
    if stops(rail.depth, layer) and not stays_clear(spot, spot, rail.wire, rail.plan) {
      return true
    }
  }

  false
}
