// A track is the wires of one piece. It answers two questions: whether it's in a marble's way, and
// whether a marble is in the way of its own next move.
import ./wires { Spot, Wire, stays_clear }

pub const most_rails = 24

// A loop crosses itself by standing out from the wall, so its way out is in front of its way in.
// Every other rail is deep enough to stop a marble in either layer.
pub type Layer = back | front
pub type Depth = full | back | front

pub table stops(depth: Depth, layer: Layer) -> Bool {
  :back  | :front => false
  :front | :back  => false
  _      | _      => true
}

claim every layer: Layer { stops(:full, layer) }
claim stops(:back, :back) and stops(:front, :front)
claim not stops(:back, :front) and not stops(:front, :back)

// `plan` is where the wire will be after the next tick, unless a marble holds it back.
pub data Rail { wire: Wire, plan: Wire, depth: Depth = :full }

data Bounds { low: Spot, high: Spot }

const origin = Spot { x: 0, y: 0 }

const no_bounds = Bounds {
  low: Spot { x: wires.most_x, y: wires.most_y },
  high: Spot { x: wires.least_x, y: wires.least_y },
}

fn Bounds.holds(self, wire: Wire) -> Bool {
  @low.x <= min(wire.from.x, wire.to.x)
    and max(wire.from.x, wire.to.x) <= @high.x
    and @low.y <= min(wire.from.y, wire.to.y)
    and max(wire.from.y, wire.to.y) <= @high.y
}

fn Bounds.around(self, wire: Wire) -> Bounds {
  (from, to) = (wire.from, wire.to)
  Bounds {
    low: Spot { x: min(@low.x, min(from.x, to.x)), y: min(@low.y, min(from.y, to.y)) },
    high: Spot { x: max(@high.x, max(from.x, to.x)), y: max(@high.y, max(from.y, to.y)) },
  }
}

pub type RailCount = Int where 0 <= it <= most_rails

// The bounds let a marble skip the many tracks that it's nowhere near, and `is_moving` those that
// have nothing planned.
pub type Track {
  pub readonly rails: [Rail; most_rails],
  pub readonly count: RailCount,
  pub readonly is_moving: Bool = false,
  bounds: Bounds,
}
  where rails[..count].all(rail => {
    bounds.holds(rail.wire) and bounds.holds(rail.plan) and (is_moving or rail.plan == rail.wire)
  })

pub fn Track.new() -> Track {
  claim result.count == 0

  unused = Wire { from: origin, to: origin }
  Track { rails: [Rail { wire: unused, plan: unused }; most_rails], count: 0, bounds: no_bounds }
}

pub fn Track.add(edit self, rail: Rail) {
  require @count < most_rails
  claim @count == old @count + 1 and @rails[old @count] == rail
  claim every k in 0..old @count { @rails[k] == (old @rails)[k] }

  @is_moving = @is_moving or rail.plan != rail.wire
  @bounds = @bounds.around(rail.wire).around(rail.plan)
  @rails[@count] = rail
  @count += 1
}

// Carries out the plan, or drops it if it's held. This is the only way to move a wire.
pub fn Track.advance(edit self, is_held: Bool) {
  spec was = old @rails
  claim @count == old @count and not @is_moving
  claim every k in 0..@count {
    @rails[k].wire == (if is_held { was[k].wire } else { was[k].plan })
      and @rails[k].plan == @rails[k].wire
      and @rails[k].depth == was[k].depth
  }

  if not @is_moving { return }
  var bounds = no_bounds
  for k in 0..@count {
    wire = if is_held { @rails[k].wire } else { @rails[k].plan }
    @rails[k] = Rail { wire, plan: wire, depth: @rails[k].depth }
    bounds = bounds.around(wire)
  }

  (@bounds, @is_moving) = (bounds, false)
}

pub fn Track.plan(edit self, rail: Size, wire: Wire) {
  spec was = old @rails
  claim @count == old @count
  claim every k in 0..@count {
    @rails[k] == (if k == rail { Rail { ..was[k], plan: wire } } else { was[k] })
  }

  (@bounds, @is_moving) = (@bounds.around(wire), true)
  @rails[rail].plan = wire
}

// Whether a path comes within `margin` of the box around the track.
fn Track.is_near(self, start: Spot, end: Spot, margin: wires.Grains = 0) -> Bool {
  max(start.x, end.x) + margin >= @bounds.low.x
    and min(start.x, end.x) - margin <= @bounds.high.x
    and max(start.y, end.y) + margin >= @bounds.low.y
    and min(start.y, end.y) - margin <= @bounds.high.y
}

// The first track from `first` on that's near a path. With this search in a loop of its own, a
// GPU's threads do the costly part together, even when their marbles are near different tracks.
pub fn next_near(
  wall: [Track],
  first: Size,
  start: Spot,
  end: Spot,
  margin: wires.Grains = 0,
) -> Size? {
  claim if result is some(found) { first <= found < wall.size }
  claim every skipped in first..(result else wall.size) {
    wall[skipped].lets_pass(start, end, :back) and wall[skipped].lets_pass(start, end, :front)
  }

  claim every skipped in first..(result else wall.size) {
    wall[skipped].spares(end, :back) and wall[skipped].spares(end, :front)
  }

  for slot in first..wall.size {
    if wall[slot].is_near(start, end, margin: margin) { return slot }
  }

  none
}

// A marble can never roll onto a wire, but it may be poured or change layer right on one. That
// marble is on neither side yet, so it may leave by either.
fn Rail.lets_pass(self, start: Spot, end: Spot, layer: Layer) -> Bool {
  not stops(@depth, layer) or stays_clear(start, end, @wire, @wire) or start.is_on(@wire)
}

pub spec fn Track.lets_pass(self, start: Spot, end: Spot, layer: Layer) -> Bool {
  every k in 0..@count {
    if stops(@rails[k].depth, layer) and not start.is_on(@rails[k].wire) {
      stays_clear(start, end, @rails[k].wire, @rails[k].wire)
    }
  }
}

pub fn Track.blocks(self, start: Spot, end: Spot, layer: Layer) -> Bool {
  claim result == not @lets_pass(start, end, layer)

  for k in 0..@count {
    if not @rails[k].lets_pass(start, end, layer) { return true }
  }

  false
}

pub spec fn Track.spares(self, spot: Spot, layer: Layer) -> Bool {
  every k in 0..@count {
    if stops(@rails[k].depth, layer) { stays_clear(spot, spot, @rails[k].wire, @rails[k].plan) }
  }
}

// Whether the planned move could carry a wire over a marble that's at this spot.
pub fn Track.would_sweep(self, spot: Spot, layer: Layer) -> Bool {
  claim result == not @spares(spot, layer)

  for k in 0..@count {
    rail = @rails[k]
    if stops(rail.depth, layer) and not stays_clear(spot, spot, rail.wire, rail.plan) {
      return true
    }
  }

  false
}

// Whether no wire that stops this layer has met a spot, on its way from where it was in `earlier`.
pub spec fn Track.has_spared(self, earlier: Track, spot: Spot, layer: Layer) -> Bool {
  every k in 0..min(@count, earlier.count) {
    (before, after) = (earlier.rails[k], @rails[k])
    after.depth == before.depth
      and (after.wire == before.wire
        or not stops(before.depth, layer)
        or stays_clear(spot, spot, before.wire, after.wire))
  }
}

// Whether each wire that's left has made just the move that was planned, or none if it was held.
pub spec fn Track.has_obeyed(self, earlier: Track, is_held: Bool) -> Bool {
  @count <= earlier.count and every k in 0..@count {
    (before, after) = (earlier.rails[k], @rails[k])
    after.depth == before.depth and after.wire == (if is_held { before.wire } else { before.plan })
  }
}
