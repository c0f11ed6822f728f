// What happens between a marble and the pieces on the wall.
import shading { Vec2 }
import ./bodies { Body }
import ./fittings { Fitting }
import ./hinges
import ./ledger { Slot }
import ./marbles
import ./mounts { Mount }
import ./rig { Rig }
import ./room
import ./strokes { half_width }
import ./tracks

// No marble can touch a piece from farther than this outside the box around its wires.
const reach = 16 * room.grains_per_unit

// A marble that has sunk into a piece is eased out by this share of the overlap in each tick.
const easing: F32 = 0.35

// The torque that a marble puts on the last hinged piece that it met.
pub data Kick { slot: Slot = 0, torque: F32 = 0 }

// Bounces a marble off every piece that it's touching, and then moves it.
pub fn roll(edit body: Body, radius: F32, wall: Rig) -> Kick {
  claim body.marble.has_rolled_from(old body.marble, wall.tracks.items())

  spot = body.marble.spot
  var nudge = Vec2.zero(), kick = Kick {}, unchecked: Size = 0
  loop {
    slot = tracks.next_near(wall.tracks.items(), unchecked, spot, spot, margin: reach) else break
    unchecked = slot + 1
    fitting = wall.fitting(slot)
    mount = wall.mounts.items()[slot]
    before = body.velocity
    nudge += meet(edit body, radius, slot, fitting, mount)
    if hinges.swings(fitting.kind) and body.velocity != before {
      force = (before - body.velocity) * (body.mass(radius) / bodies.tick_seconds)
      kick = Kick {
        slot,
        torque: (body.position() - mount.pose.at).cross(force) * mount.pose.mirror,
      }
    }
  }

  body.advance(nudge, radius, wall.tracks.items())
  kick
}

// Returns how far to ease the marble out of the piece.
fn meet(edit body: Body, radius: F32, slot: Slot, fitting: Fitting, mount: Mount) -> Vec2 {
  position = body.position()
  local = mount.pose.to_local(position)
  var nudge = Vec2.zero()
  for stroke in fitting.strokes[..fitting.stroke_count] {
    nearest = stroke.nearest(local)
    overlap = radius + half_width - (local - nearest).length()
    if overlap <= 0 or not tracks.stops(stroke.depth, body.marble.layer_at(slot)) { continue }

    contact = mount.pose.to_wall(nearest)
    normal = (position - contact).normalize_or_zero()
    body.bounce(
      normal,
      (contact - mount.last_pose.to_wall(nearest)) / bodies.tick_seconds,
      fitting.bounce,
    )

    // A wire isn't quite in the middle of its rim. A marble that's between the two would be eased
    // against the wire for ever, so it hops back over the middle and leaves by that side.
    is_pinned = body.is_backing_out and overlap > radius + half_width - strokes.widest_sag
    nudge += normal
      * (if is_pinned { -strokes.widest_sag } else { min(overlap, half_width) * easing })
    if fitting.kind is not none {
      body.marble.touch(slot)
      body.touched |= marbles.bit(slot)
    }
  }

  nudge
}

// Brings a marble's layer at each loop up to date, and notes in its `crossings` each loop whose way
// in it's passing in front of.
pub fn follow_loops(edit body: Body, radius: F32, wall: Rig) {
  body.crossings = 0
  for slot in 0..ledger.most_pieces {
    ring = wall.fitting(slot).ring() else {
      body.marble.set_layer(slot, :back)
      continue
    }

    pose = wall.pose(slot)
    (at, speed) = (pose.to_local(body.position()), body.velocity.dot(pose.facing) * pose.mirror)
    layer = ring.next_layer(body.marble.layer_at(slot), at, speed, radius)
    body.marble.set_layer(slot, layer)
    if ring.is_crossing(layer, at) { body.crossings |= marbles.bit(slot) }
  }
}

// Gives a marble that has just been dropped its layer at each loop.
pub fn enter_loops(edit body: Body, wall: Rig) {
  spec was = old body.marble
  claim identical(body, Body { ..old body, marble: body.marble })
  claim body.marble.place == was.place
    and body.marble.spot == was.spot
    and body.marble.last_touched == was.last_touched

  for slot in 0..ledger.most_pieces {
    at = wall.pose(slot).to_local(body.position())
    body.marble.set_layer(slot, wall.fitting(slot).ring()?.first_layer(at) else :back)
  }
}
