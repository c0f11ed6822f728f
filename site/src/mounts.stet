// One piece in motion. Each tick it plans a small move, and at the next it makes that move, unless
// a marble has said that it's in the way.
import shading { Vec2, clamp, direction }
import ./bodies { spot_at }
import ./fittings { Chord, Fitting }
import ./hinges { Hinge }
import ./pieces { Pose }
import ./tracks { Rail, Track }
import ./wires { Wire }

// A piece that's dragged gently pushes marbles along. One that's snatched, or that marbles have
// jammed for this many ticks, comes off the wall until the hand has been steady for as long.
const patience = 70
const longest_lag: F32 = 45
const steady_lag: F32 = 6

// What the marbles did to a piece in one tick. A GPU can only add up whole numbers from many
// threads, so the torque is rounded. `holds` is 1 if any marble is in the way.
pub data Feedback { torque: i32 = 0, holds: u32 = 0 }

pub fn Feedback.plus(self, other: Feedback) -> Feedback {
  Feedback { torque: @torque +% other.torque, holds: max(@holds, other.holds) }
}

// `anchor` is where a piece hangs, and `swing` is how far it has turned on its hinge.
pub data Stance { anchor: Pose, swing: F32 = 0 }

fn Stance.pose(self) -> Pose {
  Pose { ..@anchor, facing: @anchor.facing.rotate(direction(@swing * @anchor.mirror)) }
}

// A piece that `is_due` to come off the wall, or to be hung again, waits for the next step, when
// the marbles in its way are sent back.
pub data Mount {
  stance: Stance,
  plan: Stance,
  pose: Pose,
  last_pose: Pose,
  hinge: Hinge = Hinge {},
  ticks_jammed: u32 = 0,
  ticks_off_wall: u32 = 0,
  is_due: Bool = false,
}

pub fn Mount.new(home: Pose) -> Mount {
  stance = Stance { anchor: home }
  Mount { stance, plan: stance, pose: home, last_pose: home }
}

pub fn Mount.is_on_wall(self) -> Bool { @ticks_off_wall == 0 }

// How far the piece is behind the hand.
fn Mount.lag(self, home: Pose) -> F32 {
  (home.at - @stance.anchor.at).length() + (home.facing - @stance.anchor.facing).length() * 150
}

// A snatch makes a piece due to come off the wall, and an unsteady hand keeps it off.
pub fn Mount.steer(edit self, home: Pose) {
  if @lag(home) > (if @is_on_wall() { longest_lag } else { steady_lag }) { @is_due = @is_on_wall() }
}

pub fn Mount.tick(
  edit self,
  edit track: Track,
  fitting: Fitting,
  heard: Feedback,
  tipping_load: F32,
) {
  claim if (old self).is_on_wall() { track.has_obeyed(old track, heard.holds > 0) }

  // Marbles get no warning of a tick, so no wire may appear or vanish in one.
  claim @is_on_wall() == (old self).is_on_wall() and track.count == (old track).count

  lag = @lag(fitting.home)
  @ticks_jammed = if heard.holds > 0 and lag > 0 { @ticks_jammed +% 1 } else { 0 }
  if @is_on_wall() {
    @is_due = @is_due or @ticks_jammed > patience
    @advance(edit track, heard.holds > 0)
    if not @is_due {
      @plan_move(edit track, fitting, F32(heard.torque), tipping_load)
    }
  } else {
    ticks_left: u32 = if lag > steady_lag { patience } else { max(@ticks_off_wall - 1, 1) }
    self = Mount { ..Mount(fitting.home), ticks_off_wall: ticks_left, is_due: ticks_left == 1 }
  }
}

// If it's due, takes the piece off the wall, or hangs it again where it's drawn.
pub fn Mount.remount(edit self, edit track: Track, fitting: Fitting) {
  claim if not (old self).is_due { identical(self, old self) and identical(track, old track) }

  if not @is_due { return }
  if @is_on_wall() {
    self = Mount { ..Mount(fitting.home), ticks_off_wall: patience }
    track = Track()
  } else {
    self = Mount(@pose)
    track = track_at(fitting, @pose)
  }
}

fn Mount.advance(edit self, edit track: Track, is_held: Bool) {
  track.advance(is_held)
  @last_pose = @pose
  if is_held { @hinge.speed = 0 } else { (@stance, @pose) = (@plan, @plan.pose()) }
}

fn Mount.plan_move(edit self, edit track: Track, fitting: Fitting, torque: F32, tipping_load: F32) {
  @plan = Stance {
    anchor: eased_toward(@stance.anchor, fitting.home),
    swing: @hinge.swing(fitting.kind, fitting.scale, @stance.swing, torque, tipping_load),
  }

  if @plan == @stance { return }

  planned = @plan.pose()
  for k in 0..track.count { track.plan(k, wire_at(fitting.chords[k], planned)) }
}

// No part of the piece moves much more than one unit.
fn eased_toward(pose: Pose, goal: Pose) -> Pose {
  facing = step_toward(pose.facing, goal.facing, 0.004)
  Pose {
    at: step_toward(pose.at, goal.at, 1),
    facing: if facing == goal.facing { facing } else { facing.normalize_or_zero() },
    mirror: pose.mirror,
  }
}

fn step_toward(from: Vec2, to: Vec2, longest: F32) -> Vec2 {
  distance = (to - from).length()
  stride = clamp(distance / 25, longest / 50, longest)
  if distance <= stride { to } else { from.mix(to, stride / distance) }
}

fn wire_at(chord: Chord, pose: Pose) -> Wire {
  Wire { from: spot_at(pose.to_wall(chord.from)), to: spot_at(pose.to_wall(chord.to)) }
}

pub fn track_at_home(fitting: Fitting) -> Track { track_at(fitting, fitting.home) }

fn track_at(fitting: Fitting, pose: Pose) -> Track {
  var track = Track()
  for chord in fitting.chords[..fitting.chord_count] {
    wire = wire_at(chord, pose)
    track.add(Rail { wire, plan: wire, depth: chord.depth })
  }

  track
}
