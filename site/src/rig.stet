// The pieces in motion. Each tick a piece plans a small move, and at the next it makes that move,
// unless a marble has said that it's in the way.
import gpu
import shading { direction }
import ./bodies { spot_at }
import ./fittings { Chord, Fitting }
import ./hinges { Hinge }
import ./layout { Layout }
import ./ledger { Slot, slot_count }
import ./pieces { Pose }
import ./tracks { Rail, Track }
import ./wires { Wire }

// What the marbles did to a piece in one tick. A GPU can only add up whole numbers from many
// threads, so the torque is rounded. `holds` counts the marbles that are in the way.
pub data Feedback { torque: i32 = 0, holds: u32 = 0 }

pub fn Feedback.plus(self, other: Feedback) -> Feedback {
  Feedback { torque: @torque +% other.torque, holds: @holds +% other.holds }
}

// `anchor` is where a piece hangs, and `swing` is how far it has turned on its hinge.
pub data Stance { anchor: Pose, swing: F32 = 0 }

fn Stance.pose(self) -> Pose {
  Pose { ..@anchor, facing: @anchor.facing.rotate(direction(@swing * @anchor.mirror)) }
}

pub data Mount {
  stance: Stance,
  plan: Stance,
  pose: Pose,
  last_pose: Pose,
  hinge: Hinge = Hinge {},
  is_moving: Bool = false,
}

fn Mount.new(home: Pose) -> Mount {
  stance = Stance { anchor: home }
  Mount { stance, plan: stance, pose: home, last_pose: home }
}

// Each Buffer has an item for every slot.
pub type Rig {
  pub readonly fittings: gpu.Buffer<Fitting>,
  pub readonly mounts: gpu.Buffer<Mount>,
  pub readonly tracks: gpu.Buffer<Track>,
}

pub fn Rig.new(wall: Layout) -> Rig {
  fitted = fittings.for_layout(wall)
  Rig {
    fittings: gpu.Buffer.of(fitted),
    mounts: gpu.Buffer.of(fitted.map(fitting => Mount(fitting.home))),
    tracks: gpu.Buffer.of(fitted.map(track_at_home)),
  }
}

pub fn Rig.fitting(self, slot: Slot) -> read Fitting { @fittings.items()[slot] }

pub fn Rig.pose(self, slot: Slot) -> Pose { @mounts.items()[slot].pose }

pub fn no_feedback() -> gpu.Buffer<Feedback> { gpu.Buffer.filled(slot_count, Feedback {}) }

// Answers the feedback, and clears it for the next tick.
pub fn Rig.tick(edit self, edit feedback: gpu.Buffer<Feedback>, tipping_load: F32) {
  @mounts.each_with(edit @tracks, (slot, edit mount, edit track) => {
    mount.tick(edit track, @fittings.items()[slot], feedback.items()[slot], tipping_load)
  })

  feedback.each((_, edit heard) => heard = Feedback {})
}

fn Mount.tick(edit self, edit track: Track, fitting: Fitting, heard: Feedback, tipping_load: F32) {
  is_held = heard.holds > 0
  if @is_moving { track.advance(is_held) }
  @last_pose = @pose
  if is_held { @hinge.speed = 0 } else { (@stance, @pose) = (@plan, @plan.pose()) }

  @plan = Stance {
    anchor: @stance.anchor,
    swing: @hinge.swing(
      fitting.kind,
      fitting.scale,
      @stance.swing,
      F32(heard.torque),
      tipping_load,
    ),
  }

  @is_moving = @plan != @stance
  if not @is_moving { return }

  planned = @plan.pose()
  for k in 0..track.count { track.plan(k, wire_at(fitting.chords[k], planned)) }
}

fn wire_at(chord: Chord, pose: Pose) -> Wire {
  Wire { from: spot_at(pose.to_wall(chord.from)), to: spot_at(pose.to_wall(chord.to)) }
}

fn track_at_home(fitting: Fitting) -> Track {
  var track = Track()
  for chord in fitting.chords[..fitting.chord_count] {
    wire = wire_at(chord, fitting.home)
    track.add(Rail { wire, plan: wire, depth: chord.depth })
  }

  track
}
