// All the pieces on the wall, as the GPU keeps them.
import gpu
import shading { Vec2 }
import ./bottle
import ./fittings { Fitting }
import ./layout { Layout }
import ./ledger { Slot, most_pieces, slot_count }
import ./mounts { Feedback, Mount, track_at_home }
import ./pieces { Piece, Pose }
import ./room
import ./tracks { Track }

// Two rims whose distances differ by less than this are equally near, however the sums are rounded.
const rounding: F32 = 0.01

// Each Buffer has an item for every slot.
pub type Rig {
  pub readonly fittings: gpu.Buffer<Fitting>,
  pub readonly mounts: gpu.Buffer<Mount>,
  pub readonly tracks: gpu.Buffer<Track>,
}

pub fn Rig.new(wall: Layout) -> Rig {
  fitted = fittings.for_layout(wall)
  Rig {
    fittings: gpu.Buffer.of(fitted),
    mounts: gpu.Buffer.of(fitted.map(fitting => Mount(fitting.home))),
    tracks: gpu.Buffer.of(fitted.map(track_at_home)),
  }
}

pub fn Rig.fitting(self, slot: Slot) -> read Fitting { @fittings.items()[slot] }

pub fn Rig.pose(self, slot: Slot) -> Pose { @mounts.items()[slot].pose }

// Whether a point is in or beside a piece, as that's drawn just now.
pub fn Rig.is_around(self, slot: Slot, point: Vec2) -> Bool {
  @fitting(slot).is_around(@pose(slot).to_local(point))
}

// The piece whose rim is nearest as it's drawn just now, or the one in the lower slot on a tie.
pub fn Rig.nearest_piece(self, point: Vec2) -> Slot? {
  var nearest: Slot? = none, least: F32 = 0
  for slot in 0..most_pieces {
    (fitting, local) = (@fitting(slot), @pose(slot).to_local(point))
    for stroke in fitting.strokes[..fitting.stroke_count] {
      distance = (local - stroke.nearest(local)).length()
      if nearest is none or distance < least - rounding { (nearest, least) = (slot, distance) }
    }
  }

  nearest
}

// Whether a marble fits above the tray, among the pieces as they're drawn just now. The room's
// walls and the chute have a slot too.
pub fn Rig.has_room_at(self, point: Vec2, radius: F32) -> Bool {
  if not (room.left_edge < point.x < room.right_edge and 0 < point.y < room.tray_rim) {
    return false
  }

  for slot in 0..slot_count {
    is_in_way = @fitting(slot).overlaps(@pose(slot).to_local(point), radius)
    if is_in_way and @mounts.items()[slot].is_on_wall() { return false }
  }

  true
}

// Whether a point is in or beside any piece that `remount` will take off the wall or hang again.
pub fn Rig.will_remount_at(self, point: Vec2) -> Bool {
  for slot in 0..most_pieces {
    if @mounts.items()[slot].is_due and @is_around(slot, point) { return true }
  }

  false
}

// A piece that's dragged gently lags behind the hand, so it may still be on its way out of the
// bottle. One that's off the wall may be about to be hung again there.
pub fn Rig.lingers_in_bottle(self) -> Bool {
  for slot in 0..most_pieces {
    fitting = @fitting(slot)
    anchor = @mounts.items()[slot].stance.anchor
    is_track = @mounts.items()[slot].is_on_wall() or @mounts.items()[slot].is_due
    if is_track and anchor != fitting.home and bottle.is_blocked_by(fitting, anchor) { return true }
  }

  false
}

pub fn Rig.remount(edit self) {
  @mounts.edit_items((edit hung) => @tracks.edit_items((edit wall) => {
    gpu.each_index(hung.size, slot => hung[slot].remount(edit wall[slot], @fittings.items()[slot]))
  }))
}

pub fn no_feedback() -> gpu.Buffer<Feedback> { gpu.Buffer.filled(slot_count, Feedback {}) }

// Answers the feedback, and clears it for the next tick.
pub fn Rig.tick(edit self, edit feedback: gpu.Buffer<Feedback>, tipping_load: F32) {
  @mounts.edit_items((edit hung) => @tracks.edit_items((edit wall) => {
    tick_each(edit hung, edit wall, @fittings.items(), feedback.items(), tipping_load)
  }))

  feedback.each((_, edit heard) => heard = Feedback {})
}

fn tick_each(
  edit hung: [Mount],
  edit wall: [Track],
  fitted: [Fitting],
  feedback: [Feedback],
  tipping_load: F32,
) {
  claim every slot in 0..hung.size {
    if (old hung)[slot].is_on_wall() {
      wall[slot].has_obeyed((old wall)[slot], feedback[slot].holds > 0)
    }
  }

  gpu.each_index(hung.size, slot => {
    hung[slot].tick(edit wall[slot], fitted[slot], feedback[slot], tipping_load)
  })
}

// Has a piece make its own way to a new place.
pub fn Rig.steer(edit self, slot: Slot, piece: Piece) {
  home = piece.pose()
  @fittings.write(slot, [Fitting.of(piece)])
  @mounts.each((k, edit mount) => if k == slot { mount.steer(home) })
}

// Takes down whatever is in a slot, and hangs this there at once.
pub fn Rig.rehang(edit self, slot: Slot, piece: Piece?) {
  fitting = piece.map(Fitting.of) else Fitting {}
  @fittings.write(slot, [fitting])
  @mounts.write(slot, [Mount(fitting.home)])
  @tracks.write(slot, [track_at_home(fitting)])
}
