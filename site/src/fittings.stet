// A piece as the GPU sees it, with its lists unpacked into arrays.
import math { pi }
import shading { Vec2, vec2 }
import ./layout { Layout }
import ./ledger { Slot }
import ./loops { Ring }
import ./pieces { Kind, Piece, Pose }
import ./room
import ./strokes { Stroke }
import ./tracks { Depth, RailCount, most_rails }

const most_strokes = 6

// A marble is beside a piece if its center is this near.
const beside: F32 = 25

pub type StrokeCount = Int where 0 <= it <= most_strokes
pub data Chord { from: Vec2 = Vec2.zero(), to: Vec2 = Vec2.zero(), depth: Depth = :full }

// An empty slot has no kind, and nor do the room's fixtures. `home` is where the layout puts the
// piece, and `low` and `high` are the corners of its box, in its own coordinates.
pub data Fitting {
  kind: Kind? = none,
  home: Pose = Pose { at: Vec2.zero() },
  scale: F32 = 1,
  bounce: F32 = 0.15,
  strokes: [Stroke; most_strokes] = [strokes.line(Vec2.zero(), Vec2.zero()); most_strokes],
  stroke_count: StrokeCount = 0,
  chords: [Chord; most_rails] = [Chord {}; most_rails],
  chord_count: RailCount = 0,
  low: Vec2 = Vec2.zero(),
  high: Vec2 = Vec2.zero(),
}

// The room's walls, the tray's floor and the chute are tracks too, in the slot after the pieces'.
pub const fixtures_slot: Slot = ledger.most_pieces

// A fitting for every slot.
pub fn for_layout(wall: Layout) -> List<Fitting> {
  List.filled_by(ledger.slot_count, slot => {
    if slot == fixtures_slot { return Fitting {}.shaped(fixtures()) }
    piece = wall.get(slot) else return Fitting {}
    Fitting.of(piece)
  })
}

pub fn Fitting.of(piece: Piece) -> Fitting {
  Fitting {
    kind: piece.kind,
    home: piece.pose(),
    scale: piece.scale(),
    bounce: piece.kind.bounce,
  }.shaped(piece.strokes())
}

// Only a loop has one.
pub fn Fitting.ring(self) -> Ring? {
  if @kind == :loop_the_loop { Ring(@scale) } else { none }
}

// Whether a point, in the piece's own coordinates, is inside a rubber band that's stretched round
// the piece, or beside that band. From anywhere else, the two take up less than half of the
// horizon.
pub fn Fitting.is_around(self, point: Vec2) -> Bool {
  if (point - point.max(@low).min(@high)).length() > beside { return false }

  ahead = @chords[0].from - point
  var leftmost: F32 = 0, rightmost: F32 = 0
  for chord in @chords[..@chord_count] {
    for corner in [chord.from, chord.to] {
      sight = corner - point
      if sight.length() <= beside { return true }
      bearing = ahead.cross(sight).atan2(ahead.dot(sight))
      spread = beside.atan2(max(sight.length_squared() - beside * beside, 0).sqrt())
      (leftmost, rightmost) = (min(leftmost, bearing - spread), max(rightmost, bearing + spread))
    }
  }

  rightmost - leftmost >= pi
}

// Whether a marble at a point, in the piece's own coordinates, would overlap it in either layer.
// Only an orange slice has no hollow.
pub fn Fitting.overlaps(self, point: Vec2, radius: F32) -> Bool {
  if @kind == :orange and point.length() < pieces.orange_radius * @scale { return true }

  for stroke in @strokes[..@stroke_count] {
    if (point - stroke.nearest(point)).length() < radius + strokes.half_width { return true }
  }

  false
}

pub const tray_floor = strokes.line(
  vec2(room.left_edge, room.tray_deep_floor),
  vec2(room.right_edge, room.tray_shallow_floor),
)

pub const chute =
  strokes.line(vec2(room.left_edge, room.chute_bottom), vec2(room.chute_start, room.chute_top))

fn fixtures() -> List<Stroke> {
  sides =
    pieces.path([tray_floor.from, vec2(room.left_edge, 0), vec2(room.right_edge, 0), tray_floor.to])
  sides + [tray_floor, chute]
}

fn Fitting.shaped(take self, shape: [Stroke]) -> Fitting {
  for stroke in shape {
    @strokes[@stroke_count] = stroke
    @stroke_count += 1
    for (from, to) in stroke.chords() {
      @chords[@chord_count] = Chord { from, to, depth: stroke.depth }
      @chord_count += 1
      (@low, @high) = (@low.min(from).min(to), @high.max(from).max(to))
    }
  }

  self
}
