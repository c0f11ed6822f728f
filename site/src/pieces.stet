// The things in the kitchen drawer, and their shapes.
import json { Json }
import shading { Vec2, direction, vec2 }
import ./loops
import ./room
import ./strokes { Stroke, arc, line }

// `bounce` is the share of its speed that a perfectly elastic marble keeps when it hits the piece.
// `reach` is how far the piece extends to the right of its center.
pub table Kind  | label: Str | bounce: F32 | reach: F32 {
  ramp          | "Ramp"     | 0.3         | 150
  spoon         | "Spoon"    | 0.2         | 115
  funnel        | "Funnel"   | 0.2         | 110
  tube          | "Tube"     | 0.25        | 120
  bowl          | "Bowl"     | 0.2         | 75
  loop_the_loop | "Loop"     | 0.15        | 150
  spatula       | "Spatula"  | 1.0         | 170
  cup           | "Cup"      | 0.15        | 70
  orange        | "Orange"   | 0.6         | 40
}

pub Kind is Json

const smallest = 70
const largest = 160

pub type Across = Int where room.left_edge <= it <= room.right_edge
pub type Down = Int where 0 <= it <= room.tray_rim
pub type Degrees = Int where -180 <= it <= 180
pub type Percent = Int where smallest <= it <= largest

// Unless it's flipped, a piece is made for marbles that come from the left.
pub data Piece {
  kind: Kind,
  x: Across,
  y: Down,
  angle: Degrees = 0,
  size: Percent = 100,
  is_flipped: Bool = false,
}

pub Piece is Json

// Where a piece is. `facing` is the direction of its x axis, and `mirror` is -1 if it's flipped.
pub data Pose { at: Vec2, facing: Vec2 = vec2(1, 0), mirror: F32 = 1 }

pub fn Pose.to_wall(self, local: Vec2) -> Vec2 {
  @at + vec2(local.x * @mirror, local.y).rotate(@facing)
}

pub fn Pose.to_local(self, point: Vec2) -> Vec2 {
  offset = point - @at
  vec2(offset.dot(@facing) * @mirror, @facing.cross(offset))
}

pub fn Piece.pose(self) -> Pose {
  Pose {
    at: vec2(F32(@x), F32(@y)),
    facing: direction(F32(@angle).to_radians()),
    mirror: if @is_flipped { -1 } else { 1 },
  }
}

pub fn Piece.has_shape_of(self, other: Piece) -> Bool {
  @kind == other.kind and @size == other.size and @is_flipped == other.is_flipped
}

pub fn Piece.scale(self) -> F32 { F32(@size) / 100 }

pub const tube_radius: F32 = 25
pub const bowl_radius: F32 = 75
pub const orange_radius: F32 = 34

// The piece's shape in its own coordinates. A spatula and a cup swing about the origin.
pub fn Piece.strokes(self) -> List<Stroke> {
  scale = @scale()
  match @kind {
    :ramp => path([vec2(-150, 0), vec2(150, 0)], scale)
    :spoon => spoon(scale)
    :funnel => path([vec2(-105, -65), vec2(-31, 25), vec2(-29, 60)], scale)
      + path([vec2(105, -65), vec2(31, 25), vec2(29, 60)], scale)
    :tube => tube_side(scale, -1) + tube_side(scale, 1)
    :bowl => [arc(Vec2.zero(), bowl_radius * scale, 0, 180)]
    :loop_the_loop => loops.shape(scale)
    :spatula => path([vec2(0, 0), vec2(170, 0)], scale)
    :cup => path([vec2(-42, -52), vec2(-28, 31), vec2(52, 37), vec2(70, -52)], scale)
    :orange => [arc(Vec2.zero(), orange_radius * scale, 0, 360)]
  }
}

pub fn path(corners: [Vec2], scale: F32 = 1) -> List<Stroke> {
  List.filled_by(corners.size - 1, k => line(corners[k] * scale, corners[k + 1] * scale))
}

// A tube gets longer but no wider, and has a flared mouth.
fn tube_side(scale: F32, side: F32) -> List<Stroke> {
  (end, y) = (120 * scale, tube_radius * side)
  path([vec2(-end, y * 1.5), vec2(36 - end, y), vec2(end, y)])
}

fn spoon(scale: F32) -> List<Stroke> {
  bowl = arc(vec2(50, -70) * scale, 100 * scale, 58, 120)
  [bowl, line(bowl.to, bowl.to + vec2(-0.866, -0.5) * (150 * scale))]
}

fn Piece.nearest(self, point: Vec2) -> Vec2 {
  local = @pose().to_local(point)
  candidates = @strokes().map(stroke => stroke.nearest(local))
  @pose().to_wall(
    candidates.min_by(near => (near - local).length().bits()) else panic("every piece has a stroke")
  )
}

// How far a point on the wall is from the piece. The hollow in its middle is almost part of it.
pub fn Piece.distance_to(self, point: Vec2) -> F32 {
  from_hollow = max((point - @pose().at).length() - 40 * @scale(), 12)
  min(from_hollow, (point - @nearest(point)).length())
}

pub fn Piece.underside(self) -> Vec2 { @side_toward(vec2(0, 200)) }

pub fn Piece.topside(self) -> Vec2 { @side_toward(vec2(0, -200)) }

// Where a label can point at the piece from one side. It's never blamed for a part that's out of
// the room or down in the tray, and a label there might not be seen.
fn Piece.side_toward(self, offset: Vec2) -> Vec2 {
  pose = @pose()
  points = @strokes()
    .flat_map(stroke => stroke.chords())
    .flat_map(((from, to)) => List.filled_by(9, k => pose.to_wall(from.mix(to, F32(k) / 8))))
    .filter(at => room.left_edge <= at.x <= room.right_edge and 0 <= at.y <= room.tray_rim)
  points.min_by(at => (at - pose.at - offset).length().bits()) else pose.at
}

// Where the knob is by which a person turns the piece.
pub fn Piece.knob(self) -> Vec2 { @pose().to_wall(vec2(@kind.reach * @scale() + 36, 0)) }

// A piece as it comes out of the drawer, tilted so that marbles will run along it.
pub fn Piece.fresh(kind: Kind) -> Piece {
  Piece {
    kind,
    x: room.left_edge,
    y: 0,
    angle: if kind is :ramp | :tube | :loop_the_loop { 8 } else { 0 },
  }
}

pub fn Piece.moved_to(self, point: Vec2) -> Piece {
  Piece {
    ..self,
    x: point.x.round().to_int_clamped(room.left_edge, room.right_edge),
    y: point.y.round().to_int_clamped(0, room.tray_rim),
  }
}

pub fn Piece.moved_by(self, offset: Vec2) -> Piece { @moved_to(@pose().at + offset) }

pub fn Piece.turned(self, degrees: Degrees) -> Piece {
  Piece { ..self, angle: (@angle + degrees + 180).floor_mod(360) - 180 }
}

pub fn Piece.flipped(self) -> Piece {
  Piece { ..self, angle: -@angle, is_flipped: not @is_flipped }
}

pub fn Piece.resized(self, percent: Int) -> Piece {
  Piece { ..self, size: (@size + percent).clamp(smallest, largest) }
}
