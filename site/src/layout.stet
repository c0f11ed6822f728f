// The run that a family has built: which piece hangs where.
import json { Json }
import shading { Vec2 }
import ./ledger { Slot, most_pieces }
import ./pieces { Piece }

// A piece keeps its slot for as long as it's on the wall.
pub type Layout { pub readonly slots: List<Piece?> } where slots.size == most_pieces

pub Layout is Json

pub fn Layout.of(hung: [Piece]) -> Layout {
  require hung.size <= most_pieces

  Layout {
    slots: List.filled_by(most_pieces, slot => if slot < hung.size {
      some(hung[slot])
    } else {
      none
    }),
  }
}

pub fn Layout.get(self, slot: Slot) -> Piece? {
  if slot < most_pieces { @slots[slot] } else { none }
}

// Returns the piece's slot, or none if the wall is full.
pub fn Layout.hang(edit self, piece: Piece) -> Slot? {
  slot = try @slots.find_where(other => other is none)
  @slots[slot] = piece
  slot
}

pub fn Layout.set(edit self, slot: Slot, piece: Piece?) { @slots[slot] = piece }

// The nearest piece that's within `reach` of a point.
pub fn Layout.piece_near(self, point: Vec2, reach: F32) -> Slot? {
  var nearest: Slot? = none, least = reach
  for slot, entry in @slots {
    piece = entry else continue
    distance = piece.distance_to(point)
    if distance <= least { (nearest, least) = (slot, distance) }
  }

  nearest
}

// Pieces are numbered if there are several of a kind.
pub fn Layout.name_of(self, slot: Slot) -> Text {
  if slot == ledger.touched_no_piece { return "Touched no piece" }
  piece = @get(slot) else return "A piece now gone"
  if @slots.count(other => other?.kind == piece.kind) == 1 { return piece.kind.label }
  "{piece.kind.label} {@slots[..=slot].count(other => other?.kind == piece.kind)}"
}

// The pieces in turn, starting again after the last.
pub fn Layout.piece_after(self, slot: Slot?) -> Slot? {
  first = if slot is some(current) { current + 1 } else { 0 }
  for next in first..first + most_pieces {
    if @slots[next % most_pieces] is not none { return next % most_pieces }
  }

  none
}

// The point that's farthest from every piece, out of a few in the middle of the wall.
pub fn Layout.clear_space(self) -> Vec2 {
  points = List.filled_by(35, k => shading.vec2(F32(500 + k % 7 * 140), F32(240 + k / 7 * 120)))
  points.max_by(point => @elbow_room(point).to_int_clamped()) else panic("there are points")
}

fn Layout.elbow_room(self, point: Vec2) -> F32 {
  var least = F32.infinity()
  for entry in @slots {
    if entry is some(piece) { least = min(least, piece.distance_to(point)) }
  }

  least
}
