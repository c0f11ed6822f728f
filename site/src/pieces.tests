// ## Pieces that many tests hang

// A marble from the spout goes nowhere near these two.
pub const shelf = Piece { kind: :ramp, x: 1200, y: 600 }
pub const lone_ramp = Piece { kind: :ramp, x: 800, y: 500, angle: 20 }

// These two spill every marble from the spout.
pub const deflector = Piece { kind: :ramp, x: 344, y: 320, angle: 55 }
pub const long_slide = Piece { kind: :ramp, x: 330, y: 400, angle: 20, size: 160 }

// This catches what the spout pours.
pub const basin = Piece { kind: :bowl, x: 265, y: 400, size: 160 }

// This blocks the bottle.
pub const stopper = Piece { kind: :orange, x: 265, y: 196 }

// ## Their shapes

test "every piece's wires fit in a track, and lie well inside its strokes" {
  piece = Piece { kind: Kind.all[each(0..Kind.all.size)], x: 500, y: 500, size: each(70, 160) }
  expect piece.strokes().sum(stroke => stroke.chords().size) <= 24
  for stroke in piece.strokes() {
    for chord in stroke.chords() {
      halfway = chord.0.mix(chord.1, 0.5)
      expect (halfway - stroke.nearest(halfway)).length()
        < strokes.widest_sag
        <= strokes.half_width / 2
    }
  }
}

test "a piece is flipped and then turned clockwise" {
  pose = Piece { kind: :ramp, x: 500, y: 300, angle: 90, is_flipped: true }.pose()
  expect (pose.to_wall(vec2(10, 2)) - vec2(498, 290)).length() < 0.001
  expect (pose.to_local(vec2(498, 290)) - vec2(10, 2)).length() < 0.001
}

test "the nearest point of an arc is on the curve, or else at its nearer end" {
  quarter = arc(Vec2.zero(), 10, 0, 90)
  expect (quarter.nearest(vec2(3, 4)) - vec2(6, 8)).length() < 0.001
  expect quarter.nearest(vec2(8, -5)) == quarter.from and quarter.nearest(vec2(-5, 8)) == quarter.to
}

test "a label points at a piece from inside the room, and no lower than the tray's rim" (
  piece: Piece,
) {
  at = piece.underside()
  expect room.left_edge <= at.x <= room.right_edge and 0 <= at.y <= room.tray_rim

  // It points at the rim, unless the piece is hung so that its rim is all outside.
  is_inside = room.left_edge + 130 < piece.x < room.right_edge - 130 and 130 < piece.y < 760
  expect (at - piece.nearest(at)).length() < 2 or (at == piece.pose().at and not is_inside)
}
