import shading { vec2 }
import ./pieces { Kind, Piece }
import ./room
import ./wires { Spot }

fn is_at(spot: Spot, point: Vec2) -> Bool {
  (vec2(F32(spot.x), F32(spot.y)) / 16 - point).length() < 0.05
}

test "a piece's wires stay in its rim, however far it sticks out of the room" {
  piece = Piece {
    kind: Kind.all[each(0..Kind.all.size)],
    x: each(room.left_edge, room.right_edge),
    y: each(0, room.tray_rim),
    size: 160,
  }

  for angle in -180..180 by 5 {
    turned = Piece { ..piece, angle }
    track = track_at_home(Fitting.of(turned))
    chords = turned.strokes().flat_map(stroke => stroke.chords())
    expect track.count == chords.size
    for k, (from, to) in chords {
      expect is_at(track.rails[k].wire.from, turned.pose().to_wall(from))
      expect is_at(track.rails[k].wire.to, turned.pose().to_wall(to))
    }
  }
}
