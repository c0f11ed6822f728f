fn shelf_at(y: wires.Y) -> Wire { Wire { from: Spot { x: 100, y }, to: Spot { x: 200, y } } }

fn shelf(depth: Depth) -> Track {
  var track = Track()
  track.add(Rail { wire: shelf_at(100), plan: shelf_at(110), depth })
  track
}

const above = Spot { x: 150, y: 90 }
const below = Spot { x: 150, y: 105 }

test "an ordinary rail stops both layers, and each foot of a loop's ring stops only its own" {
  expect shelf(:full).blocks(above, below, each(Layer.back, Layer.front))
  expect shelf(:back).blocks(above, below, :back) and not shelf(:back).blocks(above, below, :front)
  expect shelf(:front).blocks(above, below, :front)
    and not shelf(:front).blocks(above, below, :back)
}

test "a track that's held stays where it is, and one that isn't follows its plan" {
  expect shelf(:full).would_sweep(below, :back) and not shelf(:full).would_sweep(above, :back)

  var track = shelf(:full)
  is_held = each(true, false)
  track.advance(is_held)
  expect track.blocks(above, below, :back) == is_held
}
