import ./tracks { Rail }
import ./wires { Wire }

fn at(x: i32, y: i32) -> Spot { Spot { x: x * grains_per_unit, y: y * grains_per_unit } }

fn poured_at(spot: Spot) -> Marble {
  var marble = Marble()
  marble.pour(spot, [])
  marble
}

test "no leap is long enough to carry a marble through a track" {
  wire = Wire { from: at(400, 500), to: at(600, 520) }
  var track = Track()
  track.add(Rail { wire, plan: wire })
  var marble = poured_at(at(500, 10))
  expect not marble.roll_to(at(500, 1000), [track]) and marble.spot == at(500, 10)
  expect marble.roll_to(at(601, 10), [track]) and marble.roll_to(at(601, 1000), [track])
  expect marble.spot == at(601, 1000)
}

test "a spill is charged to the last piece touched, and waits in the tray until that's open" {
  var marble = poured_at(at(500, 890))
  marble.touch(3)
  marble.touch(8)
  expect marble.spill() is none
  expect marble.roll_to(at(130, 891), [])
  expect marble.spill() == 8 and marble.place == :tray
  expect not marble.board(false, []) and marble.board(true, []) and marble.place == :lift
}

test "a marble boards the lift at its mouth, and nowhere else" {
  expect poured_at(at(130, 850)).can_board(false, [])
  expect not poured_at(each(at(130, 700), at(150, 850))).can_board(true, [])
}

test "a marble objects to each piece that would sweep it in its own layer, and to no other" {
  shelf = Wire { from: at(400, 500), to: at(600, 500) }
  (past, short) =
    (Wire { from: at(400, 520), to: at(600, 520) }, Wire { ..shelf, to: at(600, 505) })
  rails = [
    Rail { wire: shelf, plan: shelf },
    Rail { wire: shelf, plan: past },
    Rail { wire: shelf, plan: short },
    Rail { wire: shelf, plan: past, depth: :front },
    Rail { wire: shelf, plan: past, depth: :front },
  ]
  wall = rails.map(rail => {
    var track = Track()
    track.add(rail)
    track
  })

  var marble = poured_at(at(500, 510))
  marble.set_layer(4, :front)
  expect marble.next_objection(wall, 0) == 1 and marble.next_objection(wall, 2) == 4
  expect marble.next_objection(wall, 5) is none
}

test "a marble can be poured again once it's home, unless it's in a test" {
  is_test = each(true, false)
  var marble = Marble(is_test: is_test)
  marble.pour(at(130, 850), [])
  expect marble.place == :run and marble.board(false, [])
  marble.pour(at(265, 196), [])
  expect marble.place == (if is_test { Place.lift } else { Place.run })
}

test "a marble that's poured starts just over the highest wire in the bottle, or else at the outlet" {
  (heights, start) = each(([59, 197], 196), ([196, 300], 194), ([150, 190], 148), ([61, 190], 60))
  var track = Track()
  for y in heights {
    wire = Wire { from: at(200, i32(y)), to: at(300, i32(y)) }
    track.add(Rail { wire, plan: wire })
  }

  var marble = Marble()
  marble.pour(at(265, 196), [track])
  expect marble.spot == at(265, i32(start))
}

test "a hand can't take a test's marble, or one whose fall hasn't been charged" {
  var tested = Marble(is_test: true)
  expect not tested.drop_at(at(500, 300))
  tested.pour(at(265, 196), [])
  expect not tested.drop_at(at(500, 300)) and tested.spot == at(265, 196)

  var marble = poured_at(at(500, 890))
  marble.touch(3)
  expect marble.roll_to(at(500, 891), []) and not marble.drop_at(at(500, 300))
  expect marble.spill() == 3 and marble.drop_at(at(500, 300)) and marble == poured_at(at(500, 300))
}
