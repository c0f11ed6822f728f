fn spot(x: X, y: Y) -> Spot { Spot { x, y } }

const slope = Wire { from: spot(100, 100), to: spot(200, 200) }

fn can_move(start: Spot, end: Spot) -> Bool { stays_clear(start, end, slope, slope) }

test "a point can't cross a wire, land on it or clip its tip" {
  expect not can_move(spot(150, 149), spot(150, 151))
  expect not can_move(spot(150, 149), spot(150, 150))
  expect not can_move(spot(200, 190), spot(200, 210))
  expect not can_move(spot(most_x, 0), spot(0, 150))
  expect not can_move(spot(most_x, least_y), spot(least_x, 911))
}

test "a point can skim along a wire, and pass just beyond its end" {
  expect can_move(spot(150, 149), spot(170, 169))
  expect can_move(spot(201, 190), spot(201, 210))
}

test "a wire can't swing over a point that's standing still" {
  swung = Wire { from: spot(100, 100), to: spot(200, 100) }
  expect not stays_clear(spot(180, 140), spot(180, 140), slope, swung)
  expect stays_clear(spot(140, 180), spot(140, 180), slope, swung)
}
