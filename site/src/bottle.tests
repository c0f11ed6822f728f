import ./pieces { Piece }
import ./runs { Run }

const ramp = Piece { kind: :ramp, x: 265, y: 188 }

fn blocks(piece: Piece) -> Bool { blocker(Layout.of([piece])) is not none }

test "no ready-made run blocks the bottle" {
  expect Run.all.all(run => blocker(run.layout()) is none)
}

test "a rim that just touches the bottle blocks it, and one that's a unit away doesn't" {
  (orange, upright) = (Piece { kind: :orange, x: 265, y: 230 }, Piece { ..ramp, angle: 90 })
  expect blocks(orange) and not blocks(Piece { ..orange, y: 231 })
  expect blocks(Piece { ..upright, x: 377 }) and not blocks(Piece { ..upright, x: 378 })

  // The neck is narrower than the body.
  expect blocks(Piece { ..ramp, x: 469, y: 192 }) and not blocks(Piece { ..ramp, x: 470, y: 192 })
}

test "of several pieces that block the bottle, the one in the lowest slot is named" {
  expect blocker(Layout.of([Piece { ..ramp, y: 230 }, Piece { ..ramp, y: 100 }, ramp])) == 1
}
