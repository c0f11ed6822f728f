const ramp = Piece { kind: :ramp, x: 500, y: 300 }
const cup = Piece { kind: :cup, x: 900, y: 300 }

test "a new piece takes the first free slot, until the wall is full" {
  var wall = Layout.of(List.filled(most_pieces, ramp))
  expect wall.hang(cup) is none
  wall.set(7, none)
  expect wall.hang(cup) == 7 and wall.get(7) == cup
}

test "only pieces that share a kind are numbered" {
  wall = Layout.of([ramp, cup, ramp])
  slots: List<Slot> = [0, 1, 2, ledger.touched_no_piece, ledger.taken_down]
  expect slots.map(slot => wall.name_of(slot))
    == ["Ramp 1", "Cup", "Ramp 2", "Touched no piece", "A piece now gone"]
}

test "a piece can be picked by its edge or by its hollow" {
  wall = Layout.of([ramp, cup])
  expect wall.piece_near(shading.vec2(640, 310), 20) == 0
  expect wall.piece_near(shading.vec2(910, 290), 20) == 1
  expect wall.piece_near(shading.vec2(640, 330), 20) is none
}
