// Building a run: hanging, moving and adjusting pieces, and keeping the wall.
import shading { vec2 }
import test_tabs { css, open_tab, wait }
import ../layout { Layout }
import ../pieces { Piece }
import ../runs { Run }
import ./helpers {
  canvas, census_of, chosen_piece, color, drag, is_glass, is_tile, is_wood, look, open_paused,
  open_running, point_at, run_for, running_score, saved_piece, saved_pieces, saved_wall, start_from,
  store_wall,
}

with test_tabs

// ## Hanging and dragging pieces

test "a ramp is dragged from the drawer, moved, turned, put back by Undo and kept over a reload" {
  set_time_limit(40m)
  tab = open_running()
  drag(tab, [vec2(800, 200)], from_drawer: "Ramp")
  look(tab, after: 250ms)
  expect is_wood(color(tab, 800, 200)) and chosen_piece(tab) == ["Ramp 4"]

  drag(tab, [vec2(800, 200), vec2(350, 600)])
  look(tab, after: 250ms)
  expect is_wood(color(tab, 350, 600)) and not is_wood(color(tab, 800, 200))

  drag(tab, [vec2(534, 626), vec2(350, 780)])
  look(tab, after: 250ms)
  expect is_wood(color(tab, 350, 700)) and is_tile(color(tab, 450, 614))

  tab.click("Undo")
  tab.reload()
  wait(50ms)
  look(tab)
  expect is_wood(color(tab, 450, 614)) and is_tile(color(tab, 350, 700))
}

test "a piece that's dragged out of the drawer and back again is hung once" {
  tab = open_tab("/")
  start_from(tab, "Bare wall")
  tab.hover("Ramp")
  tab.pointer_down()
  tab.point_at(canvas, 300, 200)
  tab.point_at("Ramp", 20, 20)
  tab.pointer_up()
  expect saved_pieces(tab).size == 1
}

test "a piece that's drawn slowly out of the drawer is hung where the pointer lets go" {
  set_time_limit(40m)
  tab = open_paused([])
  tab.hover("Ramp")
  tab.pointer_down()
  tab.point_at("Ramp", 20, -2)
  point_at(tab, vec2(800, 400))
  tab.pointer_up()
  expect saved_pieces(tab).map(piece => (piece.x, piece.y)) == [(800, 400)]
}

test "a dragged piece ends up in the same place, whichever way the pointer went" {
  set_time_limit(40m)
  tab = open_paused([])

  // These are in the drawer's edge, the tray, the shaft, the cupboard, the ceiling and the wall.
  detours = [
    vec2(90, 1110), vec2(700, 950), vec2(40, 500), vec2(1596, 500), vec2(700, -30), vec2(500, 500),
  ]
  for detour in detours {
    drag(tab, [detour, vec2(800, 860)], from_drawer: "Cup")
    expect saved_pieces(tab) == [Piece { kind: :cup, x: 800, y: 860 }]

    // On the wall, it keeps its distance from the point that it was taken by.
    drag(tab, [vec2(810, 840), detour, vec2(410, 280)])
    expect saved_pieces(tab) == [Piece { kind: :cup, x: 400, y: 300 }]
    tab.click("Take down")
  }
}

test "each press in the drawer hangs one piece, as one step to undo, wherever the pointer goes" {
  set_time_limit(10m)
  tab = open_tab("/")
  start_from(tab, "Bare wall")
  stops: List<Text> = [canvas, "Ramp", "Cup", css("h1")]
  for via in stops {
    for end in stops {
      tab.hover("Ramp")
      tab.pointer_down()
      tab.point_at(via, 20, 10)
      tab.point_at(end, 22, 12)
      tab.pointer_up()
      expect saved_pieces(tab).size == 1

      // What came before mustn't swallow a plain press, or one by a key.
      tab.press_in("Ramp", "enter")
      tab.click("Ramp")
      expect saved_pieces(tab).size == 3
      for _ in 0..3 { tab.click("Undo") }
      expect saved_pieces(tab) == []
    }
  }
}

test "N passes over an empty slot, and a click in the drawer fills it, in the clearest place" {
  (ramp, cup) = (Piece { kind: :ramp, x: 800, y: 500 }, Piece { kind: :cup, x: 400, y: 300 })
  var wall = Layout.of([ramp])
  wall.set(2, cup)
  tab = open_tab("/")
  store_wall(tab, wall)
  for name in ["Ramp", "Cup", "Ramp"] {
    tab.press("n")
    expect chosen_piece(tab) == [name]
  }

  tab.click("Ramp")
  expect saved_wall(tab) == Layout.of([ramp, Piece { kind: :ramp, x: 1340, y: 240, angle: 8 }, cup])
  expect chosen_piece(tab) == ["Ramp 2"]
}

test "a full wall says so" {
  tab = open_tab("/")
  start_from(tab, "Bare wall")
  notice = "The wall holds 30 pieces. Take one down first."
  for _ in 0..30 { tab.click("Cup") }
  expect chosen_piece(tab) == ["Cup 30"] and not tab.is_visible(notice)
  tab.click("Cup")
  expect tab.is_visible(notice)
}

// ## Adjusting the chosen piece

test "a piece can be chosen, adjusted and taken down by keys alone" {
  tab = open_tab("/")
  for key in ["n", "n", "right", "up", "up", "e", "l", "f"] { tab.press(key) }
  adjusted = Piece { kind: :loop_the_loop, x: 535, y: 391, angle: -4, size: 100, is_flipped: true }
  expect saved_piece(tab, 1) == adjusted

  tab.press("backspace")
  expect saved_piece(tab, 1) is none
  tab.press("ctrl+z")
  expect saved_piece(tab, 1) == adjusted
  tab.click("Redo")
  expect saved_piece(tab, 1) is none
}

test "a marble in a bowl that's made smaller in a pause, or snatched, is at once in the lift" {
  set_time_limit(40m)
  tab = open_paused([Piece { kind: :bowl, x: 265, y: 330 }])
  run_for(tab, 1s)
  expect census_of(tab) == [1, 0, 0]

  if each(true, false) {
    for key in ["n", "s"] { tab.press(key) }
    wait(300ms)
  } else {
    tab.click("Pause")
    drag(tab, [vec2(265, 330), vec2(800, 330)])
    wait(300ms)
    tab.click("Pause")
  }

  expect census_of(tab) == [0, 1, 0]
  expect running_score(tab) == ["0", "0", "–"]
  look(tab)
  expect List.filled_by(60, k => F32(760 + 4 * k)).any(y => is_glass(color(tab, 44, y)))
}

// ## Replacing and sharing the wall

test "a look in the menu of runs doesn't lose a run that was built by hand" {
  tab = open_tab("/")
  for key in ["n", "e"] { tab.press(key) }
  built = saved_pieces(tab)
  start_from(tab, "Switchback")
  tab.reload()
  expect saved_pieces(tab) == built
}

test "any run replaces a ready-made one at once, and any other only if the person agrees" (
  chosen: Run,
  first: Run,
  added: Piece?,
  agrees: Bool,
) {
  set_time_limit(10m)
  var before = first.layout()
  if added is some(piece) { _ = before.hang(piece) }
  tab = open_tab("/")
  store_wall(tab, before)
  start_from(tab, chosen.label)
  if added is not none {
    expect saved_wall(tab) == before
    tab.click(if agrees { "Replace it" } else { "Keep it" })
  }

  after = if agrees or added is none { chosen.layout() } else { before }
  expect saved_wall(tab) == after
  tab.press("ctrl+z")
  expect saved_wall(tab) == before
}

test "two tabs build on the same run, and neither can undo the other's work" {
  (first, second) = (open_tab("/"), open_tab("/"))
  first.click("Cup")
  second.click("Spoon")
  expect saved_piece(first, 11)?.kind == :cup and saved_piece(first, 12)?.kind == :spoon
  expect first.is_disabled("Undo") and second.is_enabled("Undo")
}
