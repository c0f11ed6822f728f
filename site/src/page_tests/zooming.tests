// Zooming and moving the view, by the mouse and by keys. Pinches are in phones.tests.
import shading { vec2 }
import test_tabs { BrowserTab, css, open_tab }
import ../pieces { Piece }
import ./helpers {
  canvas, color, drag, is_in_view, is_orange, is_tile, look, open_paused, open_running,
  saved_pieces,
}

with test_tabs

test "zooming magnifies the wall about its middle, and dragging the bare wall pans it" {
  set_time_limit(40m)
  tab = open_running()
  tab.click("Zoom in")
  look(tab)
  expect is_orange(color(tab, 508, 934))

  drag(tab, [vec2(300, 700), vec2(700, 600)])
  look(tab, after: 250ms)
  expect is_orange(color(tab, 908, 834)) and is_tile(color(tab, 508, 834))
}

test "the + key zooms in" {
  tab = open_tab("/")
  tab.press("+")
  expect tab.is_enabled("Zoom out")
}

test "the view can be moved by keys alone" {
  set_time_limit(40m)
  tab = open_paused([Piece { kind: :orange, x: 1450, y: 150 }])
  for key in ["n", "+"] { tab.press(key) }
  expect not is_in_view(tab, css(".knob"))

  for _ in 0..8 {
    tab.press("shift+right")
    tab.press("shift+up")
  }

  expect is_in_view(tab, css(".knob"))
}

// Where the corner of the room is in the canvas, going by the knob that's at (876, 400).
fn room_corner(tab: BrowserTab, scale: F64) -> (F64, F64) {
  (knob, stage) = (tab.bounding_box(css(".knob")), tab.bounding_box(canvas))
  (
    knob.x + knob.width / 2 - stage.x - 876 * scale,
    knob.y + knob.height / 2 - stage.y - 400 * scale,
  )
}

test "at every zoom, keys reach each edge of the room, and don't move the chosen piece" {
  set_time_limit(40m)
  orange = Piece { kind: :orange, x: 800, y: 400 }
  tab = open_paused([orange])
  tab.press("n")
  stage = tab.bounding_box(canvas)
  for zoom in [2, 4, 8, 12] {
    tab.press("+")
    scale = F64(zoom) / 2
    far = (stage.width - 1600 * scale, stage.height - 1060 * scale)
    for (across, down, corner) in [("left", "up", (0.0, 0.0)), ("right", "down", far)] {
      for _ in 0..4 * zoom {
        tab.press("shift+{across}")
        tab.press("shift+{down}")
      }

      (x, y) = room_corner(tab, scale)
      expect x.is_near(corner.0, 1) and y.is_near(corner.1, 1)
    }
  }

  expect saved_pieces(tab) == [orange]
}
