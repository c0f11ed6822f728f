import json
import test_tabs { BrowserTab, TestColor, becomes_true, css, open_blank_tab, open_tab, wait }
import ./layout { Layout }
import ./pieces { Piece }

with test_tabs

const canvas = css("canvas")

fn open_kitchen() -> BrowserTab {
  tab = open_blank_tab()
  tab.add_gpu()
  tab.resize(1104, 700)
  tab.set_gpu_drawing(false)
  tab.visit("/")
  wait(50ms)
  tab
}

// At this window's size the canvas is 800 pixels wide, so the wall is shown at half scale.
fn on_page(tab: BrowserTab, x: F64, y: F64) -> (F64, F64) {
  (x / 2, (y - 530 + tab.bounding_box(canvas).height) / 2)
}

// Drawing in software is slow, so it's only turned on for the frames that a test looks at.
fn look(tab: BrowserTab) {
  tab.set_gpu_drawing(true)
  wait(35ms)
  tab.set_gpu_drawing(false)
}

fn color(tab: BrowserTab, x: F64, y: F64) -> TestColor {
  (left, top) = on_page(tab, x, y)
  tab.color_at(canvas, left, top)
}

fn is_orange(seen: TestColor) -> Bool { seen.r > 230 and seen.r > seen.g > seen.b }

fn is_tile(seen: TestColor) -> Bool { seen.r < 60 and seen.r < seen.g < 100 and seen.b < 100 }

test "the page says when there's no WebGPU" {
  expect open_tab("/").is_visible("This page needs WebGPU.")
}

test "the first run is drawn, and a new bag starts in the lift" {
  set_time_limit(5m)
  tab = open_kitchen()
  look(tab)
  expect is_orange(color(tab, 654, 732)) and is_tile(color(tab, 400, 660))

  tab.click("100")
  expect tab.texts(css(".census dd")) == ["0", "100", "0"]
  wait(600ms)
  expect tab.texts(css(".census dd")) == ["3", "97", "0"]
}

fn point_at(tab: BrowserTab, x: F64, y: F64) {
  (left, top) = on_page(tab, x, y)
  tab.point_at(canvas, left, top)
}

fn drag_to(tab: BrowserTab, x: F64, y: F64) {
  tab.pointer_down()
  point_at(tab, x, y)
  tab.pointer_up()
  wait(250ms)
  look(tab)
}

fn is_wood(seen: TestColor) -> Bool { seen.r > 130 and seen.r > seen.g > seen.b }

test "a ramp is dragged from the drawer, moved, turned, put back by Undo and kept over a reload" {
  set_time_limit(5m)
  tab = open_kitchen()
  tab.hover("Ramp")
  drag_to(tab, 800, 200)
  expect is_wood(color(tab, 800, 200)) and tab.texts(css(".banner b")) == ["Ramp 4"]

  drag_to(tab, 350, 600)
  expect is_wood(color(tab, 350, 600)) and not is_wood(color(tab, 800, 200))

  point_at(tab, 534, 626)
  drag_to(tab, 350, 780)
  expect is_wood(color(tab, 350, 700)) and is_tile(color(tab, 450, 614))

  tab.click("Undo")
  tab.reload()
  wait(50ms)
  look(tab)
  expect is_wood(color(tab, 450, 614)) and is_tile(color(tab, 350, 700))
}

fn saved_piece(tab: BrowserTab, slot: Size) -> Piece? {
  (try json.try_decode<Layout>(try tab.stored(:local, "run"))).slots[slot]
}

fn start_from(tab: BrowserTab, run: Str) {
  tab.click("Runs")
  tab.click(run)
}

test "a piece can be chosen, adjusted and taken down by keys alone" {
  tab = open_tab("/")
  for key in ["n", "n", "right", "up", "up", "e", "l", "f"] { tab.press(key) }
  adjusted = Piece { kind: :loop_the_loop, x: 535, y: 391, angle: -4, size: 100, is_flipped: true }
  expect saved_piece(tab, 1) == adjusted

  tab.press("backspace")
  expect saved_piece(tab, 1) is none
  tab.press("ctrl+z")
  expect saved_piece(tab, 1) == adjusted
  tab.click("Redo")
  expect saved_piece(tab, 1) is none
}

test "a full wall says so" {
  tab = open_tab("/")
  start_from(tab, "Bare wall")
  notice = "The wall holds 30 pieces. Take one down first."
  for _ in 0..30 { tab.click("Cup") }
  expect tab.texts(css(".banner b")) == ["Cup 30"] and not tab.is_visible(notice)
  tab.click("Cup")
  expect tab.is_visible(notice)
}

test "two tabs build on the same run, and neither can undo the other's work" {
  (first, second) = (open_tab("/"), open_tab("/"))
  first.click("Cup")
  second.click("Spoon")
  expect saved_piece(first, 11)?.kind == :cup and saved_piece(first, 12)?.kind == :spoon
  expect first.is_disabled("Undo") and second.is_enabled("Undo")
}

test "zooming magnifies the wall about its middle, and dragging the bare wall pans it" {
  set_time_limit(5m)
  tab = open_kitchen()
  tab.click("Zoom in")
  look(tab)
  expect is_orange(color(tab, 508, 934))

  point_at(tab, 300, 700)
  drag_to(tab, 700, 600)
  expect is_orange(color(tab, 908, 834)) and is_tile(color(tab, 508, 834))
}

test "nothing is poured during a pause, and a quarter as much in slow motion" {
  set_time_limit(5m)
  tab = open_kitchen()
  tab.click("Pause")
  tab.click("100")
  wait(600ms)
  expect tab.texts(css(".census dd")) == ["0", "100", "0"]

  tab.click("Slow motion")
  tab.click("Pause")
  wait(1600ms)
  expect tab.texts(css(".census dd")) == ["2", "98", "0"]
}
