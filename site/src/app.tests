import test_tabs { BrowserTab, TestColor, becomes_true, css, open_blank_tab, open_tab, wait }

with test_tabs

const canvas = css("canvas")

fn open_kitchen() -> BrowserTab {
  tab = open_blank_tab()
  tab.add_gpu()
  tab.resize(1104, 700)
  tab.set_gpu_drawing(false)
  tab.visit("/")
  wait(50ms)
  tab
}

// At this window's size the canvas is 800 pixels wide, so the wall is shown at half scale.
fn on_page(tab: BrowserTab, x: F64, y: F64) -> (F64, F64) {
  (x / 2, (y - 530 + tab.bounding_box(canvas).height) / 2)
}

// Drawing in software is slow, so it's only turned on for the frames that a test looks at.
fn look(tab: BrowserTab) {
  tab.set_gpu_drawing(true)
  wait(35ms)
  tab.set_gpu_drawing(false)
}

fn color(tab: BrowserTab, x: F64, y: F64) -> TestColor {
  (left, top) = on_page(tab, x, y)
  tab.color_at(canvas, left, top)
}

fn is_tile(seen: TestColor) -> Bool { seen.r < 60 and seen.r < seen.g < 100 and seen.b < 100 }

test "the page says when there's no WebGPU" {
  expect open_tab("/").is_visible("This page needs WebGPU.")
}

test "the first run is drawn, and a new bag starts in the lift" {
  set_time_limit(5m)
  tab = open_kitchen()
  look(tab)
  expect color(tab, 654, 732).r > 200 and is_tile(color(tab, 400, 660))

  tab.click("100")
  expect tab.texts(css(".census dd")) == ["0", "100", "0"]
  wait(600ms)
  expect tab.texts(css(".census dd")) == ["3", "97", "0"]
}
