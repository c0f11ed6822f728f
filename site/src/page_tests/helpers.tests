// What the page's tests share. A helper that only one subject needs is in that subject's file.
import json
import shading { Vec2, vec2 }
import test_tabs { BrowserTab, TestColor, becomes_true, css, open_blank_tab, wait }
import ../layout { Layout }
import ../pieces { Piece }
import ../scorebook { Scorebook }
import ../trial { Courier }

// ## Opening the page

// The page as a newcomer finds it, with a thousand marbles pouring on the grand tour. It has a GPU,
// which a plain `open_tab` lacks.
pub fn open_running(
  window: (Int, Int) = (1104, 700),
  has_touch_screen: Bool = false,
) -> BrowserTab {
  tab = open_blank_tab()
  tab.add_gpu()
  if has_touch_screen { tab.add_touch_screen() }
  tab.resize(window.0, window.1)
  tab.set_gpu_drawing(false)
  tab.visit("/")
  wait(50ms)
  tab
}

// A test that waits long asks for this frame rate. With fewer frames, the world would fall behind.
pub const few_frames = 30

// Leaves the world paused, with these pieces on the wall and one marble in the bottle.
pub fn open_paused(hung: [Piece], frame_rate: Int? = none) -> BrowserTab {
  tab = open_running()
  store_wall(tab, Layout.of(hung))
  for label in ["Pause", "1"] { tab.click(label) }
  if frame_rate is some(rate) { tab.set_frame_rate(rate) }
  tab
}

pub fn resize(tab: BrowserTab, width: Int, height: Int) {
  tab.resize(width, height)
  wait(50ms)
}

// ## Letting time pass

// Runs a paused world for a while. The last wait is for a count of where the marbles stopped.
pub fn run_for(tab: BrowserTab, time: Duration) {
  tab.click("Pause")
  wait(time)
  tab.click("Pause")
  wait(300ms)
}

// Runs for a while, and then draws the picture.
pub fn play_for(tab: BrowserTab, time: Duration) {
  run_for(tab, time)
  look(tab)
}

// Few frames are needed while nothing should move.
pub fn idle(tab: BrowserTab, time: Duration) {
  tab.set_frame_rate(2)
  wait(time)
  tab.set_frame_rate(few_frames)
  wait(500ms)
}

// ## Finding things on the picture

pub const canvas = css("canvas")

// Pixels from the canvas's top left corner.
pub type Pixel = (F64, F64)

// Where a point on the wall is drawn, while the view is centered. The room is fitted in the middle
// of the canvas, which in the usual window is at half scale.
pub fn pixel_of(tab: BrowserTab, point: Vec2, zoom: F64 = 1) -> Pixel {
  box = tab.bounding_box(canvas)
  scale = min(box.width / 1600, box.height / 1100) * zoom
  ((F64(point.x) - 800) * scale + box.width / 2, (F64(point.y) - 530) * scale + box.height / 2)
}

pub fn is_in_view(tab: BrowserTab, target: Str) -> Bool {
  (box, stage) = (tab.bounding_box(target), tab.bounding_box(canvas))
  stage.x <= box.x
    and box.x + box.width <= stage.x + stage.width
    and stage.y <= box.y
    and box.y + box.height <= stage.y + stage.height
}

// ## Looking at the picture

// Drawing in software is slow, so it's only turned on for the frames that a test looks at.
pub fn look(tab: BrowserTab, after: Duration = 0s) {
  if after > 0s { wait(after) }
  tab.set_gpu_drawing(true)
  wait(35ms)
  tab.set_gpu_drawing(false)
}

pub fn color(tab: BrowserTab, x: F32, y: F32, zoom: F64 = 1) -> TestColor {
  (left, top) = pixel_of(tab, vec2(x, y), zoom: zoom)
  tab.color_at(canvas, left, top)
}

pub fn is_tile(seen: TestColor) -> Bool { seen.r < 60 and seen.r < seen.g < 100 and seen.b < 100 }

pub fn is_orange(seen: TestColor) -> Bool { seen.r > 230 and seen.r > seen.g > seen.b }

pub fn is_wood(seen: TestColor) -> Bool { seen.r > 130 and seen.r > seen.g > seen.b }

pub fn is_glass(seen: TestColor) -> Bool { seen.b > 170 and Int(seen.b) > Int(seen.r) + 60 }

pub fn is_red(seen: TestColor) -> Bool { seen.r > 120 and Int(seen.r) > 3 * Int(seen.g) / 2 }

pub fn is_gate_shut(tab: BrowserTab) -> Bool { is_red(color(tab, 118, 1000)) }

// The cat's eye may cover any one part of a marble.
pub fn shows_marble_at(tab: BrowserTab, x: F32, y: F32, zoom: F64 = 1) -> Bool {
  look(tab)
  [vec2(-3, -4), vec2(3, 4), vec2(4, -3), vec2(-4, 3)].any(
    step => is_glass(color(tab, x + step.x, y + step.y, zoom: zoom))
  )
}

// ## The mouse and the buttons

pub fn point_at(tab: BrowserTab, point: Vec2) {
  (left, top) = pixel_of(tab, point)
  tab.point_at(canvas, left, top)
}

// Presses the mouse at the first point, or else on a piece in the drawer, takes it through the rest
// and lets go.
pub fn drag(tab: BrowserTab, path: [Vec2], from_drawer: Str? = none) {
  if from_drawer is some(label) { tab.hover(label) } else { point_at(tab, path[0]) }
  tab.pointer_down()
  for point in path[if from_drawer is none { 1 } else { 0 }..] { point_at(tab, point) }
  tab.pointer_up()
}

pub fn click_at(tab: BrowserTab, x: F32, y: F32) { drag(tab, [vec2(x, y)]) }

pub fn start_from(tab: BrowserTab, run: Str) {
  tab.click("Runs")
  tab.click(run)
}

// Chooses glass, so that the marble can be told from the wall, and turns the switch on.
pub fn start_dropping(tab: BrowserTab) {
  for label in ["Glass", "Drop the marble"] { tab.click(label) }
}

// ## Reading the page

// A count has to be written with its commas.
pub fn count_in(text: Str) -> Int {
  count = text.replace(",", "").to_int() else panic("{text} isn't a count")
  expect text == count.with_commas()
  count
}

// How many marbles are on the run, in the lift and in the tray.
pub fn census_of(tab: BrowserTab) -> List<Int> { tab.texts(css(".census dd")).map(count_in) }

// Got home, Spilled and Score, since the last change.
pub fn running_score(tab: BrowserTab) -> List<Text> { tab.texts(css(".results dd")) }

// How many have got home, and how many have spilled.
pub fn counts_of(tab: BrowserTab) -> List<Int> { running_score(tab)[..2].map(count_in) }

// The names in the blame, worst first.
pub fn culprits_of(tab: BrowserTab) -> List<Text> { tab.texts(css(".blame span")) }

// The spills of each of those.
pub fn shares_of(tab: BrowserTab) -> List<Int> { tab.texts(css(".blame b")).map(count_in) }

// The name of the piece whose tools are on show, if any.
pub fn chosen_piece(tab: BrowserTab) -> List<Text> { tab.texts(css(".banner b")) }

pub fn is_pressed(tab: BrowserTab, label: Str) -> Bool {
  state = tab.attribute(label, "aria-pressed")
  expect state == "true" or state == "false"
  state == "true"
}

pub fn is_playing(tab: BrowserTab) -> Bool {
  tab.count(css(".progress, .result")) == 0 and tab.is_visible("Since the last change")
}

pub fn is_testing(tab: BrowserTab) -> Bool { tab.count(css(".progress")) == 1 }

pub fn await_result(tab: BrowserTab, within: Duration) -> List<Text> {
  expect becomes_true(within, () => tab.is_visible("Done"))
  tab.texts(css(".result dd"))
}

// The result of testing a lone marble that falls straight to the chute.
pub const lone_result: List<Text> = ["1", "0", "0", "100%", "2.5 s", "250"]

pub const no_room = "There's no room for the marble there"

// ## What the browser has saved

// The page hears of this as it would of an edit in another tab.
pub fn store_wall(tab: BrowserTab, wall: Layout) { tab.store(:local, "run", json.encode(wall)) }

// It's none until a wall has been saved.
pub fn saved_wall(tab: BrowserTab) -> Layout? {
  text = try tab.stored(:local, "run")
  wall = json.decode<Layout>(text)
  expect text == json.encode(wall)
  wall
}

pub fn saved_piece(tab: BrowserTab, slot: Size) -> Piece? { (try saved_wall(tab)).slots[slot] }

pub fn saved_pieces(tab: BrowserTab) -> List<Piece> {
  (saved_wall(tab) else return []).slots.filter_map(piece => piece)
}

// Whether this is still the saved wall, with nothing to undo.
pub fn is_unedited(tab: BrowserTab, wall: Layout? = none) -> Bool {
  saved_wall(tab) == wall and tab.is_disabled("Undo")
}

pub fn store_book(tab: BrowserTab, book: Scorebook, is_heard: Bool = true) {
  tab.store(:local, "scorebook", json.encode(book), is_heard: is_heard)
}

pub fn saved_book(tab: BrowserTab) -> Scorebook {
  json.decode<Scorebook>(tab.stored(:local, "scorebook") else return Scorebook())
}

// ## Counts that come back late

// While it's stalled, this holds up the first count that has a spill in it, and all those behind.
pub shared type SlowCourier { pub is_stalled: Bool = true }

pub SlowCourier is Courier {
  fn carry(self, spills: Int) -> Courier.carry {
    if spills > 0 and @is_stalled { :timed_out } else { :delivered }
  }
}
