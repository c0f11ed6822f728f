import shading { vec2 }
import test_tabs { BrowserTab, TestColor, becomes_true, css, in_row, open_tab, wait }
import ./layout { Layout }
import ./pieces { Piece }
import ./runs { Run }
import ./scorebook { Scorebook, book_of, card_of }
import ./scores { Scorecard }
import ./page_tests/helpers {
  SlowCourier, await_result, basin, canvas, census_of, chosen_piece, click_at, color, count_in,
  counts_of, deflector, drag, few_frames, idle, is_gate_shut, is_in_view, is_orange, is_playing,
  is_tile, lone_ramp, lone_result, long_slide, look, no_room, open_paused, open_running, pixel_of,
  play_for, point_at, resize, run_for, running_score, saved_book, saved_pieces, saved_wall,
  shares_of, shelf, shows_marble_at, start_dropping, start_from, stopper, store_book, store_wall,
}

with test_tabs

test "the page says when there's no WebGPU" {
  expect open_tab("/").is_visible("This page needs WebGPU.")
}

test "the first run is drawn, and a new bag starts in the lift" {
  set_time_limit(40m)
  tab = open_running()
  look(tab)
  expect is_orange(color(tab, 654, 732)) and is_tile(color(tab, 400, 660))

  tab.click("100")
  expect census_of(tab) == [0, 100, 0]
  wait(600ms)
  expect census_of(tab) == [3, 97, 0]
}

// ## What the marbles do

test "the marbles are poured afresh when a lost GPU comes back" {
  set_time_limit(40m)
  tab = open_paused([])
  tab.click("Pause")
  wait(3s)
  expect running_score(tab) == ["1", "0", "100%"]
  tab.lose_gpu(missing_for: 1s)
  expect becomes_true(4s, () => census_of(tab) == [1, 0, 0])
  expect running_score(tab) == ["0", "0", "–"]
}

// ## Testing a run

// These change whenever the lift's scoops move.
fn shaft_colors(tab: BrowserTab) -> List<TestColor> {
  look(tab)
  List.filled_by(20, k => color(tab, 44, F32(500 + 6 * k)))
}

test "a lone marble on a bare wall gets 250 points, in slow motion and with a long pause too" {
  set_time_limit(40m)
  tab = open_paused([], frame_rate: few_frames)
  tab.click("Glass")
  tab.click("Test this run")
  expect tab.texts(css(".progress")) == ["Testing: 0 of 1 done"]
    and tab.is_disabled("Test this run")
  expect await_result(tab, 3500ms) == lone_result
  expect tab.is_visible("Saved as Test 1") and tab.count(css(".comparison")) == 0
  scoops = shaft_colors(tab)
  idle(tab, 10s)
  expect census_of(tab) == [0, 1, 0] and shaft_colors(tab) == scoops

  tab.click("Slow motion")
  tab.click("Test this run")
  wait(4s)
  tab.click("Pause")
  idle(tab, 20s)
  expect tab.texts(css(".progress")) == ["Testing: 0 of 1 done"]
  tab.click("Pause")
  expect await_result(tab, 8s) == lone_result
  expect tab.texts(css(".comparison")) == ["Test 1 got 1 home and 250 points"]
  expect saved_book(tab) == book_of([card_of(250), card_of(250)])
}

test "a test keeps its spills in the tray though the drain is on, and Done opens its gate again" {
  set_time_limit(40m)
  tab = open_paused([long_slide], frame_rate: few_frames)
  tab.click("100")
  tab.click("Test this run")
  wait(10s)
  in_tray = census_of(tab)[2]
  expect in_tray > 20 and tab.texts(css(".progress")) == ["Testing: {in_tray} of 100 done"]

  expect await_result(tab, 15s) == ["0", "100", "0", "0%", "–", "0"]
  expect census_of(tab) == [0, 0, 100]
  expect tab.texts(css(".accusation")) == ["Worst piece: 100 of 100 spills"]
  expect tab.texts(css(".blame li")) == ["Ramp 100"]
  look(tab)
  expect is_gate_shut(tab)

  tab.click("Done")
  expect is_playing(tab) and census_of(tab) == [0, 100, 0]
  expect tab.is_checked("Drain the tray into the lift")
  look(tab, after: 300ms)
  expect census_of(tab)[0] > 0 and not is_gate_shut(tab)
}

type Interruption = nudge | stop | undo | wood | same_bag | other_tab | lost_gpu

fn interrupt(tab: BrowserTab, how: Interruption) {
  match how {
    :nudge => tab.press("right")
    :stop => tab.click(if tab.is_visible("Stop") { "Stop" } else { "Done" })
    :undo => tab.click("Undo")
    :wood => tab.click("Wood")
    :same_bag => tab.click("1")
    :other_tab => store_wall(tab, Layout.of([shelf.flipped()]))
    :lost_gpu => tab.lose_gpu(missing_for: 1s)
  }
}

test "Stop, any edit, or choosing a bag calls off a test or closes its result, and a fresh bag pours" {
  set_time_limit(40m)
  tab = open_paused([shelf], frame_rate: few_frames)
  has_ended = each(false, true)
  ways: List<Interruption> = if has_ended { [:nudge, :stop, :wood] } else { Interruption.all }
  for how in ways {
    for key in ["n", "up"] { tab.press(key) }
    tab.click("Test this run")
    if has_ended {
      _ = await_result(tab, 4s)
    } else {
      wait(if how == :nudge { 2s } else { 300ms })
    }

    expect not is_playing(tab)

    interrupt(tab, how)
    expect is_playing(tab) and census_of(tab) == [0, 1, 0]
    expect becomes_true(5s, () => census_of(tab) == [1, 0, 0])
    expect is_playing(tab) and running_score(tab) == ["0", "0", "–"]
  }

  expect saved_book(tab).entries.size == (if has_ended { ways.size } else { 0 })
}

test "choosing a piece, zooming, the drain's switch and opening the book don't call off a test" {
  set_time_limit(40m)
  tab = open_paused([shelf], frame_rate: few_frames)
  tab.click("Test this run")
  wait(1s)
  drag(tab, [vec2(1200, 600), vec2(1200, 600)])
  expect chosen_piece(tab) == ["Ramp"]
  tab.click("Zoom in")
  tab.click("Drain the tray into the lift")
  tab.click("Scorebook")
  expect tab.count(css(".album .entry")) == 0
  expect becomes_true(2200ms, () => tab.texts(css(".album .entry")) == ["Test 1"])
  tab.click("Close")
  expect tab.texts(css(".result dd")) == lone_result
}

test "a test that's called off while its last count is on its way back has no result"
    with Courier = SlowCourier {} {
  set_time_limit(40m)
  tab = open_paused([deflector], frame_rate: few_frames)
  tab.click("Test this run")
  wait(3s)
  expect tab.texts(css(".progress")) == ["Testing: 0 of 1 done"]

  is_edited = each(true, false)
  if is_edited { tab.click("Cup") }
  Courier.is_stalled = false
  wait(400ms)
  expect tab.is_visible("Done") == not is_edited
  expect saved_book(tab).entries.map(entry => entry.card.wall)
    == (if is_edited { [] } else { [Layout.of([deflector])] })
}

test "no test can start while the bottle is blocked, or with no GPU" {
  set_time_limit(40m)
  tab = open_paused([stopper])
  expect tab.is_disabled("Test this run")
  for key in ["n", "backspace"] { tab.press(key) }
  expect tab.is_enabled("Test this run")
  expect open_tab("/", browser: "old").is_disabled("Test this run")
}

test "a lone marble that sticks in a bowl ends the test after 16 seconds, with an amber label and no red" {
  set_time_limit(40m)
  tab = open_paused([basin, Piece { ..basin, x: 1200 }], frame_rate: few_frames)
  tab.click("Test this run")
  wait(15s)
  expect tab.texts(css(".progress")) == ["Testing: 0 of 1 done"]
  expect await_result(tab, 1500ms) == ["0", "0", "1", "0%", "–", "0"]
  expect tab.texts(css(".stuck li")) == ["Bowl 1 1"]
    and tab.count(css(".blame li, .accusation")) == 0
  expect tab.texts(css(".stuck-here")) == ["1 stuck here"]
  (label, foot) = (tab.bounding_box(css(".stuck-here")), pixel_of(tab, vec2(265, 520)))
  expect (label.x + label.width / 2).is_near(foot.0, 12) and foot.1 < label.y < foot.1 + 30

  tab.click("Done")
  expect tab.count(css(".stuck, .stuck-here")) == 0
}

test "a bowl keeps some of a handful and spills others, and both labels can be read in any view" {
  set_time_limit(40m)
  tab = open_paused(
    [Piece { ..basin, size: 130 }, Piece { ..basin, x: 1200 }],
    frame_rate: few_frames,
  )
  tab.click("100")
  tab.click("Test this run")
  wait(34s)
  result = await_result(tab, 15s)
  (home, spilled, stuck) = (count_in(result[0]), count_in(result[1]), count_in(result[2]))
  expect spilled > 5 and stuck > 50 and home + spilled + stuck == 100
  expect tab.texts(css(".stuck li")) == ["Bowl 1 {stuck}"] and shares_of(tab).sum() == spilled
  expect tab.texts(css(".stuck-here")) == ["{stuck} stuck here"]

  (red, amber) = (css(".accusation"), css(".stuck-here"))
  for (width, height) in [(1104, 700), (320, 600)] {
    resize(tab, width, height)
    for key in ["+", "+", "shift+up", "shift+left", "shift+down", "-"] {
      for _ in 0..if key.size > 1 { 12 } else { 2 } {
        expect is_in_view(tab, red) and is_in_view(tab, amber)
        expect not tab.bounding_box(red).overlaps(tab.bounding_box(amber))
        tab.press(key)
      }
    }

    tab.press("-")
    tab.press("-")
  }
}

// ## The scorebook

fn saved_names(tab: BrowserTab) -> List<Text> { saved_book(tab).entries.map(entry => entry.name()) }

// Tests a lone marble on a bare wall, and returns what's said about saving that.
fn test_and_file(tab: BrowserTab) -> Text {
  tab.click("Test this run")
  expect await_result(tab, 3500ms) == lone_result
  tab.texts(css(".verdict p"))[0]
}

test "a result says when it isn't saved, since every entry was renamed or the browser is full" {
  set_time_limit(40m)
  tab = open_paused([], frame_rate: few_frames)
  tab.click("Glass")
  var book = book_of(List.filled(30, card_of(910)))
  book.rename(1, "Keep me")
  store_book(tab, book)
  tab.set_storage_full(true)
  expect test_and_file(tab) == "Not saved in the scorebook" and saved_book(tab) == book

  tab.set_storage_full(false)
  expect test_and_file(tab) == "Saved as Test 31"
  expect tab.texts(css(".comparison")) == ["Test 30 got 1 home and 910 points"]
  book = saved_book(tab)
  expect saved_names(tab)[..2] == ["Keep me", "Test 3"] and book.entries.size == 30

  for entry in copy book.entries { book.rename(entry.number, "Mine") }
  store_book(tab, book)
  expect test_and_file(tab) == "Not saved in the scorebook" and saved_book(tab) == book
}

test "a full book keeps its best run, and the result names the entry that was pushed out" {
  set_time_limit(40m)
  tab = open_paused([], frame_rate: few_frames)
  tab.click("Glass")
  best = Scorecard { ..card_of(1_000), wall: Layout.of([long_slide]) }
  store_book(tab, book_of([best] + List.filled(29, card_of(250))))
  expect test_and_file(tab) == "Saved as Test 31"
  expect saved_names(tab)[..2] == ["Test 1", "Test 3"]
  expect tab.texts(css(".pushed-out")) == ["Test 2 was pushed out to make room"]

  var book = saved_book(tab)
  for number in 2..=31 { book.rename(number, "Mine") }
  store_book(tab, book)
  expect test_and_file(tab) == "Not saved in the scorebook" and saved_book(tab) == book
  expect tab.count(css(".pushed-out")) == 0

  tab.reload()
  tab.click("Scorebook")
  tab.click(in_row("Test 1", "Bring back"))
  expect saved_wall(tab) == best.wall
}

test "a result whose entry is deleted says that it isn't saved, and keeps its figures" {
  set_time_limit(40m)
  tab = open_paused([], frame_rate: few_frames)
  expect test_and_file(tab) == "Saved as Test 1" and not tab.has_text(css("aside"), "pushed out")
  for label in ["Scorebook", "Delete Test 1", "Delete it", "Close"] { tab.click(label) }
  expect tab.texts(css(".verdict p")) == ["Not saved in the scorebook"]

  idle(tab, 2s)
  expect tab.texts(css(".verdict p")) == ["Not saved in the scorebook"]
  expect tab.texts(css(".result dd")) == lone_result and saved_names(tab) == []
}

test "whatever another tab does to the book, a result says that it's saved just while its entry is there" {
  set_time_limit(40m)
  tab = open_paused([], frame_rate: few_frames)
  tab.click("Glass")
  store_book(tab, book_of(List.filled(30, card_of(900))))
  expect test_and_file(tab) == "Saved as Test 31"
  idle(tab, 1s)

  var (renamed, deleted, crowded) = (saved_book(tab), saved_book(tab), saved_book(tab))
  renamed.rename(31, "Mine")
  deleted.delete(31)
  for _ in 0..30 { _ = crowded.add(card_of(900)) }
  written_over = book_of(List.filled(31, card_of(900)))
  for book in [renamed, deleted, crowded, written_over, Scorebook()] {
    store_book(tab, book)
    verdict = if book == renamed { "Saved as Mine" } else { "Not saved in the scorebook" }
    expect tab.texts(css(".verdict p")) == [verdict]
    expect tab.texts(css(".pushed-out")) == ["Test 2 was pushed out to make room"]
    expect tab.texts(css(".result dd")) == lone_result and saved_book(tab) == book
  }
}

test "no entry is lost to another tab that saves during a test, or in the instant that it ends" {
  set_time_limit(40m)
  tab = open_paused([], frame_rate: few_frames)
  var theirs = book_of([card_of(900)])
  store_book(tab, theirs, is_heard: false)
  expect test_and_file(tab) == "Saved as Test 2" and tab.count(css(".comparison")) == 0

  // The other tab hadn't seen that one.
  _ = theirs.add(card_of(800))
  store_book(tab, theirs)
  idle(tab, 1s)
  expect saved_book(tab) == book_of([card_of(900), card_of(800), card_of(250, material: none)])
  expect tab.is_visible("Saved as Test 3")
}

test "an entry that's added afresh after its result is closed still names the one that it pushes out" {
  set_time_limit(40m)
  tab = open_paused([], frame_rate: few_frames)
  tab.click("Glass")
  store_book(tab, book_of(List.filled(30, card_of(900))))
  expect test_and_file(tab) == "Saved as Test 31"
  tab.click("Done")

  // The other tab hadn't seen that one, and pushed out Test 2 for its own.
  store_book(tab, book_of(List.filled(31, card_of(900))))
  wait(1s)
  expect saved_names(tab)[..2] == ["Test 1", "Test 4"]
  expect tab.is_visible("Test 3 was pushed out to make room")
}

const tour_card = Scorecard {
  wall: Run.grand_tour.layout(),
  bag: :jar,
  material: none,
  home: 912,
  spilled: 62,
  stuck: 26,
  ride: 139,
}

const slide_card = Scorecard {
  wall: Layout.of([long_slide]),
  bag: :handful,
  material: none,
  home: 0,
  spilled: 100,
  stuck: 0,
  ride: none,
}

fn open_book(book: Scorebook) -> BrowserTab {
  tab = open_tab("/")
  store_book(tab, book)
  tab.click("Scorebook")
  tab
}

test "the book groups its entries by bag and material, most points first, each with its figures and wall" {
  on_tour = Scorecard { ..card_of(1_390), wall: Run.grand_tour.layout() }
  tab = open_book(book_of([
    card_of(250),
    card_of(250),
    on_tour,
    card_of(1_400, material: :steel),
    tour_card,
    slide_card,
  ]))
  expect tab.texts(css(".album h3"))
    == ["1 glass marble", "1 steel marble", "100 mixed marbles", "1,000 mixed marbles"]
  expect tab.texts(css(".album tbody tr")).map(row => row.replace(" Bring back", "")) == [
    "Test 3 1 0 0 100% 13.9 s 1,390",
    "Test 1 1 0 0 100% 2.5 s 250",
    "Test 2 1 0 0 100% 2.5 s 250",
    "Test 4 1 0 0 100% 14.0 s 1,400",
    "Test 6 0 100 0 0% – 0",
    "Test 5 912 62 26 91% 13.9 s 1,264",
  ]
  expect tab.count(in_row("Test 3", css(".piece"))) == 11
    and tab.count(in_row("Test 1", css(".piece"))) == 0
  expect tab.attribute(in_row("Test 6", css(".piece")), "d") == "M 104 318 L 556 482 "
}

test "an empty book says so, and a full one shows all 30" {
  tab = open_book(Scorebook())
  expect tab.has_text(css(".album"), "nothing here yet")
  store_book(tab, book_of(List.filled(30, card_of(250))))
  expect tab.count(css(".album .entry")) == 30
    and not tab.has_text(css(".album"), "nothing here yet")
}

test "a wall that's in the book is replaced with no question, and is brought back as one step to undo" {
  tab = open_tab("/")
  store_wall(tab, slide_card.wall)
  store_book(tab, book_of([slide_card]))
  start_from(tab, "Switchback")
  expect saved_wall(tab) == Run.switchback.layout()

  tab.reload()
  tab.click("Scorebook")
  tab.click("Bring back")
  expect saved_wall(tab) == slide_card.wall and tab.count(css("dialog")) == 0
  tab.click("Undo")
  expect saved_wall(tab) == Run.switchback.layout()

  for key in ["n", "right"] { tab.press(key) }
  nudged = saved_wall(tab)
  tab.click("Scorebook")
  tab.click("Bring back")
  expect tab.is_visible("Replace your run?")
  tab.click("Keep it")
  expect saved_wall(tab) == nudged and nudged != Run.switchback.layout()
  tab.click("Bring back")
  tab.click("Replace it")
  expect saved_wall(tab) == slide_card.wall and tab.count(css("dialog")) == 0
}

test "an entry's wall comes back with each piece in its own slot" {
  var gapped = Run.fruit_salad.layout()
  gapped.set(2, none)
  tab = open_book(book_of([slide_card, Scorecard { ..tour_card, wall: gapped }]))
  tab.click(in_row("Test 2", "Bring back"))
  expect saved_wall(tab) == gapped

  tab.click("Scorebook")
  tab.click(in_row("Test 1", "Bring back"))
  expect saved_wall(tab) == slide_card.wall
}

fn rename(tab: BrowserTab, name: Str, typed: Str) {
  tab.click("Rename {name}")
  tab.type("New name", typed)
  tab.press("enter")
}

test "an entry is renamed while a piece is chosen, and no key that's typed edits the wall" {
  tab = open_tab("/")
  store_wall(tab, slide_card.wall)
  store_book(tab, book_of([slide_card]))
  tab.press("n")
  tab.click("Scorebook")
  tab.click("Rename Test 1")
  expect tab.is_focused("New name") and tab.value("New name") == "Test 1"
  tab.type("New name", " Sam's slide pfqn?")
  for _ in 0..5 { tab.press("backspace") }
  tab.press("enter")
  expect tab.texts(css(".album .entry")) == ["Sam's slide"] and saved_names(tab) == ["Sam's slide"]

  tab.click("Close")
  expect saved_wall(tab) == slide_card.wall and chosen_piece(tab) == ["Ramp"]
  expect tab.count(css("dialog")) == 0 and tab.attribute("Pause", "aria-pressed") == "false"
}

test "a blank name changes nothing, and one that's too long can't be saved" {
  book = book_of([slide_card])
  tab = open_book(book)
  rename(tab, "Test 1", "   ")
  expect saved_book(tab) == book and tab.count(css(".renamer")) == 0

  rename(tab, "Test 1", "x".repeat(41))
  expect saved_book(tab) == book and tab.is_disabled("Save")
  tab.type("New name", " {"x".repeat(40)} ")
  tab.click("Save")
  expect saved_names(tab) == ["x".repeat(40)]
}

test "deleting an entry asks first, and then its wall is no longer safe to replace" {
  tab = open_book(book_of([slide_card, tour_card]))
  store_wall(tab, slide_card.wall)
  tab.click("Delete Test 1")
  tab.click("Keep it")
  expect saved_names(tab) == ["Test 1", "Test 2"]
  tab.click("Delete Test 1")
  tab.click("Delete it")
  expect saved_names(tab) == ["Test 2"] and tab.texts(css(".album .entry")) == ["Test 2"]

  tab.click("Bring back")
  expect tab.is_visible("Replace your run?")
}

test "a change that the browser can't save is refused, and another tab's are still heard" {
  tab = open_book(book_of([slide_card]))
  tab.set_storage_full(true)
  rename(tab, "Test 1", "A longer name")
  expect tab.texts(css(".album .entry")) == ["Test 1"]
  expect tab.is_visible("This browser couldn't save the scorebook.")

  tab.set_storage_full(false)
  store_book(tab, book_of([slide_card, tour_card]))
  rename(tab, "Test 1", "Mine")
  expect saved_names(tab) == ["Mine", "Test 2"]
}

test "two tabs rename and delete at the same time, and neither undoes the other's work" {
  first = open_book(book_of([card_of(300), card_of(200), card_of(100)]))
  second = open_tab("/")
  second.click("Scorebook")
  first.click("Rename Test 1")
  first.type("New name", "Ann's")
  second.click("Delete Test 2")
  first.click("Save")
  first.click("Rename Test 2")
  second.click("Delete it")
  first.type("New name", "Too late")
  first.click("Save")
  rename(second, "Test 3", "Bo's")
  for tab in [first, second] { expect tab.texts(css(".album .entry")) == ["Ann's", "Bo's"] }
}

test "on a phone, the whole of each entry and its buttons fit, even with the longest name" {
  set_time_limit(10m)
  var book = book_of([
    tour_card,
    Scorecard { ..tour_card, bag: :flood, home: 29_912, spilled: 10_062, stuck: 10_026 },
  ])
  book.rename(2, "W".repeat(40))
  tab = open_book(book)
  for width in [320, 390, 600, 740, 770, 800, 1280] {
    tab.resize(width, 700)
    expect not tab.overflows_horizontally(css(".album"))
    expect tab.bounding_boxes(css(".entry b")).all(box => box.width >= 90)
    for box in tab.bounding_boxes(css(".album button, .album .entry, .album td")) {
      expect 0 <= box.x and box.x + box.width <= F64(width)
    }
  }

  tab.resize(320, 600)
  rename(tab, "Test 1", "On the phone")
  expect saved_names(tab)[0] == "On the phone"
}

// ## Dropping the marble by hand

fn is_dropping(tab: BrowserTab) -> Bool {
  tab.attribute("Drop the marble", "aria-pressed") == "true"
}

test "the switch is only for the bag of 1, and a larger bag or a reload turns it off" {
  tab = open_tab("/")
  expect tab.is_disabled("Drop the marble") and not is_dropping(tab)
  tab.click("1")
  expect tab.is_enabled("Drop the marble") and not is_dropping(tab)
  tab.click("Drop the marble")
  tab.click("Steel")
  expect is_dropping(tab)

  tab.click(each("100", "1,000", "10,000", "50,000"))
  expect tab.is_disabled("Drop the marble") and not is_dropping(tab)
  tab.press("d")
  expect not is_dropping(tab)
  tab.click("1")
  expect not is_dropping(tab)
  for is_on in [true, false, true] {
    tab.press("d")
    expect is_dropping(tab) == is_on
  }

  tab.reload()
  tab.click("1")
  expect not is_dropping(tab)
}

test "a marble that's dropped in a pause waits there, and then gets home and is poured again" {
  set_time_limit(40m)
  tab = open_paused([], frame_rate: few_frames)
  start_dropping(tab)
  expect not shows_marble_at(tab, 250, 800)
  click_at(tab, 250, 800)
  idle(tab, 2s)
  expect shows_marble_at(tab, 250, 800) and census_of(tab) == [1, 0, 0]

  run_for(tab, 2600ms)
  expect census_of(tab) == [1, 0, 0] and counts_of(tab) == [0, 0]
  run_for(tab, 200ms)
  expect census_of(tab) == [0, 1, 0] and counts_of(tab) == [1, 0]
  run_for(tab, 4100ms)
  expect census_of(tab) == [0, 1, 0]
  run_for(tab, 400ms)
  expect census_of(tab) == [1, 0, 0] and not tab.is_visible(no_room)
}

test "a dropped marble spills under no piece, and that still counts once it's taken from the tray" {
  set_time_limit(40m)
  tab = open_paused([], frame_rate: few_frames)
  start_dropping(tab)
  tab.click("Drain the tray into the lift")
  tab.click("Pause")
  click_at(tab, 1000, 300)
  wait(1600ms)
  expect counts_of(tab) == [0, 0]
  wait(400ms)
  expect tab.texts(css(".blame li")) == ["Touched no piece 1"]

  wait(5s)
  expect census_of(tab) == [0, 0, 1]
  click_at(tab, 250, 800)
  wait(300ms)
  expect census_of(tab) == [1, 0, 0] and counts_of(tab) == [0, 1]
  wait(2800ms)
  expect census_of(tab) == [0, 1, 0] and counts_of(tab) == [1, 1]
}

test "a blocked bottle doesn't prevent a drop, and the marble then waits in the lift" {
  set_time_limit(40m)
  tab = open_paused([stopper], frame_rate: few_frames)
  start_dropping(tab)
  click_at(tab, 250, 800)
  run_for(tab, 2800ms)
  expect counts_of(tab) == [1, 0]
  run_for(tab, 4600ms)
  expect census_of(tab) == [0, 1, 0]
}

test "of two quick clicks, one with no room leaves the marble where the other put it" {
  set_time_limit(40m)
  tab = open_paused([], frame_rate: few_frames)
  start_dropping(tab)
  click_at(tab, 600, 400)
  click_at(tab, 800, 950)
  wait(300ms)
  expect shows_marble_at(tab, 600, 400) and tab.is_visible(no_room)
}

test "a drop isn't saved up for the next bag, or for when the GPU comes back" {
  set_time_limit(40m)
  tab = open_paused([], frame_rate: few_frames)
  start_dropping(tab)
  click_at(tab, 600, 400)
  tab.click("100")
  wait(400ms)
  expect census_of(tab) == [0, 100, 0]

  tab.click("1")
  tab.press("d")
  tab.lose_gpu(missing_for: 1s)
  wait(500ms)
  click_at(tab, 600, 400)
  idle(tab, 4s)
  expect census_of(tab) == [0, 1, 0]
  click_at(tab, 600, 400)
  wait(400ms)
  expect census_of(tab) == [1, 0, 0]
}

test "the marble can't be dropped in a test or at its result, and can be again after Done" {
  set_time_limit(40m)
  tab = open_paused([], frame_rate: few_frames)
  start_dropping(tab)
  tab.click("Test this run")
  wait(1s)
  click_at(tab, 1000, 300)
  expect tab.is_visible("The marble can't be dropped during a test")
  expect await_result(tab, 2500ms) == lone_result

  click_at(tab, 1000, 300)
  wait(300ms)
  expect tab.is_visible("Press Done, and then drop the marble") and census_of(tab) == [0, 1, 0]
  expect saved_book(tab) == book_of([card_of(250)])

  tab.click("Pause")
  tab.click("Done")
  click_at(tab, 600, 400)
  wait(300ms)
  expect shows_marble_at(tab, 600, 400)
}

test "a ramp is blamed for a marble that's dropped on it, but not for one that's picked off it" {
  set_time_limit(40m)
  tab = open_paused([lone_ramp], frame_rate: few_frames)
  start_dropping(tab)
  tab.click("Drain the tray into the lift")
  tab.click("Pause")
  click_at(tab, 800, 450)
  wait(2800ms)
  expect counts_of(tab) == [0, 0]
  wait(600ms)
  expect tab.texts(css(".accusation")) == ["Worst piece: 1 of 1 spill"]

  click_at(tab, 800, 450)
  wait(1s)
  click_at(tab, 1200, 300)
  wait(2s)
  expect tab.texts(css(".accusation")) == ["Worst piece: 1 of 2 spills"]
  expect tab.texts(css(".blame li")) == ["Ramp 1", "Touched no piece 1"]
}

test "drops on the grand tour choose no piece, and leave the wall, Undo and the trails alone" {
  set_time_limit(40m)
  tab = open_running()
  tab.set_frame_rate(few_frames)
  for label in ["Pause", "1"] { tab.click(label) }
  start_dropping(tab)
  look(tab)
  bare = color(tab, 1252, 406)
  click_at(tab, 1252, 400)
  run_for(tab, 10s)
  expect counts_of(tab) == [0, 0]
  run_for(tab, 400ms)
  expect counts_of(tab) == [1, 0]

  click_at(tab, 1450, 770)
  run_for(tab, 2s)
  expect census_of(tab) == [1, 0, 0] and chosen_piece(tab) == []

  click_at(tab, 740, 785)
  run_for(tab, 6500ms)
  expect counts_of(tab) == [1, 0]
  play_for(tab, 400ms)
  expect counts_of(tab) == [2, 0] and color(tab, 1252, 406).r > bare.r + 40
  expect tab.is_disabled("Undo") and saved_wall(tab) is none
}

test "where the marble doesn't fit, the page says so and leaves it where it was" {
  set_time_limit(40m)
  tab = open_paused(
    [lone_ramp, Piece { kind: :orange, x: 500, y: 300, size: 160 }],
    frame_rate: few_frames,
  )
  start_dropping(tab)
  click_at(tab, 1200, 300)
  crowded = [(800, 500), (800, 490), (500, 300), (250, 865), (125, 400), (60, 400), (800, 950)]
  for (x, y) in crowded {
    expect not tab.is_visible(no_room)
    click_at(tab, F32(x), F32(y))
    wait(100ms)
    expect tab.is_visible(no_room) and chosen_piece(tab) == []
    tab.click("Dismiss")
    wait(400ms)
  }

  expect shows_marble_at(tab, 1200, 300)
  click_at(tab, 800, 480)
  wait(100ms)
  expect shows_marble_at(tab, 800, 480) and not tab.is_visible(no_room)
}

test "a shaky click on a piece or its knob drops the marble, and only a drag moves or turns it" {
  set_time_limit(40m)
  bowl = Piece { kind: :bowl, x: 800, y: 400 }
  tab = open_paused([bowl], frame_rate: few_frames)
  start_dropping(tab)
  for at in [vec2(800, 400), bowl.knob()] {
    tab.press("n")
    drag(tab, [at, at + vec2(0, 4)])
    wait(100ms)
    expect shows_marble_at(tab, at.x, at.y + 4) and chosen_piece(tab) == []
    expect saved_pieces(tab) == [bowl] and tab.is_disabled("Undo")
  }

  // A drag that comes back to where it began isn't a click.
  tab.click("1")
  point_at(tab, vec2(800, 400))
  tab.pointer_down()
  expect chosen_piece(tab) == []
  point_at(tab, vec2(900, 400))
  point_at(tab, vec2(800, 400))
  tab.pointer_up()
  expect chosen_piece(tab) == ["Bowl"]

  drag(tab, [bowl.knob(), vec2(800, 600)])
  tab.scroll_by(canvas, 0, -200)
  wait(400ms)
  expect saved_pieces(tab) == [bowl.turned(90)] and tab.is_enabled("Zoom out")
  expect census_of(tab) == [0, 1, 0] and not tab.is_visible(no_room)
}
