// The scorebook: saving a result, showing the entries, and changing them.
import test_tabs { BrowserTab, css, in_row, open_tab, wait }
import ../layout { Layout }
import ../pieces { lone_ramp, long_slide }
import ../runs { Run }
import ../scorebook { Scorebook, book_of, card_of }
import ../scores { Scorecard }
import ./helpers {
  await_result, chosen_piece, few_frames, idle, is_playing, is_pressed, is_testing, is_unedited,
  lone_result, open_paused, saved_book, saved_wall, start_from, store_book, store_wall,
}

with test_tabs

const tour_card = Scorecard {
  wall: Run.grand_tour.layout(),
  bag: :jar,
  material: none,
  home: 912,
  spilled: 62,
  stuck: 26,
  ride: 139,
}

const slide_card = Scorecard {
  wall: Layout.of([long_slide]),
  bag: :handful,
  material: none,
  home: 0,
  spilled: 100,
  stuck: 0,
  ride: none,
}

fn open_book(book: Scorebook) -> BrowserTab {
  tab = open_tab("/")
  store_book(tab, book)
  tab.click("Scorebook")
  tab
}

fn saved_names(tab: BrowserTab) -> List<Text> { saved_book(tab).entries.map(entry => entry.name()) }

fn rename(tab: BrowserTab, name: Str, typed: Str) {
  tab.click("Rename {name}")
  tab.type("New name", typed)
  tab.press("enter")
}

// ## Saving a result

// Tests a lone marble on a bare wall, and returns what's said about saving that.
fn test_and_file(tab: BrowserTab) -> Text {
  tab.click("Test this run")
  expect await_result(tab, 3500ms) == lone_result
  tab.texts(css(".verdict p"))[0]
}

test "a result says when it isn't saved, since every entry was renamed or the browser is full" {
  set_time_limit(40m)
  tab = open_paused([], frame_rate: few_frames)
  tab.click("Glass")
  var book = book_of(List.filled(30, card_of(910)))
  book.rename(1, "Keep me")
  store_book(tab, book)
  tab.set_storage_full(true)
  expect test_and_file(tab) == "Not saved in the scorebook" and saved_book(tab) == book

  tab.set_storage_full(false)
  expect test_and_file(tab) == "Saved as Test 31"
  expect tab.texts(css(".comparison")) == ["Test 30 got 1 home and 910 points"]
  book = saved_book(tab)
  expect saved_names(tab)[..2] == ["Keep me", "Test 3"] and book.entries.size == 30

  for entry in copy book.entries { book.rename(entry.number, "Mine") }
  store_book(tab, book)
  expect test_and_file(tab) == "Not saved in the scorebook" and saved_book(tab) == book
}

test "a full book keeps its best run, and the result names the entry that was pushed out" {
  set_time_limit(40m)
  tab = open_paused([], frame_rate: few_frames)
  tab.click("Glass")
  best = Scorecard { ..card_of(1_000), wall: Layout.of([long_slide]) }
  store_book(tab, book_of([best] + List.filled(29, card_of(250))))
  expect test_and_file(tab) == "Saved as Test 31"
  expect saved_names(tab)[..2] == ["Test 1", "Test 3"]
  expect tab.texts(css(".pushed-out")) == ["Test 2 was pushed out to make room"]

  var book = saved_book(tab)
  for number in 2..=31 { book.rename(number, "Mine") }
  store_book(tab, book)
  expect test_and_file(tab) == "Not saved in the scorebook" and saved_book(tab) == book
  expect tab.count(css(".pushed-out")) == 0

  tab.reload()
  tab.click("Scorebook")
  tab.click(in_row("Test 1", "Bring back"))
  expect saved_wall(tab) == best.wall
}

test "a result is compared with the latest earlier entry, even if it has just pushed that one out" {
  set_time_limit(40m)
  tab = open_paused([], frame_rate: few_frames)
  tab.click("Glass")
  var book = book_of([card_of(1_000)] + List.filled(29, card_of(300)))
  for number in 1..30 { book.rename(number, "Mine") }
  store_book(tab, book)
  expect test_and_file(tab) == "Saved as Test 31"
  expect tab.texts(css(".pushed-out")) == ["Test 30 was pushed out to make room"]
  expect tab.texts(css(".comparison")) == ["Test 30 got 1 home and 300 points"]
}

test "a result takes up the new name of the entry that it's compared with" {
  set_time_limit(40m)
  tab = open_paused([], frame_rate: few_frames)
  tab.click("Glass")
  store_book(tab, book_of([card_of(300)]))
  expect test_and_file(tab) == "Saved as Test 2"
  tab.click("Scorebook")
  rename(tab, "Test 1", "Mine")
  tab.click("Close")
  expect tab.texts(css(".verdict p")) == ["Saved as Test 2"]
  expect tab.texts(css(".comparison")) == ["Mine got 1 home and 300 points"]
}

test "a result whose entry is deleted says that it isn't saved, and keeps its figures" {
  set_time_limit(40m)
  tab = open_paused([], frame_rate: few_frames)
  expect test_and_file(tab) == "Saved as Test 1" and not tab.has_text(css("aside"), "pushed out")
  for label in ["Scorebook", "Delete Test 1", "Delete it", "Close"] { tab.click(label) }
  expect tab.texts(css(".verdict p")) == ["Not saved in the scorebook"]

  idle(tab, 2s)
  expect tab.texts(css(".verdict p")) == ["Not saved in the scorebook"]
  expect tab.texts(css(".result dd")) == lone_result and saved_names(tab) == []
}

test "whatever another tab does to the book, a result says that it's saved just while its entry is there" {
  set_time_limit(40m)
  tab = open_paused([], frame_rate: few_frames)
  tab.click("Glass")
  store_book(tab, book_of(List.filled(30, card_of(900))))
  expect test_and_file(tab) == "Saved as Test 31"
  idle(tab, 1s)

  var (renamed, deleted, crowded) = (saved_book(tab), saved_book(tab), saved_book(tab))
  renamed.rename(31, "Mine")
  deleted.delete(31)
  for _ in 0..30 { _ = crowded.add(card_of(900)) }
  written_over = book_of(List.filled(31, card_of(900)))
  for book in [renamed, deleted, crowded, written_over, Scorebook()] {
    store_book(tab, book)
    verdict = if book == renamed { "Saved as Mine" } else { "Not saved in the scorebook" }
    expect tab.texts(css(".verdict p")) == [verdict]
    expect tab.texts(css(".pushed-out")) == ["Test 2 was pushed out to make room"]
    expect tab.texts(css(".result dd")) == lone_result and saved_book(tab) == book
  }
}

test "no entry is lost to another tab that saves during a test, or in the instant that it ends" {
  set_time_limit(40m)
  tab = open_paused([], frame_rate: few_frames)
  var theirs = book_of([card_of(900)])
  store_book(tab, theirs, is_heard: false)
  expect test_and_file(tab) == "Saved as Test 2" and tab.count(css(".comparison")) == 0

  // The other tab hadn't seen that one.
  _ = theirs.add(card_of(800))
  store_book(tab, theirs)
  idle(tab, 1s)
  expect saved_book(tab) == book_of([card_of(900), card_of(800), card_of(250, material: none)])
  expect tab.is_visible("Saved as Test 3")
}

test "an entry that's added afresh after its result is closed still names the one that it pushes out" {
  set_time_limit(40m)
  tab = open_paused([], frame_rate: few_frames)
  tab.click("Glass")
  store_book(tab, book_of(List.filled(30, card_of(900))))
  expect test_and_file(tab) == "Saved as Test 31"
  tab.click("Done")

  // The other tab hadn't seen that one, and pushed out Test 2 for its own.
  store_book(tab, book_of(List.filled(31, card_of(900))))
  wait(1s)
  expect saved_names(tab)[..2] == ["Test 1", "Test 4"]
  expect tab.is_visible("Test 3 was pushed out to make room")
}

// ## Showing the entries

test "the book groups its entries by bag and material, most points first, each with its figures and wall" {
  on_tour = Scorecard { ..card_of(1_390), wall: Run.grand_tour.layout() }
  tab = open_book(book_of([
    card_of(250),
    card_of(250),
    on_tour,
    card_of(1_400, material: :steel),
    tour_card,
    slide_card,
  ]))
  expect tab.texts(css(".album h3"))
    == ["1 glass marble", "1 steel marble", "100 mixed marbles", "1,000 mixed marbles"]
  expect tab.texts(css(".album tbody tr")).map(row => row.replace(" Bring back", "")) == [
    "Test 3 1 0 0 100% 13.9 s 1,390",
    "Test 1 1 0 0 100% 2.5 s 250",
    "Test 2 1 0 0 100% 2.5 s 250",
    "Test 4 1 0 0 100% 14.0 s 1,400",
    "Test 6 0 100 0 0% – 0",
    "Test 5 912 62 26 91% 13.9 s 1,264",
  ]
  expect tab.count(in_row("Test 3", css(".piece"))) == 11
    and tab.count(in_row("Test 1", css(".piece"))) == 0
  expect tab.attribute(in_row("Test 6", css(".piece")), "d") == "M 104 318 L 556 482 "
}

test "an empty book says so, and a full one shows all 30" {
  tab = open_book(Scorebook())
  expect tab.has_text(css(".album"), "nothing here yet")
  store_book(tab, book_of(List.filled(30, card_of(250))))
  expect tab.count(css(".album .entry")) == 30
    and not tab.has_text(css(".album"), "nothing here yet")
}

test "on a phone, the whole of each entry and its buttons fit, even with the longest name" {
  set_time_limit(10m)
  var book = book_of([
    tour_card,
    Scorecard { ..tour_card, bag: :flood, home: 29_912, spilled: 10_062, stuck: 10_026 },
  ])
  book.rename(2, "W".repeat(40))
  tab = open_book(book)
  for width in [320, 390, 600, 740, 770, 800, 1280] {
    tab.resize(width, 700)
    expect not tab.overflows_horizontally(css(".album"))
    expect tab.bounding_boxes(css(".entry b")).all(box => box.width >= 90)
    for box in tab.bounding_boxes(css(".album button, .album .entry, .album td")) {
      expect 0 <= box.x and box.x + box.width <= F64(width)
    }
  }

  tab.resize(320, 600)
  rename(tab, "Test 1", "On the phone")
  expect saved_names(tab)[0] == "On the phone"
}

// ## Bringing back a wall

test "a wall that's in the book is replaced with no question, and is brought back as one step to undo" {
  tab = open_tab("/")
  store_wall(tab, slide_card.wall)
  store_book(tab, book_of([slide_card]))
  start_from(tab, "Switchback")
  expect saved_wall(tab) == Run.switchback.layout()

  tab.reload()
  tab.click("Scorebook")
  tab.click("Bring back")
  expect saved_wall(tab) == slide_card.wall and tab.count(css("dialog")) == 0
  tab.click("Undo")
  expect saved_wall(tab) == Run.switchback.layout()

  for key in ["n", "right"] { tab.press(key) }
  nudged = saved_wall(tab)
  tab.click("Scorebook")
  tab.click("Bring back")
  expect tab.is_visible("Replace your run?")
  tab.click("Keep it")
  expect saved_wall(tab) == nudged and nudged != Run.switchback.layout()
  tab.click("Bring back")
  tab.click("Replace it")
  expect saved_wall(tab) == slide_card.wall and tab.count(css("dialog")) == 0
}

test "an entry's wall comes back with each piece in its own slot" {
  var gapped = Run.fruit_salad.layout()
  gapped.set(2, none)
  tab = open_book(book_of([slide_card, Scorecard { ..tour_card, wall: gapped }]))
  tab.click(in_row("Test 2", "Bring back"))
  expect saved_wall(tab) == gapped

  tab.click("Scorebook")
  tab.click(in_row("Test 1", "Bring back"))
  expect saved_wall(tab) == slide_card.wall
}

test "bringing back a wall calls off a test only if it's another wall, and keeps the bag and material" {
  set_time_limit(40m)
  tab = open_paused([lone_ramp], frame_rate: few_frames)
  wall = Layout.of([lone_ramp])
  store_book(tab, book_of([Scorecard { ..card_of(250), wall }, card_of(250)]))
  for label in ["100", "Wood", "Test this run", "Scorebook"] { tab.click(label) }
  tab.click(in_row("Test 1", "Bring back"))
  wait(100ms)
  expect is_testing(tab) and is_unedited(tab, wall: wall)

  tab.click("Scorebook")
  tab.click(in_row("Test 2", "Bring back"))
  expect tab.count(css("dialog")) == 0 and is_playing(tab) and saved_wall(tab) == Layout.of([])
  expect is_pressed(tab, "100") and is_pressed(tab, "Wood")
}

// ## Renaming and deleting

test "an entry is renamed while a piece is chosen, and no key that's typed edits the wall" {
  tab = open_tab("/")
  store_wall(tab, slide_card.wall)
  store_book(tab, book_of([slide_card]))
  tab.press("n")
  tab.click("Scorebook")
  tab.click("Rename Test 1")
  expect tab.is_focused("New name") and tab.value("New name") == "Test 1"
  tab.type("New name", " Sam's slide pfqn?")
  for _ in 0..5 { tab.press("backspace") }
  tab.press("enter")
  expect tab.texts(css(".album .entry")) == ["Sam's slide"] and saved_names(tab) == ["Sam's slide"]

  tab.click("Close")
  expect saved_wall(tab) == slide_card.wall and chosen_piece(tab) == ["Ramp"]
  expect tab.count(css("dialog")) == 0 and not is_pressed(tab, "Pause")
}

test "a blank name changes nothing, and one that's too long can't be saved" {
  book = book_of([slide_card])
  tab = open_book(book)
  rename(tab, "Test 1", "   ")
  expect saved_book(tab) == book and tab.count(css(".renamer")) == 0

  rename(tab, "Test 1", "x".repeat(41))
  expect saved_book(tab) == book and tab.is_disabled("Save")
  tab.type("New name", " {"x".repeat(40)} ")
  tab.click("Save")
  expect saved_names(tab) == ["x".repeat(40)]
}

test "deleting an entry asks first, and then its wall is no longer safe to replace" {
  tab = open_book(book_of([slide_card, tour_card]))
  store_wall(tab, slide_card.wall)
  tab.click("Delete Test 1")
  tab.click("Keep it")
  expect saved_names(tab) == ["Test 1", "Test 2"]
  tab.click("Delete Test 1")
  tab.click("Delete it")
  expect saved_names(tab) == ["Test 2"] and tab.texts(css(".album .entry")) == ["Test 2"]

  tab.click("Bring back")
  expect tab.is_visible("Replace your run?")
}

test "a change that the browser can't save is refused, and another tab's are still heard" {
  tab = open_book(book_of([slide_card]))
  tab.set_storage_full(true)
  rename(tab, "Test 1", "A longer name")
  expect tab.texts(css(".album .entry")) == ["Test 1"]
  expect tab.is_visible("This browser couldn't save the scorebook.")

  tab.set_storage_full(false)
  store_book(tab, book_of([slide_card, tour_card]))
  rename(tab, "Test 1", "Mine")
  expect saved_names(tab) == ["Mine", "Test 2"]
}

test "two tabs rename and delete at the same time, and neither undoes the other's work" {
  first = open_book(book_of([card_of(300), card_of(200), card_of(100)]))
  second = open_tab("/")
  second.click("Scorebook")
  first.click("Rename Test 1")
  first.type("New name", "Ann's")
  second.click("Delete Test 2")
  first.click("Save")
  first.click("Rename Test 2")
  second.click("Delete it")
  first.type("New name", "Too late")
  first.click("Save")
  rename(second, "Test 3", "Bo's")
  for tab in [first, second] { expect tab.texts(css(".album .entry")) == ["Ann's", "Bo's"] }
}
