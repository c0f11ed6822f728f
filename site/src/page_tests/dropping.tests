// Dropping the marble by hand, with a mouse. Taps are in phones.tests.
import shading { vec2 }
import test_tabs { BrowserTab, css, open_tab, wait }
import ../pieces { Piece, lone_ramp, stopper }
import ../scorebook { book_of, card_of }
import ./helpers {
  await_result, canvas, census_of, chosen_piece, click_at, color, counts_of, drag, few_frames, idle,
  is_pressed, lone_result, look, no_room, open_paused, open_running, play_for, point_at, run_for,
  saved_book, saved_pieces, saved_wall, shows_marble_at, start_dropping,
}

with test_tabs

// ## The switch, and when it works

fn is_dropping(tab: BrowserTab) -> Bool { is_pressed(tab, "Drop the marble") }

test "the switch is only for the bag of 1, and a larger bag or a reload turns it off" {
  tab = open_tab("/")
  expect tab.is_disabled("Drop the marble") and not is_dropping(tab)
  tab.click("1")
  expect tab.is_enabled("Drop the marble") and not is_dropping(tab)
  tab.click("Drop the marble")
  tab.click("Steel")
  expect is_dropping(tab)

  tab.click(each("100", "1,000", "10,000", "50,000"))
  expect tab.is_disabled("Drop the marble") and not is_dropping(tab)
  tab.press("d")
  expect not is_dropping(tab)
  tab.click("1")
  expect not is_dropping(tab)
  for is_on in [true, false, true] {
    tab.press("d")
    expect is_dropping(tab) == is_on
  }

  tab.reload()
  tab.click("1")
  expect not is_dropping(tab)
}

test "a drop isn't saved up for the next bag, or for when the GPU comes back" {
  set_time_limit(40m)
  tab = open_paused([], frame_rate: few_frames)
  start_dropping(tab)
  click_at(tab, 600, 400)
  tab.click("100")
  wait(400ms)
  expect census_of(tab) == [0, 100, 0]

  tab.click("1")
  tab.press("d")
  tab.lose_gpu(missing_for: 1s)
  wait(500ms)
  click_at(tab, 600, 400)
  idle(tab, 4s)
  expect census_of(tab) == [0, 1, 0]
  click_at(tab, 600, 400)
  wait(400ms)
  expect census_of(tab) == [1, 0, 0]
}

test "the marble can't be dropped in a test or at its result, and can be again after Done" {
  set_time_limit(40m)
  tab = open_paused([], frame_rate: few_frames)
  start_dropping(tab)
  tab.click("Test this run")
  wait(1s)
  click_at(tab, 1000, 300)
  expect tab.is_visible("The marble can't be dropped during a test")
  expect await_result(tab, 2500ms) == lone_result

  click_at(tab, 1000, 300)
  wait(300ms)
  expect tab.is_visible("Press Done, and then drop the marble") and census_of(tab) == [0, 1, 0]
  expect saved_book(tab) == book_of([card_of(250)])

  tab.click("Pause")
  tab.click("Done")
  click_at(tab, 600, 400)
  wait(300ms)
  expect shows_marble_at(tab, 600, 400)
}

// ## Where the marble is let go

test "where the marble doesn't fit, the page says so and leaves it where it was" {
  set_time_limit(40m)
  tab = open_paused(
    [lone_ramp, Piece { kind: :orange, x: 500, y: 300, size: 160 }],
    frame_rate: few_frames,
  )
  start_dropping(tab)
  click_at(tab, 1200, 300)
  crowded = [(800, 500), (800, 490), (500, 300), (250, 865), (125, 400), (60, 400), (800, 950)]
  for (x, y) in crowded {
    expect not tab.is_visible(no_room)
    click_at(tab, F32(x), F32(y))
    wait(100ms)
    expect tab.is_visible(no_room) and chosen_piece(tab) == []
    tab.click("Dismiss")
    wait(400ms)
  }

  expect shows_marble_at(tab, 1200, 300)
  click_at(tab, 800, 480)
  wait(100ms)
  expect shows_marble_at(tab, 800, 480) and not tab.is_visible(no_room)
}

test "of two quick clicks, one with no room leaves the marble where the other put it" {
  set_time_limit(40m)
  tab = open_paused([], frame_rate: few_frames)
  start_dropping(tab)
  click_at(tab, 600, 400)
  click_at(tab, 800, 950)
  wait(300ms)
  expect shows_marble_at(tab, 600, 400) and tab.is_visible(no_room)
}

test "a shaky click on a piece or its knob drops the marble, and only a drag moves or turns it" {
  set_time_limit(40m)
  bowl = Piece { kind: :bowl, x: 800, y: 400 }
  tab = open_paused([bowl], frame_rate: few_frames)
  start_dropping(tab)
  for at in [vec2(800, 400), bowl.knob()] {
    tab.press("n")
    drag(tab, [at, at + vec2(0, 4)])
    wait(100ms)
    expect shows_marble_at(tab, at.x, at.y + 4) and chosen_piece(tab) == []
    expect saved_pieces(tab) == [bowl] and tab.is_disabled("Undo")
  }

  // A drag that comes back to where it began isn't a click.
  tab.click("1")
  point_at(tab, vec2(800, 400))
  tab.pointer_down()
  expect chosen_piece(tab) == []
  point_at(tab, vec2(900, 400))
  point_at(tab, vec2(800, 400))
  tab.pointer_up()
  expect chosen_piece(tab) == ["Bowl"]

  drag(tab, [bowl.knob(), vec2(800, 600)])
  tab.scroll_by(canvas, 0, -200)
  wait(400ms)
  expect saved_pieces(tab) == [bowl.turned(90)] and tab.is_enabled("Zoom out")
  expect census_of(tab) == [0, 1, 0] and not tab.is_visible(no_room)
}

// ## What becomes of it

test "a marble that's dropped in a pause waits there, and then gets home and is poured again" {
  set_time_limit(40m)
  tab = open_paused([], frame_rate: few_frames)
  start_dropping(tab)
  expect not shows_marble_at(tab, 250, 800)
  click_at(tab, 250, 800)
  idle(tab, 2s)
  expect shows_marble_at(tab, 250, 800) and census_of(tab) == [1, 0, 0]

  run_for(tab, 2600ms)
  expect census_of(tab) == [1, 0, 0] and counts_of(tab) == [0, 0]
  run_for(tab, 200ms)
  expect census_of(tab) == [0, 1, 0] and counts_of(tab) == [1, 0]
  run_for(tab, 4100ms)
  expect census_of(tab) == [0, 1, 0]
  run_for(tab, 400ms)
  expect census_of(tab) == [1, 0, 0] and not tab.is_visible(no_room)
}

test "a dropped marble spills under no piece, and that still counts once it's taken from the tray" {
  set_time_limit(40m)
  tab = open_paused([], frame_rate: few_frames)
  start_dropping(tab)
  tab.click("Drain the tray into the lift")
  tab.click("Pause")
  click_at(tab, 1000, 300)
  wait(1600ms)
  expect counts_of(tab) == [0, 0]
  wait(400ms)
  expect tab.texts(css(".blame li")) == ["Touched no piece 1"]

  wait(5s)
  expect census_of(tab) == [0, 0, 1]
  click_at(tab, 250, 800)
  wait(300ms)
  expect census_of(tab) == [1, 0, 0] and counts_of(tab) == [0, 1]
  wait(2800ms)
  expect census_of(tab) == [0, 1, 0] and counts_of(tab) == [1, 1]
}

test "a ramp is blamed for a marble that's dropped on it, but not for one that's picked off it" {
  set_time_limit(40m)
  tab = open_paused([lone_ramp], frame_rate: few_frames)
  start_dropping(tab)
  tab.click("Drain the tray into the lift")
  tab.click("Pause")
  click_at(tab, 800, 450)
  wait(2800ms)
  expect counts_of(tab) == [0, 0]
  wait(600ms)
  expect tab.texts(css(".accusation")) == ["Worst piece: 1 of 1 spill"]

  click_at(tab, 800, 450)
  wait(1s)
  click_at(tab, 1200, 300)
  wait(2s)
  expect tab.texts(css(".accusation")) == ["Worst piece: 1 of 2 spills"]
  expect tab.texts(css(".blame li")) == ["Ramp 1", "Touched no piece 1"]
}

test "a blocked bottle doesn't prevent a drop, and the marble then waits in the lift" {
  set_time_limit(40m)
  tab = open_paused([stopper], frame_rate: few_frames)
  start_dropping(tab)
  click_at(tab, 250, 800)
  run_for(tab, 2800ms)
  expect counts_of(tab) == [1, 0]
  run_for(tab, 4600ms)
  expect census_of(tab) == [0, 1, 0]
}

test "drops on the grand tour choose no piece, and leave the wall, Undo and the trails alone" {
  set_time_limit(40m)
  tab = open_running()
  tab.set_frame_rate(few_frames)
  for label in ["Pause", "1"] { tab.click(label) }
  start_dropping(tab)
  look(tab)
  bare = color(tab, 1252, 406)
  click_at(tab, 1252, 400)
  run_for(tab, 10s)
  expect counts_of(tab) == [0, 0]
  run_for(tab, 400ms)
  expect counts_of(tab) == [1, 0]

  click_at(tab, 1450, 770)
  run_for(tab, 2s)
  expect census_of(tab) == [1, 0, 0] and chosen_piece(tab) == []

  click_at(tab, 740, 785)
  run_for(tab, 6500ms)
  expect counts_of(tab) == [1, 0]
  play_for(tab, 400ms)
  expect counts_of(tab) == [2, 0] and color(tab, 1252, 406).r > bare.r + 40
  expect tab.is_disabled("Undo") and saved_wall(tab) is none
}
