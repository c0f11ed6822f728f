// Testing a run. How its result is saved is in scorebook.tests.
import shading { vec2 }
import test_tabs { BrowserTab, TestColor, becomes_true, css, open_tab, wait }
import ../layout { Layout }
import ../pieces { Piece, basin, deflector, long_slide, shelf, stopper }
import ../scorebook { book_of, card_of }
import ../trial { Courier }
import ./helpers {
  SlowCourier, await_result, census_of, chosen_piece, color, count_in, drag, few_frames, idle,
  is_gate_shut, is_in_view, is_playing, is_testing, is_unedited, lone_result, look, open_paused,
  open_running, pixel_of, resize, running_score, saved_book, saved_pieces, shares_of, start_from,
  store_wall,
}

with test_tabs

// ## From the start to the result

test "no test can start while the bottle is blocked, or with no GPU" {
  set_time_limit(40m)
  tab = open_paused([stopper])
  expect tab.is_disabled("Test this run")
  for key in ["n", "backspace"] { tab.press(key) }
  expect tab.is_enabled("Test this run")
  expect open_tab("/", browser: "old").is_disabled("Test this run")
}

// These change whenever the lift's scoops move.
fn shaft_colors(tab: BrowserTab) -> List<TestColor> {
  look(tab)
  List.filled_by(20, k => color(tab, 44, F32(500 + 6 * k)))
}

test "a lone marble on a bare wall gets 250 points, in slow motion and with a long pause too" {
  set_time_limit(40m)
  tab = open_paused([], frame_rate: few_frames)
  tab.click("Glass")
  tab.click("Test this run")
  expect tab.texts(css(".progress")) == ["Testing: 0 of 1 done"]
    and tab.is_disabled("Test this run")
  expect await_result(tab, 3500ms) == lone_result
  expect tab.is_visible("Saved as Test 1") and tab.count(css(".comparison")) == 0
  scoops = shaft_colors(tab)
  idle(tab, 10s)
  expect census_of(tab) == [0, 1, 0] and shaft_colors(tab) == scoops

  tab.click("Slow motion")
  tab.click("Test this run")
  wait(4s)
  tab.click("Pause")
  idle(tab, 20s)
  expect tab.texts(css(".progress")) == ["Testing: 0 of 1 done"]
  tab.click("Pause")
  expect await_result(tab, 8s) == lone_result
  expect tab.texts(css(".comparison")) == ["Test 1 got 1 home and 250 points"]
  expect saved_book(tab) == book_of([card_of(250), card_of(250)])
}

test "a test keeps its spills in the tray though the drain is on, and Done opens its gate again" {
  set_time_limit(40m)
  tab = open_paused([long_slide], frame_rate: few_frames)
  tab.click("100")
  tab.click("Test this run")
  wait(10s)
  in_tray = census_of(tab)[2]
  expect in_tray > 20 and tab.texts(css(".progress")) == ["Testing: {in_tray} of 100 done"]

  expect await_result(tab, 15s) == ["0", "100", "0", "0%", "–", "0"]
  expect census_of(tab) == [0, 0, 100]
  expect tab.texts(css(".accusation")) == ["Worst piece: 100 of 100 spills"]
  expect tab.texts(css(".blame li")) == ["Ramp 100"]
  look(tab)
  expect is_gate_shut(tab)

  tab.click("Done")
  expect is_playing(tab) and census_of(tab) == [0, 100, 0]
  expect tab.is_checked("Drain the tray into the lift")
  look(tab, after: 300ms)
  expect census_of(tab)[0] > 0 and not is_gate_shut(tab)
}

test "README.md's example runs as it's shown" {
  set_time_limit(40m)
  tab = open_running()
  tab.set_frame_rate(few_frames)
  start_from(tab, "Bare wall")
  for label in ["1", "Glass", "Ramp"] { tab.click(label) }
  for _ in 0..6 { tab.press("l") }
  for _ in 0..5 { tab.press("left") }
  tab.click("Test this run")
  expect await_result(tab, 10s) == ["0", "1", "0", "0%", "–", "0"]
  expect tab.texts(css(".accusation")) == ["Worst piece: 1 of 1 spill"]

  tab.press("f")
  tab.click("Test this run")
  expect await_result(tab, 4s) == ["1", "0", "0", "100%", "2.1 s", "210"]

  start_from(tab, "Grand tour")
  tab.click("Test this run")
  expect await_result(tab, 16s) == ["1", "0", "0", "100%", "13.9 s", "1,390"]
}

// ## Stuck marbles

test "a lone marble that sticks in a bowl ends the test after 16 seconds, with an amber label and no red" {
  set_time_limit(40m)
  tab = open_paused([basin, Piece { ..basin, x: 1200 }], frame_rate: few_frames)
  tab.click("Test this run")
  wait(15s)
  expect tab.texts(css(".progress")) == ["Testing: 0 of 1 done"]
  expect await_result(tab, 1500ms) == ["0", "0", "1", "0%", "–", "0"]
  expect tab.texts(css(".stuck li")) == ["Bowl 1 1"]
    and tab.count(css(".blame li, .accusation")) == 0
  expect tab.texts(css(".stuck-here")) == ["1 stuck here"]
  (label, foot) = (tab.bounding_box(css(".stuck-here")), pixel_of(tab, vec2(265, 520)))
  expect (label.x + label.width / 2).is_near(foot.0, 12) and foot.1 < label.y < foot.1 + 30

  tab.click("Done")
  expect tab.count(css(".stuck, .stuck-here")) == 0
}

test "a bowl keeps some of a handful and spills others, and both labels can be read in any view" {
  set_time_limit(40m)
  tab = open_paused(
    [Piece { ..basin, size: 130 }, Piece { ..basin, x: 1200 }],
    frame_rate: few_frames,
  )
  tab.click("100")
  tab.click("Test this run")
  wait(34s)
  result = await_result(tab, 15s)
  (home, spilled, stuck) = (count_in(result[0]), count_in(result[1]), count_in(result[2]))
  expect spilled > 5 and stuck > 50 and home + spilled + stuck == 100
  expect tab.texts(css(".stuck li")) == ["Bowl 1 {stuck}"] and shares_of(tab).sum() == spilled
  expect tab.texts(css(".stuck-here")) == ["{stuck} stuck here"]

  (red, amber) = (css(".accusation"), css(".stuck-here"))
  for (width, height) in [(1104, 700), (320, 600)] {
    resize(tab, width, height)
    for key in ["+", "+", "shift+up", "shift+left", "shift+down", "-"] {
      for _ in 0..if key.size > 1 { 12 } else { 2 } {
        expect is_in_view(tab, red) and is_in_view(tab, amber)
        expect not tab.bounding_box(red).overlaps(tab.bounding_box(amber))
        tab.press(key)
      }
    }

    tab.press("-")
    tab.press("-")
  }
}

// ## Calling a test off

type Interruption = nudge | stop | undo | wood | same_bag | other_tab | lost_gpu

fn interrupt(tab: BrowserTab, how: Interruption) {
  match how {
    :nudge => tab.press("right")
    :stop => tab.click(if tab.is_visible("Stop") { "Stop" } else { "Done" })
    :undo => tab.click("Undo")
    :wood => tab.click("Wood")
    :same_bag => tab.click("1")
    :other_tab => store_wall(tab, Layout.of([shelf.flipped()]))
    :lost_gpu => tab.lose_gpu(missing_for: 1s)
  }
}

test "Stop, any edit, or choosing a bag calls off a test or closes its result, and a fresh bag pours" {
  set_time_limit(40m)
  tab = open_paused([shelf], frame_rate: few_frames)
  has_ended = each(false, true)
  ways: List<Interruption> = if has_ended { [:nudge, :stop, :wood] } else { Interruption.all }
  for how in ways {
    for key in ["n", "up"] { tab.press(key) }
    tab.click("Test this run")
    if has_ended {
      _ = await_result(tab, 4s)
    } else {
      wait(if how == :nudge { 2s } else { 300ms })
    }

    expect not is_playing(tab)

    interrupt(tab, how)
    expect is_playing(tab) and census_of(tab) == [0, 1, 0]
    expect becomes_true(5s, () => census_of(tab) == [1, 0, 0])
    expect is_playing(tab) and running_score(tab) == ["0", "0", "–"]
  }

  expect saved_book(tab).entries.size == (if has_ended { ways.size } else { 0 })
}

test "choosing a piece, zooming, the drain's switch and opening the book don't call off a test" {
  set_time_limit(40m)
  tab = open_paused([shelf], frame_rate: few_frames)
  tab.click("Test this run")
  wait(1s)
  drag(tab, [vec2(1200, 600), vec2(1200, 600)])
  expect chosen_piece(tab) == ["Ramp"]
  tab.click("Zoom in")
  tab.click("Drain the tray into the lift")
  tab.click("Scorebook")
  expect tab.count(css(".album .entry")) == 0
  expect becomes_true(2200ms, () => tab.texts(css(".album .entry")) == ["Test 1"])
  tab.click("Close")
  expect tab.texts(css(".result dd")) == lone_result
}

test "a key that can't change the piece is no edit, and one that turns it past 180 degrees is" {
  set_time_limit(40m)
  ramp = Piece { kind: :ramp, x: 1580, y: 500, angle: 179, size: 160 }
  tab = open_paused([ramp], frame_rate: few_frames)
  for label in ["100", "Test this run"] { tab.click(label) }
  for key in ["n", "l", "right"] { tab.press(key) }
  wait(100ms)
  expect is_unedited(tab, wall: Layout.of([ramp])) and is_testing(tab)

  tab.press("e")
  expect saved_pieces(tab) == [Piece { ..ramp, angle: -179 }] and is_playing(tab)
}

test "a test that's called off while its last count is on its way back has no result"
    with Courier = SlowCourier {} {
  set_time_limit(40m)
  tab = open_paused([deflector], frame_rate: few_frames)
  tab.click("Test this run")
  wait(3s)
  expect tab.texts(css(".progress")) == ["Testing: 0 of 1 done"]

  is_edited = each(true, false)
  if is_edited { tab.click("Cup") }
  Courier.is_stalled = false
  wait(400ms)
  expect tab.is_visible("Done") == not is_edited
  expect saved_book(tab).entries.map(entry => entry.card.wall)
    == (if is_edited { [] } else { [Layout.of([deflector])] })
}
