// Phones and fingers: small windows, taps, pinches and two hands at once.
import random
import shading { vec2 }
import test_tabs { BrowserTab, css, wait }
import ../layout { Layout }
import ../pieces { Kind, Piece, lone_ramp, shelf }
import ../runs { Run }
import ../viewpoint { Viewpoint }
import ./helpers {
  Pixel, canvas, census_of, chosen_piece, drag, few_frames, is_playing, is_testing, is_unedited,
  no_room, open_paused, open_running, pixel_of, resize, saved_piece, saved_pieces, shows_marble_at,
  start_dropping, store_wall,
}

with test_tabs

// Leaves the world paused on a touch screen, with this wall or else the first run.
fn open_paused_on_phone(wall: Layout? = none, window: (Int, Int) = (390, 844)) -> BrowserTab {
  tab = open_running(window: window, has_touch_screen: true)
  if wall is some(hung) { store_wall(tab, hung) }
  tab.press("p")
  tab.set_frame_rate(few_frames)
  wait(100ms)
  tab
}

// The canvas, along with the tools that float over it.
const picture = css(".stage")

// Puts a finger down, and lets it slip to the right.
fn touch(tab: BrowserTab, pixel: Pixel, slip: F64 = 0, finger: Int = 1) {
  tab.finger_down(picture, pixel.0, pixel.1, finger: finger)
  if slip != 0 { move_finger(tab, (pixel.0 + slip, pixel.1), finger: finger) }
}

fn move_finger(tab: BrowserTab, to: Pixel, finger: Int = 1) {
  tab.finger_move(picture, to.0, to.1, finger: finger)
}

fn tap_at(tab: BrowserTab, pixel: Pixel, slip: F64 = 0) {
  touch(tab, pixel, slip: slip)
  tab.finger_up()
}

// The buttons are below the picture, and may have scrolled it out of the window.
fn test_a_handful(tab: BrowserTab) {
  for label in ["100", "Test this run"] { tab.tap(label) }
  tab.scroll_by(css("h1"), 0, -2000)
  wait(100ms)
}

// ## Small windows

test "on a phone, a small orange that's chosen can be dragged by its middle" {
  set_time_limit(40m)
  orange = Piece { kind: :orange, x: 800, y: 400, size: 80 }
  tab = open_paused([orange])
  resize(tab, 390, 800)
  tab.press("n")
  drag(tab, [vec2(800, 400), vec2(500, 600)])
  expect saved_pieces(tab) == [Piece { ..orange, x: 500, y: 600 }]
}

test "in any window, the smallest of any piece moves by its middle and turns by its knob" {
  set_time_limit(40m)
  tab = open_paused([])
  for (width, height) in [(1104, 700), (320, 600)] {
    resize(tab, width, height)
    for kind in Kind.all {
      piece = Piece { kind, x: 800, y: 400, size: 70 }
      store_wall(tab, Layout.of([piece]))
      tab.press("n")
      drag(tab, [vec2(800, 400), vec2(500, 300)])
      moved = Piece { ..piece, x: 500, y: 300 }
      expect saved_pieces(tab) == [moved]

      drag(tab, [moved.knob(), vec2(500, 700)])
      expect saved_pieces(tab) == [moved.turned(90)]
    }
  }
}

// ## Taps

test "a tap chooses a piece without pressing the tool that appears under it, and the next tap does" {
  set_time_limit(40m)
  tab = open_paused_on_phone()
  tab.tap("Zoom in")
  tap_at(tab, pixel_of(tab, each(vec2(830, 810), vec2(770, 816), vec2(900, 802)), zoom: 2))
  expect chosen_piece(tab) == ["Ramp 2"] and is_unedited(tab)

  tab.tap("Flip")
  expect saved_piece(tab, 7) == Run.grand_tour.layout().get(7)?.flipped()
  tab.tap("Undo")
  expect is_unedited(tab, wall: Run.grand_tour.layout())
}

test "with the phone on its side, a tap on the loop only chooses it" {
  set_time_limit(40m)
  tab = open_paused_on_phone(window: (844, 390))
  tap_at(tab, pixel_of(tab, vec2(532, 340)))
  expect chosen_piece(tab) == ["Loop"] and is_unedited(tab)
}

test "a tap that slips a little on a piece, where its tools appear, doesn't call off a test" {
  set_time_limit(40m)
  wall = Layout.of([Piece { kind: :ramp, x: 1100, y: 790 }])
  tab = open_paused_on_phone(wall: wall)
  test_a_handful(tab)
  tab.tap("Zoom in")
  tap_at(tab, pixel_of(tab, vec2(1135, 790), zoom: 2), slip: 1)
  wait(100ms)
  expect chosen_piece(tab) == ["Ramp"] and is_unedited(tab, wall: wall) and is_testing(tab)
}

test "in any window, a tap on the picture presses none of the tools, wherever they appear" {
  set_time_limit(40m)
  tab = open_paused_on_phone()
  tab.press("+")
  for (width, height) in [(390, 844), (844, 390), (1104, 700)] {
    resize(tab, width, height)
    store_wall(tab, Layout.of([shelf]))
    tab.press("n")
    (stage, tools) = (tab.bounding_box(canvas), tab.bounding_boxes(css(".stage button")))
    eye = Viewpoint { canvas: vec2(F32(stage.width), F32(stage.height)), zoom: 2 }
    expect tools.size >= 6

    // A new wall has no piece chosen, so its tools are away until the tap.
    for box in tools {
      (x, y) = (box.x + box.width / 2 - stage.x, box.y + box.height / 2 - stage.y)
      wall = Layout.of([lone_ramp.moved_to(eye.to_wall(vec2(F32(x), F32(y))))])
      store_wall(tab, wall)
      tap_at(tab, (x, y))
      expect is_unedited(tab, wall: wall) and chosen_piece(tab) == ["Ramp"]
    }
  }
}

test "on a phone, a tap drops the marble under the finger, and a drag or a pinch drops nothing" {
  set_time_limit(40m)
  tab = open_paused([lone_ramp], frame_rate: few_frames)
  start_dropping(tab)
  resize(tab, 390, 800)
  for _ in 0..2 { tab.click("Zoom in") }
  above = pixel_of(tab, vec2(800, 484), zoom: 4)
  tap_at(tab, above)
  wait(100ms)
  expect shows_marble_at(tab, 800, 484, zoom: 4) and chosen_piece(tab) == []

  tab.press("d")
  tap_at(tab, above)
  expect chosen_piece(tab) == ["Ramp"]

  // This puts the marble back in the bottle.
  tab.press("d")
  tab.press_in("Glass", "enter")
  touch(tab, pixel_of(tab, vec2(800, 500), zoom: 4))
  move_finger(tab, pixel_of(tab, vec2(760, 500), zoom: 4))
  tab.finger_up()
  expect saved_pieces(tab) == [Piece { ..lone_ramp, x: 760 }]

  knob = tab.bounding_box(css(".knob"))
  touch(tab, pixel_of(tab, vec2(600, 800)))
  move_finger(tab, pixel_of(tab, vec2(400, 800)))
  tab.finger_up()
  expect tab.bounding_box(css(".knob")).x.is_near(knob.x - 200.0 * 390.0 / 1600.0, 1)

  // The finger that stays still in a pinch hasn't tapped.
  touch(tab, pixel_of(tab, vec2(200, 800)), finger: 1)
  touch(tab, pixel_of(tab, vec2(1400, 800)), finger: 2)
  move_finger(tab, pixel_of(tab, vec2(400, 800)), finger: 2)
  for finger in [2, 1] { tab.finger_up(finger: finger) }
  expect tab.is_disabled("Zoom out")

  // Nor have two that tap together, or one that's interrupted.
  for first in [pixel_of(tab, vec2(760, 500)), pixel_of(tab, vec2(1200, 200))] {
    touch(tab, first, finger: 1)
    touch(tab, pixel_of(tab, vec2(400, 700)), finger: 2)
    for finger in [2, 1] { tab.finger_up(finger: finger) }
    touch(tab, first)
    tab.cancel_touch()
  }

  wait(400ms)
  expect census_of(tab) == [0, 1, 0] and not tab.is_visible(no_room)

  tap_at(tab, pixel_of(tab, vec2(1200, 200)))
  wait(400ms)
  expect census_of(tab) == [1, 0, 0]
}

// ## Pinches

// The first finger slips by a pixel before the second lands, 60 pixels to its right.
fn spread_from(tab: BrowserTab, pixel: Pixel) {
  (x, y) = pixel
  touch(tab, pixel, slip: 1)
  touch(tab, (x + 60, y), finger: 2)
  move_finger(tab, (x - 30, y), finger: 1)
  move_finger(tab, (x + 90, y), finger: 2)
  for finger in [1, 2] { tab.finger_up(finger: finger) }
}

test "a pinch that starts by a piece or on its knob only zooms, and a drag still calls off the test" {
  set_time_limit(40m)
  wall = Layout.of([lone_ramp])
  tab = open_paused_on_phone(wall: wall)
  test_a_handful(tab)
  for is_chosen in [false, true] {
    if is_chosen { tab.press("n") }
    spread_from(tab, pixel_of(tab, if is_chosen { lone_ramp.knob() } else { vec2(800, 540) }))
    wait(100ms)
    expect tab.is_enabled("Zoom out") and is_unedited(tab, wall: wall) and is_testing(tab)
    expect chosen_piece(tab).is_empty() == not is_chosen
    for _ in 0..2 { tab.press("-") }
  }

  touch(tab, pixel_of(tab, vec2(800, 500)), slip: 40)
  tab.finger_up()
  expect saved_pieces(tab) == [Piece { ..lone_ramp, x: 964 }] and is_playing(tab)
}

test "no tap or pinch edits the wall or calls off a test, wherever the fingers land" {
  set_time_limit(40m)
  wall = Layout.of([lone_ramp, shelf])
  tab = open_paused_on_phone(wall: wall)

  // The test is paused, and even a move that's taken back would call it off.
  for label in ["1", "Test this run"] { tab.press_in(label, "enter") }
  tab.press("p")
  tab.scroll_by(css("h1"), 0, -2000)
  tab.press("n")
  (stage, flip) = (tab.bounding_box(canvas), tab.bounding_box("Flip"))
  on_tools = (flip.x + flip.width / 2 - stage.x, flip.y + flip.height / 2 - stage.y)
  (on_ramp, on_bare) = (pixel_of(tab, vec2(800, 500)), pixel_of(tab, vec2(400, 200)))
  places = [
    on_ramp,
    on_bare,
    pixel_of(tab, lone_ramp.knob()),
    pixel_of(tab, vec2(1250, 640)),
    on_tools,
  ]
  var rng = random.new(1)
  for first in places {
    for second in places {
      is_chosen = rng.below(2) == 0 or first == on_tools or second == on_tools
      tap_at(tab, if is_chosen { on_ramp } else { on_bare }, slip: F64(rng.below(10)))
      expect chosen_piece(tab) == (if is_chosen { ["Ramp 1"] } else { [] })
      chosen = chosen_piece(tab)

      is_dropping = rng.below(3) == 0
      if is_dropping { tab.press("d") }
      touch(tab, first, slip: F64(rng.below(10)))
      (x, y) = (second.0 - 15, second.1)
      touch(tab, (x, y), finger: 2)
      move_finger(tab, (x + (x - first.0) * 0.3, y + (y - first.1) * 0.3), finger: 2)

      // The finger that's left goes on moving.
      last = 1 + rng.below(2)
      tab.finger_up(finger: 3 - last)
      move_finger(tab, (100, 100), finger: last)
      tab.finger_up(finger: last)
      expect is_testing(tab) and is_unedited(tab, wall: wall) and chosen_piece(tab) == chosen
      expect tab.is_enabled("Zoom out")

      if is_dropping { tab.press("d") }
      while tab.is_enabled("Zoom out") { tab.press("-") }
    }
  }
}

// ## Two hands at once

test "other fingers do nothing during a drag, and one that stays down can then start a pinch" {
  set_time_limit(40m)
  tab = open_paused_on_phone(wall: Layout.of([lone_ramp, shelf]))
  (x, y) = pixel_of(tab, vec2(1200, 600))
  touch(tab, pixel_of(tab, vec2(800, 500)), slip: -39)
  touch(tab, (x, y), finger: 2)
  move_finger(tab, (x + 40, y), finger: 2)
  tab.finger_up(finger: 1)
  moved = [Piece { ..lone_ramp, x: 640 }, shelf]
  expect saved_pieces(tab) == moved and tab.is_disabled("Zoom out")

  touch(tab, (x, y), slip: -40)
  for finger in [1, 2] { tab.finger_up(finger: finger) }
  expect saved_pieces(tab) == moved and tab.is_enabled("Zoom out")
}

test "a cup that one finger brings from the drawer is saved, though another taps the wall" {
  set_time_limit(40m)
  tab = open_paused([shelf])
  tab.finger_down("Cup", 20, 20, finger: 1)
  move_finger(tab, (200, 200), finger: 1)
  touch(tab, pixel_of(tab, vec2(1200, 600)), finger: 2)
  tab.finger_up(finger: 2)
  tab.finger_up(finger: 1)
  expect saved_pieces(tab).map(piece => piece.kind) == [:ramp, :cup]
}

// A finger takes a piece of its own kind to `goal`, from the wall if it `was` there, and otherwise
// from the drawer.
data Errand { finger: Int, goal: Piece, was: Piece? }

fn carry_out(tab: BrowserTab, errand: Errand, step: Int) {
  finger = errand.finger
  if step == 2 {
    tab.finger_up(finger: finger)
  } else if (if step == 0 { errand.was } else { errand.goal }) is some(piece) {
    pixel = pixel_of(tab, piece.pose().at)
    if step == 0 {
      touch(tab, pixel, finger: finger)
    } else {
      move_finger(tab, pixel, finger: finger)
    }
  } else {
    tab.finger_down(errand.goal.kind.label, 20, 20, finger: finger)
  }
}

test "however two fingers take turns, each piece ends where its own finger put it, or is left alone" {
  set_time_limit(40m)
  tab = open_paused([])
  (cup, bowl) = (Piece { kind: :cup, x: 400, y: 300 }, Piece { kind: :bowl, x: 1200, y: 300 })
  for sources in 0..3 {
    errands = [
      Errand {
        finger: 1,
        goal: cup,
        was: if sources > 0 { Piece { ..cup, y: 600 } } else { none },
      },
      Errand {
        finger: 2,
        goal: bowl,
        was: if sources > 1 { Piece { ..bowl, y: 600 } } else { none },
      },
    ]

    // Each finger goes down, moves and lifts. A bit of `turns` says whose step comes next.
    for turns in 0..64 {
      if u32(turns).count_ones() != 3 { continue }
      store_wall(tab, Layout.of(errands.filter_map(errand => errand.was)))
      var steps = [0, 0]
      for k in 0..6 {
        hand = (turns >> k) & 1
        carry_out(tab, errands[hand], steps[hand])
        steps[hand] += 1
      }

      // Two fingers that land on the picture before either moves are a pinch.
      hung = saved_pieces(tab)
      if sources == 2 and turns & 1 != (turns >> 1) & 1 {
        expect hung == errands.filter_map(errand => errand.was)
        while tab.is_enabled("Zoom out") { tab.press("-") }
        continue
      }

      ends = errands.map(errand => hung.first_where(piece => piece.kind == errand.goal.kind))
      for hand, errand in errands { expect ends[hand] == errand.goal or ends[hand] == errand.was }
      expect hung.size == ends.count(end => end is not none) and (hung.has(cup) or hung.has(bowl))
      if turns == 0b000111 or turns == 0b111000 { expect hung.has(cup) and hung.has(bowl) }
    }
  }
}
