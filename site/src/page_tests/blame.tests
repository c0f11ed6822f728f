// The blame: what it counts, and the label that points at the worst piece.
import shading { vec2 }
import test_tabs { BrowserTab, becomes_true, css, wait }
import ../layout { Layout }
import ../pieces { Piece, deflector, shelf }
import ../trial { Courier }
import ./helpers {
  SlowCourier, census_of, color, counts_of, culprits_of, is_gate_shut, is_glass, is_in_view,
  is_tile, open_paused, pixel_of, play_for, resize, run_for, running_score, shares_of, start_from,
  store_wall,
}

with test_tabs

// ## What's counted

test "a spill lies in the shut tray, and its piece is pointed at until the run is changed" {
  set_time_limit(40m)
  tab = open_paused([
    Piece { kind: :ramp, x: 330, y: 400, angle: 40 },
    Piece { kind: :ramp, x: 560, y: 640, angle: 90 },
  ])
  tab.click("Drain the tray into the lift")
  play_for(tab, 8500ms)
  expect census_of(tab) == [0, 0, 1]
  expect running_score(tab) == ["0", "1", "0%"]
  expect tab.texts(css(".blame .worst span")) == ["Ramp 2"] and shares_of(tab) == [1]
  expect [vec2(132, 1043), vec2(138, 1038)].any(at => is_glass(color(tab, at.x, at.y)))
  expect is_gate_shut(tab)

  expect tab.texts(css(".accusation")) == ["Worst piece: 1 of 1 spill"]
  (label, foot) = (tab.bounding_box(css(".accusation")), pixel_of(tab, vec2(560, 790)))
  expect (label.x + label.width / 2).is_near(foot.0, 2) and foot.1 < label.y < foot.1 + 30
  expect color(tab, 552, 520).r > 90 and is_tile(color(tab, 520, 470))

  tab.click("Cup")
  wait(300ms)
  expect running_score(tab) == ["0", "0", "–"] and not tab.is_visible(css(".accusation"))
}

test "a change to the run wipes the blame, even while the GPU is away" {
  set_time_limit(40m)
  tab = open_paused([deflector])
  tab.click("Pause")
  expect becomes_true(3s, () => culprits_of(tab) == ["Ramp"])
  tab.lose_gpu(missing_for: 1m)
  start_from(tab, "Switchback")
  tab.click("Replace it")
  expect running_score(tab) == ["0", "0", "–"] and not tab.is_visible(css(".accusation"))
}

type Change = nothing | run | bag

test "spills that are on their way back count only if the run and the bag are still the same"
    with Courier = SlowCourier {} {
  set_time_limit(40m)
  tab = open_paused([deflector])
  tab.click("Drain the tray into the lift")
  tab.click("100")
  run_for(tab, 2100ms)
  expect running_score(tab) == ["0", "0", "–"]

  change = each(Change.nothing, Change.run, Change.bag)
  if change == :run { tab.click("Cup") }
  if change == :bag { tab.click("1") }
  Courier.is_stalled = false
  wait(300ms)
  (census, spilled) = (census_of(tab), counts_of(tab)[1])
  if change == :bag { expect census == [0, 1, 0] } else { expect census[2] >= 3 }
  expect spilled == (if change == :nothing { census[2] } else { 0 })
  expect shares_of(tab).sum() == spilled
}

// Returns how many have spilled, and how many are in the tray.
fn expect_blame_to_add_up(tab: BrowserTab, steps: Int) -> (Int, Int) {
  (census, results) = (census_of(tab), counts_of(tab))
  (home, spilled) = (results[0], results[1])

  // Each step pours 40 marbles, and each of those is still running, got home or has spilled.
  expect census[0] + home + spilled == 40 * steps

  (names, shares) = (culprits_of(tab), shares_of(tab))
  expect census.sum() == 50_000 and shares.sum() == spilled
  expect names.sorted() == ["Orange", "Ramp 1", "Ramp 2", "Touched no piece"]
  expect shares == shares.sorted().reversed()

  worst = names.find_where(name => name != "Touched no piece") else panic("there are pieces")
  expect tab.texts(css(".blame .worst span")) == [names[worst]]
  expect tab.texts(css(".accusation"))
    == ["Worst piece: {shares[worst].with_commas()} of {spilled.with_commas()} spills"]
  (spilled, census[2])
}

test "in a flood, the blame of several pieces adds up to the tray, and is kept as that drains" {
  set_time_limit(40m)

  // No marble gets near the cup. The last ramp hangs across the rim, and aims at the tray's gate.
  tab = open_paused([
    Piece { kind: :cup, x: 1400, y: 200 },
    Piece { kind: :ramp, x: 315, y: 324, angle: 58 },
    Piece { kind: :orange, x: 560, y: 720, size: 70 },
    Piece { kind: :ramp, x: 480, y: 890, angle: -55, size: 70 },
  ])
  tab.click("Drain the tray into the lift")
  tab.click("50,000")
  run_for(tab, 2s)
  (spilled, in_tray) = expect_blame_to_add_up(tab, 120)
  expect spilled == in_tray > 500

  tab.click("Drain the tray into the lift")
  run_for(tab, 500ms)
  (spilled_later, in_tray_later) = expect_blame_to_add_up(tab, 150)
  expect spilled_later > spilled and in_tray_later < spilled_later - 20

  // The label is at its longest now.
  resize(tab, 320, 600)
  expect is_in_view(tab, css(".accusation"))
}

// ## The label

test "there's no label while every spill has touched no piece" {
  set_time_limit(40m)
  tab = open_paused([shelf])
  tab.click("1,000")
  tab.click("Pause")
  expect becomes_true(4s, () => culprits_of(tab) == ["Touched no piece"])
  expect not tab.is_visible(css(".accusation"))
}

test "the worst piece is pointed at, though it hangs down into the tray" {
  set_time_limit(40m)
  tab = open_paused([deflector, Piece { kind: :ramp, x: 620, y: 890, angle: 90, size: 160 }])
  resize(tab, 1440, 700)
  tab.click("Pause")
  expect becomes_true(3s, () => culprits_of(tab) == ["Ramp 2"])
  expect is_in_view(tab, css(".accusation"))
}

test "the whole label is in view, in any window, when the worst piece is at either side" {
  set_time_limit(40m)
  on_left = [Piece { kind: :ramp, x: 200, y: 300, angle: 50, size: 160 }]
  on_right = [
    Piece { kind: :ramp, x: 420, y: 330, angle: 25, size: 160 },
    Piece { kind: :ramp, x: 850, y: 530, angle: 15, size: 160 },
    Piece { kind: :ramp, x: 1450, y: 780, angle: 90 },
  ]

  tab = open_paused([])
  for (hung, name) in [(on_left[..], "Ramp"), (on_right[..], "Ramp 3")] {
    store_wall(tab, Layout.of(hung))
    tab.click("1")
    tab.click("Pause")
    expect becomes_true(6s, () => culprits_of(tab) == [name])
    tab.click("Pause")
    for (width, height) in [(320, 600), (390, 800), (800, 700), (1104, 700)] {
      resize(tab, width, height)
      expect is_in_view(tab, css(".accusation"))
    }
  }
}

test "the whole label stays in view, wherever the view is zoomed and moved" {
  set_time_limit(40m)
  tab = open_paused([deflector])
  tab.click("Pause")
  expect becomes_true(3s, () => culprits_of(tab) == ["Ramp"])
  tab.click("Pause")
  for key in ["+", "+"] { tab.press(key) }
  for way in ["left", "up", "right", "down"] {
    for _ in 0..12 {
      tab.press("shift+{way}")
      expect is_in_view(tab, css(".accusation"))
    }
  }
}
