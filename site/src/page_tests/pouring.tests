// Pouring a bag: its pace, and what blocks the bottle.
import test_tabs { css, open_tab, wait }
import ../layout { Layout }
import ../pieces { Piece, stopper }
import ./helpers {
  census_of, color, counts_of, few_frames, is_glass, is_in_view, look, open_paused, open_running,
  play_for, run_for, store_wall,
}

with test_tabs

test "nothing is poured during a pause, and a quarter as much in slow motion" {
  set_time_limit(40m)
  tab = open_running()
  tab.click("Pause")
  tab.click("100")
  wait(600ms)
  expect census_of(tab) == [0, 100, 0]

  tab.click("Slow motion")
  tab.click("Pause")
  wait(1600ms)
  expect census_of(tab) == [2, 98, 0]
}

test "fifty thousand marbles fill the bottle, pour from it, and are all counted" {
  set_time_limit(40m)
  tab = open_paused([])
  tab.click("Glass")
  tab.click("50,000")
  play_for(tab, 300ms)
  counts = census_of(tab)
  expect counts.sum() == 50_000 and counts[0] > 500
  expect is_glass(color(tab, 300, 110))
  expect List.filled_by(8, k => F32(240 + 2 * k)).any(y => color(tab, 290, y).g > 110)
}

test "the page says which piece blocks the bottle, and nothing is poured until that's taken down" {
  set_time_limit(40m)
  tab = open_paused([stopper])
  tab.click("1,000")
  run_for(tab, 500ms)
  expect census_of(tab) == [0, 1_000, 0]
  expect tab.texts(css(".blockage")) == ["The bottle is blocked by Orange"]
  expect is_in_view(tab, css(".blockage"))

  for key in ["n", "backspace"] { tab.press(key) }
  expect not tab.has_text(css("main"), "blocked")
  run_for(tab, 500ms)
  expect census_of(tab) == [15, 985, 0]
}

test "a blocker is named as the chart would name it, and is the one in the lowest slot" {
  tab = open_tab("/")
  ramp = Piece { kind: :ramp, x: 265, y: 188 }
  hung = [Piece { ..ramp, y: 230 }, ramp, stopper]
  store_wall(tab, Layout.of(hung))
  expect tab.texts(css(".blockage")) == ["The bottle is blocked by Ramp 2"]
}

test "marbles that are poured on a spatula just under the spout leave no trail beneath it" {
  set_time_limit(40m)
  tab = open_paused([Piece { kind: :spatula, x: 150, y: 197 }], frame_rate: few_frames)
  for label in ["100", "Steel"] { tab.click(label) }
  look(tab)
  bare = color(tab, 265, 300)
  play_for(tab, 10s)
  expect counts_of(tab).sum() > 10 and color(tab, 265, 300) == bare
}
