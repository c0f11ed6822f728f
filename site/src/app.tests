// How the page starts, with a GPU and without. Its other tests are in page_tests/, by subject.
import test_tabs { becomes_true, open_tab, wait }
import ./page_tests/helpers {
  census_of, color, is_orange, is_tile, look, open_paused, open_running, running_score,
}

with test_tabs

test "the page says when there's no WebGPU" {
  expect open_tab("/").is_visible("This page needs WebGPU.")
}

test "the first run is drawn, and a new bag starts in the lift" {
  set_time_limit(40m)
  tab = open_running()
  look(tab)
  expect is_orange(color(tab, 654, 732)) and is_tile(color(tab, 400, 660))

  tab.click("100")
  expect census_of(tab) == [0, 100, 0]
  wait(600ms)
  expect census_of(tab) == [3, 97, 0]
}

test "the marbles are poured afresh when a lost GPU comes back" {
  set_time_limit(40m)
  tab = open_paused([])
  tab.click("Pause")
  wait(3s)
  expect running_score(tab) == ["1", "0", "100%"]
  tab.lose_gpu(missing_for: 1s)
  expect becomes_true(4s, () => census_of(tab) == [1, 0, 0])
  expect running_score(tab) == ["0", "0", "–"]
}
