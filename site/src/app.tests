import test_tabs { css, open_blank_tab, open_tab, wait }

with test_tabs

test "the page says when there's no WebGPU" {
  expect open_tab("/").is_visible("This page needs WebGPU.")
}

test "a piece is drawn where it hangs, on a wall of blue tiles" {
  set_time_limit(120s)
  tab = open_blank_tab()
  tab.add_gpu()
  tab.resize(800, 550)
  tab.visit("/")
  wait(50ms)
  (orange, tile) =
    (tab.color_at(css("canvas"), 327.0, 376.0), tab.color_at(css("canvas"), 200.0, 330.0))
  expect orange.r > 200 and tile.r < 50 < tile.b
}
