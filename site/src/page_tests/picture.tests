// How the pieces, the marbles and their trails are drawn.
import shading { vec2 }
import test_tabs { TestColor }
import ../pieces { Piece }
import ./helpers {
  census_of, color, is_glass, is_red, is_tile, is_wood, look, open_paused, play_for, running_score,
}

with test_tabs

fn is_gray(seen: TestColor) -> Bool { seen.g > 130 and (Int(seen.r) - seen.b).abs() < 25 }

test "each kind of piece is drawn in its own color, where marbles would meet it" {
  set_time_limit(40m)
  tab = open_paused([
    Piece { kind: :spoon, x: 400, y: 400 },
    Piece { kind: :funnel, x: 700, y: 400 },
    Piece { kind: :tube, x: 1000, y: 400 },
    Piece { kind: :bowl, x: 1300, y: 400 },
    Piece { kind: :loop_the_loop, x: 400, y: 650 },
    Piece { kind: :spatula, x: 900, y: 650, is_flipped: true },
  ])
  look(tab)
  expect is_gray(color(tab, 450, 428)) and is_wood(color(tab, 1060, 424))
  expect color(tab, 730, 440).g > 170 > color(tab, 730, 440).r and color(tab, 1300, 474).b > 140
  expect is_wood(color(tab, 400, 580)) and is_wood(color(tab, 350, 696))
  expect is_red(color(tab, 750, 650)) and is_tile(color(tab, 1050, 650))
}

test "a cup is drawn tipped while it pours" {
  set_time_limit(40m)
  tab = open_paused([Piece { kind: :cup, x: 240, y: 330 }])
  look(tab)
  expect is_tile(color(tab, 250, 403))
  play_for(tab, 2850ms)
  expect color(tab, 250, 403).g > 140
}

test "a marble is drawn in its material where it comes to rest, below the trail that it left" {
  set_time_limit(40m)
  tab = open_paused([Piece { kind: :bowl, x: 265, y: 330 }])
  play_for(tab, 1s)
  expect [vec2(261, 397), vec2(270, 392)].any(at => is_glass(color(tab, at.x, at.y)))
  expect color(tab, 265, 290).b > 110 and is_tile(color(tab, 225, 290))

  tab.click("Wood")
  play_for(tab, 1s)
  expect is_wood(color(tab, 264, 388)) and color(tab, 264, 388).b < 115

  tab.click("Steel")
  play_for(tab, 1s)
  expect is_gray(color(tab, 264, 386))
}

test "a marble that gets home is seen riding up the lift" {
  set_time_limit(40m)
  tab = open_paused([])
  play_for(tab, 3500ms)
  expect census_of(tab) == [0, 1, 0]
  expect running_score(tab) == ["1", "0", "100%"]
  expect List.filled_by(70, k => F32(480 + 4 * k)).any(y => is_glass(color(tab, 44, y)))
}
