import shading { Vec2, vec2 }
import ./pieces { Piece, basin, long_slide }
import ./rig { Rig }
import ./runs { Run }
import ./simulation { Simulation, report_after, tested }
import ./tally { Census }

// ## The figures

fn outcome_of(bag: Bag, groups: [(Size, Fate)]) -> Outcome? {
  Outcome.of(Layout.of([]), bag, none, groups.flat_map(((count, fate)) => List.filled(count, fate)))
}

fn figures_of(bag: Bag, groups: [(Size, Fate)]) -> (Int, Text, Int) {
  card = (outcome_of(bag, groups) else panic("it's a whole bag")).card
  (card.score(), card.describe_ride(), card.points())
}

test "points are the score times the ride as they're shown, rounded down" {
  expect figures_of(:single, [(1, :home(150))]) == (100, "2.5 s", 250)
  expect figures_of(:jar, [(912, :home(836)), (62, :spilled), (26, :stuck(10))])
    == (91, "13.9 s", 1_264)
  expect figures_of(:jar, [(999, :home(60)), (1, :stuck(0))]) == (99, "1.0 s", 99)
  expect figures_of(:jar, [(9, :home(600)), (991, :spilled)]) == (0, "10.0 s", 0)
  expect figures_of(:handful, [(100, :spilled)]) == (0, "–", 0)
}

test "the ride is the mean of those that got home, to the nearest tenth" {
  expect figures_of(:single, [(1, :home(152))]).1 == "2.5 s"
  expect figures_of(:single, [(1, :home(153))]).1 == "2.6 s"
  expect figures_of(:handful, [(1, :home(60)), (3, :home(300)), (96, :spilled)]).1 == "4.0 s"
  expect figures_of(:flood, [(50_000, :home(216_000))]) == (100, "3,600.0 s", 360_000)
}

test "there's no outcome until the whole bag has had its go" {
  expect outcome_of(:handful, [(99, :spilled), (1, :waiting)]) is none
  expect outcome_of(:handful, [(99, :spilled)]) is none
}

// ## Whole tests

test "a lone glass marble scores 250 on a bare wall, and about 1,390 on the grand tour" {
  bare = (await tested(Layout.of([]), :single, :glass)).0.card
  expect (bare.home, bare.spilled, bare.stuck, bare.score()) == (1, 0, 0, 100)
  expect bare.describe_ride() == "2.5 s" and bare.points() == 250

  tour = (await tested(Run.grand_tour.layout(), :single, :glass)).0.card
  expect tour.describe_ride() == "13.9 s" and tour.points() == 1_390
  expect (tour.wall, tour.bag, tour.material) == (Run.grand_tour.layout(), :single, some(:glass))
}

test "the ride is the time from spout to lift, and leaves out both the bottle and the spills" {
  set_time_limit(120s)
  var watched = Simulation(Layout.of([]), :handful, none, is_test: true)
  var steps_on_run = List.filled(100, 0)
  for _ in 0..40 * 60 {
    watched.step()
    for k, body in watched.bodies.items() {
      if body.marble.place == :run { steps_on_run[k] += 1 }
    }
  }

  home = watched.bodies.items().filter(body => body.marble.place == :lift)
  seconds = F64(home.sum(body => steps_on_run[body.number])) / F64(home.size) / 60
  card = (await tested(Layout.of([]), :handful, none)).0.card
  expect card.home == home.size
    and card.spilled > 0
    and card.ride == (seconds * 10).round().to_int()
}

test "one long ramp spills a whole handful, which stays in the tray" {
  set_time_limit(120s)
  (Outcome { card, stuck }, run) = await tested(Layout.of([long_slide]), :handful, none)
  expect (card.home, card.spilled, card.stuck, card.score(), card.ride, card.points())
    == (0, 100, 0, 0, none, 0)
  expect stuck.ranking().is_empty()
  expect run.bodies.items()
    .all(body => body.marble.place == :tray and body.marble.last_touched == 0)
}

// Got home, Spilled, Stuck, Ride and Points.
fn result_of(card: Scorecard) -> (Int, Int, Int, Text, Int) {
  (card.home, card.spilled, card.stuck, card.describe_ride(), card.points())
}

test "a mixed handful gets the same figures each time on each ready-made run" {
  set_time_limit(120s)
  (run, expected) = each(
    (Run.grand_tour, (92, 2, 6, "14.0 s", 1_288)),
    (Run.fruit_salad, (82, 18, 0, "11.1 s", 910)),
    (Run.switchback, (93, 7, 0, "13.8 s", 1_283)),
  )
  expect result_of((await tested(run.layout(), :handful, none)).0.card) == expected
}

test "of a thousand on the grand tour, most get home, some spill, and a few stick at the bowl" {
  set_time_limit(10m)
  (Outcome { card, stuck }, run) = await tested(Run.grand_tour.layout(), :jar, none)
  expect result_of(card) == (906, 67, 27, "13.8 s", 1_242)
  expect stuck.by_slot[10] > card.stuck * 3 / 4

  var ended = run
  expect (await ended.take_tally().read()).census
    == Census { on_run: card.stuck, in_lift: card.home, in_tray: card.spilled }
}

// ## Where marbles stuck

test "stuck marbles are listed most first, and the lower slot first on a tie" {
  outcome =
    outcome_of(:handful, [(20, :stuck(7)), (50, :stuck(9)), (20, :stuck(2)), (10, :spilled)])
  expect outcome?.stuck.ranking().map(share => (share.slot, share.count))
    == [(9, 50), (2, 20), (7, 20)]
  expect outcome?.stickiest_piece() == 9
}

test "marbles that pile up in a bowl are all stuck under that bowl, though most never touched it" {
  set_time_limit(120s)
  hung: List<Piece> = each([basin, Piece { ..basin, x: 1200 }], [Piece { ..basin, x: 1200 }, basin])
  slot = hung.find(basin) else panic("it's on the wall")
  (Outcome { card, stuck }, run) = await tested(Layout.of(hung), :handful, none)
  expect card.home == 0 and 96 <= card.stuck <= 100 and 35 <= run.time.steps / 60 <= 38
  expect stuck.ranking().map(share => (share.slot, share.count)) == [(slot, card.stuck)]
  expect run.bodies.items().count(body => body.touched == 0) > 50
}

test "a marble that's on the run of a bare wall counts under no piece" {
  var run = Simulation(Layout.of([]), :single, none, is_test: true)
  expect await run.read_outcome() is none
  _ = await report_after(edit run, 1)
  outcome = await run.read_outcome() else panic("it's been poured")
  expect outcome.stuck.ranking().map(share => (outcome.name_of(share.slot), share.count))
    == [("No piece", 1)]
  expect outcome.stickiest_piece() is none
}

fn nearest(hung: [Piece], point: Vec2) -> Slot? { Rig(Layout.of(hung)).nearest_piece(point) }

test "a marble counts under the nearest rim, and not the nearest middle, and under the lower slot on a tie" {
  (ramp, orange) =
    (Piece { kind: :ramp, x: 800, y: 400, size: 160 }, Piece { kind: :orange, x: 1000, y: 320 })
  expect nearest([orange, ramp], vec2(1000, 380)) == 1
    and nearest([ramp, orange], vec2(1000, 370)) == 1
  expect nearest([], vec2(1000, 380)) is none

  left = Piece { kind: :ramp, x: 680, y: 400, angle: each(20, 45, 61) }
  right = Piece { ..left.flipped(), x: 900 }
  expect nearest([left, right], vec2(790, 410)) == 0 and nearest([right, left], vec2(790, 410)) == 0
}

test "the nearest rim is the one that's drawn, while a cup is tipped" {
  hung = [Piece { kind: :ramp, x: 255, y: 420, size: 70 }, Piece { kind: :cup, x: 255, y: 300 }]
  var run = Simulation(Layout.of(hung), :single, none, is_test: true)
  expect run.rig.nearest_piece(vec2(280, 385)) == 0
  while run.rig.mounts.items()[1].stance.swing < 1.8 { run.step() }
  expect run.rig.nearest_piece(vec2(280, 385)) == 1
}
