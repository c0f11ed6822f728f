import random
import shading { vec2 }
import ./art/machine
import ./bags { Bag }
import ./layout { Layout }
import ./pieces { Piece, basin }
import ./referee { Referee }
import ./room
import ./simulation {
  Simulation, alter_each, part_of, play_out, random_wall, report_after, scattering, tested,
}
import ./tally { Census }

// ## One go each

test "in a test, each marble of any bag is poured once, and then waits in the lift or the tray" {
  set_time_limit(120s)
  (bag, is_bare) = (Bag.all[each(0..Bag.all.size)], each(true, false))
  count = min(bag.count, 50)
  var run = part_of(bag, count, if is_bare { [] } else { scattering[..] }, is_test: true)
  var pours = List.filled(count, 0)
  for _ in 0..30 * 60 {
    was_waiting = run.bodies.items().map(body => body.marble.place == :lift)
    run.step()
    for k, body in run.bodies.items() {
      if was_waiting[k] and body.marble.place != :lift { pours[k] += 1 }
    }
  }

  report = await run.take_tally().read()
  expect pours.all(times => times == 1)
  expect report.census == Census { in_lift: report.finishes, in_tray: report.spills.sum() }
  expect (if is_bare { report.census.in_lift } else { report.census.in_tray }) > 0
}

test "a marble that has had its go lies still in the bottle" {
  var run = Simulation(Layout.of([]), :single, none, is_test: true)
  _ = await report_after(edit run, 8)
  places = List.filled_by(20, _ => {
    run.step()
    machine.rider_position(run.bodies.items()[0], run.bag, run.timetable, run.time)
  })

  expect places.all(at => (at - vec2(room.spout_x, room.spout_y)).length() < 0.01)
}

// ## The end of a test

test "a marble that's stuck ends the test 15 seconds after it first touched the bowl, however late that's heard" {
  var (run, watched) = (part_of(:single, 1, [basin], is_test: true), part_of(:single, 1, [basin]))
  while watched.bodies.items()[0].marble.last_touched != 0 { watched.step() }

  await play_out(edit run, ticks: each(1, 13, 120, 20_000), lag: each(0, 1, 9))
  expect run.time == Time { steps: watched.time.steps + 15 * 60 }
  expect run.time.steps / 60 == 15
}

test "a marble that spills in the last step of the 15 seconds isn't stuck, and the test goes on" {
  var run = part_of(:jar, 2, [basin], is_test: true)
  var progress = Progress(2)
  for _ in 0..120 { run.step() }
  progress.hear(await run.take_tally().read())
  while progress.allows_tick(Time { steps: run.time.steps + 1 }) { run.step() }

  alter_each(edit run, (k, edit body) => {
    if k == 0 { _ = body.marble.roll_to(bodies.spot_at(vec2(800, 888)), []) }
    if k == 0 { body.velocity = vec2(0, 200) }
  })

  run.step()
  expect not progress.allows_tick(run.time)
  progress.hear(await run.take_tally().read())
  expect progress.allows_tick(run.time) and not progress.is_over()
}

test "a marble that's still moving when the 15 seconds are up is called stuck" {
  wall = Layout.of([
    Piece { kind: :ramp, x: 200, y: 240, angle: 1, size: 70 },
    Piece { kind: :ramp, x: 540, y: 252, size: 160 },
  ])
  (outcome, run) = await tested(wall, :single, :wood)
  expect run.time == Time { steps: 1_125 } and run.bodies.items()[0].velocity.length() > 100
  expect (outcome.card.home, outcome.card.spilled, outcome.card.stuck) == (0, 0, 1)
  expect outcome.stuck.ranking().map(share => (outcome.name_of(share.slot), share.count))
    == [("Ramp 2", 1)]
}

// The step at which a test should end, from what the referee sees of each marble.
fn refereed_end(take run: Simulation) -> u32 {
  var referee = Referee(run)
  while referee.run.time.steps < referee.latest_news + 15 * 60 {
    referee.play(1)
    if referee.finishes + referee.blame.sum() == referee.run.bodies.size { break }
  }

  referee.run.time.steps
}

test "a test of any wall ends when the referee says, however late the page hears" (
  seed: u32,
  bag: Bag,
) {
  set_time_limit(10m)
  var rng = random.new(seed)
  count = min(bag.count, 4)

  // The pieces are under the spout, and one is a bowl, so that marbles often stick.
  hung = random_wall(seed)[..3]
      .map(piece => piece.moved_to(vec2(F32(150 + rng.below(300)), F32(480 + rng.below(400)))))
    + [Piece { ..basin, y: 500 + rng.below(300) }]
  var run = part_of(bag, count, hung, is_test: true)
  await play_out(edit run, ticks: 1 + rng.below(500), lag: rng.below(4))

  end = refereed_end(part_of(bag, count, hung, is_test: true))
  is_anyone_stuck = run.bodies.items().any(body => body.marble.place == :run)
  expect if is_anyone_stuck { run.time == Time { steps: end } } else { run.time.steps >= end }
}
