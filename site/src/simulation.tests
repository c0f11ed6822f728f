// The helpers for every test that runs a simulation, and then the tests of editing and dropping.
// Other subjects, such as loops and the bottle, are tested beside their own modules.
import random
import ./art/machine
import ./bodies { launch }
import ./pieces { Kind, Piece, basin, lone_ramp, stopper }
import ./progress { Progress }
import ./referee { Referee }
import ./room
import ./runs { Run }
import ./tally { Census, Report }

// ## Walls

// The first ramp throws a marble onto the second, which spills it.
pub const astray = [
  Piece { kind: :ramp, x: 330, y: 330, angle: 30 },
  Piece { kind: :ramp, x: 640, y: 520, angle: 20, size: 160 },
]

// The first ramp throws the stream at the rest, which scatter it.
pub const scattering = [
  Piece { kind: :ramp, x: 330, y: 400, angle: 40 },
  Piece { kind: :orange, x: 560, y: 620, size: 80 },
  Piece { kind: :ramp, x: 480, y: 760, angle: 50, size: 70 },
  Piece { kind: :spatula, x: 660, y: 760, angle: 35 },
]

// Pieces of any kind, size and angle in a heap, which may be in any corner of the room.
pub fn random_wall(seed: u32) -> List<Piece> {
  var rng = random.new(seed)
  corner = vec2(F32(rng.below(4) * 460), F32(rng.below(3) * 380 - 60))
  List.filled_by(
    8,
    _ => Piece {
      kind: Kind.all[rng.below(Kind.all.size)],
      x: 800,
      y: 400,
      angle: rng.below(361) - 180,
      size: 70 + rng.below(91),
      is_flipped: rng.below(2) == 1,
    }.moved_to(corner + vec2(F32(rng.below(350)), F32(rng.below(300)))),
  )
}

// ## Setting marbles going

// One marble, which is waiting in the bottle.
pub fn lone_marble(
  hung: [Piece],
  material: Material = :glass,
  is_tray_open: Bool = true,
) -> Simulation {
  var run = Simulation(Layout.of(hung), :single, material)
  run.is_tray_open = is_tray_open
  run
}

// The first `count` marbles of a bag. Small marbles are the easiest to force into a rim, and a
// whole bag of them would take too long.
pub fn part_of(bag: Bag, count: Size, hung: [Piece], is_test: Bool = false) -> Simulation {
  var run = Simulation(Layout.of(hung), bag, none, is_test: is_test)
  run.bodies = gpu.Buffer.of(List.filled_by(count, k => Body {
    ..run.bodies.items()[k],
    material: Material.all[k % 3],
  }))

  run.crowd = Crowd(count, bag.radius)
  run.tickets = gpu.Buffer<u32?>.filled(count, none)
  run.queued = gpu.Buffer.of([u32(count)])
  if is_test { run.watch = Stopwatch(count) }
  run
}

// Only this file may write to a simulation's marbles, so other tests do it through here.
pub fn alter_each(edit run: Simulation, alter: pure fn(Size, edit Body)) { run.bodies.each(alter) }

pub data Start { at: Vec2, velocity: Vec2 = Vec2.zero() }

// Empties the lift, and launches each marble from anywhere, whether or not it fits there.
pub fn launch_each(edit run: Simulation, start_of: pure fn(Size) -> Start) {
  run.bodies.each((k, edit body) => {
    start = start_of(k)
    launch(edit body, start.at, start.velocity)
  })

  run.queued = gpu.Buffer.of([u32(0)])
}

// One marble, which has just been launched.
pub fn launched(
  hung: [Piece],
  at: Vec2,
  velocity: Vec2 = Vec2.zero(),
  material: Material = :glass,
) -> Simulation {
  var run = lone_marble(hung, material: material)
  launch_each(edit run, _ => Start { at, velocity })
  run
}

// Throws the marbles at the pieces from all sides, in clumps that burst.
pub fn pelt(edit run: Simulation, hung: [Piece], seed: u32) {
  var rng = random.new(seed), starts = List<Start>()
  var (at, velocity) = (Vec2.zero(), Vec2.zero())
  for k in 0..run.bodies.size {
    if k % 30 == 0 {
      piece = hung[k / 30 % hung.size]
      chords = piece.strokes().flat_map(stroke => stroke.chords())
      (from, to) = chords[rng.below(chords.size)]
      heading = shading.direction(F32(rng.below(628)) / 100)
      at = piece.pose().to_wall(from.mix(to, F32(rng.float()))) - heading * 20
      velocity = heading * F32(300 + rng.below(600))
    }

    scatter = vec2(F32(rng.float()), F32(rng.float())) * (run.bag.radius * 3)
    starts.push(Start { at: at.max(vec2(125, 5)).min(vec2(1540, 850)) + scatter, velocity })
  }

  launch_each(edit run, k => starts[k])
}

// Drops the lone marble as a click on the page does, and returns whether there was room.
pub fn drop_by_hand(edit run: Simulation, x: F32, y: F32) -> Bool {
  run.drop_at(vec2(x, y)).items()[0]
}

// ## Letting them run

// The first marble after each step.
pub fn film(take run: Simulation, steps: Size) -> List<Body> {
  List.filled_by(steps, _ => {
    run.step()
    run.bodies.items()[0]
  })
}

pub fn report_after(edit run: Simulation, seconds: Int) -> Report {
  for _ in 0..seconds * 60 { run.step() }
  await run.take_tally().read()
}

// Plays a test as the page does. A tally is taken after each `ticks`, and `lag` more have been
// taken by the time that it's heard.
pub fn play_out(edit run: Simulation, ticks: Size = 120, lag: Size = 1) {
  var progress = Progress(run.bodies.size), unheard = List<Report>()
  while not progress.is_over() {
    for _ in 0..ticks {
      if progress.allows_tick(run.time) { run.tick() }
    }

    unheard.push(await run.take_tally().read())
    if unheard.size > lag { progress.hear(unheard.remove(0)) }
  }
}

// Plays a whole test, and returns what it came to along with the marbles as it left them.
pub fn tested(wall: Layout, bag: Bag, material: Material?) -> (Outcome, Simulation) {
  var run = Simulation(wall, bag, material, is_test: true)
  await play_out(edit run)
  (await run.read_outcome() else panic("the test is over"), run)
}

// ## Editing while the marbles run

fn filled_basin(bag: Bag, seconds: Int) -> Simulation {
  var run = Simulation(Layout.of([basin]), bag, none)
  run.is_tray_open = false
  _ = await report_after(edit run, seconds)
  run
}

fn held_in(bowl: Piece, run: Simulation) -> List<u32> {
  run.bodies.items()
    .filter(body => {
      at = body.position() - bowl.pose().at
      body.marble.place == :run and at.y > 0 and at.length() < 75 * bowl.scale()
    })
    .map(body => body.number)
}

// Follows some marbles for a second, or until each is in the lift or has gone over a lip, and
// counts those that are seen under the bowl.
fn leaks_from(bowl: Piece, edit run: Simulation, take watched: List<u32>) -> Int {
  var leaks = 0
  for _ in 0..60 {
    run.step()
    watched.retain(number => {
      body = run.bodies.items()[number]
      (at, radius) = (body.position() - bowl.pose().at, 75 * bowl.scale())
      if body.marble.place == :lift or (at.y <= 0 and at.x.abs() > radius) { return false }
      is_under = at.y > 0 and at.length() > radius + 2
      if is_under { leaks += 1 }
      not is_under
    })
  }

  leaks
}

fn total(census: Census) -> Int { census.on_run + census.in_lift + census.in_tray }

type BowlEdit = raised_in_a_pause | snatched | shrunk_twice_in_a_pause

test "no marble comes out under a full bowl that's raised in a pause, snatched or made smaller" {
  set_time_limit(120s)
  var run = await filled_basin(:handful, 20)
  held = held_in(basin, run)
  expect held.size > 85

  change = BowlEdit.all[each(0..BowlEdit.all.size)]
  stages: List<Piece> = match change {
    :raised_in_a_pause => [Piece { ..basin, y: 360 }]
    :snatched => [Piece { ..basin, y: 340 }]
    :shrunk_twice_in_a_pause => [basin.resized(-10), basin.resized(-20)]
  }

  for bowl in stages {
    run.rearrange(Layout.of([bowl]), can_glide: change == :snatched)
  }

  expect leaks_from(stages[stages.size - 1], edit run, held) == 0
  report = await run.take_tally().read()
  expect total(report.census) == 100 and report.finishes == 0 and report.spills.sum() == 0
}

test "no marble of a thousand comes out through the rim of a bowl that's made smaller" {
  set_time_limit(120s)
  var run = await filled_basin(:jar, 10)
  held = held_in(basin, run)
  run.rearrange(Layout.of([basin.resized(-10)]))
  expect held.size > 250 and leaks_from(basin.resized(-10), edit run, held) == 0
  expect total((await run.take_tally().read()).census) == 1_000
}

test "marbles ride up in a bowl that's raised gently, and none is sent back" {
  set_time_limit(120s)
  var run = await filled_basin(:handful, 20)
  held = held_in(basin, run)
  for step in 1..=90 {
    run.rearrange(Layout.of([Piece { ..basin, y: max(400 - step, 340) }]))
    run.step()
    expect held.all(number => run.bodies.items()[number].marble.place == :run)
  }

  raised = Piece { ..basin, y: 340 }
  expect run.rig.pose(0) == raised.pose() and held_in(raised, run).size > 85
  expect leaks_from(raised, edit run, held) == 0
}

test "a ramp that's added, resized, flipped and taken down far away disturbs no marble" {
  set_time_limit(120s)
  var (run, left_alone) = (await filled_basin(:handful, 20), await filled_basin(:handful, 20))
  ramp = Piece { kind: :ramp, x: 1200, y: 400, angle: 8 }
  for extra in [some(ramp), some(ramp.resized(10)), some(ramp.resized(10).flipped()), none] {
    var wall = Layout.of([basin])
    wall.set(1, extra)
    run.rearrange(wall)
    for _ in 0..10 {
      run.step()
      left_alone.step()
    }

    expect run.bodies.items() == left_alone.bodies.items()
  }
}

type Edit = add | take_down | resize | flip | nudge | turn | snatch | another_run

fn edited(take wall: Layout, change: Edit, seed: u32) -> Layout {
  var rng = random.new(seed)
  slot = Slot(rng.below(8))
  piece = wall.get(slot) else random_wall(seed)[0]
  pull = shading.direction(F32(rng.below(628)) / 100)
  match change {
    :add => _ = wall.hang(random_wall(seed)[0].moved_to(piece.pose().at + pull * 60))
    :take_down => wall.set(slot, none)
    :resize => wall.set(slot, piece.resized(rng.below(41) - 20))
    :flip => wall.set(slot, piece.flipped())
    :nudge => wall.set(slot, piece.moved_by(pull * F32(rng.below(40))))
    :turn => wall.set(slot, piece.turned(rng.below(81) - 40))
    :snatch => wall.set(slot, piece.moved_by(pull * F32(50 + rng.below(100))))
    :another_run => for other in 0..8 {
      entry = wall.get(other)?.moved_by(pull * 30)
      wall.set(other, if other < 4 { entry } else { random_wall(seed)[other] })
    }
  }

  wall
}

test "any edit, at any instant, sends back the marbles in its way and disturbs no others" (
  seed: u32,
  bag: Bag,
  is_tray_open: Bool,
) {
  set_time_limit(10m)
  var rng = random.new(seed), changes: List<Edit> = Edit.all
  hung = random_wall(seed)
  var run = part_of(bag, min(bag.count, 120), hung)
  pelt(edit run, hung, seed)
  run.is_tray_open = is_tray_open
  var referee = Referee(run)
  rng.shuffle(edit changes)
  for change in changes {
    referee.play_ticks(1 + rng.below(100))
    wall = edited(referee.run.hung, change, u32(rng.below(1_000_000)))
    referee.rearrange(wall, is_paused: rng.below(3) == 0)
    referee.audit()
  }

  referee.play(12)
  referee.audit()
}

test "a marble that has just fallen is charged once, though it's sent back before the next count" {
  var run = launched([], vec2(800, 889), velocity: vec2(0, 800))
  run.tick()
  run.rearrange(Layout.of([Piece { kind: :orange, x: 800, y: 890 }]))
  report = await report_after(edit run, 1)
  expect report.census == Census { in_lift: 1 } and report.finishes == 0
  expect report.spills[ledger.touched_no_piece] == 1 and report.spills.sum() == 1
}

test "marbles that are sent back ride up inside the shaft, and are poured again in their turn" {
  set_time_limit(120s)
  var referee = Referee(part_of(:jar, 40, [basin]))
  referee.play(60)
  referee.rearrange(Layout.of([basin.resized(-10)]))
  sent = referee.run.bodies.items().filter(body => body.seat.ridden == 0).map(body => body.number)
  expect sent.size == referee.sent_back > 10

  for _ in 0..160 {
    run = referee.run
    for number in sent {
      at = machine.rider_position(run.bodies.items()[number], run.bag, run.timetable, run.time)
      expect 0 < at.x < room.left_edge
    }

    referee.play(1)
  }

  referee.play(200)
  referee.audit()
  expect referee.count(:run) == 40 and referee.finishes == 0 and referee.blame.sum() == 0
}

test "a marble passes a piece that's off the wall, and is sent back if that's hung again over it" {
  ramp = Piece { kind: :ramp, x: 1300, y: 400 }
  is_kept_off = each(true, false)
  var referee = Referee(launched([ramp], vec2(800, 370), velocity: vec2(0, 200)))
  for step in 0..30 {
    shake = if is_kept_off { step % 2 * 20 } else { 0 }
    referee.rearrange(Layout.of([Piece { ..ramp, x: 800 + shake }]))
    referee.play(1)
  }

  expect referee.sent_back == (if is_kept_off { 0 } else { 1 })
  expect referee.count(:run) == 1 - referee.sent_back
}

// ## Dropping the marble by hand

fn fits(take run: Simulation, x: F32, y: F32) -> Bool { drop_by_hand(edit run, x, y) }

// Runs until the first marble is in a place, and returns how many seconds that took.
fn seconds_until(edit run: Simulation, place: Place) -> F64 {
  for steps in 0..1200 {
    if run.bodies.items()[0].marble.place == place { return F64(steps) / 60 }
    run.step()
  }

  panic("it never got to the {place}")
}

test "a marble that's taken from the bottle, the run or the lift gets home, and is poured again" {
  (seconds, finishes) = each((0, 0), (1, 0), (4, 1))
  var run = lone_marble([])
  for _ in 0..seconds * 60 { run.step() }
  expect drop_by_hand(edit run, 250, 800)
  report = await run.take_tally().read()
  expect report.census == Census { on_run: 1 } and report.finishes == finishes

  expect seconds_until(edit run, :lift).is_near(2.7, 0.1)
  expect (await run.take_tally().read()).finishes == 1
  expect seconds_until(edit run, :run).is_near(4.4, 0.15)
  expect run.bodies.items()[0].position().y.is_near(196, 10)
}

test "a marble is let go at the very point, at rest and with no spin, and falls straight down" {
  var run = lone_marble(astray[..1], is_tray_open: false)
  for _ in 0..45 { run.step() }
  expect run.bodies.items()[0].spin != 0 and drop_by_hand(edit run, 1000.01, 300.02)
  body = run.bodies.items()[0]
  expect body.position() == vec2(1000.01, 300.02)
    and body.velocity == Vec2.zero()
    and body.spin == 0

  expect seconds_until(edit run, :tray).is_near(1.7, 0.1)
  expect run.bodies.items()[0].position().x.is_near(1000.01, 0.001)
  expect (await report_after(edit run, 5)).spills[ledger.touched_no_piece] == 1

  expect drop_by_hand(edit run, 250, 800)
  report = await report_after(edit run, 3)
  expect report.census == Census { in_lift: 1 }
    and report.finishes == 1
    and report.spills.sum() == 0
}

test "a dropped marble's spill is charged only to a piece that it has touched since" {
  var run = lone_marble([lone_ramp], is_tray_open: false)
  expect drop_by_hand(edit run, 800, 450) and seconds_until(edit run, :tray).is_near(3, 0.15)

  expect drop_by_hand(edit run, 800, 450)
  for _ in 0..60 { run.step() }
  expect run.bodies.items()[0].marble.last_touched == 0 and drop_by_hand(edit run, 1200, 300)
  spills = (await report_after(edit run, 2)).spills
  expect spills[0] == 1 and spills[ledger.touched_no_piece] == 1 and spills.sum() == 2
}

test "a marble that has just fallen is charged once, though it's picked up before the next count" {
  var run = launched([], vec2(800, 889), velocity: vec2(0, 800))
  run.tick()
  expect drop_by_hand(edit run, 250, 800)
  report = await report_after(edit run, 3)
  expect report.finishes == 1
    and report.spills[ledger.touched_no_piece] == 1
    and report.spills.sum() == 1
}

test "on the grand tour, a marble gets home from the funnel and the long ramp, and stays in the bowl" {
  var run = Simulation(Run.grand_tour.layout(), :single, :glass)
  expect drop_by_hand(edit run, 1252, 400) and seconds_until(edit run, :lift).is_near(10.2, 0.2)

  expect drop_by_hand(edit run, 1450, 770)
  body = film(run, 1800)[1799]
  expect body.marble.last_touched == 10 and body.position().y < 850 and body.velocity.length() < 20

  expect drop_by_hand(edit run, 740, 785) and seconds_until(edit run, :lift).is_near(6.7, 0.2)
  report = await run.take_tally().read()
  expect report.finishes == 2 and report.spills.sum() == 0
}

test "where there's no room, the marble goes on undisturbed, and the lift keeps its seat" {
  var run = lone_marble([lone_ramp, Piece { kind: :orange, x: 500, y: 300, size: 160 }])
  var left_alone = copy run
  crowded = [
    vec2(800, 500), vec2(800, 490), vec2(500, 300), vec2(250, 865), vec2(125, 400), vec2(60, 400),
    vec2(800, 950), vec2(-90_000, 400), vec2(800, 90_000),
  ]
  for at in crowded {
    expect not drop_by_hand(edit run, at.x, at.y)
    for _ in 0..60 {
      run.step()
      left_alone.step()
    }

    expect run.bodies.items() == left_alone.bodies.items()
    expect run.queued.items() == left_alone.queued.items()
  }

  expect drop_by_hand(edit run, 800, 480)
}

test "a marble may touch a rim or a wall, but not overlap it, and has to be above the tray's rim" {
  run = lone_marble([Piece { kind: :ramp, x: 800, y: 400 }])
  expect fits(run, 800, 387) and not fits(run, 800, 387.1)
  expect fits(run, 963, 400) and not fits(run, 962.9, 400)
  expect fits(run, 133, 400) and not fits(run, 132.9, 400)
  expect fits(run, 1567, 400) and not fits(run, 1567.1, 400)
  expect fits(run, 800, 13) and not fits(run, 800, 12.9) and not fits(run, 800, -20)
  expect fits(run, 800, 889.99) and not fits(run, 800, 890)
}

test "a marble fits in the hollow of a bowl, a cup, a funnel, a tube or a loop, of any size" {
  kind = each(Kind.bowl, Kind.cup, Kind.funnel, Kind.tube, Kind.loop_the_loop)
  expect fits(lone_marble([Piece { kind, x: 800, y: 400, size: each(70, 160) }]), 800, 400)
}

test "there's room where a tipped cup used to be, and none where it is" {
  var run = lone_marble([Piece { kind: :cup, x: 240, y: 330 }])
  on_rim = vec2(70, -52)
  at_rest = run.rig.pose(0).to_wall(on_rim)
  expect not fits(run, at_rest.x, at_rest.y)

  for _ in 0..170 { run.step() }
  tipped = run.rig.pose(0).to_wall(on_rim)
  expect fits(run, at_rest.x, at_rest.y) and not fits(run, tipped.x, tipped.y)
}

test "a marble is dropped though the bottle is blocked, and then waits in the lift" {
  var run = lone_marble([stopper])
  expect drop_by_hand(edit run, 250, 800) and seconds_until(edit run, :lift).is_near(2.7, 0.1)
  report = await report_after(edit run, 10)
  expect report.census == Census { in_lift: 1 } and report.finishes == 1

  run.rearrange(Layout.of([]))
  expect seconds_until(edit run, :run) < 0.2
}

test "on any wall, among any edits, the marble is let go just where it fits, and keeps the rules" (
  seed: u32,
  is_tray_open: Bool,
) {
  set_time_limit(10m)
  var rng = random.new(seed), drops = 0
  hung = random_wall(seed)
  var referee = Referee(lone_marble(hung, is_tray_open: is_tray_open))
  for round in 0..40 {
    if round % 4 == 3 {
      change = Edit.all[rng.below(Edit.all.size)]
      wall = edited(referee.run.hung, change, u32(rng.below(1_000_000)))
      referee.rearrange(wall, is_paused: rng.below(3) == 0)
      referee.play_ticks(rng.below(20))
    }

    // Most points are among the pieces, and the rest are anywhere in the room or just outside it.
    scatter = vec2(F32(rng.float()), F32(rng.float()))
    point = if round % 5 == 0 {
      scatter * vec2(1700, 1100) - 50
    } else {
      hung[rng.below(hung.size)].pose().at + scatter * 200 - 100
    }

    if referee.drop_at(point) { drops += 1 }
    referee.play_ticks(rng.below(if round % 3 == 0 { 600 } else { 10 }))
    referee.audit()
  }

  expect drops > 0
}
