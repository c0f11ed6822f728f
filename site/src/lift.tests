import random
import ./layout { Layout }
import ./pieces { Kind, Piece }
import ./referee { Referee }
import ./simulation { Start, launch_each, lone_marble, part_of, report_after }
import ./tally { Census }

// ## The queue

// Takes a step with a plain list for the queue, and returns the lanes that were poured.
fn pour_from(edit queue: List<Seat>, row_size: u32) -> List<u32> {
  poured = u32(queue.count(seat => seat.is_ready(row_size)))
  var lanes = List<u32>()
  for k, edit seat in queue {
    if not seat.step(poured) { continue }
    expect k == lanes.size
    lanes.push(seat.ahead)
  }

  queue.remove_range(0, lanes.size)
  lanes
}

test "however marbles arrive, they're poured in order, on the beat, and never two in one place" (
  arrivals: List<u8>,
  bag: Bag,
) {
  set_time_limit(10m)
  var timetable = Timetable(bag), queue = List<Seat>(), boarded = List<Int>()
  for now in 0..arrivals.size + ride_steps + 30 {
    for _ in 0..(arrivals.get(now) else 0) % 16 {
      queue.push(Seat { ahead: u32(queue.size) })
      boarded.push(now)
    }

    // On a beat, the row has all who've had their ride, as far as there are lanes for them.
    is_on_beat = now % bag.beat == ride_steps % bag.beat
    due = if is_on_beat { min(boarded.count(at => now - at >= ride_steps), bag.lanes) } else { 0 }
    expect pour_from(edit queue, timetable.step()) == List.filled_by(due, lane => u32(lane))
    boarded.remove_range(0, due)
  }
}

test "a marble that lands in the chute rides the lift, and is poured again" {
  var run = lone_marble([])
  riding = await report_after(edit run, 5)
  expect riding.census == Census { in_lift: 1 } and riding.finishes == 1
  falling = await report_after(edit run, 3)
  expect falling.census == Census { on_run: 1 } and falling.finishes == 0
}

test "a new bag is poured without a gap, and the first to board follow it without taking its seats" {
  set_time_limit(120s)
  bag = Bag.all[each(0..Bag.all.size)]
  (count, beat, lanes) = (min(bag.count, 200), Int(bag.beat), Int(bag.lanes))
  var run = part_of(bag, count, []), poured = List<u32>()
  for step in 0..ride_steps % beat + count.ceil_div(lanes) * beat + 500 {
    waiting = run.bodies.items().filter(body => body.marble.place == :lift).map(body => body.number)
    run.step()
    for number in waiting {
      body = run.bodies.items()[number]
      if body.marble.place == :lift { continue }
      if poured.size < count {
        expect number == poured.size and body.seat.ahead == number % lanes
        expect step == ride_steps % beat + number / lanes * beat
      }

      poured.push(number)
    }
  }

  expect poured.size > count
}

test "the lift keeps its pace, lap after lap" {
  // A lap is a fall of about two and a half seconds, and a ride of a little over four.
  var run = lone_marble([])
  _ = await report_after(edit run, 140)
  expect 20 <= (await report_after(edit run, 140)).finishes <= 22
}

// ## The way in

test "a ramp that's stood across the lift's mouth keeps every marble out" {
  barrier = Piece { kind: :ramp, x: each(room.left_edge, 130), y: 800, angle: 90 }
  bag = each(Bag.single, Bag.flood)
  var run = part_of(bag, min(bag.count, 40), [barrier])
  expect (await report_after(edit run, 8)).finishes == 0

  run.rearrange(Layout.of([]))
  expect (await report_after(edit run, 3)).finishes == run.bodies.size
}

test "a marble that flies in under the chute has spilled, and hasn't got home" {
  var run = part_of(:flood, 1, [])
  launch_each(edit run, _ => Start { at: vec2(142, 888), velocity: vec2(-200, 0) })
  report = await report_after(edit run, 1)
  expect report.finishes == 0 and report.spills.sum() == 1
}

test "marbles board the lift past any piece that's by its mouth or the tray's gate, and never through it" (
  seed: u32,
  kind: Kind,
  bag: Bag,
) {
  set_time_limit(120s)
  var rng = random.new(seed)
  piece = Piece {
    kind,
    x: 120 + rng.below(40),
    y: 790 + rng.below(101),
    angle: rng.below(361) - 180,
  }

  var run = part_of(bag, min(bag.count, 30), [piece])
  launch_each(edit run, k => Start {
    at: vec2(F32(130 + k % 3 * 20), F32(780 + k / 3 * 25)),
    velocity: vec2(-200, 0),
  })

  var referee = Referee(run)
  referee.play(30)
  referee.audit()
}
