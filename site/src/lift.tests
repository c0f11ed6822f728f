// Takes a step with a plain list for the queue, and returns the lanes that were poured.
fn pour_from(edit queue: List<Seat>, row_size: u32) -> List<u32> {
  poured = u32(queue.count(seat => seat.is_ready(row_size)))
  var lanes = List<u32>()
  for k, edit seat in queue {
    if not seat.step(poured) { continue }
    expect k == lanes.size
    lanes.push(seat.ahead)
  }

  queue.remove_range(0, lanes.size)
  lanes
}

test "however marbles arrive, they're poured in order, on the beat, and never two in one place" (
  arrivals: List<u8>,
  bag: Bag,
) {
  set_time_limit(10m)
  var timetable = Timetable(bag), queue = List<Seat>(), boarded = List<Int>()
  for now in 0..arrivals.size + ride_steps + 30 {
    for _ in 0..(arrivals.get(now) else 0) % 16 {
      queue.push(Seat { ahead: u32(queue.size) })
      boarded.push(now)
    }

    // On a beat, the row has all who've had their ride, as far as there are lanes for them.
    is_on_beat = now % bag.beat == ride_steps % bag.beat
    due = if is_on_beat { min(boarded.count(at => now - at >= ride_steps), bag.lanes) } else { 0 }
    expect pour_from(edit queue, timetable.step()) == List.filled_by(due, lane => u32(lane))
    boarded.remove_range(0, due)
  }
}
