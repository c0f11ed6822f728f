test "however marbles arrive, they're poured in order, on the beat, and never two in one place" (
  arrivals: List<u8>,
  bag: Bag,
) {
  var timetable = Timetable(bag), queued: u32 = 0, latest = (-1, u32(0))
  for now, count in arrivals {
    for _ in 0..count % 16 {
      seat = timetable.seat(queued)
      poured = (now + Int(seat.wait), seat.lane)
      expect poured > latest
        and poured.0 % bag.beat == ride_steps % bag.beat
        and seat.wait >= ride_steps
      (latest, queued) = (poured, queued + 1)
    }

    queued -= min(queued, timetable.step())
  }
}

test "a new bag is poured without a gap, and the first to board follow it without taking its seats" {
  bag = Bag.all[each(0..Bag.all.size)]
  timetable = Timetable(bag)
  for number in 0..u32(bag.count) {
    seat = timetable.first_seat(number)
    expect seat.lane == number % bag.lanes
    expect seat.wait == ride_steps % bag.beat + number / bag.lanes * bag.beat
  }

  last = timetable.first_seat(u32(bag.count - 1))
  next = timetable.seat(timetable.first_queue(bag.count))
  expect (next.wait, next.lane) > (last.wait, last.lane)
  expect next.wait <= max(last.wait + bag.beat, ride_steps)
}
