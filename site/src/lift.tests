test "however marbles arrive, they're poured in order, on the beat, and never two in one place" (
  arrivals: List<u8>,
  bag: Bag,
) {
  var timetable = Timetable(bag), queued: u32 = 0, latest = (-1, u32(0))
  for now, count in arrivals {
    for _ in 0..count % 16 {
      seat = timetable.seat(queued)
      poured = (now + Int(seat.wait), seat.lane)
      expect poured > latest
        and poured.0 % bag.beat == ride_steps % bag.beat
        and seat.wait >= ride_steps
      (latest, queued) = (poured, queued + 1)
    }

    queued -= min(queued, timetable.step())
  }
}
