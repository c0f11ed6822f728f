// The lift's timetable. The spout pours one row of marbles on every beat, and a marble that boards
// is given the first free seat in a row that's poured after it can reach the top.
import shading { Vec2, vec2 }
import ./bags { Bag }
import ./room

// The ride from the foot of the lift to the spout takes this many steps.
pub const ride_steps = 256

pub const pouring_speed: F32 = 420

// `ridden` counts the steps since the marble boarded, and `wait` those until it's poured.
pub data Seat { lane: u32 = 0, ridden: u32 = 0, wait: u32 = 0 }

pub data Timetable { lanes: Lanes, beat: u32, radius: F32, until_beat: u32 = 0 }

pub type Lanes = u32 where it > 0

pub fn Timetable.new(bag: Bag) -> Timetable {
  Timetable { lanes: bag.lanes, beat: bag.beat, radius: bag.radius }
}

// `ticket` is the number of seats that are taken ahead of this one.
pub fn Timetable.seat(self, ticket: u32) -> Seat {
  Seat { lane: ticket % @lanes, wait: ride_steps +% @until_beat +% ticket / @lanes *% @beat }
}

// A new bag is tipped straight into the bottle, so its rows are poured a whole ride early.
pub fn Timetable.first_seat(self, ticket: u32) -> Seat {
  seat = @seat(ticket)
  Seat { ..seat, ridden: ride_steps, wait: seat.wait - ride_steps / @beat * @beat }
}

// How many seats a new bag takes from those who board after it.
pub fn Timetable.first_queue(self, count: Size) -> u32 {
  u32(max(count - ride_steps / @beat * @lanes, 0))
}

// Returns how many seats have passed out of a new rider's reach.
pub fn Timetable.step(edit self) -> u32 {
  is_on_beat = @until_beat == 0
  @until_beat = (if is_on_beat { @beat } else { @until_beat }) - 1
  if is_on_beat { @lanes } else { 0 }
}

// Lanes are filled from the middle outward, so a thin stream is still a centered one.
pub fn Timetable.outlet(self, lane: u32) -> Vec2 {
  side: F32 = if lane % 2 == 0 { -1 } else { 1 }
  vec2(room.spout_x + side * F32(lane - lane / 2) * @radius * 2.15, room.spout_y)
}

pub fn Seat.has_arrived(self) -> Bool { @ridden >= ride_steps }

// Returns true when it's time to be poured.
pub fn Seat.step(edit self) -> Bool {
  if @wait == 0 { return true }
  @wait -= 1
  if not @has_arrived() { @ridden += 1 }
  false
}
