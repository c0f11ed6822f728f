// The lift's queue. On every beat the spout pours a row of marbles, from those at the head of the
// queue that have reached the top.
import shading { Vec2, vec2 }
import ./bags { Bag }
import ./room

// The ride from the foot of the lift to the spout takes this many steps.
pub const ride_steps = 256

pub const pouring_speed: F32 = 420

// `ahead` counts the marbles in the lift that boarded earlier, and `ridden` the steps since this
// one did.
pub data Seat { ahead: u32 = 0, ridden: u32 = 0 }

pub data Timetable { lanes: Lanes, beat: u32, radius: F32, until_beat: u32 }

pub type Lanes = u32 where it > 0

pub fn Timetable.new(bag: Bag) -> Timetable {
  Timetable {
    lanes: bag.lanes,
    beat: bag.beat,
    radius: bag.radius,
    until_beat: ride_steps % bag.beat,
  }
}

// Returns how many marbles may be poured in this step.
pub fn Timetable.step(edit self) -> u32 {
  is_on_beat = @until_beat == 0
  @until_beat = (if is_on_beat { @beat } else { @until_beat }) - 1
  if is_on_beat { @lanes } else { 0 }
}

// About how many steps it will be until a marble is poured.
pub fn Timetable.wait(self, seat: Seat) -> u32 {
  max(@until_beat +% seat.ahead / @lanes *% @beat, ride_steps - min(seat.ridden, ride_steps))
}

// Lanes are filled from the middle outward, so a thin stream is still a centered one.
pub fn Timetable.outlet(self, lane: u32) -> Vec2 {
  side: F32 = if lane % 2 == 0 { -1 } else { 1 }
  vec2(room.spout_x + side * F32(lane - lane / 2) * @radius * 2.15, room.spout_y)
}

pub fn Seat.has_arrived(self) -> Bool { @ridden >= ride_steps }

pub fn Seat.is_ready(self, row_size: u32) -> Bool { @has_arrived() and @ahead < row_size }

// Moves up the queue as some marbles are poured, and returns true if this is one of them.
pub fn Seat.step(edit self, poured: u32) -> Bool {
  if @ahead < poured { return true }
  @ahead -= poured
  if not @has_arrived() { @ridden += 1 }
  false
}
