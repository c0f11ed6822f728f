// A marble as physics sees it: a ball that falls, spins and bounces.
import math { tau }
import shading { Vec2, clamp, vec2 }
import ./bags { Material }
import ./ledger
import ./lift { Seat }
import ./marbles { Marble }
import ./room { grains_per_unit }
import ./tracks { Track }
import ./wires { Spot }

// The world takes 60 steps a second, and each step is made of ticks.
pub const ticks_per_step = 8
pub const tick_seconds: F32 = 1.0 / 480.0

// `steps` counts those that have begun, and the latest has `ticks_left` to go.
pub data Time { steps: u32 = 0, ticks_left: u32 = 0 }

pub fn Time.steps_ended(self) -> u32 {
  if @ticks_left == 0 { @steps } else { @steps -% 1 }
}

// This is far below the real thing, so that the eye can follow a marble.
pub const gravity: F32 = 420

// At this speed, a tick carries a marble less than halfway to the wire inside a track.
const top_speed: F32 = 900

// A slower impact than this doesn't bounce, so that a marble can come to rest.
const least_bounce: F32 = 25

// `slack` is the fraction of a grain between the marble's spot and its position. `spin` is the
// speed of its surface, clockwise. `crossings` has a bit for each loop whose way in it's passing in
// front of, and `touched` for each piece that it has met on this run. It `is_backing_out` after
// every other move that's refused.
pub data Body {
  marble: Marble = Marble(),
  number: u32 = 0,
  material: Material,
  slack: Vec2 = Vec2.zero(),
  velocity: Vec2 = Vec2.zero(),
  spin: F32 = 0,
  angle: F32 = 0,
  crossings: u32 = 0,
  touched: u32 = 0,
  is_backing_out: Bool = false,
  seat: Seat = Seat {},
}

pub fn spot_at(point: Vec2) -> Spot {
  grains = (point * grains_per_unit + 0.5).map(shading.floor)
  Spot {
    x: i32(grains.x.to_int_clamped(wires.least_x, wires.most_x)),
    y: i32(grains.y.to_int_clamped(wires.least_y, wires.most_y)),
  }
}

fn point_at(spot: Spot) -> Vec2 { vec2(F32(spot.x), F32(spot.y)) / grains_per_unit }

pub fn Body.position(self) -> Vec2 { point_at(@marble.spot) + @slack }

// The largest glass marble has a mass of 1.
pub fn Body.mass(self, radius: F32) -> F32 { @material.mass * radius * radius / 81 }

pub fn Body.pour(edit self, outlet: Vec2, velocity: Vec2, wall: [Track]) {
  @marble.pour(spot_at(outlet), wall)
  (@slack, @velocity, @spin, @crossings, @touched) = (Vec2.zero(), velocity, 0, 0, 0)
}

// Lets the marble go at rest, as a new one would be. If the rules refuse that, it's left alone.
pub fn Body.drop_at(edit self, at: Vec2) -> Bool {
  claim if result { @is_let_go_at(at) } else { identical(self, old self) }

  if not @marble.drop_at(spot_at(at)) { return false }
  slack = at - point_at(@marble.spot)
  self = Body { marble: @marble, number: @number, material: @material, slack }
  true
}

pub spec fn Body.is_let_go_at(self, at: Vec2) -> Bool {
  @marble.place == :run
    and @marble.spot == spot_at(at)
    and @marble.last_touched == ledger.touched_no_piece
    and @touched == 0
    and @velocity == Vec2.zero()
    and @spin == 0
}

pub fn Body.fall(edit self) {
  @velocity += (vec2(0, gravity) - @velocity * @material.drag) * tick_seconds
}

// A solid ball's surface gains this much spin for each unit of speed that friction gives its
// center.
pub const spin_per_speed: F32 = 2.5

// The change of speed that would stop a slip, or as much of it as friction can give.
pub fn friction(slip: F32, limit: F32) -> F32 { clamp(-slip / (1 + spin_per_speed), -limit, limit) }

// Meets a surface that faces along `normal`, and is moving at `surface_velocity`.
pub fn Body.bounce(edit self, normal: Vec2, surface_velocity: Vec2, surface_bounce: F32) {
  relative = @velocity - surface_velocity
  impact = -relative.dot(normal)
  if impact <= 0 { return }

  push = impact + max(impact - least_bounce, 0) * surface_bounce * @material.bounce
  along = normal.perpendicular()
  rub = friction(relative.dot(along) - @spin, push * @material.grip)
  @velocity += normal * push + along * rub
  @spin -= rub * spin_per_speed
}

// Moves for one tick, and by `nudge` too. If the rules refuse that, the marble stops dead.
pub fn Body.advance(edit self, nudge: Vec2, radius: F32, wall: [Track]) {
  @velocity *= top_speed / max(@velocity.length(), top_speed)
  @angle = shading.modulo(@angle + @spin / radius * tick_seconds, tau)
  goal = @position() + @velocity * tick_seconds + nudge
  has_moved = @marble.roll_to(spot_at(goal), wall)
  @is_backing_out = not has_moved and not @is_backing_out
  if has_moved {
    @slack = (goal - point_at(@marble.spot)).map(rest => clamp(rest, -half_grain, half_grain))
  } else {
    @velocity = Vec2.zero()
  }
}

const half_grain: F32 = 0.5 / grains_per_unit
