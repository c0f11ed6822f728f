// The springs that spatulas and cups hang on.
import shading { clamp, mix }
import ./bodies { tick_seconds }
import ./pieces { Kind }

// In radians a second. This keeps a piece's tip from outrunning the marbles that it pushes.
const fastest_swing: F32 = 3.5

// A cup that has tipped swings toward this angle, for long enough to empty.
const pouring_angle: F32 = 1.9
const pouring_seconds: F32 = 1.85

// `frequency` is in radians a second, and at a `damping` of 1 there's no overshoot.
data Spring { frequency: F32, damping: F32, inertia: F32, fastest_return: F32 = fastest_swing }

const spatula_spring = Spring { frequency: 14, damping: 0.12, inertia: 80_000 }
const cup_spring = Spring { frequency: 5, damping: 0.72, inertia: 300_000, fastest_return: 2 }

// Angles and torques are clockwise in the piece's own coordinates. `load` is the recent torque, and
// `pouring` is the seconds until a cup starts back.
pub data Hinge { speed: F32 = 0, load: F32 = 0, pouring: F32 = 0 }

pub fn swings(kind: Kind?) -> Bool { kind == :spatula or kind == :cup }

// The torque that tips a cup. It's set lighter for a lone marble, which would otherwise stay there.
pub fn counterweight(marble_count: Size) -> F32 {
  if marble_count == 1 { 1_200 } else { 48_000 }
}

// Returns the angle that the piece would like to have after the next tick.
pub fn Hinge.swing(
  edit self,
  kind: Kind?,
  scale: F32,
  angle: F32,
  torque: F32,
  tipping_load: F32,
) -> F32 {
  if not swings(kind) { return 0 }

  // A cup only weighs its load while it's steady, or the marbles that it swats would tip it again.
  if @speed.abs() < 0.3 {
    // The limit keeps one hard knock from counting as a cupful.
    weight = clamp(torque / scale.powi(3), -3 * tipping_load, 3 * tipping_load)
    @load = mix(@load, weight, 1.5 * tick_seconds)
  }

  @pouring = max(@pouring - tick_seconds, 0)
  if kind == :cup and @load > tipping_load and @pouring == 0 { @pouring = pouring_seconds }
  if angle > 1 { @load = 0 }

  spring = if kind == :cup { cup_spring } else { spatula_spring }
  push = torque / (spring.inertia * scale.powi(4))
  stretch = angle - (if @pouring > 0 { pouring_angle } else { 0 })
  pull = spring.frequency * (spring.frequency * stretch + 2 * spring.damping * @speed)
  @speed = clamp(@speed + (push - pull) * tick_seconds, -spring.fastest_return, fastest_swing)
  angle + @speed * tick_seconds
}
