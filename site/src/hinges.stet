// The springs that spatulas and cups hang on.
import shading { clamp, mix }
import ./bodies { tick_seconds }
import ./pieces { Kind }

// In radians a second. This keeps a piece's tip from outrunning the marbles that it pushes.
const fastest_swing: F32 = 3.5

// A cup that has tipped swings toward this angle, and comes back once it's nearly there.
const pouring_angle: F32 = 2.2

// `frequency` is in radians a second, and at a `damping` of 1 there's no overshoot.
data Spring { frequency: F32, damping: F32, inertia: F32 }

const spatula_spring = Spring { frequency: 14, damping: 0.12, inertia: 80_000 }
const cup_spring = Spring { frequency: 7, damping: 0.75, inertia: 160_000 }

// Angles and torques are clockwise in the piece's own coordinates. `load` is the recent torque.
pub data Hinge { speed: F32 = 0, load: F32 = 0, is_tipping: Bool = false }

pub fn swings(kind: Kind?) -> Bool { kind == :spatula or kind == :cup }

// The torque that tips a cup. It's set lighter for a lone marble, which would otherwise stay there.
pub fn counterweight(marble_count: Size) -> F32 {
  if marble_count == 1 { 1_200 } else { 48_000 }
}

// Returns the angle that the piece would like to have after the next tick.
pub fn Hinge.swing(
  edit self,
  kind: Kind?,
  scale: F32,
  angle: F32,
  torque: F32,
  tipping_load: F32,
) -> F32 {
  if not swings(kind) { return 0 }

  // A cup only weighs its load while it's steady, or the marbles that it swats would tip it again.
  if @speed.abs() < 0.3 {
    @load = mix(@load, torque / scale.powi(3), 1.5 * tick_seconds)
  }

  if kind == :cup and @load > tipping_load { @is_tipping = true }
  if angle > pouring_angle - 0.1 { (@is_tipping, @load) = (false, 0) }

  spring = if kind == :cup { cup_spring } else { spatula_spring }
  push = torque / (spring.inertia * scale.powi(4))
  stretch = angle - (if @is_tipping { pouring_angle } else { 0 })
  pull = spring.frequency * (spring.frequency * stretch + 2 * spring.damping * @speed)
  @speed = clamp(@speed + (push - pull) * tick_seconds, -fastest_swing, fastest_swing)
  angle + @speed * tick_seconds
}
