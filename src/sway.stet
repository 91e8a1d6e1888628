// A damped spring that carries the bicycle's tilt to where the ride says it is. It's only for show,
// and no key waits for it.

pub const tick = 33ms
const stiffness = 0.14
const damping = 0.7
const unnoticeable = 0.005

// `tilt` is in radians, clockwise, and `speed` is its change in a tick.
pub data Sway { tilt: F64 = 0.0, speed: F64 = 0.0 }

pub fn Sway.is_at_rest(self, target: F64) -> Bool { @tilt == target and @speed == 0.0 }

pub fn Sway.step(edit self, target: F64) {
  @speed = @speed * damping + (target - @tilt) * stiffness
  @tilt += @speed
  if (target - @tilt).abs() < unnoticeable and @speed.abs() < unnoticeable {
    self = Sway { tilt: target }
  }
}

test "it swings past its target, and comes to rest there within a second" {
  target = each(-1.6, 0.08, 0.4)
  var sway = Sway {}, furthest = 0.0
  for _ in 0..30 {
    sway.step(target)
    furthest = max(furthest, sway.tilt.abs())
  }

  expect furthest > target.abs() and sway.is_at_rest(target)
}
