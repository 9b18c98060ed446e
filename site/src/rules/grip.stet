// How firmly a bit of clay is held in each direction. Clay that's held can't shrink as it dries, so
// it's stressed instead. A crack lets go of the clay beside it, but mostly in the direction across
// the crack. What's left pulls along the crack, which is why later ones turn to meet it squarely.
import math
import shading { Vec2, vec2 }
import ./axis { Axis }

// This is a symmetric tensor. The grip in any two directions at right angles adds up to `total`,
// and `bias` is the axis of the firmest.
pub data Grip { total: F32 = 1, bias: Axis = Vec2.zero() }

// The grip that's left beside a crack with this heading, given the fractions that are kept.
pub fn Grip.loosened(self, heading: Vec2, kept_across: F32, kept_along: F32) -> Grip {
  crack = axis.along(heading)
  along = (@total + @bias.dot(crack)) / 2 * kept_along
  across = (@total - @bias.dot(crack)) / 2 * kept_across
  shear = crack.cross(@bias) * (kept_across * kept_along).sqrt()
  Grip { total: along + across, bias: vec2(along - across, shear).rotate(crack) }
}

// The axis along which a crack would free the most. It gets longer as the grip gets more lopsided.
pub fn Grip.tearing_axis(self) -> Axis { @bias / -(@total - 0.7 * @bias.length() + 1e-9) }

test "beside a crack, clay tears at right angles to it" (degrees: u8) {
  heading = shading.direction(F32(degrees) * math.tau / 360)
  grip = Grip {}.loosened(heading, 0.2, 1)
  expect (grip.total - 0.6).abs() < 1e-4
  expect axis.heading_of(grip.tearing_axis()).dot(heading).abs() < 1e-3
}

expect Grip {}.tearing_axis().length() == 0
