// The clay itself: how deep and how dry it is, and how it was last moved.
import shading { Vec2, clamp, noise, smoothstep, vec2 }
import ./axis { Axis }
import ./grid { Cell, cell_count }

// Depths are in millimeters.
pub const usual_depth: F32 = 4
pub const least_depth: F32 = 2
pub const greatest_depth: F32 = 9

// Dryness runs from 0 to 1. Here the clay sets: it can't be worked, and it begins to shrink.
pub const setting_dryness: F32 = 0.12

// The grain is the clay's memory. It's the axis along which it would rather crack, and is at most 1
// long.
pub type Clay {
  pub readonly depths: List<F32>,
  pub readonly dryness: List<F32>,
  pub readonly grains: List<Axis>,
}

// Clay is never poured quite level.
pub fn Clay.new(seed: Int) -> Clay {
  offset = vec2(shading.random(seed), shading.random(seed +% 1)) * 100
  Clay {
    depths: List.filled_by(cell_count, cell => {
      usual_depth + (noise(grid.center(cell) / 70 + offset) - 0.5) * 0.9
    }),
    dryness: List.filled(cell_count, 0),
    grains: List.filled(cell_count, Vec2.zero()),
  }
}

pub fn Clay.is_workable(self, cell: Cell) -> Bool { @dryness[cell] < setting_dryness }

pub fn Clay.is_wet_anywhere(self) -> Bool { @dryness.any(level => level < setting_dryness) }

pub fn Clay.is_dry(self) -> Bool { @dryness.all(level => level >= 1) }

// Paste that has flowed will crack along the flow.
pub fn Clay.comb(edit self, place: Vec2, radius: F32, motion: Vec2) {
  stroke = axis.along(motion.normalize_or_zero())
  firmness = min(motion.length() * 0.25, 1)
  for cell in grid.cells_near(place, radius) {
    if not @is_workable(cell) { continue }
    nearness = smoothstep(radius, radius * 0.4, (grid.center(cell) - place).length())
    @grains[cell] = @grains[cell].mix(stroke, nearness * firmness)
  }
}

// Paste that has been shaken will crack across the shaking.
pub fn Clay.shake(edit self, motion: Vec2) {
  ripple = axis.across(motion.normalize_or_zero())
  firmness = min(motion.length() * 0.015, 1)
  for cell in 0..cell_count {
    if @is_workable(cell) { @grains[cell] = @grains[cell].mix(ripple, firmness) }
  }
}

// Adds a mound of this height, or scrapes a hollow if it's negative.
pub fn Clay.heap(edit self, place: Vec2, radius: F32, height: F32) {
  for cell in grid.cells_near(place, radius) {
    if not @is_workable(cell) { continue }
    nearness = smoothstep(radius, 0, (grid.center(cell) - place).length())

    // Easing off near the limits keeps a mound round on top.
    room = if height > 0 { greatest_depth - @depths[cell] } else { @depths[cell] - least_depth }
    change = height * nearness * min(room / 3, 1)
    @depths[cell] = clamp(@depths[cell] + change, least_depth, greatest_depth)
  }
}

// Warms a cell, and returns how much further it would now shrink. A `heat` of 1 dries clay of the
// usual depth completely, and deeper clay takes more.
pub fn Clay.dry(edit self, cell: Cell, heat: F32) -> F32 {
  before = @dryness[cell]
  @dryness[cell] = min(before + heat * (usual_depth / @depths[cell]).sqrt(), 1)

  // Particles that are lined up pack closer, so the first cracks tend to open in the strokes.
  (shrinkage(@dryness[cell]) - shrinkage(before)) * (1 + 0.3 * @grains[cell].length_squared())
}

// It comes quickly as the clay sets, slows, and then gathers pace. At about 1, held clay breaks.
fn shrinkage(dryness: F32) -> F32 {
  progress = max(dryness - setting_dryness, 0) / (1 - setting_dryness)
  1.3 * progress / (progress + 0.04) + 4.5 * progress * progress
}
