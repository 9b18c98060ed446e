// Trays as visitors might leave them, for other tests to look at.
import math
import random { Rng }
import shading { Vec2, direction, vec2 }
import ../hand { Hand }
import ./grid
import ./tray { Tray, ticks_per_second }

// All but `scribbled` are worked the same way all over.
pub type Work = untouched | scribbled | combed | shaken | thin | thin_and_shaken | thick

// The dryer is held over a dozen spots, and the sun finishes what it leaves.
pub type Drying = sun | dryer

// Each coordinate is from 0 to 1.
pub fn any_fractions(edit rng: Rng) -> Vec2 { vec2(F32(rng.float()), F32(rng.float())) }

// A place in the tray, or outside it by up to this fraction of its size.
pub fn anywhere(edit rng: Rng, beyond: F32 = 0) -> Vec2 {
  (any_fractions(edit rng) * (1 + 2 * beyond) - beyond) * grid.size
}

pub fn any_heading(edit rng: Rng) -> Vec2 { direction(F32(rng.float()) * math.tau) }

pub fn worked(work: Work, seed: Int) -> Tray {
  if work is :scribbled { return scribbled(seed, strokes: 16) }
  var tray = Tray(seed), rng = random.new(seed)
  if work is :thin | :thin_and_shaken { tray.heap(grid.size / 2, 900, -99) }
  if work is :thick { tray.heap(grid.size / 2, 900, 99) }
  if work is :shaken | :thin_and_shaken { tray.shake(any_heading(edit rng) * 90) }
  if work is :combed { tray.comb(grid.size / 2, 900, any_heading(edit rng) * 9) }
  tray
}

// Each stroke begins at a heap or a hollow.
pub fn scribbled(seed: Int, strokes: Int) -> Tray {
  var tray = Tray(seed), rng = random.new(seed)
  for _ in 0..strokes {
    (start, motion) = (anywhere(edit rng), any_heading(edit rng) * 3)
    for k in 0..30 { tray.comb(start + motion * F32(k), 14, motion) }
    tray.heap(start, 30, F32(rng.normal()) * 5)
  }

  tray
}

pub fn bake(edit tray: Tray, seconds: Int) {
  for _ in 0..seconds * ticks_per_second { tray.step(true) }
}

pub fn leave_in_shade(edit tray: Tray, seconds: Int) {
  for _ in 0..seconds * ticks_per_second { tray.step(false) }
}

pub fn dried(work: Work, drying: Drying, seed: Int) -> Tray {
  var tray = worked(work, seed)
  if drying == :dryer { dry_in_spots(edit tray, seed) }
  bake(edit tray, 75)
  tray
}

fn dry_in_spots(edit tray: Tray, seed: Int) {
  var held = Hand(), rng = random.new(seed + 1)
  held.tool = :dryer
  for _ in 0..12 {
    _ = held.point(anywhere(edit rng), true, tray.tick)
    for _ in 0..30 + rng.below(240) {
      if held.step(tray.tick) is some(touch) { touch.apply(edit tray) }
      tray.step(false)
    }
  }
}

// Whether two trays are the same in everything but their random numbers, which can't be compared.
pub fn are_identical(one: Tray, other: Tray) -> Bool {
  (one.slab, one.plates, one.network) == (other.slab, other.plates, other.network)
    and (one.paths, one.growing, one.tick) == (other.paths, other.growing, other.tick)
}
