// The cracks as short, straight stretches for the GPU. A stretch never changes once it's complete,
// so each is sent once, and the shaders work out how wide it has opened since.
import gpu
import shading { Vec2, saturate }
import ../rules/path { Path, nearest_between }
import ../rules/tray { Tray, ticks_per_second }
import ./ground { Ground }

const batch_size = 512

// A crack that hasn't met anything narrows to a point over this many millimeters.
const taper_length = 9

// How far a stretch may stray from its path, in millimeters. The narrowest gap hides this much.
const greatest_stray: F32 = 0.05

// `along` is the distance from the start of the arm.
pub data Knot { at: Vec2, along: F32, dryness: F32, tick: u32 }
pub data Stretch { from: Knot, to: Knot, arm: u32 }

// `covered` has the last point that each arm's complete stretches reach.
pub type Stretches {
  pub readonly batches: List<gpu.Buffer<Stretch>> = [],
  unsent: List<Stretch> = [],
  covered: List<Size> = [],
}

pub fn Stretches.new() -> Stretches { Stretches {} }

pub fn Stretches.catch_up(edit self, tray: Tray) {
  @covered.grow_by(tray.paths.size - @covered.size, 0)
  for arm, path in tray.paths {
    last = path.points.size - 1
    complete = if tray.network.arms[arm].ending is none { last - last % 2 } else { last }
    while @covered[arm] < complete {
      var next = @covered[arm] + 1
      if next < complete and can_skip(path, next) { next += 1 }
      @unsent.push(stretch(arm, path, @covered[arm], next))
      @covered[arm] = next
    }
  }

  if @unsent.size >= batch_size { @batches.push(gpu.Buffer.of(replace(edit @unsent, []))) }
}

// Every other point is enough, except at a bend. A shortcut there would miss or cross the end of a
// crack that has met this one.
fn can_skip(path: Path, index: Int) -> Bool {
  if index % 2 == 0 { return false }
  points = path.points
  on_shortcut = nearest_between(points[index - 1].at, points[index + 1].at, points[index].at)
  (on_shortcut - points[index].at).length() <= greatest_stray
}

// All that isn't in a batch yet, out to the tips of the growing arms that have paid for a stride.
pub fn Stretches.newest(self, tray: Tray) -> gpu.Buffer<Stretch> {
  tips = tray.growing.filter_map(arm => {
    last = tray.paths[arm].points.size - 1
    if last > 0 { stretch(arm, tray.paths[arm], @covered[arm], last) } else { none }
  })

  gpu.Buffer.of(@unsent + tips)
}

fn stretch(arm: Int, path: Path, from: Int, to: Int) -> Stretch {
  // Starting is free, so a stretch has to end at a later point, which was paid for.
  proved require to > 0

  Stretch { from: knot(path, from), to: knot(path, to), arm: u32(arm) }
}

fn knot(path: Path, index: Int) -> Knot {
  point = path.points[index]
  Knot { at: point.at, along: F32(index), dryness: point.dryness, tick: u32.wrap(point.tick) }
}

// How far along each arm its gap closes. For an arm that has ended, that's well past its end.
pub fn closing_points(tray: Tray) -> gpu.Buffer<F32> {
  gpu.Buffer.of(List.filled_by(tray.paths.size, arm => {
    beyond = if tray.network.arms[arm].ending is none { 0 } else { taper_length }
    F32(tray.paths[arm].points.size - 1 + beyond)
  }))
}

// A gap opens as the clay goes on shrinking, so the oldest cracks end up the widest.
pub fn Knot.half_width(self, ground: Ground, closing_point: F32) -> F32 {
  dried_since = ground.dryness(@at) - @dryness
  opening = 0.15 + (0.07 * dried_since + 0.14 * dried_since.powi(3)) * ground.depth(@at)
  opening * saturate((closing_point - @along) / F32(taper_length))
}

// It fades from 1 after the crack passes.
pub fn Knot.glow(self, now: u32) -> F32 {
  saturate(1 - F32(now -% @tick) / F32(ticks_per_second) / 0.7)
}
