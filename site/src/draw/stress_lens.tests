import shading { vec2 }
import ../rules/samples { Work }
import ../rules/slab { unbreakable }
import ../rules/tray { Tray, ticks_per_second }

// Whether a color is blue or gray, and no lighter than a mid-gray.
fn is_dull(color: Rgb) -> Bool {
  shown = color.to_srgb()
  max(shown.r, shown.g) <= shown.b + 0.001 and shown.b <= 0.5
}

fn bake(edit tray: Tray, seconds: Int) {
  for _ in 0..seconds * ticks_per_second { tray.step(true) }
}

test "in any kind of tray, at any stage, clay where no crack can start is blue or gray" {
  set_time_limit(5m)
  var tray = samples.worked(each(Work.all), 1)
  for seconds in [9, 11, 55] {
    bake(edit tray, seconds)
    for cell, strength in tray.slab.strengths {
      if strength != unbreakable { continue }
      load = F32(tray.slab.stress.stored[cell]) / least_strength
      expect is_dull(color_of(load))
    }
  }
}
