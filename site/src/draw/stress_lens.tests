import ../rules/samples { Work, bake }
import ../rules/tray { Tray, ticks_per_second }

// Whether a color is blue or gray, and no lighter than a mid-gray.
fn is_dull(color: Rgb) -> Bool {
  shown = color.to_srgb()
  max(shown.r, shown.g) <= shown.b + 0.001 and shown.b <= 0.5
}

test "in any kind of tray, at any stage, clay where no crack can start is blue or gray" {
  set_time_limit(5m)
  var tray = samples.worked(each(Work.all), 1)
  for seconds in [9, 11, 55] {
    bake(edit tray, seconds)
    weights = weights_of(tray.slab.strengths)
    for cell, strength in tray.slab.strengths {
      if strength != unbreakable { continue }
      load = F32(tray.slab.stress.stored[cell]) / least_strength
      for offset in [
        vec2(0, 0), vec2(0.5, 0.5), vec2(0.5, -0.5), vec2(-0.5, 0.5), vec2(-0.5, -0.5),
      ] {
        expect is_dull(color_of(load, openness(weights.items(), grid.center(cell) + offset)))
      }
    }
  }
}

test "the margin is as blue as other clay when it's slack, and grays as it holds more" {
  for hundredths in 0..=1000 {
    load = F32(hundredths) / 100
    color = color_of(load, 0)
    expect is_dull(color)
    if load <= 0.5 { expect color == color_of(load, 1) }
    if load >= 1.2 { expect color.b - color.r < 0.001 and color.to_srgb().r > 0.4 }
  }
}

test "clay that's 2 mm clear of the margin's cells keeps all of its own color" {
  set_time_limit(2m)
  var tray = samples.worked(:scribbled, 1), clear = 0
  bake(edit tray, 20)
  weights = weights_of(tray.slab.strengths)
  for cell in 0..grid.cell_count {
    place = grid.center(cell) + vec2(0.3, -0.2)
    if grid.cells_near(place, 2).all(near => tray.slab.strengths[near] != unbreakable) {
      expect openness(weights.items(), place) == 1
      clear += 1
    }
  }

  expect clear > grid.cell_count / 10
}

test "no crack starts in gray, even in a thread of open clay that's one cell wide" {
  set_time_limit(5m)
  var tray = samples.worked(each(Work.shaken, Work.thin_and_shaken, Work.scribbled), 1)
  for _ in 0..45 * ticks_per_second {
    (count, strengths) = (tray.paths.size, copy tray.slab.strengths)
    tray.step(true)
    if tray.paths.size == count { continue }
    (start, weights) = (tray.paths[count].points[0].at + 0.5, weights_of(strengths))
    expect grid.cells_near(start, 1.5)
      .any(cell => openness(weights.items(), grid.center(cell)) > 0.2)
  }

  expect tray.crack_count() > 300
}

test "the margin fades into the clay beside it, and shows no steps along a slanting crack" {
  slope = F32(each(1.0, 0.75, 0.5, 0.2))
  across = vec2(-slope, 1).normalize_or_zero()
  weights = weights_of(List.filled_by(grid.cell_count, cell => {
    if (grid.center(cell) - 80.2).dot(across) < 0 { unbreakable } else { 100_000 }
  }))

  // How far from the margin the clay shows half of its own color, at each place along it.
  var halfway = List<F32>()
  for tenths in 0..100 {
    start = across.perpendicular() * (F32(tenths) / 10) + 80.2
    levels = List.filled_by(60, k => openness(weights.items(), start + across * (F32(k) / 20)))
    expect levels.count(level => 0.05 < level < 0.95) >= 8
    halfway.push(F32(levels.count(level => level < 0.5)) / 20)
  }

  // A blocky edge jumps by most of a cell. This one never moves half as far in half a millimeter.
  for k in 5..halfway.size { expect (halfway[k] - halfway[k - 5]).abs() < 0.5 }
}
