import ../rules/inspection { Line, is_within }
import ../rules/samples { Work }

test "the stretches cover every arm once, however they're batched" {
  var tray = Tray(1), stretches = Stretches()
  for _ in 0..20 * ticks_per_second {
    tray.step(true)
    stretches.catch_up(tray)
  }

  var lengths = List<F32>.filled(tray.paths.size, 0)
  for batch in stretches.batches + [stretches.newest(tray)] {
    for part in batch.items() { lengths[part.arm] += part.to.along - part.from.along }
  }

  expect stretches.batches.size > 1
  expect lengths == tray.paths.map(path => F32(path.points.size - 1))
}

// inspection.tests finds that the paths meet and don't cross, and this carries that to the picture.
test "each arm is drawn from end to end, and within a twentieth of a millimeter of its path" {
  set_time_limit(2m)
  var tray = samples.worked(each(Work.untouched, Work.scribbled, Work.shaken), 1)
  var stretches = Stretches()
  for _ in 0..30 * ticks_per_second {
    tray.step(true)
    stretches.catch_up(tray)
  }

  var drawn = List.filled(tray.paths.size, List<Line>())
  for batch in stretches.batches + [stretches.newest(tray)] {
    for part in batch.items() {
      drawn[part.arm].push(Line { from: part.from.at, to: part.to.at })
    }
  }

  for arm, lines in drawn {
    path = tray.paths[arm]
    expect [path.points[0].at] + lines.map(line => line.to)
      == lines.map(line => line.from) + [path.tip()]
    expect path.points.all(point => is_within(0.051, point.at, lines))
  }
}

test "an arm's gap tapers to its tip while it grows, and stays open to its end once it has met" {
  tray = samples.dried(:scribbled, :sun, 1)
  closing = closing_points(tray)
  expect 0 < tray.growing.size < tray.paths.size
  for arm, path in tray.paths {
    beyond_tip = closing.items()[arm] - knot(path, path.points.size - 1).along
    expect if tray.growing.has(arm) { beyond_tip == 0 } else { beyond_tip >= F32(taper_length) }
  }
}
