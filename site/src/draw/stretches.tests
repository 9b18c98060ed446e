import shading { vec2 }
import ../rules/inspection { Line, cracks_that_have_cut, is_within }
import ../rules/samples { Work }
import ../visits
import ../world { World }

test "the stretches cover every arm once, however they're batched" {
  var tray = Tray(1), stretches = Stretches()
  for _ in 0..20 * ticks_per_second {
    tray.step(true)
    stretches.catch_up(tray)
  }

  var lengths = List<F32>.filled(tray.paths.size, 0)
  for batch in stretches.batches + [stretches.newest(tray)] {
    for part in batch.items() { lengths[part.arm] += part.to.along - part.from.along }
  }

  expect stretches.batches.size > 1
  expect lengths == tray.paths.map(path => F32(path.points.size - 1))
}

// inspection.tests finds that the paths meet and don't cross, and this carries that to the picture.
test "each arm is drawn from end to end, and within a twentieth of a millimeter of its path" {
  set_time_limit(2m)
  var tray = samples.worked(each(Work.untouched, Work.scribbled, Work.shaken), 1)
  var stretches = Stretches()
  for _ in 0..30 * ticks_per_second {
    tray.step(true)
    stretches.catch_up(tray)
  }

  var drawn = List.filled(tray.paths.size, List<Line>())
  for batch in stretches.batches + [stretches.newest(tray)] {
    for part in batch.items() {
      drawn[part.arm].push(Line { from: part.from.at, to: part.to.at })
    }
  }

  for arm, lines in drawn {
    path = tray.paths[arm]
    expect lines.is_empty() == (path.points.size == 1)
    if lines.is_empty() { continue }
    expect [path.points[0].at] + lines.map(line => line.to)
      == lines.map(line => line.from) + [path.tip()]
    expect path.points.all(point => is_within(0.051, point.at, lines))
  }
}

test "an arm's gap tapers to its tip while it grows, and stays open to its end once it has met" {
  tray = samples.dried(:scribbled, :sun, 1)
  closing = closing_points(tray)
  expect 0 < tray.growing.size < tray.paths.size
  for arm, path in tray.paths {
    beyond_tip = closing.items()[arm] - knot(path, path.points.size - 1).along
    expect if tray.growing.has(arm) { beyond_tip == 0 } else { beyond_tip >= F32(taper_length) }
  }
}

// The cracks that are drawn, by their numbers. Nothing else makes a spark, a pit or a gap.
fn cracks_drawn(stretches: Stretches, tray: Tray) -> List<Int> {
  var drawn = Set<Int>()
  for batch in stretches.batches + [stretches.newest(tray)] {
    for part in batch.items() { drawn.add(part.arm / 2) }
  }

  drawn.keys().sorted()
}

fn is_drawn_afresh(crack: Int, tray: Tray) -> Bool {
  var stretches = Stretches()
  stretches.catch_up(tray)
  cracks_drawn(stretches, tray).has(crack)
}

test "in thick, shaken clay, a crack that never pays for a stride is never drawn" {
  set_time_limit(2m)
  var world = World(12)
  visits.sweep(edit world, :thicken)
  world.obey(:choose(:shake))
  for k in 0..12 {
    world.obey(:point(vec2(144, if k % 2 == 0 { 88 } else { 148 }), true))
    visits.run_ticks(edit world, 6)
  }

  world.obey(:leave)
  visits.finish_mosaic(edit world)
  expect (world.report().cracks, world.report().pieces) == (447, 82)
  expect world.current.shown().paths.size / 2 == 447 + 18
  arm = world.current.shown().paths.find_where(path => path.points[0].at == vec2(104, 36))
    else panic("a crack starts there")
  expect not is_drawn_afresh(arm / 2, world.current.shown())
    and is_drawn_afresh(0, world.current.shown())
  for moment in [3616, 3617] {
    world.obey(:look_back(moment))
    expect (arm < world.current.shown().paths.size) == (moment == 3617)
    expect world.report().cracks == 380 and not is_drawn_afresh(arm / 2, world.current.shown())
  }
}

test "all through any drying, the cracks that are drawn are just those that have cut clay" {
  set_time_limit(5m)
  var tray = samples.worked(each(Work.thick, Work.scribbled, Work.thin), 1), stretches = Stretches()
  if each(true, false) { tray.shake(vec2(0, 90)) }
  for _ in 0..70 * 4 {
    for _ in 0..ticks_per_second / 4 { tray.step(true) }
    stretches.catch_up(tray)
    expect cracks_drawn(stretches, tray) == cracks_that_have_cut(tray)
  }
}
