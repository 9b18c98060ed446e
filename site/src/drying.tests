// How a tray dries, when it's called finished, and what its figures count.
import random
import shading { vec2 }
import test_tabs { TestColor, becomes_true, wait }
import ./hand { Tool }
import ./rules/inspection { cracks_that_have_cut, expect_sound, expect_square_meetings }
import ./rules/samples { Work }
import ./tabs {
  Pointer, caption, color_at, colors_below, dark_lines, figures, look_after, number, open_exhibit,
}
import ./visits { bake, drag, finish_mosaic, run, run_ticks, with_one_dry_cell }
import ./world { Report, World, with_tray }

test "the clay dries only while the sun is on, and fresh clay starts over" {
  var world = World(1)
  run(edit world, 20)
  expect world.report() == Report {}
  bake(edit world, 15)
  expect world.current.stage() == :set and world.report().pieces > 1
  run(edit world, 40)
  expect world.current.stage() == :finished
  world.obey(:pour)
  expect world.report() == Report { can_bring_back: true }
}

test "thin clay, which dries before it has done cracking, isn't called finished until then" {
  set_time_limit(2m)
  var world = with_tray(samples.worked(:thin, 1))
  finish_mosaic(edit world)
  pieces = world.report().pieces
  run(edit world, 30)
  expect world.report().pieces == pieces
}

test "once any kind of tray is called finished, no crack starts or moves, whatever's done to it" {
  set_time_limit(5m)
  var world = with_tray(samples.worked(each(Work.all), 1))
  finish_mosaic(edit world)
  finished = copy world.current.history.now.paths
  for tool in Tool.all {
    world.obey(:choose(tool))
    drag(edit world, vec2(20, 50), vec2(200, 120))
    world.obey(:point(vec2(200, 120), true))
    run(edit world, 1)
    expect world.current.history.now.paths.map(path => path.points)
      == finished.map(path => path.points)
  }
}

test "a visitor who does anything at any time still ends up with a mosaic" {
  set_time_limit(5m)
  seed = each(0..4)
  var world = World(seed), rng = random.new(seed)
  for _ in 0..300 {
    place = samples.anywhere(edit rng, beyond: 0.1)
    world.obey(:point(place, rng.chance(0.8)))
    if rng.chance(0.1) { world.obey(:choose(Tool.all[rng.below(Tool.all.size)])) }
    if rng.chance(0.02) { world.obey(:set_sun(rng.chance(0.4))) }
    run_ticks(edit world, rng.below(30))
  }

  bake(edit world, 70)
  expect world.current.stage() == :finished and world.report().pieces > 40
  expect_sound(world.current.history.now)
  expect_square_meetings(world.current.history.now)
}

test "a crack that can't pay for its first stride isn't counted" {
  var world = with_one_dry_cell()
  run(edit world, 1)
  expect world.current.history.now.paths.map(path => path.points.size) == [1, 1]
  expect world.report().cracks == 0
}

test "all through a drying, the figures count the cracks that have cut clay, and the plates in it" {
  set_time_limit(5m)
  var world = with_tray(samples.worked(each(Work.scribbled, Work.combed), each(0..3)))
  world.obey(:set_sun(true))
  for _ in 0..75 {
    run(edit world, 1)
    expect world.report().cracks == cracks_that_have_cut(world.current.history.now).size
    expect world.report().pieces == Set.of(world.current.history.now.plates.owners).size
  }
}

// On the page.

test "wet clay lies in a wooden tray, and dries to pale plates with dark cracks" with test_tabs {
  set_time_limit(20m)
  tab = open_exhibit()
  look_after(tab, 0s)
  (wet, wood) = (color_at(tab, 200.0, 100.0), color_at(tab, 200.0, 179.0))
  expect 85 < wet.r < 150 and wet.r > wet.g > wet.b
  expect 40 < wood.r < 95 and wood.r > wood.b
  expect color_at(tab, 144.0, -10.0) == TestColor { r: 0x18, g: 0x14, b: 0x12, a: 255 }
  expect dark_lines(colors_below(tab, 200.0, 60.0, 100)) == 0

  tab.click("Sun")
  look_after(tab, 50s)
  dried = colors_below(tab, 200.0, 60.0, 100)
  expect dried.count(color => color.r > 180) > 60
  expect dark_lines(dried) >= 2
  expect caption(tab).starts_with("The mosaic is finished.")
}

test "a crack glows as it runs, and the dried stroke shows as cracks that lie along it"
    with test_tabs {
  set_time_limit(20m)
  tab = open_exhibit()
  Pointer.mouse.drag(tab, from: (2.0, 130.0), to: (286.0, 130.0))
  tab.click("Dryer")
  Pointer.mouse.press_tray(tab, 200.0, 130.0)
  expect becomes_true(5s, () => figures(tab)[0] == "1")
  tab.pointer_up()
  tab.hover("Sun")
  look_after(tab, 0s)
  expect [188.0, 192.0, 208.0, 212.0].any(
    x => colors_below(tab, x, 120.0, 36).any(color => color.r > 215)
  )

  tab.click("Sun")
  look_after(tab, 35s)
  var down = 0, along = 0
  for k in 0..6 {
    (x, y) = (30.0 + F64(k) * 22.0, 126.0 + F64(k) * 1.5)
    down += dark_lines(colors_below(tab, x, 120.0, 36))
    along += dark_lines(List.filled_by(36, step => color_at(tab, x + F64(step) * 0.55, y)))
  }

  expect down >= 12 and down > 2 * along
}

test "no clay dries while the page is hidden, and it then goes on as usual" with test_tabs {
  set_time_limit(20m)
  tab = open_exhibit()
  tab.click("Sun")
  wait(12s)
  before = number(tab.attribute("Look back", "max"))
  tab.hide()
  wait(1m)
  tab.show()
  wait(100ms)
  shown = number(tab.attribute("Look back", "max"))
  expect before <= shown < before + 30
  wait(2s)
  expect number(tab.attribute("Look back", "max")) == shown + 120
}
