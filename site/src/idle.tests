// The tour returns after two minutes in which nobody has used the exhibit.
import shading { Vec2, vec2 }
import test_tabs { BrowserTab, css, role, wait }
import ./experiment { Lens }
import ./rules/samples { are_identical }
import ./tabs {
  Pointer, caption, dry_until_finished, expect_tour_in_two_minutes, figures, is_touring,
  open_exhibit, open_on_tour, point_at, warning,
}
import ./visits {
  bake, caption_of, combed, crack, drag, figures_of, finish_mosaic, grain_at, look_back_to, run,
  run_ticks, seconds_until_tour, tap,
}
import ./world { Command, Report, World, with_tray }

fn tap_disabled_button(tab: BrowserTab) {
  expect tab.is_disabled("Bring mine back")
  (row, button) = (tab.bounding_box(css(".trays")), tab.bounding_box("Bring mine back"))
  tab.finger_down(css(".trays"), button.x - row.x + 20.0, button.y - row.y + 9.0)
  tab.finger_up()
}

test "the tour returns after two minutes, and pours away a tray that has no crack" {
  var world = World(1)
  drag(edit world, vec2(20, 20), vec2(200, 20))
  expect seconds_until_tour(edit world) == 120
  expect grain_at(world, 110, 20) == Vec2.zero() and not world.report().can_bring_back
}

test "the warning is the whole caption for just the last ten seconds, in any lens and on the past" {
  set_time_limit(2m)
  var left = World(1)
  crack(edit left)
  run(edit left, 30)
  if each(true, false) { left.obey(:look_back(1)) }
  for lens in Lens.all {
    var world = copy left
    world.obey(:look(lens))
    usual = caption_of(world)
    run_ticks(edit world, ticks_until_tour - 600)
    expect caption_of(world) == usual
    for _ in 0..600 {
      world.step()
      expect caption_of(world) == "Still there? The demo is about to start."
    }

    world.step()
    expect world.report().is_touring and not world.report().is_tour_near
  }
}

test "any command starts the two minutes afresh, but not a pointer that's only resting" {
  set_time_limit(2m)
  resting = Command.point(vec2(20, 50), false)
  var left = World(1)
  crack(edit left)
  left.obey(resting)
  run(edit left, 100)
  for command in [
    Command.point(vec2(21, 50), false), :leave, :choose(:comb), :set_sun(false), :look(:clay),
    :set_families(5), :look_back(1), :replay, :pause, :go_to_parent, :pour, :bring_back,
  ] {
    var world = copy left
    world.obey(command)
    expect seconds_until_tour(edit world) == 120
  }

  var untouched = copy left
  left.obey(resting)
  expect seconds_until_tour(edit left) == seconds_until_tour(edit untouched)
}

test "a press keeps the tour away for as long as it's held, even on the past" {
  set_time_limit(2m)
  var world = World(1)
  if each(true, false) {
    bake(edit world, 12)
    look_back_to(edit world, 5)
  }

  world.obey(:point(vec2(100, 80), true))
  for _ in 0..300 {
    run(edit world, 1)
    expect not world.report().is_touring and not world.report().is_tour_near
  }

  world.obey(each(Command.point(vec2(100, 80), false), Command.leave))
  expect seconds_until_tour(edit world) == 120
}

test "the tour waits two minutes after the drying, and the mosaic can be had back much later" {
  set_time_limit(5m)
  var world = combed(1)
  bake(edit world, 160)
  expect world.current.stage() == :finished and not world.report().is_touring
  mine = copy world
  expect 160 + seconds_until_tour(edit world) == 120 + mine.report().latest / ticks_per_second

  run(edit world, 600)
  world.obey(:bring_back)
  expect world.current.shown().paths == mine.current.shown().paths and mine.report().is_tour_near
  expect world.report() == Report { ..mine.report(), is_tour_near: false }
  expect world.report().is_sunny and seconds_until_tour(edit world) == 120
}

test "cracks that run on after the sun is off keep the tour away too" {
  set_time_limit(2m)
  var world = with_tray(samples.worked(:thin, 1))
  bake(edit world, 12)
  world.obey(:set_sun(false))
  var watched = copy world, last_move = 0
  for tick in 1..60 * ticks_per_second {
    spent = watched.current.shown().slab.stress.spent
    watched.step()
    if watched.current.shown().slab.stress.spent != spent { last_move = tick }
  }

  expect last_move > 2 * ticks_per_second
  expect seconds_until_tour(edit world) == (last_move + ticks_until_tour) / ticks_per_second
}

test "the tour returns two minutes after a replay ends" {
  set_time_limit(2m)
  var world = combed(1)
  finish_mosaic(edit world)
  length = world.report().latest
  world.obey(:replay)
  expect seconds_until_tour(edit world) == (length + ticks_until_tour) / ticks_per_second
}

test "a paused look back gives way to the tour, comes back, and finishes as if left alone" {
  set_time_limit(2m)
  var alone = combed(1)
  bake(edit alone, 20)

  var world = copy alone
  look_back_to(edit world, 16)
  world.obey(:look(:families))
  tap(edit world, vec2(100, 80))
  expect seconds_until_tour(edit world) == 120
  run(edit world, 30)
  world.obey(:bring_back)
  expect caption_of(world).starts_with("Looking back, at 16.0 of 20.0 seconds.")
  expect world.report().lens == :families and world.current.shown_pin() == vec2(100, 80)

  world.obey(:replay)
  run(edit world, 4 + 40)
  run(edit alone, 40)
  expect world.current.stage() == :finished
    and are_identical(world.current.shown(), alone.current.shown())
}

test "a tray that has waited into the warning cracks as it did before the tour could return" {
  set_time_limit(2m)
  var world = combed(1)
  run(edit world, 115)
  expect world.report().is_tour_near
  finish_mosaic(edit world)
  expect figures_of(world) == (698, 388, 73)
    and world.current.shown().slab.stress.spent == 9_007_723_016
}

// On the page.

test "with the pointer resting on the tray, the caption warns and then the tour returns"
    with test_tabs {
  set_time_limit(20m)
  tab = open_exhibit()
  Pointer.mouse.drag(tab, from: (50.0, 130.0), to: (250.0, 130.0))
  wait(109s)
  expect caption(tab).starts_with("Drag to comb the clay")
  point_at(tab, 250.0, 130.0)
  wait(2s)
  expect caption(tab) == warning
  wait(10s)
  expect is_touring(tab) and tab.is_disabled("Bring mine back")

  // A touch ends it as usual.
  tab.pointer_down()
  tab.pointer_up()
  expect_tour_in_two_minutes(tab)
}

test "a move or a button answers the warning, and the mosaic comes back after the tour"
    with test_tabs {
  set_time_limit(80m)
  tab = open_exhibit()
  dry_until_finished(tab)
  counts = figures(tab)
  wait(114s)
  expect caption(tab) == warning
  point_at(tab, 50.0, 130.0)
  wait(200ms)
  expect caption(tab).starts_with("The mosaic is finished.")

  wait(115s)
  expect caption(tab) == warning
  tab.click("Stress")
  expect_tour_in_two_minutes(tab)
  tab.click("Bring mine back")
  wait(200ms)
  expect figures(tab) == counts and caption(tab).starts_with("Drying is over")
  expect tab.attribute("Sun", "aria-pressed") == "true"
}

test "a press or a key that does nothing else answers the warning, but doesn't end the tour"
    with test_tabs {
  set_time_limit(20m)
  tab = open_on_tour()
  tab.finger_down(css(".caption small"), 20.0, 5.0)
  tab.press("left")
  wait(200ms)
  expect is_touring(tab)

  // The words under the finger go away, and its lifting still has to be heard.
  tab.click("Fresh clay")
  wait(200ms)
  tab.finger_up()
  for is_key in [true, false] {
    wait(115s)
    expect caption(tab) == warning
    if is_key { tab.press("left") } else { tap_disabled_button(tab) }
    wait(200ms)
    expect caption(tab).starts_with("Drag to comb the clay")
  }

  wait(120s)
  expect is_touring(tab)
}

test "a right click counts as use, but doesn't end the tour, use the tool or stay held"
    with test_tabs {
  set_time_limit(20m)
  tab = open_on_tour()
  tab.right_click(css("canvas"))
  wait(1s)
  expect is_touring(tab)

  tab.click("Fresh clay")
  tab.click("Dryer")
  wait(100s)
  tab.right_click(css("canvas"))
  wait(100s)
  expect caption(tab).starts_with("Hold to dry one spot.")
  expect tab.attribute("Look back", "max") == "0"
  wait(21s)
  expect is_touring(tab)
}

test "a press on the tray, a button or a slider keeps the tour away while it's held"
    with test_tabs {
  set_time_limit(20m)
  tab = open_exhibit()
  tab.click("Families")
  wait(200ms)
  usual = caption(tab)
  (target, time) =
    each((css("canvas"), 5m), (role(:button, "Sun"), 125s), (css(".parent-plates input"), 125s))
  tab.hover(target)
  tab.pointer_down()
  wait(time)
  expect caption(tab) == usual

  // Sliding off the button first leaves the sun off.
  tab.point_at(css("h1"), 5.0, 5.0)
  tab.pointer_up()
  expect_tour_in_two_minutes(tab)
}

test "a second finger keeps the tour away after the first has lifted, until it's interrupted"
    with test_tabs {
  set_time_limit(20m)
  (tab, canvas) = (open_exhibit(), css("canvas"))
  tab.finger_down(canvas, 120.0, 160.0)
  tab.finger_down(canvas, 220.0, 160.0, finger: 2)
  tab.finger_up()
  wait(125s)
  expect caption(tab).starts_with("Drag to comb the clay")
  tab.cancel_touch()
  expect_tour_in_two_minutes(tab)
}

test "time doesn't count while the page is hidden" with test_tabs {
  set_time_limit(20m)
  tab = open_exhibit()
  wait(60s)
  tab.hide()
  wait(10m)
  tab.show()
  wait(49s)
  expect caption(tab).starts_with("Drag to comb the clay")
  wait(10s)
  expect caption(tab) == warning
  wait(2s)
  expect is_touring(tab)
}
