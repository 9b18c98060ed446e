// The tour itself, and how a visitor takes over from it. Its return is in idle.tests.
import shading { Vec2, vec2 }
import test_tabs { wait }
import ./designs
import ./rules/inspection { expect_sound, expect_square_meetings }
import ./tabs { colors_below, contrast, hold, look_after, open_on_tour }
import ./visits { bake, caption_of, grain_at, run, seconds_until_tour }
import ./world { Report, World }

test "the tour finishes a mosaic of each design, and then starts again" {
  set_time_limit(5m)
  var world = World(1), finished = 0, was_finished = false
  world.obey(:start_tour)
  for _ in 0..600 {
    run(edit world, 1)
    is_finished = world.current.stage() == :finished
    if is_finished { expect world.report().pieces > 100 }
    if is_finished and not was_finished {
      expect_sound(world.current.history.now)
      expect_square_meetings(world.current.history.now)
    }

    if was_finished and not is_finished { finished += 1 }
    was_finished = is_finished
  }

  expect finished > designs.Design.all.size
}

test "the tour is never cut short, and one that was stopped returns with its next design" {
  set_time_limit(5m)
  var world = World(1), finished = 0
  world.obey(:start_tour)
  while finished < 8 {
    (number, lens) = (world.tray_number, world.current.lens)
    world.step()
    expect world.idle.ticks == 0
    if world.tray_number != number {
      // Each design ends on its families.
      expect lens == :families
      finished += 1
    }
  }

  world.obey(:look(:memory))
  var asked = copy world
  expect not world.report().is_sunny and seconds_until_tour(edit world) == 120
  expect world.report().lens == :clay and not world.report().can_bring_back

  asked.obey(:start_tour)
  run(edit asked, 20)
  run(edit world, 20)
  expect world.tour.shown == 10
    and world.current.shown().slab.clay.grains == asked.current.shown().slab.clay.grains
}

test "hovering leaves the tour running, and a touch takes over with fresh clay" {
  var world = World(1)
  world.obey(:start_tour)
  run(edit world, 3)
  world.obey(:point(vec2(10, 10), false))
  expect world.is_touring and grain_at(world, 144, 110).length() > 0.5
  world.obey(:point(vec2(10, 10), true))
  run(edit world, 20)
  expect world.report() == Report {} and grain_at(world, 144, 110) == Vec2.zero()
}

test "choosing a tool during the tour brings wet clay, and combing hard clay is explained" {
  var world = World(1)
  world.obey(:start_tour)
  run(edit world, 20)
  world.obey(:choose(:thin))
  expect world.report() == Report { tool: :thin }

  bake(edit world, 10)
  world.obey(:point(vec2(10, 10), true))
  expect caption_of(world).starts_with("This clay has hardened.")
}

// On the page.

test "the page starts on a tour, which a touch ends and a button brings back" with test_tabs {
  set_time_limit(20m)
  invitation = "Touch the tray to make your own."
  tab = open_on_tour()
  look_after(tab, 2s)
  expect tab.is_visible(invitation)
  expect contrast(colors_below(tab, 144.0, 100.0, 20)) > 30

  hold(tab, "Comb", 50.0, 50.0, 300ms)
  expect not tab.is_visible(invitation)
  tab.click("Watch a demo")
  wait(300ms)
  expect tab.is_visible(invitation)
}
