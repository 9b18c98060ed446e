// Looking back shows what the tray really was, and never changes it.
import random
import shading { vec2 }
import test_tabs { wait }
import ./experiment { Lens }
import ./rules/samples { are_identical }
import ./rules/tray { Tray, ticks_per_second }
import ./tabs {
  Pointer, caption, colors_below, dark_lines, figures, is_at_now, look_after, look_back,
  open_exhibit,
}
import ./visits {
  bake, caption_of, combed, drag, figures_of, finish_mosaic, grain_at, look_back_to, run,
}
import ./words
import ./world { Command, Report, World }

// Lets time pass with a visitor there, who only moves the pointer so that the tour stays away.
fn World.stay(edit self, seconds: Int) {
  for second in 0..seconds {
    @obey(:point(vec2(F32(second % 2), 0), false))
    run(edit self, 1)
  }
}

test "a finished tray looks at 12 seconds as it did then, and is wet at the left end" {
  set_time_limit(2m)
  var world = combed(1)
  bake(edit world, 12)
  noted = copy world
  finish_mosaic(edit world)
  look_back_to(edit world, 12)
  expect are_identical(world.current.shown(), noted.current.shown())
    and figures_of(world) == figures_of(noted)
  expect world.report().cracks > 0 and caption_of(world).starts_with("Looking back, at 12.0 of 4")

  look_back_to(edit world, 0)
  expect world.current.shown().slab.clay == combed(1).current.shown().slab.clay
    and figures_of(world) == (0, 1, 0)
}

test "a tray that was dried by hand, and worked after it cracked, shows twenty moments as they were" {
  set_time_limit(2m)
  var world = World(1), rng = random.new(1), seen = List<(Size, Tray)>()
  for turn in 0..20 {
    if turn == 6 {
      expect world.report().cracks > 0
      before = copy world.current.shown().slab.clay
      world.obey(:choose(:thicken))
      world.obey(:point(vec2(240, 130), true))
      run(edit world, 1)
      world.obey(:choose(:comb))
      drag(edit world, vec2(200, 20), vec2(260, 160))
      expect world.current.shown().slab.clay.depths != before.depths
      expect world.current.shown().slab.clay.grains != before.grains
    }

    world.obey(:choose(:dryer))
    for _ in 0..40 + rng.below(60) {
      world.obey(:point(vec2(30 + F32(turn) * 11, 88 + F32(rng.normal()) * 20), true))
      world.step()
    }

    seen.push((world.report().latest, world.current.shown()))
    world.step()
  }

  rng.shuffle(edit seen)
  for (moment, tray) in seen {
    world.obey(:look_back(moment))
    expect world.report().is_looking_back() and are_identical(world.current.shown(), tray)
  }
}

test "only time in which clay dried or cracked is counted, and a later stroke shows only later" {
  set_time_limit(5m)
  var world = World(1)
  drag(edit world, vec2(10, 50), vec2(280, 50))
  bake(edit world, 3)
  world.obey(:set_sun(false))
  world.obey(each(Command.look_back(60), Command.replay))
  expect not world.report().can_look_back and not world.report().is_looking_back()

  world.stay(300)
  drag(edit world, vec2(200, 10), vec2(200, 170))
  finish_mosaic(edit world)
  latest = world.report().latest
  world.stay(600)
  expect world.report().latest == latest and 45 < latest / ticks_per_second < 55
  for seconds in [2, 4] {
    look_back_to(edit world, seconds)
    expect grain_at(world, 100, 50).x > 0.9
      and (grain_at(world, 200, 130).x < -0.9) == (seconds == 4)
  }
}

test "every lens gives the moment, calls only now finished, and mentions Replay once it is" {
  set_time_limit(2m)
  var world = World(1)
  world.obey(:choose(:dryer))
  finish_mosaic(edit world)
  world.obey(:set_sun(false))
  latest = world.report().latest
  for lens in Lens.all {
    world.obey(:look(lens))
    expect caption_of(world).contains("Replay") and not caption_of(world).contains("Looking back")
    for moment in [0, 744, latest - 1] {
      world.obey(:look_back(moment))
      world.obey(:point(vec2(-5, -5), true))
      expect caption_of(world).starts_with("Looking back, at ")
      for word in ["finished", "is over", "Hold", "Drag", "Dry it", "Choose", "hardened"] {
        expect not caption_of(world).contains(word)
      }
    }

    world.obey(:look_back(latest))
  }

  expect words.caption(Report { moment: 744, latest: 2838 })
    .starts_with("Looking back, at 12.4 of 47.3 seconds.")
}

test "a press on the past does nothing, and after a replay the tray finishes as if left alone" {
  set_time_limit(2m)
  var alone = combed(1)
  alone.obey(:choose(:dryer))
  bake(edit alone, 20)

  var world = copy alone
  look_back_to(edit world, 12)
  seen = copy world
  world.obey(:point(vec2(100, 80), true))
  run(edit world, 60)
  expect are_identical(world.current.shown(), seen.current.shown())
    and world.report() == seen.report()
  expect are_identical(world.current.history.now, alone.current.history.now)

  // The press isn't always over by the time that the replay is.
  if each(true, false) { world.obey(:point(vec2(100, 80), false)) }
  world.obey(:replay)
  run(edit world, 7)
  expect world.report().is_replaying and world.report().moment == 19 * ticks_per_second
  run(edit world, 1)
  expect world.report() == alone.report() and not world.report().is_replaying
  finish_mosaic(edit world)
  finish_mosaic(edit alone)
  expect are_identical(world.current.history.now, alone.current.history.now)
}

test "a replay starts over from now, and is paused by its button or the slider but not by a lens" {
  var world = World(1)
  bake(edit world, 12)
  world.obey(:replay)
  expect world.report().moment == 0
  world.obey(:look(:stress))
  run(edit world, 1)
  world.obey(each(Command.pause, Command.look_back(60)))
  run(edit world, 1)
  expect world.report().moment == 60 and not world.report().is_replaying
}

// On the page.

test "through each lens, a moment is drawn and counted just as it was" with test_tabs {
  set_time_limit(20m)
  tab = open_exhibit()
  Pointer.mouse.drag(tab, from: (2.0, 130.0), to: (286.0, 60.0))
  tab.click("Sun")
  wait(11s)
  noted = ["Stress", "Clay", "Memory", "Families"].map(lens => {
    tab.click(lens)
    look_after(tab, 800ms)
    (lens, tab.value("Look back"), colors_below(tab, 144.0, 40.0, 150), figures(tab))
  })

  tab.click("Clay")
  wait(40s)
  expect caption(tab).starts_with("The mosaic is finished.") and caption(tab).contains("Replay")
  for (lens, moment, picture, counts) in noted {
    tab.click(lens)
    look_back(tab, moment)
    look_after(tab, 1s)
    expect colors_below(tab, 144.0, 40.0, 150) == picture and figures(tab) == counts
    expect counts[0] != "0" and (lens != "Stress" or picture.any(color => color.r > 200))
  }

  tab.click("Clay")
  look_back(tab, "0")
  look_after(tab, 1s)
  expect figures(tab) == ["0", "1", "0%"] and dark_lines(colors_below(tab, 200.0, 60.0, 100)) == 0
  expect caption(tab).starts_with("Looking back, at 0.0 of 4")
}

test "the slider and Replay wait for a crack, and Replay reads Pause until it reaches now"
    with test_tabs {
  set_time_limit(20m)
  tab = open_exhibit()
  tab.click("Sun")
  wait(3s)
  expect tab.is_disabled("Look back") and tab.is_disabled("Replay")
  wait(10s)
  expect is_at_now(tab)

  look_back(tab, "600")
  tab.click("Replay")
  wait(1s)
  tab.click("Pause")
  wait(1s)
  expect caption(tab).starts_with("Looking back, at 11.0 of 13.0 seconds.")
  tab.click("Replay")
  wait(200ms)
  look_back(tab, "720")
  expect tab.value("Look back") == "720"
  tab.click("Replay")
  wait(800ms)
  expect tab.is_visible("Pause")
  wait(400ms)
  expect tab.is_visible("Replay") and is_at_now(tab)

  // The slider's place is kept with the tray.
  look_back(tab, "300")
  tab.click("Fresh clay")
  wait(200ms)
  expect tab.is_disabled("Look back")
  tab.click("Bring mine back")
  wait(200ms)
  expect tab.value("Look back") == "300"
  tab.click("Comb")
  wait(200ms)
  expect is_at_now(tab)
}
