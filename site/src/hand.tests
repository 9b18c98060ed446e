// What each tool does to the clay, and what the visitor is shown and told of it.
import random
import test_tabs { wait }
import ./rules/grid
import ./rules/samples
import ./tabs {
  Pointer, caption, color_at, colors_below, contrast, draw_for, hold, look_after, open_exhibit,
  point_at,
}
import ./visits { bake, caption_of, drag, grain_at, run }
import ./world { World, touch_clay }

test "the comb's grooves slump away, and its grain stays" {
  var world = World(1)
  drag(edit world, vec2(20, 50), vec2(200, 50))
  expect world.current.hand.furrows.size > 80
  run(edit world, 8)
  expect world.current.hand.furrows.is_empty() and grain_at(world, 110, 50).x > 0.9
}

test "a hand that hovers, or lands somewhere new, combs nothing on the way" {
  var world = World(1)
  world.obey(:point(vec2(20, 50), false))
  world.obey(:point(vec2(200, 50), false))
  world.obey(:point(vec2(20, 50), true))
  expect grain_at(world, 110, 50) == Vec2.zero()
}

test "shaking sways the tray, and lays a grain across the drag" {
  var world = World(1)
  world.obey(:choose(:shake))
  drag(edit world, vec2(20, 50), vec2(200, 50))
  world.step()
  expect world.current.hand.sway.x > 1 and grain_at(world, 250, 150).x < -0.9
}

test "a held tool works on the clay under it" {
  (place, cell) = (vec2(60, 60), grid.cell_at(vec2(60, 60)))
  tool = each(Tool.thicken, Tool.thin, Tool.dryer)
  var world = World(1)
  world.obey(:choose(tool))
  world.obey(:point(place, true))
  run(edit world, 3)
  expect (world.current.history.now.slab.clay.depths[cell] > 8) == (tool == :thicken)
  expect (world.current.history.now.slab.clay.depths[cell] < 2.5) == (tool == :thin)
  expect (world.report().cracks > 0) == (tool == :dryer)
}

test "combing clay that has set is explained, even while a mound is still wet" {
  var world = World(1)
  touch_clay(edit world, :heap(vec2(240, 130), 30, 5))
  bake(edit world, 7)
  world.obey(:set_sun(false))
  world.obey(:point(vec2(20, 50), true))
  world.obey(:point(vec2(200, 50), true))
  expect world.current.stage() == :wet and grain_at(world, 110, 50) == Vec2.zero()
  expect caption_of(world).contains("has hardened")
}

test "a press is called in vain just when it leaves the clay under it as it was" {
  set_time_limit(5m)
  tool = each(Tool.comb, Tool.thicken, Tool.thin)
  var patchy = World(1), rng = random.new(1), in_vain = 0
  patchy.obey(:choose(:dryer))
  for _ in 0..12 {
    patchy.obey(:point(samples.anywhere(edit rng), true))
    run(edit patchy, 2)
  }

  patchy.obey(:leave)
  patchy.obey(:choose(tool))
  for _ in 0..100 {
    place = samples.anywhere(edit rng)
    var world = copy patchy
    world.obey(:point(place - vec2(9, 0), true))
    world.obey(:point(place, true))
    world.step()
    (before, after, cell) = (
      patchy.current.history.now.slab.clay,
      world.current.history.now.slab.clay,
      grid.cell_at(place),
    )
    is_same =
      before.grains[cell] == after.grains[cell] and before.depths[cell] == after.depths[cell]
    expect caption_of(world).contains("has hardened") == is_same
    if is_same { in_vain += 1 }
  }

  expect 20 < in_vain < 80
}

// On the page.

test "the comb follows the pointer, and leaves grooves that slump away" with test_tabs {
  set_time_limit(20m)
  tab = open_exhibit()
  Pointer.mouse.begin_drag(tab, from: (150.0, 130.0), to: (250.0, 130.0))
  look_after(tab, 0s)
  expect color_at(tab, 250.8, 130.0).b > 140
  expect contrast(colors_below(tab, 200.0, 126.0, 12)) > 30
  expect contrast(colors_below(tab, 200.0, 90.0, 12)) < 15

  look_after(tab, 7s)
  expect contrast(colors_below(tab, 200.0, 126.0, 12)) < 15
}

test "clay that has only just set takes no grooves" with test_tabs {
  set_time_limit(20m)
  tab = open_exhibit()
  tab.click("Sun")
  wait(6s)
  tab.click("Sun")
  Pointer.mouse.begin_drag(tab, from: (150.0, 130.0), to: (250.0, 130.0))
  look_after(tab, 0s)
  expect caption(tab).starts_with("This clay has hardened.")
  expect contrast(colors_below(tab, 200.0, 126.0, 12)) < 15
}

test "no tool marks the picture of clay that has set" with test_tabs {
  set_time_limit(20m)
  tab = open_exhibit()
  tab.click("Sun")
  wait(6s)
  tab.click("Sun")
  look_after(tab, 1s)
  unmarked = colors_below(tab, 200.0, 100.0, 24)
  for tool in ["Shake", "Comb", "Thicken", "Thin"] {
    tab.click(tool)
    Pointer.mouse.press_tray(tab, 200.0, 20.0)
    tab.set_frame_rate(60)
    wait(500ms)
    point_at(tab, 200.0, 120.0)
    draw_for(tab, 34ms)

    // Shaking moves the whole tray, so only its ripples can be looked for.
    seen = colors_below(tab, 200.0, 100.0, 24)
    expect contrast(seen) <= contrast(unmarked) + 4
    expect tool == "Shake" or seen == unmarked
    tab.pointer_up()
    tab.set_frame_rate(10)
    wait(2s)
  }
}

test "a mound is lit on the lamp's side, a hollow on the other, and the dryer pales a spot"
    with test_tabs {
  set_time_limit(20m)
  tab = open_exhibit()
  hold(tab, "Dryer", 60.0, 120.0, 5s)
  hold(tab, "Thicken", 150.0, 120.0, 1s)
  hold(tab, "Thin", 230.0, 60.0, 1s)
  look_after(tab, 0s)
  expect color_at(tab, 138.0, 104.0).r > color_at(tab, 159.0, 132.0).r + 15
  expect color_at(tab, 216.0, 41.0).r < color_at(tab, 244.0, 79.0).r - 5

  // These are spread out, since a crack could run right down one column.
  dried = List.filled_by(20, k => color_at(tab, 56.0 + F64(k % 5) * 2.0, 117.0 + F64(k / 5) * 2.0))
  expect dried.count(color => color.g > 140) > 10

  // The ring shows how far the tool reaches.
  expect colors_below(tab, 230.0, 37.0, 8).any(color => color.b > 100)
}

test "shaking moves the tray and ripples the clay" with test_tabs {
  set_time_limit(20m)
  tab = open_exhibit()
  tab.click("Shake")
  Pointer.mouse.press_tray(tab, 100.0, 20.0)
  wait(300ms)
  tab.set_frame_rate(60)
  wait(200ms)
  point_at(tab, 100.0, 150.0)
  draw_for(tab, 34ms)
  expect color_at(tab, 200.0, -4.5).r == 0x18
  expect contrast(colors_below(tab, 200.0, 100.0, 24)) > 15
}

test "the dryer casts a warm glow before it's pressed" with test_tabs {
  set_time_limit(20m)
  tab = open_exhibit()
  tab.click("Dryer")
  look_after(tab, 0s)
  unlit = color_at(tab, 200.0, 100.0)
  point_at(tab, 200.0, 100.0)
  look_after(tab, 0s)
  expect color_at(tab, 200.0, 100.0).r > unlit.r + 15
}
