// What each tool does to the clay, and what the visitor is shown and told of it.
import random
import ./rules/grid
import ./rules/samples
import ./visits { bake, caption_of, drag, grain_at, run }
import ./world { World, touch_clay }

test "the comb's grooves slump away, and its grain stays" {
  var world = World(1)
  drag(edit world, vec2(20, 50), vec2(200, 50))
  expect world.current.hand.furrows.size > 80
  run(edit world, 8)
  expect world.current.hand.furrows.is_empty() and grain_at(world, 110, 50).x > 0.9
}

test "a hand that hovers, or lands somewhere new, combs nothing on the way" {
  var world = World(1)
  world.obey(:point(vec2(20, 50), false))
  world.obey(:point(vec2(200, 50), false))
  world.obey(:point(vec2(20, 50), true))
  expect grain_at(world, 110, 50) == Vec2.zero()
}

test "shaking sways the tray, and lays a grain across the drag" {
  var world = World(1)
  world.obey(:choose(:shake))
  drag(edit world, vec2(20, 50), vec2(200, 50))
  world.step()
  expect world.current.hand.sway.x > 1 and grain_at(world, 250, 150).x < -0.9
}

test "a held tool works on the clay under it" {
  (place, cell) = (vec2(60, 60), grid.cell_at(vec2(60, 60)))
  tool = each(Tool.thicken, Tool.thin, Tool.dryer)
  var world = World(1)
  world.obey(:choose(tool))
  world.obey(:point(place, true))
  run(edit world, 3)
  expect (world.current.history.now.slab.clay.depths[cell] > 8) == (tool == :thicken)
  expect (world.current.history.now.slab.clay.depths[cell] < 2.5) == (tool == :thin)
  expect (world.report().cracks > 0) == (tool == :dryer)
}

test "combing clay that has set is explained, even while a mound is still wet" {
  var world = World(1)
  touch_clay(edit world, :heap(vec2(240, 130), 30, 5))
  bake(edit world, 7)
  world.obey(:set_sun(false))
  world.obey(:point(vec2(20, 50), true))
  world.obey(:point(vec2(200, 50), true))
  expect world.current.stage() == :wet and grain_at(world, 110, 50) == Vec2.zero()
  expect caption_of(world).contains("has hardened")
}

test "a press is called in vain just when it leaves the clay under it as it was" {
  set_time_limit(5m)
  tool = each(Tool.comb, Tool.thicken, Tool.thin)
  var patchy = World(1), rng = random.new(1), in_vain = 0
  patchy.obey(:choose(:dryer))
  for _ in 0..12 {
    patchy.obey(:point(samples.anywhere(edit rng), true))
    run(edit patchy, 2)
  }

  patchy.obey(:leave)
  patchy.obey(:choose(tool))
  for _ in 0..100 {
    place = samples.anywhere(edit rng)
    var world = copy patchy
    world.obey(:point(place - vec2(9, 0), true))
    world.obey(:point(place, true))
    world.step()
    (before, after, cell) = (
      patchy.current.history.now.slab.clay,
      world.current.history.now.slab.clay,
      grid.cell_at(place),
    )
    is_same =
      before.grains[cell] == after.grains[cell] and before.depths[cell] == after.depths[cell]
    expect caption_of(world).contains("has hardened") == is_same
    if is_same { in_vain += 1 }
  }

  expect 20 < in_vain < 80
}
