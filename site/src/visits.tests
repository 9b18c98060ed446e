// Things that a visitor might do to a world, and see of it, for other tests to use.
import shading { Vec2, vec2 }
import ./hand { Tool }
import ./rules/grid
import ./rules/tray { Tray, ticks_per_second }
import ./words
import ./world { World, touch_clay, with_tray }

pub fn run_ticks(edit world: World, ticks: Int) {
  for _ in 0..ticks { world.step() }
}

pub fn run(edit world: World, seconds: Int) { run_ticks(edit world, seconds * ticks_per_second) }

// Turns the sun on, and leaves it on after these seconds.
pub fn bake(edit world: World, seconds: Int) {
  world.obey(:set_sun(true))
  run(edit world, seconds)
}

// This goes by the Clay lens's caption.
pub fn wait_until_finished(edit world: World) {
  for _ in 0..120 * ticks_per_second {
    if caption_of(world).starts_with("The mosaic is finished.") { return }
    world.step()
  }

  panic("the mosaic was never finished")
}

pub fn finish_mosaic(edit world: World) {
  world.obey(:set_sun(true))
  wait_until_finished(edit world)
}

// Leaves the exhibit alone until the tour starts, and returns how many whole seconds that took.
pub fn seconds_until_tour(edit world: World) -> Int {
  for tick in 0..600 * ticks_per_second {
    world.step()
    if world.report().is_touring { return tick / ticks_per_second }
  }

  panic("the tour never came back")
}

pub fn look_back_to(edit world: World, seconds: Int) {
  world.obey(:look_back(seconds * ticks_per_second))
}

pub fn tap(edit world: World, place: Vec2) {
  world.obey(:point(place, true))
  world.obey(:point(place, false))
  world.obey(:leave)
}

pub fn drag(edit world: World, from: Vec2, to: Vec2) {
  world.obey(:point(from, true))
  world.obey(:point(to, true))
  world.obey(:point(to, false))
}

// One drag over the whole tray, a row at a time, which stays for a second at each place.
pub fn sweep(
  edit world: World,
  tool: Tool,
  columns: Int = 13,
  rows: Int = 8,
  first: Vec2 = Vec2.zero(),
  apart: Vec2 = vec2(24, 25),
) {
  world.obey(:choose(tool))
  for row in 0..rows {
    for column in 0..columns {
      world.obey(:point(first + vec2(F32(column), F32(row)) * apart, true))
      run(edit world, 1)
    }
  }

  world.obey(:leave)
}

// A quick way to get cracks, even in the tour's tray. Most of the clay stays wet.
pub fn crack(edit world: World) {
  touch_clay(edit world, :blow(grid.size / 2, 20, 0.8))
  run_ticks(edit world, 10)
}

pub fn combed(seed: Int) -> World {
  var world = World(seed)
  for y in 1..8 {
    drag(edit world, vec2(10, F32(y) * 22), vec2(280, F32(y) * 20))
  }

  world.obey(:leave)
  world
}

// A crack starts in this cell, and can't pay for its first stride.
pub fn with_one_dry_cell() -> World {
  var tray = Tray(1)
  tray.warm(grid.cell_at(vec2(100, 80)), 2)
  with_tray(tray)
}

pub fn caption_of(world: World) -> Text { words.caption(world.report()) }

pub fn figures_of(world: World) -> (Int, Int, Int) {
  (world.report().cracks, world.report().pieces, world.report().percent_spent)
}

pub fn grain_at(world: World, x: F32, y: F32) -> Vec2 {
  world.current.shown().slab.clay.grains[grid.cell_at(vec2(x, y))]
}
