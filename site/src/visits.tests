// Things that a visitor might do to a world, and see of it, for other tests to use.
import shading { Vec2, vec2 }
import ./hand { Tool }
import ./rules/tray { ticks_per_second }
import ./words
import ./world { World }

pub fn run_ticks(edit world: World, ticks: Int) {
  for _ in 0..ticks { world.step() }
}

pub fn run(edit world: World, seconds: Int) { run_ticks(edit world, seconds * ticks_per_second) }

// Turns the sun on, and leaves it on after these seconds.
pub fn bake(edit world: World, seconds: Int) {
  world.obey(:set_sun(true))
  run(edit world, seconds)
}

pub fn caption_of(world: World) -> Text { words.caption(world.report()) }

// This goes by the Clay lens's caption.
pub fn wait_until_finished(edit world: World) {
  for _ in 0..120 * ticks_per_second {
    if caption_of(world).starts_with("The mosaic is finished.") { return }
    world.step()
  }

  panic("the mosaic was never finished")
}

pub fn finish_mosaic(edit world: World) {
  world.obey(:set_sun(true))
  wait_until_finished(edit world)
}

// One drag over the whole tray, a row at a time, which stays for a second at each place.
pub fn sweep(
  edit world: World,
  tool: Tool,
  columns: Int = 13,
  rows: Int = 8,
  first: Vec2 = Vec2.zero(),
  apart: Vec2 = vec2(24, 25),
) {
  world.obey(:choose(tool))
  for row in 0..rows {
    for column in 0..columns {
      world.obey(:point(first + vec2(F32(column), F32(row)) * apart, true))
      run(edit world, 1)
    }
  }

  world.obey(:leave)
}
