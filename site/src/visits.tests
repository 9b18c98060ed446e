// Things that a visitor might do, for other tests to begin with.
import shading { vec2 }
import ./hand { Tool }
import ./rules/tray { ticks_per_second }
import ./world { World }

// One drag over the whole tray, which stays for a second at each of 104 places.
pub fn sweep(edit world: World, tool: Tool) {
  world.obey(:choose(tool))
  for row in 0..8 {
    for column in 0..13 {
      world.obey(:point(vec2(F32(24 * column), F32(25 * row)), true))
      for _ in 0..ticks_per_second { world.step() }
    }
  }

  world.obey(:leave)
}

pub fn wait_until_finished(edit world: World) {
  for _ in 0..120 {
    if world.report().stage == :finished { return }
    for _ in 0..ticks_per_second { world.step() }
  }

  panic("the mosaic was never finished")
}
