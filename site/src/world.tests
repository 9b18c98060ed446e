// Shortcuts that no visitor has, for other tests to begin with. The world's tests are in a file for
// each rule, which README.md lists.
import ./rules/touch { Touch }

pub fn with_tray(take tray: Tray) -> World { World { ..World(1), current: Experiment(tray) } }

pub fn touch_clay(edit world: World, touch: Touch) {
  experiment.touch_now(edit world.current, touch)
}

pub fn skip_to_tour(edit world: World) {
  while not world.idle.is_up() { world.idle.tick() }
  world.step()
}
