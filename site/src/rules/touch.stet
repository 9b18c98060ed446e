// What a tool does to a tray, as a value that can be kept and done again.
import shading { Vec2, smoothstep }
import ./grid
import ./tray { Tray }

pub type Touch =
  | comb(place: Vec2, radius: F32, motion: Vec2)
  | shake(motion: Vec2)
  | heap(place: Vec2, radius: F32, height: F32)
  | blow(place: Vec2, radius: F32, heat: F32)

pub fn Touch.apply(self, edit tray: Tray) {
  match self {
    :comb(place, radius, motion) => tray.comb(place, radius, motion)
    :shake(motion) => tray.shake(motion)
    :heap(place, radius, height) => tray.heap(place, radius, height)
    :blow(place, radius, heat) => for cell in grid.cells_near(place, radius) {
      nearness = smoothstep(radius, 0, (grid.center(cell) - place).length())
      tray.warm(cell, nearness * heat)
    }
  }
}

// Whether it reaches any clay that it can change. Only wet clay can be worked, or damp clay dried.
pub fn Touch.affects(self, tray: Tray) -> Bool {
  clay = tray.slab.clay
  match self {
    :comb(place, radius, _) | :heap(place, radius, _) =>
      grid.cells_near(place, radius).any(cell => clay.is_workable(cell))
    :shake(_) => clay.is_wet_anywhere()
    :blow(place, radius, _) => grid.cells_near(place, radius).any(cell => clay.dryness[cell] < 1)
  }
}
