import random
import shading { direction, vec2 }
import ./samples

test "a touch is said to affect a tray just when it changes the clay" {
  var patchy = Tray(1), rng = random.new(1), felt = 0
  for cell in grid.cells_near(vec2(60, 88), 110) { patchy.warm(cell, 2) }
  for cell in grid.cells_near(vec2(170, 88), 70) { patchy.warm(cell, 0.2) }
  for _ in 0..40 {
    place = samples.anywhere(edit rng, beyond: 0.2)
    for touch in [
      Touch.comb(place, 15, direction(1)),
      :heap(place, 30, -0.2),
      :blow(place, 42, 0.004),
    ] {
      var tray = copy patchy
      touch.apply(edit tray)
      expect touch.affects(patchy) == (tray.slab.clay != patchy.slab.clay)
      if touch.affects(patchy) { felt += 1 }
    }
  }

  expect 20 < felt < 100
}

test "shaking affects a tray until the last of its clay has set" {
  var tray = Tray(1)
  for cell in 1..grid.cell_count { tray.warm(cell, 0.2) }
  expect Touch.shake(vec2(3, 0)).affects(tray)
  tray.warm(0, 0.2)
  expect not Touch.shake(vec2(3, 0)).affects(tray)
}
