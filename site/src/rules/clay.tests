const middle = vec2(100.5, 80.5)
const under = grid.cell_at(middle)
const far_away = grid.cell_at(vec2(200, 80))

test "combing to and fro lays a grain along the stroke, and only under the comb" {
  var clay = Clay(1)
  for way in [3, -3, 3] { clay.comb(middle, 10, vec2(0, F32(way))) }
  expect (clay.grains[under] - axis.along(vec2(0, 1))).length() < 0.05
  expect clay.grains[far_away] == Vec2.zero()
}

test "shaking lays a grain across the motion, all over the tray" {
  var clay = Clay(1)
  for way in [50, -50, 50] { clay.shake(vec2(0, F32(way))) }
  expect clay.grains.all(grain => (grain - axis.along(vec2(1, 0))).length() < 0.05)
}

test "a heap dries later than a hollow, and neither passes its limit" {
  var clay = Clay(1)
  clay.heap(middle, 10, 99)
  clay.heap(grid.center(far_away), 10, -99)
  expect (clay.depths[under], clay.depths[far_away]) == (greatest_depth, least_depth)
  expect clay.dry(under, setting_dryness) == 0
  expect clay.dry(far_away, setting_dryness) > 0
}

test "clay that has set can't be worked" {
  var clay = Clay(1)
  _ = clay.dry(under, 0.5)
  clay.comb(middle, 10, vec2(3, 0))
  clay.shake(vec2(30, 0))
  clay.heap(middle, 10, 1)
  expect clay.grains[under] == Vec2.zero() and clay.depths[under] == Clay(1).depths[under]
}
