import ./grid

fn corner_at(x: Int, y: Int) -> Corner { cuts.top_left(y * grid.columns + x) }

test "an arm ends at another crack, and stays there" {
  var network = Network()
  network.start(corner_at(10, 10))
  network.start(corner_at(12, 10))
  for _ in 0..5 { network.extend(0, :right) }
  expect network.arms[0].trail == [corner_at(10, 10), corner_at(11, 10)]
  expect network.arms[0].ending == corner_at(12, 10)
  expect network.arms[1].ending is none
}

test "a crack from rim to rim cuts the clay in two" {
  var network = Network()
  network.start(corner_at(10, 10))
  for _ in 0..grid.rows { network.extend(0, :up) }
  expect network.cuts.piece_apart(9, 10) is none
  for _ in 0..grid.rows { network.extend(1, :down) }
  expect network.cuts.piece_apart(9, 10)?.count(is_in => is_in) == 10 * grid.rows
}

test "an arm may waver, but ends if it comes around to its own trail" {
  var network = Network()
  network.start(corner_at(10, 10))
  for way in [Way.right, Way.up, Way.down, Way.down, Way.left] { network.extend(0, way) }
  expect network.arms[0].ending is none
  network.extend(0, :up)
  expect network.arms[0].ending == corner_at(10, 10)
}
