// The tray is a grid of cells, each a millimeter square. They're numbered in rows from the top
// left. Places are measured in millimeters from that corner, with y running down.
import shading { Vec2, vec2 }

pub const columns = 288
pub const rows = 176
pub const cell_count = columns * rows
pub const size = vec2(F32(columns), F32(rows))

pub type Cell = Int where 0 <= it < cell_count

// The cell under a place, or the nearest one if the place is outside the tray.
pub fn cell_at(place: Vec2) -> Cell { row_at(place.y) * columns + column_at(place.x) }

pub fn center(cell: Cell) -> Vec2 { vec2(F32(cell % columns) + 0.5, F32(cell / columns) + 0.5) }

pub fn contains(place: Vec2) -> Bool { 0 <= place.x <= size.x and 0 <= place.y <= size.y }

// How far it is to the nearer side of the tray, and to the nearer of its top and bottom.
pub fn distances_to_rim(place: Vec2) -> Vec2 { place.min(size - place) }

pub fn nearest_on_rim(place: Vec2) -> Vec2 {
  (distances, corner) = (distances_to_rim(place), (place / size).map(shading.round) * size)
  if distances.x < distances.y { vec2(corner.x, place.y) } else { vec2(place.x, corner.y) }
}

// The cells whose centers are within `radius` of a place, in order.
pub fn cells_near(place: Vec2, radius: F32) -> List<Cell> {
  var cells = List<Cell>()
  for row in row_at(place.y - radius)..=row_at(place.y + radius) {
    for column in column_at(place.x - radius)..=column_at(place.x + radius) {
      x = F32(column) + 0.5 - place.x
      y = F32(row) + 0.5 - place.y
      if x * x + y * y <= radius * radius { cells.push(row * columns + column) }
    }
  }

  cells
}

// The cells of a strip that lies across a heading, in order. It goes `half_width` ahead of a place
// and behind it, and at least `reach` to each side.
pub fn cells_across(place: Vec2, heading: Vec2, reach: F32, half_width: F32) -> List<Cell> {
  claim every cell in result { distance_ahead(cell, place, heading).abs() < half_width }

  extent = vec2(heading.y, heading.x).abs() * reach + half_width
  var cells = List<Cell>()
  for row in row_at(place.y - extent.y)..=row_at(place.y + extent.y) {
    for column in column_at(place.x - extent.x)..=column_at(place.x + extent.x) {
      ahead = (F32(column) + 0.5 - place.x) * heading.x + (F32(row) + 0.5 - place.y) * heading.y
      if ahead.abs() < half_width { cells.push(row * columns + column) }
    }
  }

  cells
}

pub spec fn distance_ahead(cell: Cell, place: Vec2, heading: Vec2) -> F32 {
  (center(cell).x - place.x) * heading.x + (center(cell).y - place.y) * heading.y
}

fn column_at(x: F32) -> Int { x.to_int_clamped(0, columns - 1) }

fn row_at(y: F32) -> Int { y.to_int_clamped(0, rows - 1) }

expect center(cell_at(vec2(7.9, 3.1))) == vec2(7.5, 3.5)
expect cell_at(vec2(9999, 9999)) == cell_count - 1
expect cells_near(vec2(0.5, 0.5), 1) == [0, 1, columns]
expect cells_near(vec2(-20, 50), 10).is_empty()
expect cells_across(vec2(5.5, 0.5), vec2(0, 1), 1, 0.4) == [4, 5, 6]
