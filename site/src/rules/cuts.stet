// Which sides of the cells have been cut. A crack runs between cells, from corner to corner, so it
// takes up none of the clay's area.
import shading { Vec2, vec2 }
import ./grid { Cell, cell_count, columns, rows }

part proofs/cuts

const corners_across = columns + 1
pub const corner_count = corners_across * (rows + 1)

// Corners are numbered in rows, as cells are.
pub type Corner = Int where 0 <= it < corner_count

pub type Way = left | right | up | down

pub fn top_left(cell: Cell) -> Corner {
  claim column_and_row(result) == (cell % columns, cell / columns)

  cell + cell / columns
}

pub fn column_and_row(corner: Corner) -> (Int, Int) {
  (corner % corners_across, corner / corners_across)
}

pub fn place_of(corner: Corner) -> Vec2 {
  (column, row) = column_and_row(corner)
  vec2(F32(column), F32(row))
}

pub fn is_on_rim(corner: Corner) -> Bool {
  not (0 < corner % corners_across < columns and 0 < corner / corners_across < rows)
}

pub fn next_corner(corner: Corner, way: Way) -> Corner {
  require not is_on_rim(corner)

  match way {
    :left => corner - 1
    :right => corner + 1
    :up => corner - corners_across
    :down => corner + corners_across
  }
}

// The two cells that a cut from this corner would pass between.
pub fn cells_beside(corner: Corner, way: Way) -> (Cell, Cell) {
  require not is_on_rim(corner)
  claim never panics

  start = min(corner, next_corner(corner, way))
  cell = start - start / corners_across
  (cell, if way is :left | :right { cell - columns } else { cell - 1 })
}

pub spec fn touches(cell: Cell, corner: Corner) -> Bool {
  (column, row) = column_and_row(corner)
  column - 1 <= cell % columns <= column and row - 1 <= cell / columns <= row
}

// Of the four cells around a corner, the one that a heading points into.
pub fn cell_ahead(corner: Corner, heading: Vec2) -> Cell {
  claim touches(result, corner)

  (below, above) = cells_beside(corner, if heading.x < 0 { :left } else { :right })
  if heading.y < 0 { above } else { below }
}

// For each corner, whether a cut runs to the right from it, and whether one runs down.
pub type Cuts { rightward: List<Bool>, downward: List<Bool> }
  where rightward.size == corner_count and downward.size == corner_count
  // The end of a row is never joined to the start of the next.
  claim every corner in 0..corner_count {
    if corner % corners_across % columns == 0 { @downward[corner] }
  }

// Whether two cells share a side that hasn't been cut.
pub spec fn Cuts.joins(self, one: Cell, other: Cell) -> Bool {
  (first, second) = (min(one, other), max(one, other))
  (second == first + 1 and not @downward[top_left(second)])
    or (second == first + columns and not @rightward[top_left(second)])
}

// Whether the marked cells could be lifted out of the tray without tearing any clay.
pub spec fn Cuts.is_loose(self, part: [Bool]) -> Bool {
  part.size == cell_count and every one: Cell {
    every other: Cell {
      if @joins(one, other) { part[one] == part[other] }
    }
  }
}

// Two cells are in one piece if there's no way to lift out one without the other.
pub spec fn Cuts.in_one_piece(self, one: Cell, other: Cell) -> Bool {
  every part: List<Bool> {
    if @is_loose(part) { part[one] == part[other] }
  }
}

// Whether the side that runs this way from a corner is still whole.
pub spec fn Cuts.is_whole(self, corner: Corner, way: Way) -> Bool {
  require not is_on_rim(corner)

  (one, other) = cells_beside(corner, way)
  @joins(one, other)
}

// Whether all four sides that meet at a corner are.
pub spec fn Cuts.is_intact(self, corner: Corner) -> Bool {
  not is_on_rim(corner)
    and @is_whole(corner, :left)
    and @is_whole(corner, :right)
    and @is_whole(corner, :up)
    and @is_whole(corner, :down)
}

// Whether these are the earlier cuts and the one that runs this way from a corner.
pub spec fn Cuts.adds_cut(self, earlier: Cuts, corner: Corner, way: Way) -> Bool {
  require not is_on_rim(corner)

  parted = cells_beside(corner, way)
  every one: Cell {
    every other: Cell {
      @joins(one, other)
        == (earlier.joins(one, other) and (one, other) != parted and (other, one) != parted)
    }
  }
}

// The clay starts out cut all around the rim, and nowhere else.
pub fn Cuts.new() -> Cuts {
  claim every corner: Corner { is_on_rim(corner) or result.is_intact(corner) }
  claim every one: Cell {
    every other: Cell { result.in_one_piece(one, other) }
  } by {
    joined_to_first(result, one)
  }

  Cuts {
    rightward: List.filled_by(corner_count, corner => corner / corners_across % rows == 0),
    downward: List.filled_by(corner_count, corner => corner % corners_across % columns == 0),
  }
}

pub fn Cuts.cut(edit self, corner: Corner, way: Way) {
  require not is_on_rim(corner)
  claim @adds_cut(old self, corner, way)

  start = min(corner, next_corner(corner, way))
  if way is :left | :right { @rightward[start] = true } else { @downward[start] = true }
}

// Marks the cells that are still joined to `start`, or gives none if `other` is one of them.
pub fn Cuts.piece_apart(self, start: Cell, other: Cell) -> List<Bool>? {
  claim (result is none) == @in_one_piece(start, other)
  claim if result is some(piece) {
    @is_loose(piece) and every cell: Cell { piece[cell] == @in_one_piece(start, cell) }
  }

  var is_reached = List.filled(cell_count, false)
  var waiting: List<Cell> = [start]
  while waiting.pop() is some(cell) {
    invariant is_reached.size == cell_count and not is_reached[other]
    invariant is_reached[start] or waiting.has(start)
    invariant every found in waiting { @in_one_piece(start, found) }
    invariant every found: Cell {
      if is_reached[found] { @in_one_piece(start, found) }
    }

    invariant every found: Cell {
      every next: Cell {
        if is_reached[found] and @joins(found, next) { is_reached[next] or waiting.has(next) }
      }
    }

    if cell == other { return none }
    if is_reached[cell] { continue }
    is_reached[cell] = true
    corner = top_left(cell)
    if not @downward[corner] { waiting.push(cell - 1) }
    if not @downward[corner + 1] { waiting.push(cell + 1) }
    if not @rightward[corner] { waiting.push(cell - columns) }
    if not @rightward[corner + corners_across] { waiting.push(cell + columns) }
  }

  prove @is_loose(is_reached)
  is_reached
}

test "a heading points into one of a corner's four cells" {
  heading = vec2(F32(each(-0.5, 0.5)), F32(each(-0.5, 0.5)))
  corner = top_left(grid.cell_at(vec2(40, 30)))
  expect grid.center(cell_ahead(corner, heading)) == vec2(40, 30) + heading
}

test "a cell comes loose when the last of its four sides is cut" {
  cell = grid.cell_at(vec2(40, 30))
  var cuts = Cuts(), corner = top_left(cell)
  expect place_of(corner) == vec2(40, 30)
  for way in [Way.right, Way.down, Way.left, Way.up] {
    expect cuts.piece_apart(cell, 0) is none
    (one, other) = cells_beside(corner, way)
    expect one == cell or other == cell
    cuts.cut(corner, way)
    corner = next_corner(corner, way)
  }

  expect cuts.piece_apart(cell, 0) == List.filled_by(cell_count, k => k == cell)
  expect cuts.piece_apart(0, cell) == List.filled_by(cell_count, k => k != cell)
}
