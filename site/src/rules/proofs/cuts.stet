// What one more cut does to the pieces of the clay.
part of cuts

// A cut touches only the two corners at its ends.
pub proof fn cut_spares_other_corners(earlier: Cuts, later: Cuts, corner: Corner, way: Way) {
  require not is_on_rim(corner) and later.adds_cut(earlier, corner, way)
  claim every spared: Corner {
    if earlier.is_intact(spared) and spared != corner and spared != next_corner(corner, way) {
      later.is_intact(spared)
    }
  }
}

// After a cut to a corner that had none, the clay still joins up around that corner.
pub proof fn clay_joins_around_tip(earlier: Cuts, later: Cuts, corner: Corner, way: Way) {
  require not is_on_rim(corner) and later.adds_cut(earlier, corner, way)
  require earlier.is_intact(next_corner(corner, way))
  claim later.in_one_piece(cells_beside(corner, way).0, cells_beside(corner, way).1)
}

// A cut frees nothing if it was there already, or if its two sides are still in one piece.
pub proof fn cut_frees_nothing(earlier: Cuts, later: Cuts, corner: Corner, way: Way) {
  require not is_on_rim(corner) and later.adds_cut(earlier, corner, way)
  require not earlier.is_whole(corner, way)
    or later.in_one_piece(cells_beside(corner, way).0, cells_beside(corner, way).1)
  claim every one: Cell {
    every other: Cell {
      later.in_one_piece(one, other) == earlier.in_one_piece(one, other)
    }
  }
}

// Otherwise it frees the piece on one side, and parts no other cells.
pub proof fn cut_frees_one_piece(
  earlier: Cuts,
  later: Cuts,
  corner: Corner,
  way: Way,
  piece: List<Bool>,
  one: Cell,
  other: Cell,
) {
  require not is_on_rim(corner) and later.adds_cut(earlier, corner, way)
  require later.is_loose(piece) and not piece[cells_beside(corner, way).1]
  require every cell: Cell {
    piece[cell] == later.in_one_piece(cells_beside(corner, way).0, cell)
  }

  claim later.in_one_piece(one, other)
    == (earlier.in_one_piece(one, other) and piece[one] == piece[other])

  (inside, outside) = cells_beside(corner, way)

  prove every part: List<Bool> {
    if later.is_loose(part) and earlier.in_one_piece(one, other) and piece[one] == piece[other] {
      part[one] == part[other]
    }
  } by {
    // With the piece stuck back across the cut, this part was loose before too.
    mended =
      range_list(0, cell_count).map(cell => if piece[cell] { part[outside] } else { part[cell] })
    prove earlier.is_loose(mended)
  }
}

// Each cell is joined to an earlier one, and so to the first.
proof fn joined_to_first(cuts: Cuts, last: Cell) {
  require every cell in 1..cell_count {
    cuts.joins(cell, if cell < columns { cell - 1 } else { cell - columns })
  }

  claim cuts.in_one_piece(0, last)

  if last > 0 {
    joined_to_first(cuts, if last < columns { last - 1 } else { last - columns })
  }
}
