import ./rules/grid

// Each cut runs down the tray, just left of its column.
fn cut_at(columns: [Int]) -> Plates {
  var plates = Plates()
  for column in columns {
    plates.split(column, List.filled_by(grid.cell_count, cell => cell % grid.columns < column))
  }

  plates
}

test "two pieces share a color just when they came from the same parent" {
  columns = List.filled_by(50, k => 1 + (k + 1) * 107 % 283)
  count = each(2, 3, 13, most_families)
  plates = cut_at(columns)
  (heads, painted) = (parents(plates, count), colors(plates, count))
  expect heads.size == count and heads.sum(id => plates.all[id].area) == grid.cell_count

  pieces = columns.map(column => plates.owners[column])
  for one in pieces {
    for other in pieces {
      are_related = heads.any(head => plates.came_from(one, head) and plates.came_from(other, head))
      expect (painted[one] == painted[other]) == are_related
    }
  }
}

test "the largest plate is divided into families first, and its heir keeps its place" {
  plates = cut_at([10, 3, 200])
  expect parents(plates, 3) == [5, 1, 6]
  expect parents(plates, 12).size == 4 and parents(Plates(), 12) == [0]
}

test "a piece's kin are its parent and that parent's other child, even once that has broken" {
  plates = cut_at([10, 3, 8])
  expect kin(plates, plates.owners[0]) == Kin { piece: 528, sibling: 1232, parent: 1760 }
  expect kin(Plates(), 0) is none
}
