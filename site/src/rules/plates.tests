fn left_of(column: Int) -> List<Bool> {
  List.filled_by(cell_count, cell => cell % grid.columns < column)
}

test "a split breaks one plate, and the pieces remember where they came from" {
  var plates = Plates()
  plates.split(0, left_of(10))
  plates.split(50, left_of(30))
  expect plates.all.map(plate => plate.area / grid.rows) == [288, 10, 278, 20, 258]
  expect (plates.owners[9], plates.owners[10], plates.owners[30]) == (1, 3, 4)
  expect plates.piece_count() == 3
  expect (plates.sibling(0), plates.sibling(3), plates.sibling(2)) == (none, some(4), some(1))
  expect [0, 1, 2, 3, 4].filter(plate => plates.came_from(4, plate)) == [0, 2, 4]
}
