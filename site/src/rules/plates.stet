// The plates that the clay has broken into, and their family tree. An area is a count of cells, so
// it's in square millimeters and is never rounded.
import ./grid { Cell, cell_count }

// Plates are numbered in the order that they came to be, so the whole slab is 0.
pub type PlateId = Size

// A plate breaks in two, and its children are numbered `first_child` and the one after that.
pub data Plate { area: Size, parent: PlateId? = none, first_child: PlateId? = none }

pub type Plates { pub readonly all: List<Plate>, pub readonly owners: List<PlateId> }
  where owners.size == cell_count
  // The areas of a plate's children add up exactly to its own.
  claim every plate in @all {
    if plate.first_child is some(child) {
      child + 1 < @all.size and @all[child].area + @all[child + 1].area == plate.area
    }
  }
  // A plate has no children but those two.
  claim every id, plate in @all {
    if plate.parent is some(parent) {
      parent < id and @all[parent].first_child is some(child) and child <= id <= child + 1
    }
  }
  // The areas are the real ones. Each cell is in an unbroken plate, which has as many as it says.
  claim every owner in @owners { owner < @all.size and @all[owner].first_child is none }
  claim every id, plate in @all {
    if plate.first_child is none { plate.area == area_of(@owners, id) }
  }
  // No plate is empty.
  claim every plate in @all { plate.area > 0 }

fn area_of(owners: [PlateId], id: Int) -> Size { owners.count(owner => owner == id) }

pub fn Plates.new() -> Plates {
  Plates { all: [Plate { area: cell_count }], owners: List.filled(cell_count, 0) }
}

// How many unbroken plates there are.
pub fn Plates.piece_count(self) -> Int { (@all.size + 1) / 2 }

// Breaks the plate that `place` is in. Its marked cells become one child, and the rest the other.
pub fn Plates.split(edit self, place: Cell, is_marked: [Bool]) {
  require is_marked.size == cell_count
  proved require any cell, owner in @owners { owner == @owners[place] and is_marked[cell] }
  proved require any cell, owner in @owners { owner == @owners[place] and not is_marked[cell] }
  claim @all.size == (old @all).size + 2
  claim every id, plate in old @all { @all[id].area == plate.area }
  claim every cell, owner in old @owners {
    if owner == (old @owners)[place] {
      @all[@owners[cell]].parent == owner
        and @owners[cell] == (old @all).size + (if is_marked[cell] { 0 } else { 1 })
    } else {
      @owners[cell] == owner
    }
  }

  // Two cells that shared a plate still do, unless it was this one and only one of them is marked.
  claim every one: Cell {
    every other: Cell {
      (@owners[one] == @owners[other])
        == ((old @owners)[one] == (old @owners)[other]
          and ((old @owners)[one] != (old @owners)[place] or is_marked[one] == is_marked[other]))
    }
  }

  parent = @owners[place]
  first = @all.size
  reassign(edit @owners, parent, first, is_marked)
  @all[parent].first_child = first
  @all.push(Plate { area: area_of(@owners, first), parent })
  @all.push(Plate { area: area_of(@owners, first + 1), parent })
}

fn reassign(edit owners: [PlateId], parent: PlateId, first: PlateId, is_marked: [Bool]) {
  proved require parent < first and every owner in owners { owner < first }

  for cell in 0..owners.size {
    invariant every k in 0..owners.size {
      if k < cell and (old owners)[k] == parent {
        owners[k] == (if is_marked[k] { first } else { first + 1 })
      } else {
        owners[k] == (old owners)[k]
      }
    }

    invariant area_of(owners, parent) + area_of(owners, first) + area_of(owners, first + 1)
      == area_of(old owners, parent)
    invariant every id in 0..first {
      id == parent or area_of(owners, id) == area_of(old owners, id)
    }

    if owners[cell] == parent {
      owners[cell] = if is_marked[cell] { first } else { first + 1 }
    }
  }
}

// The other child of this plate's parent.
pub fn Plates.sibling(self, id: PlateId) -> PlateId? {
  first = try @all[try @all[id].parent].first_child
  if id == first { first + 1 } else { first }
}

// Whether a piece is this plate, or broke from it over any number of generations.
pub fn Plates.came_from(self, piece: PlateId, plate: PlateId) -> Bool {
  var found = piece
  while found > plate and @all[found].parent is some(parent) { found = parent }
  found == plate
}
