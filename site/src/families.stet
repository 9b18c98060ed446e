// Colors each piece of the mosaic by the parent plate that it came from.
import shading { Rgb, srgb, white }
import ./rules/plates { PlateId, Plates }

// No two look alike, even in the lighter and darker shades that pieces come in.
const glazes = [
  srgb(0x2f8f94), srgb(0xe8b04a), srgb(0xcf5a3c), srgb(0x35558f), srgb(0xecdfc2), srgb(0x7fa065),
  srgb(0x92456a), srgb(0x8cc4c9), srgb(0xe58a4e), srgb(0x2f6b58), srgb(0xdf9a96), srgb(0x7c7bb4),
  srgb(0x684420), srgb(0xe0b0f8), srgb(0x8c7468), srgb(0x5c2c68), srgb(0xc8e08c), srgb(0xa4bcf8),
  srgb(0x50505c), srgb(0x987420), srgb(0x80e0b0), srgb(0xb074b0), srgb(0xe0c8e0), srgb(0x506820),
  srgb(0x742c2c), srgb(0x5cbcec), srgb(0x2080b0), srgb(0x685098), srgb(0x748c8c), srgb(0xa45c5c),
  srgb(0x38a480), srgb(0xf8bc8c), srgb(0x44c8c8), srgb(0x5c3850), srgb(0xf8b0d4), srgb(0xb0d4b0),
]

pub const most_families = glazes.size

pub type FamilyCount = Int where 2 <= it <= most_families

// The plates that head the families. They're found by going down the family tree, always into the
// largest plate that has broken, so that no one color takes over the mosaic.
pub fn parents(plates: Plates, count: FamilyCount) -> List<PlateId> {
  var found: List<PlateId> = [0]
  while found.size < count {
    broken = found.filter(id => plates.all[id].first_child is not none)
    largest = broken.max_by(id => plates.all[id].area) else break
    first = plates.all[largest].first_child else panic("it has broken")
    (heir, other) = if is_heir(plates, first) { (first, first + 1) } else { (first + 1, first) }
    found = found.map(id => if id == largest { heir } else { id }) + [other]
  }

  found
}

// A plate's larger child is its heir, and keeps its color. So a break recolors as little as it can.
fn is_heir(plates: Plates, plate: PlateId) -> Bool {
  sibling = plates.sibling(plate) else return false
  (plates.all[plate].area, plate) > (plates.all[sibling].area, sibling)
}

// The plate that this one descends from through heirs alone.
pub fn founder(plates: Plates, plate: PlateId) -> PlateId {
  var found = plate
  while is_heir(plates, found) and plates.all[found].parent is some(parent) { found = parent }
  found
}

// The color of every plate, by its number.
pub fn colors(plates: Plates, count: FamilyCount) -> List<Rgb> {
  heads = parents(plates, count)
  var all = List.filled(plates.all.size, white)
  for id, plate in plates.all {
    if plate.parent is some(parent) { all[id] = all[parent] }
    if heads.find(id) is some(number) { all[id] = glazes[number] }
  }

  all
}

// The areas of a piece, of the other child of its parent, and of that parent.
pub data Kin { piece: Int, sibling: Int, parent: Int }

pub fn kin(plates: Plates, piece: PlateId) -> Kin? {
  claim if result is some(areas) { areas.piece + areas.sibling == areas.parent }
  claim (result is none) == (plates.all[piece].parent is none)
  claim if result is some(areas) and plates.all[piece].parent is some(parent) {
    areas.piece == plates.all[piece].area and areas.parent == plates.all[parent].area
  }

  Kin {
    piece: plates.all[piece].area,
    sibling: plates.all[try plates.sibling(piece)].area,
    parent: plates.all[try plates.all[piece].parent].area,
  }
}
