// Colors each piece of the mosaic by the parent plate that it came from.
import shading { Rgb, srgb, white }
import ./rules/plates { PlateId, Plates }

const glazes = [
  srgb(0x2f8f94), srgb(0xe8b04a), srgb(0xcf5a3c), srgb(0x35558f), srgb(0xecdfc2), srgb(0x7fa065),
  srgb(0x92456a), srgb(0x8cc4c9), srgb(0xe58a4e), srgb(0x2f6b58), srgb(0xdf9a96), srgb(0x7c7bb4),
]

// Each glaze also comes paler and darker.
pub const most_families = 3 * glazes.size

pub type FamilyCount = Int where 2 <= it <= most_families

// The plates that head the families. They're found by going down the family tree, always into the
// largest plate that has broken, so that no one color takes over the mosaic.
pub fn parents(plates: Plates, count: FamilyCount) -> List<PlateId> {
  var found: List<PlateId> = [0]
  while found.size < count {
    broken = found.filter(id => plates.all[id].first_child is not none)
    largest = broken.max_by(id => plates.all[id].area) else break
    first = plates.all[largest].first_child else panic("it has broken")
    (heir, other) = if is_heir(plates, first) { (first, first + 1) } else { (first + 1, first) }
    found = found.map(id => if id == largest { heir } else { id }) + [other]
  }

  found
}

// A plate's larger child is its heir, and keeps its color. So a break recolors as little as it can.
fn is_heir(plates: Plates, plate: PlateId) -> Bool {
  sibling = plates.sibling(plate) else return false
  (plates.all[plate].area, plate) > (plates.all[sibling].area, sibling)
}

// The plate that this one descends from through heirs alone.
pub fn founder(plates: Plates, plate: PlateId) -> PlateId {
  var found = plate
  while is_heir(plates, found) and plates.all[found].parent is some(parent) { found = parent }
  found
}

// The color of every plate, by its number.
pub fn colors(plates: Plates, count: FamilyCount) -> List<Rgb> {
  heads = parents(plates, count)
  var all = List.filled(plates.all.size, white)
  for id, plate in plates.all {
    if plate.parent is some(parent) { all[id] = all[parent] }
    if heads.find(id) is some(number) { all[id] = family_color(number) }
  }

  all
}

fn family_color(number: Int) -> Rgb {
  glaze = glazes[number % glazes.size]
  match number / glazes.size {
    0 => glaze
    1 => glaze.mix(white, 0.22)
    else => glaze * 0.5
  }
}

// The areas of a piece, of the other child of its parent, and of that parent.
pub data Kin { piece: Int, sibling: Int, parent: Int }

pub fn kin(plates: Plates, piece: PlateId) -> Kin? {
  claim if result is some(areas) { areas.piece + areas.sibling == areas.parent }
  claim (result is none) == (plates.all[piece].parent is none)

  Kin {
    piece: plates.all[piece].area,
    sibling: plates.all[try plates.sibling(piece)].area,
    parent: plates.all[try plates.all[piece].parent].area,
  }
}
