// The forces in the clay: how drying loads it, where it gives way, and what a crack sets free.
import random { Rng }
import shading { Vec2, exp, vec2 }
import ./axis { Axis }
import ./clay { Clay }
import ./cuts { Corner }
import ./grid { Cell, cell_count, columns, rows }
import ./grip { Grip }
import ./plates { PlateId, Plates }
import ./stress { Share, Stress, whole_share }

// The stress that breaks the weakest clay. Everything else here is measured against it.
pub const least_strength: F32 = 100_000

// The strength of a cell where no crack can start, as there's one beside it already.
pub const unbreakable = 1_000_000_000

// No crack starts within this many millimeters of another, or of the rim.
const clearance = 2

// What a millimeter of crack costs, for each millimeter of the clay's depth.
const toughness: F32 = 0.9 * least_strength

// A crack relieves the clay on each side for this many times its depth. The tray holds the rest.
const reach_per_depth: F32 = 7

// A millimeter of crack draws on a strip that fades out this far ahead and behind. The strips
// overlap, so that the grid leaves no mark on the stress.
const strip_half_width: F32 = 2

pub spec fn is_within_2_mm_of_rim(cell: Int) -> Bool {
  not (2 <= cell % columns < columns - 2 and 2 <= cell / columns < rows - 2)
}

// Whether all of a cell is within 2 mm of a corner, both across the tray and down it.
pub spec fn is_within_2_mm(cell: Cell, corner: Corner) -> Bool {
  -2 <= cell % columns - corner % (columns + 1) < 2
    and -2 <= cell / columns - corner / (columns + 1) < 2
}

pub type Slab {
  pub clay: Clay,
  pub readonly stress: Stress,
  grips: List<Grip>,
  pub readonly strengths: List<Size>,
} where strengths.size == cell_count
  // The figures are written out, so that a slip in a constant is noticed.
  claim every strength in @strengths { 100_000 <= strength <= 120_000 or strength == 1_000_000_000 }

pub fn Slab.new(edit rng: Rng) -> Slab {
  claim every cell: Cell {
    (result.strengths[cell] == unbreakable) == is_within_2_mm_of_rim(cell)
  }

  Slab {
    clay: Clay(rng.below(1_000_000)),
    stress: Stress(),
    grips: List.filled_by(cell_count, cell => grip_in_tray(grid.center(cell))),
    strengths: random_strengths(edit rng),
  }
}

// Clay sticks to the tray's floor but not to its rim, so the rim acts as a crack would.
fn grip_in_tray(place: Vec2) -> Grip {
  freed = grid.distances_to_rim(place).map(distance => relief(distance, 20))
  Grip {}.loosened(vec2(0, 1), 1 - freed.x, 1).loosened(vec2(1, 0), 1 - freed.y, 1)
}

fn random_strengths(edit rng: Rng) -> List<Size> {
  claim result.size == cell_count and is_fresh(result)

  var strengths = List<Size>()
  for cell in 0..cell_count {
    (column, row) = (cell % columns, cell / columns)
    to_rim = min(min(column, columns - 1 - column), min(row, rows - 1 - row))
    strengths.push(if to_rim < clearance { unbreakable } else { random_strength(edit rng) })
  }

  strengths
}

spec fn is_fresh(strengths: [Size]) -> Bool {
  every cell, strength in strengths {
    if is_within_2_mm_of_rim(cell) {
      strength == unbreakable
    } else {
      100_000 <= strength <= 120_000
    }
  }
}

// Most of the clay is sound, and a few cells have flaws.
fn random_strength(edit rng: Rng) -> Size {
  claim 100_000 <= result <= 120_000

  (least_strength * (1 + 0.2 * F32(rng.float()).sqrt())).to_int_clamped(0, unbreakable)
}

// How much of its grip across a crack the clay loses at this distance.
fn relief(distance: F32, reach: F32) -> F32 { 0.98 * max(1 - distance / reach, 0).powi(2) }

pub fn Slab.warm(edit self, cell: Cell, heat: F32) {
  load = @clay.dry(cell, heat) * @grips[cell].total * least_strength
  @stress.build(cell, load.to_int_clamped(0, unbreakable))
}

pub spec fn Slab.overload(self, cell: Cell) -> Int { @stress.stored[cell] - @strengths[cell] }

pub spec fn Slab.is_most_overloaded(self, cell: Cell) -> Bool {
  @overload(cell) > 0 and every other: Cell { @overload(other) <= @overload(cell) }
}

pub fn Slab.breaking_point(self) -> Cell? { @stress.most_overloaded(@strengths) }

pub fn Slab.forbid_cracks_near(edit self, corner: Corner) {
  claim every cell: Cell {
    @strengths[cell]
      == if is_within_2_mm(cell, corner) { unbreakable } else { (old @strengths)[cell] }
  }

  (x, y) = cuts.column_and_row(corner)
  for row in max(y - clearance, 0)..min(y + clearance, rows) {
    (left, right) = (max(x - clearance, 0), min(x + clearance, columns))
    @strengths[row * columns + left..row * columns + right].fill(unbreakable)
  }
}

// The way that a crack would rather run here. Where the clay is held evenly, its grain decides.
pub fn Slab.easiest_axis(self, cell: Cell) -> Axis {
  @grips[cell].tearing_axis() + @clay.grains[cell] * 1.1
}

// How much clay a crack has to part, in millimeters of depth. The grain is like fibers. Parting
// them is cheap and frees a narrow band, and cutting through them is dear and frees a wide one. So
// combed clay breaks into long, thin plates.
fn Slab.section(self, cell: Cell, heading: Vec2) -> F32 {
  @clay.depths[cell] * exp(-0.7 * @clay.grains[cell].dot(axis.along(heading)))
}

fn price(section: F32) -> Int { (toughness * section).to_int_clamped(1, unbreakable) }

// Tries to pay for a millimeter of crack, out of the stress beside it in its own plate.
pub fn Slab.pay_for_crack(
  edit self,
  place: Vec2,
  heading: Vec2,
  plates: Plates,
  plate: PlateId,
) -> Bool {
  claim @strengths == old @strengths
  claim if result { @stress.spent > old @stress.spent } else { identical(self, old self) }

  // It takes the full price, and only from clay in that plate that's abreast of the place.
  spec under = grid.cell_at(place)
  claim if result {
    @stress.spent >= old @stress.spent + price((old self).section(under, heading))
      and not (old @clay).is_workable(under)
  }

  claim every payer: Cell {
    @stress.stored[payer] == (old @stress).stored[payer]
      or (plates.owners[payer] == plate and grid.distance_ahead(payer, place, heading).abs() < 2)
  }

  // Paste that hasn't set just flows, however stressed the clay is on either side.
  cell = grid.cell_at(place)
  if @clay.is_workable(cell) { return false }

  section = @section(cell, heading)
  loosened = @grips_after_crack(place, heading, reach_per_depth * section, plates, plate)
  shares = loosened.map(((beside, grip)) => share_freed(beside, @grips[beside], grip))
  if not @stress.pay(shares, price(section)) { return false }
  for (beside, grip) in loosened { @grips[beside] = grip }
  true
}

fn Slab.grips_after_crack(
  self,
  place: Vec2,
  heading: Vec2,
  reach: F32,
  plates: Plates,
  plate: PlateId,
) -> List<(Cell, Grip)> {
  claim every (cell, _) in result {
    plates.owners[cell] == plate and grid.distance_ahead(cell, place, heading).abs() < 2
  }

  var loosened = List<(Cell, Grip)>()
  for cell in grid.cells_across(place, heading, reach, strip_half_width) {
    if plates.owners[cell] != plate { continue }
    offset = grid.center(cell) - place
    weight = max(strip_half_width - offset.dot(heading).abs(), 0) / strip_half_width.powi(2)
    freed = relief(offset.cross(heading).abs(), reach)
    (across, along) = ((1 - freed).pow(weight), (1 - 0.2 * freed).pow(weight))
    loosened.push((cell, @grips[cell].loosened(heading, across, along)))
  }

  loosened
}

// A cell gives up as much of its stress as it loses of its grip.
fn share_freed(cell: Cell, before: Grip, after: Grip) -> Share {
  freed = (before.total - after.total) / (before.total + 1e-9)
  Share { cell, parts: (freed * F32(whole_share)).round().to_int_clamped(0, whole_share) }
}
