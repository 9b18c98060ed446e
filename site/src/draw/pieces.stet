// What sets one piece of the mosaic apart from its neighbors.
import gpu
import shading { Rgb, Vec2, random, vec2 }
import ../families
import ../rules/grid
import ../rules/plates { PlateId, Plates }
import ../experiment { Experiment }

// `tilt` is the slope at which the piece has settled, and `glaze` is its family's color.
pub data Piece { tilt: Vec2, glaze: Rgb }

pub type Pieces { owners: gpu.Buffer<u32>, looks: gpu.Buffer<Piece> }

pub fn Pieces.new() -> Pieces {
  Pieces { owners: gpu.Buffer.of(List<u32>()), looks: gpu.Buffer.of(List<Piece>()) }
}

pub fn Pieces.catch_up(edit self, experiment: Experiment) {
  plates = experiment.shown().plates

  // Cells only change hands when a plate breaks.
  if @looks.size != plates.all.size { @owners = gpu.Buffer.of(plates.owners.map(id => u32(id))) }
  @looks = gpu.Buffer.of(looks_of(plates, experiment))
}

fn looks_of(plates: Plates, experiment: Experiment) -> List<Piece> {
  // Merely passing over clay that's still whole doesn't light it.
  is_lit = plates.piece_count() > 1 or experiment.shown_pin() is not none
  chosen = if is_lit { experiment.chosen_piece() } else { none }
  colors = families.colors(plates, experiment.family_count)
  List.filled_by(plates.all.size, id => {
    seed = 3 * families.founder(plates, id)
    glaze = colors[id] * (0.66 + random(seed) * 0.4)
    Piece {
      tilt: (vec2(random(seed + 1), random(seed + 2)) - 0.5) * 0.2,
      glaze: if chosen is some(piece) { spotlit(glaze, plates, id, piece) } else { glaze },
    }
  })
}

// The chosen piece is whitened, the rest of its parent stays lit, and all else is dimmed.
fn spotlit(glaze: Rgb, plates: Plates, piece: PlateId, chosen: PlateId) -> Rgb {
  if piece == chosen { return glaze.mix(shading.white, 0.7) }
  parent = plates.all[chosen].parent else return glaze
  if plates.came_from(piece, parent) { glaze.mix(shading.white, 0.2) } else { glaze * 0.6 }
}

pub fn Pieces.at(self, place: Vec2) -> Piece {
  @looks.items()[@owners.items()[grid.cell_at(place)]]
}
