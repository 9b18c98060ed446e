// Shows the stress that's stored in the clay, from deep blue for none to white where it will break.
// No crack can start in the margin beside cracks and the rim, so that clay only turns gray.
import gpu
import graphics { Frame, Texture }
import shading { Rgb, Vec2, cos, gray, round, saturate, smoothstep, srgb, transparent, vec2 }
import ../rules/grid
import ../rules/slab { least_strength, unbreakable }
import ../experiment { Experiment }

const ramp = [
  srgb(0x0d1238), srgb(0x232a75), srgb(0x6a2c8c), srgb(0xc43c6c), srgb(0xf5823c), srgb(0xffd878),
  srgb(0xfff3d0),
]

const margin_gray = srgb(0x767676)

// `weights` is empty while the lens is off.
pub type StressLens { map: Texture, weights: gpu.Buffer<F32> }

pub fn StressLens.draw(edit frame: Frame, experiment: Experiment) -> StressLens {
  map = frame.render_to_texture(grid.columns, grid.rows, transparent, (edit pass) => {
    if experiment.lenses.stress == 0 { return }
    loads = gpu.Buffer.of(
      experiment.shown().slab.stress.stored.map(amount => F32(amount) / least_strength)
    )
    pass.fill(pixel => gray(loads.items()[grid.cell_at(pixel.position_2d())]))
  })

  if experiment.lenses.stress == 0 {
    return StressLens { map, weights: gpu.Buffer.of(List<F32>()) }
  }

  StressLens { map, weights: weights_of(experiment.shown().slab.strengths) }
}

pub fn StressLens.color_at(self, place: Vec2) -> Rgb {
  color_of(@map.sample(place / grid.size).r, openness(@weights.items(), place))
}

// Faint bands mark equal stress, as they do in plastic under polarized light.
fn color_of(load: F32, open: F32) -> Rgb {
  level = load * load * 3.7
  var color = ramp[0].mix(ramp[1], saturate(level))
  dull = color.mix(margin_gray, smoothstep(0.5, 1.2, load))
  for k in 2..ramp.size { color = color.mix(ramp[k], saturate(level - F32(k - 1))) }

  dull.mix(color, open) * (0.95 + cos(load * 60) * 0.05)
}

// A cell weighs 0 in the margin, and 1 in open clay. A thread of open clay weighs more, or
// smoothing would hide it, and cracks would seem to start in gray.
fn weights_of(strengths: [Size]) -> gpu.Buffer<F32> {
  open = gpu.Buffer.of(strengths.map(strength => F32(if strength == unbreakable { 0 } else { 1 })))
  gpu.Buffer.filled_by(grid.cell_count, cell => {
    if open.items()[cell] == 0 { return 0 }
    max(0.7 / smoothed(open.items(), grid.center(cell)), 1).powi(2)
  })
}

// This is 0 all through the margin, and eases up to 1 over the 1.5 mm or so beside it.
fn openness(weights: [F32], place: Vec2) -> F32 {
  // Smoothing alone would let some light into the margin's corners.
  var to_margin: F32 = 0.5
  for k in 0..4 {
    center = place.map(round) + vec2(F32(k % 2), F32(k / 2)) - 0.5
    if weights[grid.cell_at(center)] == 0 {
      to_margin = min(to_margin, ((place - center).abs() - 0.5).max(Vec2.zero()).length())
    }
  }

  smoothstep(0.5, 1, smoothed(weights, place)).powi(2) * smoothstep(0, 0.5, to_margin)
}

// An average of the cells within 2 mm, which is wide enough to hide their steps.
fn smoothed(cells: [F32], place: Vec2) -> F32 {
  var sum: F32 = 0, total: F32 = 0
  for k in 0..16 {
    center = place.map(round) + vec2(F32(k % 4), F32(k / 4)) - 1.5
    nearness = smoothstep(2, 0, (place - center).length())
    sum += cells[grid.cell_at(center)] * nearness
    total += nearness
  }

  sum / total
}
