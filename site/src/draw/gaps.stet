// Turns the cracks into a map of distances, from which the other shaders cut and light the plates.
import gpu
import graphics { Frame, Texture }
import shading { Quad, Rgba, Vec2, exp, mix, rgba, saturate, smoothstep, transparent, vec2 }
import ../rules/clay
import ../rules/grid
import ../rules/tray { Tray, ticks_per_second }
import ./ground { Ground }

// The map is right out to this many millimeters from a gap.
pub const reach: F32 = 4.5

// `glow` fades from 1 after the crack passes.
data Knot { at: Vec2, half_width: F32, glow: F32 }
data Stretch { from: Knot, to: Knot }

// Each crack is drawn with the blend :max, so distances are kept negated and the nearest wins.
pub type Gaps { map: Texture }

pub fn Gaps.draw(edit frame: Frame, tray: Tray, ground: Ground, pixels_per_mm: Int) -> Gaps {
  (width, height) = (grid.columns * pixels_per_mm, grid.rows * pixels_per_mm)
  map = frame.render_to_texture(width, height, transparent, (edit pass) => {
    pass.camera = shading.Camera2d { top_left: Vec2.zero(), size: grid.size }
    pass.fill_with_alpha(:replace, pixel => rim_distances(pixel.position_2d(), ground))
    pass.draw_quads(
      gpu.Buffer.of(stretches(tray)),
      :max,
      stretch => Quad.stroke(stretch.from.at, stretch.to.at, reach + stretch.from.half_width),
      (pixel, stretch) => stretch.distances(pixel.position_2d()),
    )
  })

  Gaps { map }
}

fn stretches(tray: Tray) -> List<Stretch> {
  var all = List<Stretch>()
  for arm, path in tray.paths {
    var from = knot(tray, arm, 0)

    // Every other point is enough for a smooth line.
    for k in 2..path.points.size + 1 by 2 {
      to = knot(tray, arm, min(k, path.points.size - 1))
      all.push(Stretch { from, to })
      from = to
    }
  }

  all
}

// A gap opens as the clay goes on shrinking, so the oldest cracks end up the widest. One that
// hasn't met anything narrows to a point.
fn knot(tray: Tray, arm: Int, index: Int) -> Knot {
  points = tray.paths[arm].points
  cell = grid.cell_at(points[index].at)
  seconds = F32(tray.tick - points[index].tick) / F32(ticks_per_second)
  dried_since = tray.slab.clay.dryness[cell] - points[index].dryness
  opening = 0.15 + (0.07 * dried_since + 0.16 * dried_since.powi(3)) * tray.slab.clay.depths[cell]
  is_growing = tray.network.arms[arm].ending is none
  taper: F32 = if is_growing { min(F32(points.size - 1 - index) / 9, 1) } else { 1 }
  Knot { at: points[index].at, half_width: opening * taper, glow: max(1 - seconds / 0.7, 0) }
}

fn Stretch.distances(self, place: Vec2) -> Rgba {
  span = @to.at - @from.at
  along = saturate((place - @from.at).dot(span) / (span.length_squared() + 1e-6))
  distance = (place - @from.at - span * along).length()
  glow = mix(@from.glow, @to.glow, along).powi(3) * exp(-distance * 1.8)
  rgba(mix(@from.half_width, @to.half_width, along) - distance, -distance, glow, 0)
}

// The clay shrinks away from the rim too.
fn rim_distances(place: Vec2, ground: Ground) -> Rgba {
  distances = grid.distances_to_rim(place)
  gap = smoothstep(clay.setting_dryness, 1, ground.dryness(place)) * 1.9 - 0.8
  rgba(max(gap - min(distances.x, distances.y), -reach), -reach, 0, 0)
}

// How far a place is from the edge of its plate. It's negative in a gap.
pub fn Gaps.to_edge(self, place: Vec2) -> F32 { -@map.sample(place / grid.size).r }

// The way in from the nearest edge. It's averaged over `blur`, which shortens it in a corner.
pub fn Gaps.inward(self, place: Vec2, blur: F32) -> Vec2 {
  (right, down) = (vec2(blur, 0), vec2(0, blur))
  x = @to_edge(place + right) - @to_edge(place - right)
  y = @to_edge(place + down) - @to_edge(place - down)
  vec2(x, y) / (2 * blur)
}

// Cells are coarser than pixels, so the cell under a pixel may belong to the plate across a crack.
// This moves a place far enough from the crack's middle for its cell to be on the same side.
pub fn Gaps.clear_of_crack(self, place: Vec2) -> Vec2 {
  distance = @to_middle(place)
  if distance > 0.8 { return place }
  (right, down) = (vec2(0.15, 0), vec2(0, 0.15))
  x = @to_middle(place + right) - @to_middle(place - right)
  y = @to_middle(place + down) - @to_middle(place - down)
  place + vec2(x, y).normalize_or_zero() * (0.9 - distance)
}

fn Gaps.to_middle(self, place: Vec2) -> F32 { -@map.sample(place / grid.size).g }

// It's 1 at the tip of a running crack, and fades behind it.
pub fn Gaps.glow(self, place: Vec2) -> F32 { @map.sample(place / grid.size).b }
