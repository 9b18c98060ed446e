// Turns the cracks into a map of distances, from which the other shaders cut and light the plates.
import gpu
import graphics { Frame, RenderPass, Texture }
import shading { Quad, Rgba, Vec2, exp, mix, rgba, saturate, smoothstep, transparent, vec2 }
import ../rules/clay
import ../rules/grid
import ../rules/tray { Tray }
import ./ground { Ground }
import ./stretches { Stretch, Stretches }

// The map is right out to this many millimeters from a gap.
pub const reach: F32 = 4.5

// A stretch of crack as it looks in this frame.
data End { at: Vec2, half_width: F32, glow: F32 }
data Gap { from: End, to: End }

// Each crack is drawn with the blend :max, so distances are kept negated and the nearest wins.
pub type Gaps { map: Texture }

pub fn Gaps.draw(
  edit frame: Frame,
  tray: Tray,
  cracks: Stretches,
  ground: Ground,
  pixels_per_mm: Int,
) -> Gaps {
  (closing, now) = (stretches.closing_points(tray), u32.wrap(tray.tick))
  var batches = cracks.batches.map(batch => opened(batch, ground, closing, now))
  batches.push(opened(cracks.newest(tray), ground, closing, now))

  (width, height) = (grid.columns * pixels_per_mm, grid.rows * pixels_per_mm)
  map = frame.render_to_texture(width, height, transparent, (edit pass) => {
    pass.camera = shading.Camera2d { top_left: Vec2.zero(), size: grid.size }
    pass.fill_with_alpha(:replace, pixel => rim_distances(pixel.position_2d(), ground))
    for batch in batches { draw_gaps(edit pass, batch) }
  })

  Gaps { map }
}

fn opened(
  batch: gpu.Buffer<Stretch>,
  ground: Ground,
  closing: gpu.Buffer<F32>,
  now: u32,
) -> gpu.Buffer<Gap> {
  gpu.Buffer.filled_by(batch.size, k => {
    Stretch { from, to, arm } = batch.items()[k]
    closes_at = closing.items()[arm]
    Gap {
      from: End {
        at: from.at,
        half_width: from.half_width(ground, closes_at),
        glow: from.glow(now),
      },
      to: End { at: to.at, half_width: to.half_width(ground, closes_at), glow: to.glow(now) },
    }
  })
}

fn draw_gaps(edit pass: RenderPass, all: gpu.Buffer<Gap>) {
  pass.draw_quads(
    all,
    :max,
    gap => Quad.stroke(gap.from.at, gap.to.at, reach + gap.from.half_width),
    (pixel, gap) => gap.distances(pixel.position_2d()),
  )
}

fn Gap.distances(self, place: Vec2) -> Rgba {
  span = @to.at - @from.at
  along = saturate((place - @from.at).dot(span) / (span.length_squared() + 1e-6))
  distance = (place - @from.at - span * along).length()
  glow = mix(@from.glow, @to.glow, along).powi(3) * exp(-distance * 1.8)
  rgba(mix(@from.half_width, @to.half_width, along) - distance, -distance, glow, 0)
}

// The clay shrinks away from the rim too.
fn rim_distances(place: Vec2, ground: Ground) -> Rgba {
  distances = grid.distances_to_rim(place)
  gap = smoothstep(clay.setting_dryness, 1, ground.dryness(place)) * 1.9 - 0.8
  rgba(max(gap - min(distances.x, distances.y), -reach), -reach, 0, 0)
}

// How far a place is from the edge of its plate. It's negative in a gap.
pub fn Gaps.to_edge(self, place: Vec2) -> F32 { -@map.sample(place / grid.size).r }

// The way in from the nearest edge. It's averaged over `blur`, which shortens it in a corner.
pub fn Gaps.inward(self, place: Vec2, blur: F32) -> Vec2 {
  (right, down) = (vec2(blur, 0), vec2(0, blur))
  x = @to_edge(place + right) - @to_edge(place - right)
  y = @to_edge(place + down) - @to_edge(place - down)
  vec2(x, y) / (2 * blur)
}

// Cells are coarser than pixels, so the cell under a pixel may belong to the plate across a crack.
// This moves a place far enough from the crack's middle for its cell to be on the same side.
pub fn Gaps.clear_of_crack(self, place: Vec2) -> Vec2 {
  distance = @to_middle(place)
  if distance > 0.8 { return place }
  (right, down) = (vec2(0.15, 0), vec2(0, 0.15))
  x = @to_middle(place + right) - @to_middle(place - right)
  y = @to_middle(place + down) - @to_middle(place - down)
  place + vec2(x, y).normalize_or_zero() * (0.9 - distance)
}

fn Gaps.to_middle(self, place: Vec2) -> F32 { -@map.sample(place / grid.size).g }

// It's 1 at the tip of a running crack, and fades behind it.
pub fn Gaps.glow(self, place: Vec2) -> F32 { @map.sample(place / grid.size).b }
