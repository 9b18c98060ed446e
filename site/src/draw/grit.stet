// The clay's small irregularities. They never change, so they're worked out once, into textures.
import graphics { Texture }
import shading { Rgba, Vec2, noise, rgba, sin, smoothstep, vec2 }
import ../rules/grid

const pixels_per_mm = 4

pub type Grit { marks: Texture, slopes: Texture }

pub fn Grit.new() -> Grit {
  (width, height) = (grid.columns * pixels_per_mm, grid.rows * pixels_per_mm)
  marks = graphics.create_writable_texture(width, height)
  slopes = graphics.create_writable_texture(width, height)
  marks.fill((x, y) => marks_at(vec2(F32(x), F32(y)) / F32(pixels_per_mm)))
  slopes.fill((x, y) => slopes_at(vec2(F32(x), F32(y)) / F32(pixels_per_mm)))
  Grit { marks, slopes }
}

fn marks_at(place: Vec2) -> Rgba {
  (coarse, fine) = (bumps(place * 0.55), bumps(place * 1.7))
  tear = coarse * 0.42 + fine * 0.17
  speck = smoothstep(0.17, 0.21, fine.x * fine.y)
  mottling = noise(place * 0.04) + noise(place * 0.2) * 0.5 - 0.75 + fine.x * 0.45 - speck * 1.5
  rgba(tear.x, tear.y, mottling, 0)
}

fn slopes_at(place: Vec2) -> Rgba {
  wet = (vec2(swell(place + vec2(0.1, 0)), swell(place + vec2(0, 0.1))) - swell(place)) / 0.1
  dry = wet + bumps(place * 0.5) * 0.07 + bumps(place * 2.1) * 0.17
  rgba(wet.x, wet.y, dry.x, dry.y)
}

// The height of the slow folds that pouring leaves. Each wave is bent by the ones before it.
fn swell(place: Vec2) -> F32 {
  var at = place * 0.07, height: F32 = 0, size: F32 = 0.3
  for _ in 0..6 {
    at = vec2(at.x + sin(at.y) * 0.7, at.y + 1.7).rotate(vec2(0.55, 1.33))
    height += sin(at.x) * size
    size *= 0.55
  }

  height
}

// Two noises, each from -0.5 to 0.5. They're turned so that their grids don't show.
fn bumps(at: Vec2) -> Vec2 {
  vec2(noise(at.rotate(vec2(0.8, 0.6))), noise(at.rotate(vec2(0.28, -0.96)) + 31)) - 0.5
}

// Nudges a place, so that edges look torn and not cut.
pub fn Grit.torn(self, place: Vec2) -> Vec2 { place + @marks.sample(place / grid.size).rg() }

// Blotches and dark specks, from about -1 to 1.
pub fn Grit.mottling(self, place: Vec2) -> F32 { @marks.sample(place / grid.size).b }

// Water hides the fine grains until the clay sets.
pub fn Grit.slope(self, place: Vec2, set: F32) -> Vec2 {
  both = @slopes.sample(place / grid.size)
  both.rg().mix(both.ba(), set)
}
