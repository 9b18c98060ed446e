// The passing marks that tools leave on wet clay: the comb's grooves, and the ripples of shaking.
import gpu
import graphics { Frame, Texture }
import math { tau }
import shading { Quad, Rgba, Vec2, cos, rgba, sin, smoothstep, transparent }
import ../hand { Furrow, Hand, comb_stride, slumping_ticks }
import ../rules/grid

pub const tooth_spacing: F32 = 3.4
pub const comb_half_width: F32 = 12

const pixels_per_mm = 4

pub type Grooves { map: Texture }

pub data Groove { slope: Vec2, height: F32 }

// Later furrows cover earlier ones, as a comb wipes out the grooves that it crosses.
pub fn Grooves.draw(edit frame: Frame, hand: Hand, tick: Int) -> Grooves {
  (width, height) = (grid.columns * pixels_per_mm, grid.rows * pixels_per_mm)
  sway = hand.sway
  map = frame.render_to_texture(width, height, transparent, (edit pass) => {
    pass.camera = shading.Camera2d { top_left: Vec2.zero(), size: grid.size }
    if sway.length() > 0.01 {
      pass.fill_with_alpha(:replace, pixel => ripples(pixel.position_2d(), sway))
    }

    pass.draw_quads(
      gpu.Buffer.of(hand.furrows.map(furrow => Dab.of(furrow, tick))),
      :alpha,
      dab => dab.quad(),
      (pixel, dab) => dab.groove_at(pixel.uv * 2 - 1),
    )
  })

  Grooves { map }
}

pub fn Grooves.at(self, place: Vec2) -> Groove {
  texel = @map.sample(place / grid.size)
  Groove { slope: texel.rg(), height: texel.b }
}

fn ripples(place: Vec2, sway: Vec2) -> Rgba {
  heading = sway.normalize_or_zero()
  phase = (place - grid.size / 2).dot(heading) * 0.55 + sin(place.cross(heading) * 0.09) * 0.7
  slope = sway * (sin(phase) * 0.07)
  rgba(slope.x, slope.y, 0, 0)
}

// `depth` falls from 1 to 0 as the paste slumps.
data Dab { at: Vec2, heading: Vec2, depth: F32 }

fn Dab.of(furrow: Furrow, tick: Int) -> Dab {
  depth = smoothstep(F32(slumping_ticks), 0, F32(tick - furrow.tick))
  Dab { at: furrow.at, heading: furrow.heading, depth }
}

fn Dab.quad(self) -> Quad {
  Quad {
    center: @at - @heading * comb_stride,
    across: @heading * (2 * comb_stride),
    down: @heading.perpendicular() * comb_half_width,
  }
}

// `offset` runs from -1 to 1 along the stroke and across it.
fn Dab.groove_at(self, offset: Vec2) -> Rgba {
  phase = offset.y * comb_half_width / tooth_spacing * tau
  slope = @heading.perpendicular() * (sin(phase) * @depth * 0.42)
  coverage = smoothstep(1, 0, offset.x.abs()) * smoothstep(1, 0.85, offset.y.abs())
  rgba(slope.x, slope.y, -cos(phase) * @depth, coverage)
}
