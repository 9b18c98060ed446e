// The patterns that the exhibit draws by itself.
import math { tau }
import shading { Vec2, direction, sin, vec2 }
import ./hand { Tool }
import ./rules/grid

pub type Design = spiral | waves | sunburst | shaken | garden

// The hand is at each of the places for one tick.
pub data Stroke { tool: Tool, places: List<Vec2> }

const middle = grid.size / 2

pub fn Design.strokes(self) -> List<Stroke> {
  match self {
    :spiral => spiral()
    :waves => waves(14)
    :sunburst => sunburst()
    :shaken => shaken()
    :garden => waves(3) + stone(vec2(82, 100)) + stone(vec2(216, 66))
  }
}

// `place` is given how far along the stroke is, from 0 to 1.
fn stroke(tool: Tool, ticks: Size, place: fn(F32) -> Vec2) -> Stroke {
  Stroke { tool, places: List.filled_by(ticks + 1, tick => place(F32(tick) / F32(ticks))) }
}

fn spiral() -> List<Stroke> {
  [
    stroke(:comb, 480, along => {
      turns = along.pow(0.7) * 6.5
      middle + direction(turns * tau) * (5 + turns * 21)
    }),
  ]
}

fn waves(height: F32) -> List<Stroke> {
  List.filled_by(9, row => stroke(:comb, 50, along => {
    x = (if row % 2 == 0 { along } else { 1 - along }) * grid.size.x
    vec2(x, F32(row) * 22 + sin(x / 20) * height)
  }))
}

fn sunburst() -> List<Stroke> {
  rays = List.filled_by(36, ray => {
    outward = direction(F32(ray) / 36 * tau)
    length = 1 / (outward / middle).max_abs_component()
    stroke(:comb, 12, along => middle + outward * shading.mix(34, length, along))
  })

  [stroke(:thicken, 70, along => middle + direction(along * 2 * tau) * 8)] + rays
}

// The left of the tray is thick and the right is thin, so the same grain comes out at three sizes.
fn shaken() -> List<Stroke> {
  [
    stroke(:thicken, 200, along => vec2(42 + sin(along * 40) * 36, along * grid.size.y)),
    stroke(:thin, 200, along => vec2(246 + sin(along * 40) * 36, along * grid.size.y)),
    stroke(:shake, 150, along => middle + vec2(30, 22) * sin(along * 6 * tau)),
  ]
}

// A mound with rings raked around it, as in a rock garden.
fn stone(center: Vec2) -> List<Stroke> {
  rings = List.filled_by(2, ring => {
    stroke(:comb, 55, along => center + direction(along * 1.1 * tau) * F32(26 + 21 * ring))
  })

  [stroke(:thicken, 35, _ => center)] + rings
}
