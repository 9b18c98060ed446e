// How the clay looks: dark and glossy while it's wet, and then pale, gritty and curled.
import shading { Rgb, Vec2, saturate, smoothstep, srgb }
import ../rules/clay
import ./gaps { Gaps }
import ./grit { Grit }
import ./grooves { Groove }
import ./ground { Ground }
import ./light { Light, toward_lamp }
import ./pieces { Piece }

const wet_color = srgb(0x8c5433)
const leather_color = srgb(0xa66c46)
const dry_color = srgb(0xd2b08e)
const floor_color = srgb(0x40261a)

// One point of the clay, before it's lit.
pub data Surface { color: Rgb, slope: Vec2, gloss: F32 }

pub fn Surface.at(place: Vec2, ground: Ground, cracks: Gaps, grit: Grit) -> Surface {
  dryness = ground.dryness(place)
  set = smoothstep(0.04, 0.22, dryness)
  to_edge = cracks.to_edge(grit.torn(place))
  nearness = saturate(1 - to_edge / gaps.reach)

  // A plate pales from its edges inward, and in blotches.
  blotch = grit.mottling(place)
  pallor = smoothstep(0.3, 1.2, dryness + (nearness.powi(2) * 0.25 + blotch * 0.18) * set)
  tone = 1 + blotch * 0.14 + (ground.depth(place) - clay.usual_depth) * 0.09 * (1 - set)
  color = wet_color.mix(leather_color, smoothstep(0, 0.45, dryness)).mix(dry_color, pallor) * tone

  // Its edges curl up as it dries, and are rounded off at the very lip.
  curl = cracks.inward(place, 0.9) * (-0.55 * nearness * dryness.powi(2))
  lip = cracks.inward(grit.torn(place), 0.2) * smoothstep(0.5, 0, to_edge)
  slope = ground.slope(place) * 1.2 + curl + lip + grit.slope(place, set)
  Surface { color, slope, gloss: 1 - set }
}

// Only clay that can be worked takes a groove. Its gloss lasts a while longer.
pub fn Surface.grooved(self, groove: Groove, dryness: F32) -> Surface {
  softness = @gloss * smoothstep(clay.setting_dryness, clay.setting_dryness - 0.02, dryness)
  color = @color * (1 + groove.height * softness * 0.3)
  Surface { ..self, color, slope: @slope + groove.slope * softness }
}

// A piece tilts as it dries, and takes its family's color as `glazing` goes from 0 to 1.
pub fn Surface.on_piece(self, piece: Piece, dryness: F32, glazing: F32) -> Surface {
  Surface {
    color: @color.mix(piece.glaze, glazing),
    slope: @slope + piece.tilt * dryness.powi(2),
    gloss: max(@gloss, glazing * 0.3),
  }
}

pub fn Surface.lit(self, place: Vec2, light: Light) -> Rgb {
  @color * light.on(place, @slope) + light.mirrored(place, @slope) * @gloss
}

// The tray's floor, seen down a gap. The lamp only reaches it where the gap is wide.
pub fn floor_at(place: Vec2, cracks: Gaps, light: Light) -> Rgb {
  unshaded = smoothstep(0.15, -0.25, cracks.to_edge(place + toward_lamp * 0.8))
  floor_color * light.on(place, Vec2.zero()) * (0.22 + unshaded * 0.8)
}
