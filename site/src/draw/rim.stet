// The tray's wooden rim, and the dark table around it.
import shading { Rgb, Vec2, noise, sign, smoothstep, srgb, vec2 }
import ../rules/grid
import ./light { Light, toward_lamp }

// This is the page's background too, so the canvas has no visible edge.
pub const table_color = srgb(0x181412)

const rim_width: F32 = 6
const dark_wood = srgb(0x33241b)
const pale_wood = srgb(0x574031)

// How far a place is beyond the clay. It's negative inside the tray.
pub fn beyond_clay(place: Vec2) -> F32 {
  beyond = grid.distances_to_rim(place) * -1
  beyond.max(Vec2.zero()).length() + min(max(beyond.x, beyond.y), 0)
}

// How much of the light gets past the rim to the clay.
pub fn unshaded(place: Vec2) -> F32 {
  1 - 0.55 * smoothstep(-2.2, 1, beyond_clay(place + toward_lamp * 1.6))
}

// Its outer edge is softened for `blur` millimeters on each side.
pub fn color_at(place: Vec2, light: Light, blur: F32) -> Rgb {
  shadow = smoothstep(rim_width + 3, rim_width - 2, beyond_clay(place + toward_lamp * 2))
  coverage = smoothstep(blur, -blur, beyond_clay(place) - rim_width)
  (table_color * (1 - 0.8 * shadow)).mix(wood_at(place, light), coverage)
}

fn wood_at(place: Vec2, light: Light) -> Rgb {
  beyond = grid.distances_to_rim(place) * -1
  on_plank = if beyond.x > beyond.y { vec2(place.y, place.x) } else { place }
  figure = noise(on_plank * vec2(0.02, 1.1)) * 0.6 + noise(on_plank * vec2(0.12, 3.1)) * 0.4

  // Both edges are rounded.
  outward = (beyond.max(Vec2.zero()) * (place - grid.size / 2).map(sign)).normalize_or_zero()
  slope = outward * (1 - 2 * min(beyond_clay(place) / rim_width, 1)).powi(5)
  dark_wood.mix(pale_wood, figure) * light.on(place, slope) + light.mirrored(place, slope) * 0.08
}
