// The light that everything shares: a cool skylight, and the sun lamp low at the top left.
import shading { Rgb, Vec2, Vec3, exp, rgb, saturate, smoothstep, vec2 }
import ../rules/grid

pub const toward_lamp = vec2(-0.6, -0.8)

// `sun` eases from 0 to 1 as the lamp warms up.
pub data Light { sun: F32 }

// The light that falls on a matte surface with this slope.
pub fn Light.on(self, place: Vec2, slope: Vec2) -> Rgb {
  facing = saturate(normal(slope).dot(Vec3.of(toward_lamp * 0.76, 0.65)))
  pool = exp(-((place - vec2(115, 65)) / 230).length_squared())
  lamp = rgb(1.15, 1.17, 1.2).mix(rgb(1.62, 1.4, 1.08), @sun)
  rgb(0.2, 0.21, 0.26) + lamp * (facing * pool)
}

// What a wet surface with this slope mirrors: a window with two panes, and the lamp when it's on.
pub fn Light.mirrored(self, place: Vec2, slope: Vec2) -> Rgb {
  aim = (place - grid.size / 2) / 650 - slope * 2
  from_window = (aim - vec2(-0.21, -0.2)).rotate(vec2(0.94, 0.34))
  in_pane = (from_window.abs() - vec2(0.075, 0)).abs()
  window = smoothstep(0.085, 0.045, in_pane.x) * smoothstep(0.08, 0.035, in_pane.y)
  daylight = window * (0.1 - from_window.y) + exp(-from_window.length() * 6) * 0.07
  glint = exp(-(aim - toward_lamp * 0.8).length_squared() * 22)
  rgb(0.85, 0.95, 1) * daylight + rgb(1, 0.9, 0.7) * (glint * (0.45 + @sun * 0.4))
}

fn normal(slope: Vec2) -> Vec3 { Vec3.of(slope * -1, 1).normalize_or_zero() }
