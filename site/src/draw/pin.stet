// The mark on a pinned spot. It's a ring, so that even a flake shows through it.
import shading { Rgb, Vec2, smoothstep, srgb, white }

const ring_color = srgb(0xd81e3c)

// On a small screen it's drawn larger than life. `blur` is 0.6 of a pixel, in millimeters.
pub fn over(behind: Rgb, from_pin: Vec2, blur: F32) -> Rgb {
  radius = max(2.2, 9 * blur)
  beyond = (from_pin.length() - radius).abs() - radius * 0.2
  outlined = behind.mix(white, smoothstep(blur, -blur, beyond - radius * 0.14))
  outlined.mix(ring_color, smoothstep(blur, -blur, min(beyond, from_pin.length() - radius * 0.2)))
}
