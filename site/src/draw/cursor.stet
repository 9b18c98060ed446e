// The tool that's in the visitor's hand, drawn over the tray.
import shading { Rgb, Vec2, rgb, smoothstep, srgb, vec2 }
import ../hand { Hand, Tool }
import ./grooves { comb_half_width, tooth_spacing }
import ./light { toward_lamp }

const bone_color = srgb(0xf2e2c4)

// `height` is how far the tool is above the clay, which moves its shadow.
pub data Cursor { tool: Tool, radius: F32, at: Vec2, heading: Vec2, height: F32 }

pub fn Cursor.of(hand: Hand) -> Cursor? {
  at = try hand.at
  Cursor {
    tool: hand.tool,
    radius: hand.tool.radius,
    at: if hand.tool == :comb { hand.comb_at } else { at },
    heading: hand.heading,
    height: if hand.is_on_clay { 1.5 } else { 5 },
  }
}

pub fn Cursor.over(self, behind: Rgb, place: Vec2, blur: F32) -> Rgb {
  distance = (place - @at).length()
  match @tool {
    :comb => @comb_over(behind, place, blur)
    :thicken | :thin => {
      ring = smoothstep(0.15 + blur, 0, (distance - @radius * 0.7).abs())
      behind.mix(bone_color, ring * 0.6)
    }
    :dryer => behind * (rgb(2.2, 1.1, 0.3) * (smoothstep(@radius, 0, distance) / @height) + 1)
    :shake => behind
  }
}

fn Cursor.comb_over(self, behind: Rgb, place: Vec2, blur: F32) -> Rgb {
  shadow = smoothstep(1.5, -1, @beyond_comb(place + toward_lamp * @height))
  beyond = @beyond_comb(place)
  shine = 0.7 + (@beyond_comb(place + toward_lamp * 0.5) - beyond) * 0.5
  (behind * (1 - shadow * 0.6)).mix(bone_color * shine, smoothstep(blur, -blur, beyond))
}

// The distance to the comb's outline. It's a rounded bar, whose teeth trail behind it.
fn Cursor.beyond_comb(self, place: Vec2) -> F32 {
  (ahead, aside) = ((place - @at).dot(@heading), (place - @at).cross(@heading).abs())
  bar = vec2(ahead - 4, max(aside - comb_half_width + 1.5, 0)).length() - 1.7
  nearest_tooth = min((aside / tooth_spacing).round(), 3) * tooth_spacing
  along_tooth = shading.clamp(ahead, -2, 4)
  tooth = vec2(ahead - along_tooth, aside - nearest_tooth).length() - 0.55 - along_tooth * 0.1
  min(bar, tooth)
}
