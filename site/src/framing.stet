// Where the tray sits on the canvas. It's as large as will fit, and is turned on a tall canvas.
import shading { Vec2, vec2 }
import ./rules/grid

// The room that's left around the clay for the tray's rim and its shadow, in millimeters.
const margin: F32 = 11

// `extent` is the canvas's width and height in the tray's millimeters.
pub data Framing { extent: Vec2, is_turned: Bool }

pub fn Framing.new(canvas_size: Vec2) -> Framing {
  size = canvas_size.max(vec2(1, 1))
  is_turned = size.y > size.x
  needed = (if is_turned { vec2(grid.size.y, grid.size.x) } else { grid.size }) + 2 * margin
  Framing { extent: size * max(needed.x / size.x, needed.y / size.y), is_turned }
}

// The place in the tray for a point that runs from (0, 0) to (1, 1) across the canvas.
pub fn Framing.place_at(self, uv: Vec2) -> Vec2 {
  offset = (uv - 0.5) * @extent
  grid.size / 2 + (if @is_turned { vec2(offset.y, -offset.x) } else { offset })
}

test "the whole tray shows on a canvas of any shape" (width: u16, height: u16) {
  framing = Framing(vec2(F32(width), F32(height)))
  corner = (framing.place_at(vec2(1, 1)) - grid.size / 2).abs()
  expect framing.place_at(vec2(0.5, 0.5)) == grid.size / 2
  expect corner.x > grid.size.x / 2 and corner.y > grid.size.y / 2
}
