// The clay's depth, slope and dryness, as a texture that shaders can read between cells.
import gpu
import graphics { Frame, Texture }
import shading { Vec2, rgba, transparent, vec2 }
import ../rules/clay { Clay }
import ../rules/grid { cell_at }

pub type Ground { map: Texture }

pub fn Ground.draw(edit frame: Frame, clay: Clay) -> Ground {
  (depths, dryness) = (gpu.Buffer.of(clay.depths), gpu.Buffer.of(clay.dryness))
  map = frame.render_to_texture(grid.columns, grid.rows, transparent, (edit pass) => {
    pass.fill_with_alpha(:replace, pixel => {
      place = pixel.position_2d()
      slope = vec2(rise(depths.items(), place, vec2(1, 0)), rise(depths.items(), place, vec2(0, 1)))
      rgba(slope.x, slope.y, depths.items()[cell_at(place)], dryness.items()[cell_at(place)])
    })
  })

  Ground { map }
}

fn rise(depths: [F32], place: Vec2, toward: Vec2) -> F32 {
  (depths[cell_at(place + toward)] - depths[cell_at(place - toward)]) / 2
}

pub fn Ground.slope(self, place: Vec2) -> Vec2 { @map.sample(place / grid.size).rg() }

pub fn Ground.depth(self, place: Vec2) -> F32 { @map.sample(place / grid.size).b }

pub fn Ground.dryness(self, place: Vec2) -> F32 { @map.sample(place / grid.size).a }
