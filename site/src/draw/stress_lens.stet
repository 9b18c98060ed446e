// Shows the stress that's stored in the clay, from deep blue for none to white where it will break.
import gpu
import graphics { Frame, Texture }
import shading { Rgb, Vec2, cos, gray, saturate, srgb, transparent }
import ../rules/grid
import ../rules/slab { least_strength }
import ../world { World }

const ramp = [
  srgb(0x0d1238), srgb(0x232a75), srgb(0x6a2c8c), srgb(0xc43c6c), srgb(0xf5823c), srgb(0xffd878),
  srgb(0xfff3d0),
]

pub type StressLens { map: Texture }

pub fn StressLens.draw(edit frame: Frame, world: World) -> StressLens {
  map = frame.render_to_texture(grid.columns, grid.rows, transparent, (edit pass) => {
    if world.lenses.stress == 0 { return }
    loads = gpu.Buffer.of(world.tray.slab.stress.stored.map(amount => F32(amount) / least_strength))
    pass.fill(pixel => gray(loads.items()[grid.cell_at(pixel.position_2d())]))
  })

  StressLens { map }
}

pub fn StressLens.color_at(self, place: Vec2) -> Rgb { color_of(@map.sample(place / grid.size).r) }

// Faint bands mark equal stress, as they do in plastic under polarized light.
fn color_of(load: F32) -> Rgb {
  var color = ramp[0]
  for k in 1..ramp.size {
    color = color.mix(ramp[k], saturate(load * load * 3.7 - F32(k - 1)))
  }

  color * (0.95 + cos(load * 60) * 0.05)
}
