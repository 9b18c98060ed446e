// Shows the clay's grain as threads of light, which drift along it and are colored by direction.
import gpu
import graphics { Frame, Texture }
import shading { Quad, Rgb, Rgba, Vec2, fract, random, rgb, smoothstep, transparent, vec2 }
import ../rules/axis { Axis }
import ../rules/grid
import ../rules/tray { ticks_per_second }
import ../experiment { Experiment }

const thread_count = 7000
const lifetime = 4 * ticks_per_second
const backdrop = rgb(0.012, 0.022, 0.065)

pub type MemoryLens { map: Texture }

// `age` runs from 0 to 1, and then the thread starts again.
data Thread { home: Vec2, grain: Axis, age: F32 }

pub fn MemoryLens.draw(
  edit frame: Frame,
  experiment: Experiment,
  pixels_per_mm: Int,
) -> MemoryLens {
  (width, height) = (grid.columns * pixels_per_mm, grid.rows * pixels_per_mm)
  map = frame.render_to_texture(width, height, transparent, (edit pass) => {
    if experiment.lenses.memory == 0 { return }
    pass.camera = shading.Camera2d { top_left: Vec2.zero(), size: grid.size }
    pass.draw_quads(
      threads(experiment),
      :add,
      thread => thread.quad(),
      (pixel, thread) => thread.color_at(pixel.uv),
    )
  })

  MemoryLens { map }
}

pub fn MemoryLens.color_at(self, place: Vec2) -> Rgb {
  backdrop + @map.sample(place / grid.size).rgb()
}

fn threads(experiment: Experiment) -> gpu.Buffer<Thread> {
  grains = gpu.Buffer.of(experiment.shown().slab.clay.grains)
  phase = F32(experiment.shown().tick % lifetime) / F32(lifetime)
  gpu.Buffer.filled_by(thread_count, k => {
    home = vec2(random(3 *% k), random(3 *% k +% 1)) * grid.size
    Thread {
      home,
      grain: grains.items()[grid.cell_at(home)],
      age: fract(random(3 *% k +% 2) + phase),
    }
  })
}

fn Thread.quad(self) -> Quad {
  heading = axis.heading_of(@grain)
  Quad {
    center: @home + heading * (@age * 6 - 3),
    across: heading * 5,
    down: heading.perpendicular() * 0.45,
  }
}

fn Thread.color_at(self, uv: Vec2) -> Rgba {
  color = rgb(0.55, 0.5, 0.55) + rgb(0.45, 0.1, -0.45) * @grain.x + rgb(-0.25, 0.3, -0.1) * @grain.y
  shape = smoothstep(0.5, 0.1, (uv - 0.5).length())
  color.with_alpha(shape * @grain.length() * @age * (1 - @age) * 3)
}
