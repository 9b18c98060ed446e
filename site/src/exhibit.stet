// Runs the world for the page. Views send it commands, and show its latest report.
import browser
import gpu
import graphics
import ./draw/grit { Grit }
import ./draw/scene
import ./rules/tray { ticks_per_second }
import ./world { Command, Report, World }

const step_seconds = 1.0 / F64(ticks_per_second)

pub var report = Report {}
pub var lacks_gpu = false

var commands: List<Command> = [:start_tour]

// This is all that's kept on the GPU between frames, so the clay outlasts a lost GPU.
var textures: Grit? = none

pub fn send(command: Command) { @commands.push(command) }

// A browser may take its GPU away, as after a long sleep, and then have none for a while.
task find_gpu {
  loop {
    @lacks_gpu = not await gpu.start()
    if not @lacks_gpu {
      @textures = Grit()
      await gpu.lost()
      @textures = none
    }

    await sleep(2s)
  }
}

pub fn play(canvas: HTMLCanvasElement) {
  var world = World(Random.below(1_000_000))
  var last_frame = await Window.next_frame(), unspent = step_seconds / 4.0
  loop {
    now = await Window.next_frame()
    for command in replace(edit @commands, []) { world.obey(command) }

    // Steps are all the same length. A hidden tab gets no frames, so the gap is limited.
    unspent = min(unspent + (now - last_frame) / 1000.0, 6.25 * step_seconds)
    last_frame = now
    grit = @textures else continue
    while unspent >= step_seconds {
      world.step()
      unspent -= step_seconds
    }

    @report = world.report()
    graphics.resize_to_display(canvas)
    scene.draw(canvas, world, grit)
  }
}
