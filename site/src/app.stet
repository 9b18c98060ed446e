// The page: it steps the world 60 times a second, and draws it on each frame.
import browser
import gpu
import graphics
import ./draw/grit { Grit }
import ./draw/scene
import ./rules/tray { Tray, ticks_per_second }

const step_seconds = 1.0 / F64(ticks_per_second)

var screen: HTMLCanvasElement? = none
var has_gpu: Bool? = none

// A browser may take its GPU away, as after a long sleep, and then have none for a while.
task find_gpu {
  loop {
    @has_gpu = await gpu.start()
    if @has_gpu == true {
      await gpu.lost()
      @has_gpu = none
    }

    await sleep(2s)
  }
}

task play {
  run while @has_gpu == true and @screen is some(canvas)

  grit = Grit()
  var tray = Tray(1)
  var last_frame = await Window.next_frame(), unspent = step_seconds / 4.0
  loop {
    now = await Window.next_frame()

    // Steps are all the same length. A hidden tab gets no frames, so the gap is limited.
    unspent = min(unspent + (now - last_frame) / 1000.0, 6.25 * step_seconds)
    last_frame = now
    while unspent >= step_seconds {
      tray.step(true)
      unspent -= step_seconds
    }

    graphics.resize_to_display(canvas)
    scene.draw(canvas, tray, grit)
  }
}

view Page() {
  <main>
    <canvas role="img" aria-label="A tray of clay" on.mount={@screen = element}></canvas>
    if @has_gpu == false {
      <p class="alert">"This exhibit needs a browser that has WebGPU."</p>
    }
  </main>
}
