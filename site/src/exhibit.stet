// Runs the world for the page. Views send it commands, and show its latest report.
import browser
import gpu
import graphics
import ./draw/scene { Painter }
import ./framing { Framing }
import ./presses
import ./rules/tray { ticks_per_second }
import ./world { Command, Report, World, most_steps_per_frame }

const step_seconds = 1.0 / F64(ticks_per_second)
const longest_gap = (F64(most_steps_per_frame) + 0.25) * step_seconds

pub var report = Report {}
pub var lacks_gpu = false

// Where the tray was last drawn. Until it has been, there's nothing to point at.
pub var drawn_at: Framing? = none

var commands: List<Command> = [:start_tour]

// Where the sliders are. The page puts a slider back to its value straight after each move, so that
// can't wait for the next frame's report.
pub live family_count = match @commands.last_where(command => command is :set_families(_)) {
  some(:set_families(count)) => count
  else => @report.family_count
}

pub live moment = match @commands.last_where(command => command is :look_back(_)) {
  some(:look_back(asked)) => asked
  else => @report.moment
}

// The GPU has a new number each time that it's started, and none while it's lost.
var gpu_number: Int? = none

pub fn send(command: Command) {
  // An earlier moment takes a while to work out, so one that would never be drawn is skipped.
  if command is :look_back(_) and @commands.last() is some(:look_back(_)) { _ = @commands.pop() }
  @commands.push(command)
}

// A browser may take its GPU away, as after a long sleep, and then have none for a while.
task find_gpu {
  var starts = 0
  loop {
    @lacks_gpu = not await gpu.start()
    if not @lacks_gpu {
      starts += 1
      @gpu_number = starts
      await gpu.lost()
      @gpu_number = none
    }

    await sleep(2s)
  }
}

pub fn play(canvas: HTMLCanvasElement) {
  var world = World(Random.below(1_000_000))
  loop {
    _ = await Window.next_frame()
    if @gpu_number is some(number) { await play_on_gpu(number, canvas, edit world) }
  }
}

// Returns if this GPU is lost. The world is all on the CPU, so the visitor's clay is safe.
fn play_on_gpu(number: Int, canvas: HTMLCanvasElement, edit world: World) {
  var painter = Painter()
  var last_frame = await Window.next_frame(), unspent = step_seconds / 4.0
  loop {
    now = await Window.next_frame()
    if @gpu_number != number { return }
    for command in replace(edit @commands, []) { world.obey(command) }
    if presses.take_use() { world.notice_visitor() }

    // Steps are all the same length. A hidden tab gets no frames, so the gap is limited.
    unspent = min(unspent + (now - last_frame) / 1000.0, longest_gap)
    last_frame = now
    while unspent >= step_seconds {
      world.step()
      unspent -= step_seconds
    }

    @report = world.report()
    graphics.resize_to_display(canvas)
    @drawn_at = painter.paint(canvas, world)
  }
}
