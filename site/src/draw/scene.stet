// Draws a frame. The first passes make maps of the tray, and the last one lights it.
import browser
import graphics { Frame }
import shading { Rgb, Vec2, rgb, smoothstep, vec2 }
import ../experiment { Experiment, Lenses }
import ../framing { Framing }
import ../hand { Hand }
import ../world { World }
import ./cursor { Cursor }
import ./gaps { Gaps }
import ./grit { Grit }
import ./grooves { Grooves }
import ./ground { Ground }
import ./light { Light }
import ./memory_lens { MemoryLens }
import ./pieces { Pieces }
import ./pin
import ./rim
import ./stress_lens { StressLens }
import ./stretches { Stretches }
import ./surface { Surface }

const spark_color = rgb(1.6, 0.95, 0.4)

// An edge is softened for `blur` millimeters on each side, which is 0.6 of a pixel.
data Scene {
  ground: Ground,
  gaps: Gaps,
  grit: Grit,
  grooves: Grooves,
  pieces: Pieces,
  stress: StressLens,
  memory: MemoryLens,
  lenses: Lenses,
  light: Light,
  blur: F32,
}

// What's kept on the GPU between frames. It's for the tray with this number, as of this tick.
pub type Painter {
  grit: Grit,
  stretches: Stretches,
  pieces: Pieces,
  tray_number: Int? = none,
  tick: Int = 0,
}

pub fn Painter.new() -> Painter {
  Painter { grit: Grit(), stretches: Stretches(), pieces: Pieces() }
}

// Returns where it put the tray.
pub fn Painter.paint(edit self, canvas: HTMLCanvasElement, world: World) -> Framing {
  // What's been sent can only be added to, so going back in time starts over too.
  if @tray_number != world.tray_number or world.current.shown().tick < @tick {
    (@stretches, @pieces, @tray_number) = (Stretches(), Pieces(), world.tray_number)
  }

  @tick = world.current.shown().tick
  @stretches.catch_up(world.current.shown())
  @pieces.catch_up(world.current)
  @draw(canvas, world.current)
}

fn Painter.draw(self, canvas: HTMLCanvasElement, experiment: Experiment) -> Framing {
  var frame = Frame.new(canvas)
  framing = Framing(vec2(F32(frame.width), F32(frame.height)))
  pixel_size = framing.extent.x / F32(frame.width)
  pixels_per_mm = (1 / pixel_size).ceil().to_int_clamped(3, 7)

  // The hand's grooves and sway belong to now.
  hand = if experiment.is_looking_back() { Hand() } else { experiment.hand }
  ground = Ground.draw(edit frame, experiment.shown().slab.clay)
  scene = Scene {
    ground,
    gaps: Gaps.draw(edit frame, experiment.shown(), @stretches, ground, pixels_per_mm),
    grit: @grit,
    grooves: Grooves.draw(edit frame, hand, experiment.shown().tick),
    pieces: @pieces,
    stress: StressLens.draw(edit frame, experiment),
    memory: MemoryLens.draw(edit frame, experiment, pixels_per_mm),
    lenses: experiment.lenses,
    light: Light { sun: experiment.sunlight },
    blur: pixel_size * 0.6,
  }

  sway = hand.sway
  held = if experiment.is_tool_useful() { Cursor.of(hand) } else { none }
  pinned = experiment.shown_pin()
  frame.render_to_screen(rim.table_color, (edit pass) => pass.fill(pixel => {
    place = framing.place_at(pixel.uv)
    var color = scene.color_at(place - sway)
    if pinned is some(spot) { color = pin.over(color, place - sway - spot, scene.blur) }
    if held is some(tool) { tool.over(color, place, scene.blur) } else { color }
  }))

  framing
}

fn Scene.color_at(self, place: Vec2) -> Rgb {
  outside = smoothstep(-@blur, @blur, rim.beyond_clay(place))
  var color = shading.black
  if outside < 1 { color = @clay_at(place) * rim.unshaded(place) }
  if outside > 0 {
    color = color.mix(rim.color_at(place, @light, @blur), outside)
  }

  color
}

fn Scene.clay_at(self, place: Vec2) -> Rgb {
  torn = @grit.torn(place)

  // In a corner there are two cracks to get clear of.
  clear = @gaps.clear_of_crack(@gaps.clear_of_crack(torn))
  dryness = @ground.dryness(place)
  top = Surface.at(place, @ground, @gaps, @grit)
    .grooved(@grooves.at(place), dryness)
    .on_piece(@pieces.at(clear), dryness, @lenses.families)
    .lit(place, @light)
  coverage = smoothstep(-@blur, @blur, @gaps.to_edge(torn))
  floor = surface.floor_at(torn, @gaps, @light) * (1 - max(@lenses.stress, @lenses.memory))
  floor.mix(@through_lenses(top, place), coverage) + spark_color * @gaps.glow(torn)
}

fn Scene.through_lenses(self, plain: Rgb, place: Vec2) -> Rgb {
  var color = plain
  if @lenses.stress > 0 { color = color.mix(@stress.color_at(place), @lenses.stress) }
  if @lenses.memory > 0 {
    color = color.mix(@memory.color_at(place) + plain * 0.03, @lenses.memory)
  }

  color
}
