// The visitor's hand, and what each tool does to the clay.
import shading { Vec2, vec2 }
import ./rules/touch { Touch }
import ./rules/tray { ticks_per_second }

// `radius` is how far a tool reaches, in millimeters.
pub table Tool | radius: F32 {
  comb         | 15
  shake        | 0
  thicken      | 30
  thin         | 30
  dryer        | 42
}

// The comb moves this many millimeters at a time, so that a shaky hand still draws a smooth line.
pub const comb_stride: F32 = 2

pub const slumping_ticks = 7 * ticks_per_second

// The grooves that one stride of the comb leaves on the surface, until the paste slumps flat.
pub data Furrow { at: Vec2, heading: Vec2, tick: Int }

// `at` is none while the hand is away from the tray. The comb trails just behind it, at `comb_at`.
// `sway` is how far shaking has moved the tray, and `moved` is the drag since the last tick.
// While the pointer is down, the tool either `is_on_clay`, or `is_lifted` for the rest of that
// press.
pub type Hand {
  pub tool: Tool = :comb,
  pub readonly at: Vec2? = none,
  pub readonly is_on_clay: Bool = false,
  pub readonly comb_at: Vec2 = Vec2.zero(),
  pub readonly heading: Vec2 = vec2(1, 0),
  pub readonly furrows: List<Furrow> = [],
  pub readonly sway: Vec2 = Vec2.zero(),
  moved: Vec2 = Vec2.zero(),
  is_lifted: Bool = false,
}

pub fn Hand.new() -> Hand { Hand {} }

// Returns what the comb does on its way.
pub fn Hand.point(edit self, place: Vec2, is_down: Bool, tick: Int) -> List<Touch> {
  claim if not old @is_on_clay { result.is_empty() and identical(@moved, old @moved) }

  @is_lifted = @is_lifted and is_down
  is_on_clay = is_down and not @is_lifted

  // A finger that lands somewhere new hasn't dragged through the clay on its way there.
  if @at is none or (is_on_clay and not @is_on_clay) { @comb_at = place }
  if @is_on_clay { @moved += place - (@at else place) }
  touches = @pull_comb(place, tick)
  (@at, @is_on_clay) = (place, is_on_clay)
  touches
}

pub fn Hand.leave(edit self) { (@at, @is_on_clay, @is_lifted) = (none, false, false) }

// Takes the tool off the clay for the rest of this press.
pub fn Hand.lift(edit self) { (@is_on_clay, @is_lifted) = (false, @is_down()) }

pub fn Hand.is_down(self) -> Bool { @is_on_clay or @is_lifted }

fn Hand.pull_comb(edit self, goal: Vec2, tick: Int) -> List<Touch> {
  var touches = List<Touch>()
  while (goal - @comb_at).length() > 2 * comb_stride {
    @heading = (goal - @comb_at).normalize_or_zero()
    @comb_at += @heading * comb_stride
    if @is_on_clay and @tool == :comb {
      touches.push(:comb(@comb_at, @tool.radius, @heading * comb_stride))
      @furrows.push(Furrow { at: @comb_at, heading: @heading, tick })
    }
  }

  touches
}

// The other tools work for as long as they're held.
pub fn Hand.step(edit self, tick: Int) -> Touch? {
  // Once a press has ended, all that can be left of it is a shake from before this tick.
  claim if not old @is_on_clay and old @moved == Vec2.zero() { result is none }
  claim @moved == Vec2.zero()

  @furrows.retain(furrow => tick - furrow.tick < slumping_ticks)
  @sway *= 0.85
  motion = replace(edit @moved, Vec2.zero())
  if @tool == :shake and motion.length() > 0 {
    @sway = (@sway + motion * 0.2) / max((@sway + motion * 0.2).length() / 4, 1)
    return :shake(motion)
  }

  place = try @at
  if not @is_on_clay { return none }
  match @tool {
    :thicken => :heap(place, @tool.radius, 0.16)
    :thin => :heap(place, @tool.radius, -0.2)
    :dryer => :blow(place, @tool.radius, 0.004)
    :comb | :shake => none
  }
}
