// The smooth line that one arm of a crack follows. The arm cuts from corner to corner of the grid,
// always to the one that's nearest this line.
import shading { Vec2, saturate }
import ./cuts { Corner, Way }

// Points are a millimeter apart, but an arm's last stride may stretch to reach what it has met.
const longest_stride: F32 = 4

// `dryness` is the clay's, and `tick` the tray's, when the crack got here.
pub data Point { at: Vec2, dryness: F32, tick: Int }

// When an arm last couldn't pay, and how much stress drying had built by then.
pub data Stall { tick: Int, built: Int }

pub data Path { points: List<Point>, heading: Vec2, stall: Stall? = none } where points.size > 0

pub fn Path.tip(self) -> Vec2 { @points[@points.size - 1].at }

// The place on this line that's nearest to a goal.
pub fn nearest_on(points: [Point], goal: Vec2) -> Vec2? {
  places = List.filled_by(points.size, k => {
    nearest_between(points[max(k - 1, 0)].at, points[k].at, goal)
  })

  places.min_by(place => (place - goal).length())
}

pub fn nearest_between(from: Vec2, to: Vec2, goal: Vec2) -> Vec2 {
  from.mix(to, saturate((goal - from).dot(to - from) / ((to - from).length_squared() + 1e-9)))
}

// How far a stride gets before it runs into this path. That's `to` if it never does.
pub fn Path.cut_short(self, from: Vec2, to: Vec2) -> Vec2 {
  var end = to
  for k in 1..@points.size {
    if @is_near(k, from) { end = @crossing(k, from, end) else end }
  }

  end
}

// A stride that sets out from this path's very tip doesn't cross it.
pub fn Path.last_stride_blocks(self, from: Vec2, to: Vec2) -> Bool {
  last = @points.size - 1
  last > 0
    and @is_near(last, from)
    and @crossing(last, from, to) is not none
    and (@tip() - from).length() > 0.001
}

// A quick test, which rules out nearly every stride in the tray.
fn Path.is_near(self, k: Int, place: Vec2) -> Bool {
  (@points[k].at.x - place.x).abs() <= 2 * longest_stride
    and (@points[k].at.y - place.y).abs() <= 2 * longest_stride
}

// Where a stride runs into the one that brought this path to its point number `k`.
fn Path.crossing(self, k: Int, from: Vec2, to: Vec2) -> Vec2? {
  (start, finish) = (@points[k - 1].at, @points[k].at)
  (before, after) = ((finish - start).cross(from - start), (finish - start).cross(to - start))
  is_in_the_way = (to - from).cross(start - from) * (to - from).cross(finish - from) <= 0
  if is_in_the_way and before * after < 0 { from.mix(to, before / (before - after)) } else { none }
}

// The way to go from a corner to keep up with a line, or none if it's the nearest to the line's
// end.
pub fn way_to_follow(corner: Corner, from: Vec2, to: Vec2) -> Way? {
  lead = to - cuts.place_of(corner)
  beyond = lead.abs() - 0.5
  if beyond.x <= 0 and beyond.y <= 0 { return none }

  // If the line has left the corner's column and its row, follow whichever it left first.
  span = (to - from).abs()
  if beyond.y <= 0 or beyond.x * span.y > beyond.y * span.x {
    if lead.x > 0 { :right } else { :left }
  } else {
    if lead.y > 0 { :down } else { :up }
  }
}
