// One tray of clay, from wet paste to a finished mosaic.
import random { Rng }
import shading { Vec2, clamp, direction, vec2 }
import ./axis
import ./cuts { Corner, Way }
import ./grid { Cell, cell_count }
import ./network { Arm, ArmId, CrackId, Network, arms_of, arms_per_crack, crack_of }
import ./parting
import ./path { Path, Point, Stall }
import ./plates { Plates }
import ./slab { Slab, is_within_2_mm, is_within_2_mm_of_rim, unbreakable }

pub const ticks_per_second = 60

// The sun dries clay of the usual depth in this long.
const drying_ticks = 45 * ticks_per_second

// Each tick's sunshine falls on one band of the tray, which spreads out the work.
const bands = 8

// A look for a new crack goes through every cell. So after one that finds no overloaded clay, the
// next waits for as long as the sun takes to reach them all again.
const ticks_between_empty_looks = bands

// A crack that's closing on another turns straight for it from this many millimeters away, by at
// most this many radians a stride.
const homing_distance: F32 = 2.5
const sharpest_turn: F32 = 1

// Each of the network's arms has the path with the same number. `growing` lists those that haven't
// ended.
pub type Tray {
  pub readonly slab: Slab,
  pub readonly plates: Plates,
  pub readonly network: Network,
  pub readonly paths: List<Path> = [],
  pub readonly growing: List<ArmId> = [],
  pub readonly tick: Int = 0,
  next_break: Int = 0,
  rng: Rng,
}
  claim parting.plates_are_pieces(@plates, @network.cuts)
  // The only clay that's too strong to start a crack is within 2 mm of one, or of the rim.
  claim every cell: Cell {
    (@slab.strengths[cell] == unbreakable) == is_by_an_edge(@network, cell)
  }
  // The pause between two looks for a new crack is never much over a second.
  claim @next_break <= @tick + 62

spec fn is_by_an_edge(network: Network, cell: Cell) -> Bool {
  is_within_2_mm_of_rim(cell) or any corner: Corner {
    network.crack_at[corner] is not none and is_within_2_mm(cell, corner)
  }
}

pub fn Tray.new(seed: Int) -> Tray {
  var rng = random.new(seed)
  slab = Slab(edit rng)
  Tray { slab, plates: Plates(), network: Network(), rng }
}

// These four are all that a tool can do to the slab.
pub fn Tray.comb(edit self, place: Vec2, radius: F32, motion: Vec2) {
  @slab.clay.comb(place, radius, motion)
}

pub fn Tray.shake(edit self, motion: Vec2) { @slab.clay.shake(motion) }

pub fn Tray.heap(edit self, place: Vec2, radius: F32, height: F32) {
  @slab.clay.heap(place, radius, height)
}

pub fn Tray.warm(edit self, cell: Cell, heat: F32) { @slab.warm(cell, heat) }

// This leaves out any that couldn't pay for a first stride, since there's nothing of them to see.
pub fn Tray.crack_count(self) -> Int {
  @paths.chunks(arms_per_crack).list().count(arms => arms.any(arm => arm.points.size > 1))
}

pub fn Tray.step(edit self, is_sunny: Bool) {
  // A crack only moves when the latest payment went through.
  claim before Network.extend { last Slab.pay_for_crack returned true }
  claim never uses Network.extend except [Tray.advance]
  claim never uses Tray.advance except [Tray.grow]
  claim never uses Slab.pay_for_crack except [Tray.grow]

  // One only starts at a corner of the cell whose stress most exceeds its strength just then.
  claim never uses Network.start except [Tray.open_crack]
  claim before Tray.open_crack(tray, corner, _) {
    any cell: Cell {
      corner == cuts.top_left(cell) and tray.slab.is_most_overloaded(cell)
    }
  }

  // It looks for one as soon as the pause is over.
  claim if @tick >= old @next_break { Tray.start_crack called }
  claim if @tick < old @next_break { @next_break == old @next_break }
  claim @tick == old @tick + 1

  // In a tray that's at rest, no crack starts or moves without more drying.
  claim if (old self).is_at_rest() and not is_sunny { @network.arms == (old @network).arms }

  // So `rest` can stand in for such a tick.
  claim if (old self).is_at_rest() and not is_sunny { identical(self, (old self).rested()) }

  @tick += 1
  if is_sunny { @shine() }
  if @tick >= @next_break { @start_crack() }
  for arm in copy @growing {
    invariant if (old self).is_at_rest() and not is_sunny {
      @is_at_rest() and identical(self, (old self).rested())
    }

    if @is_ready(arm) { @grow(arm) }
  }

  @growing.retain(arm => @network.arms[arm].ending is none)
}

// All that a tick with no sun does to a tray that's at rest, where any look for a crack would find
// none. It takes next to no time.
pub fn Tray.rest(edit self) {
  @tick += 1
  if @tick >= @next_break { @next_break = @tick + ticks_between_empty_looks }
}

pub spec fn Tray.rested(self) -> Tray {
  var tray = self
  tray.rest()
  tray
}

fn Tray.shine(edit self) {
  first = @tick % bands * (cell_count / bands)
  for cell in first..first + cell_count / bands { @slab.warm(cell, F32(bands) / F32(drying_ticks)) }
}

fn Tray.start_crack(edit self) {
  // Overloaded clay does crack.
  claim if any cell: Cell { (old @slab).overload(cell) > 0 } {
    @network.arms.size == (old @network).arms.size + 2
  }

  // The pause gives each crack time to relieve the clay around it. Early ones have farther to go.
  @next_break = @tick + 2 + 240 / (@paths.size + 4)
  cell = @slab.breaking_point() else {
    @next_break = @tick + ticks_between_empty_looks
    return
  }

  chance = vec2(F32(@rng.normal()), F32(@rng.normal())) * 0.03
  @open_crack(cuts.top_left(cell), axis.heading_of(@slab.easiest_axis(cell) + chance))
}

fn Tray.open_crack(edit self, corner: Corner, heading: Vec2) {
  claim @network.arms == (old @network).arms + [Arm { trail: [corner] }, Arm { trail: [corner] }]

  @network.start(corner)
  @slab.forbid_cracks_near(corner)
  for outward in [heading, heading * -1] {
    @growing.push(@paths.size)
    @paths.push(Path { points: [@point_at(cuts.place_of(corner))], heading: outward })
  }
}

// An arm that can't pay for its next millimeter waits for the clay to dry further.
fn Tray.is_ready(self, arm: ArmId) -> Bool {
  stall = @paths[arm].stall else return true
  @tick - stall.tick >= ticks_per_second / 2 and @slab.stress.built > stall.built
}

// How many arms tried to pay in the last tick, and couldn't.
pub fn Tray.stall_count(self) -> Int { @growing.count(arm => @paths[arm].stall?.tick == @tick) }

// Whether the cracks have spent all that they can, so that none moves without more drying.
pub fn Tray.is_at_rest(self) -> Bool {
  // An arm that has ended isn't waiting, though it stays in `growing` to the end of its tick.
  are_all_waiting = @growing.all(arm => {
    @network.arms[arm].ending is none and @paths[arm].stall?.built == @slab.stress.built
  })

  are_all_waiting and @slab.breaking_point() is none
}

fn Tray.grow(edit self, arm: ArmId) {
  // One payment buys one stride, from the place and in the heading that were paid for.
  claim before Tray.advance(tray, moved, taken) {
    last Slab.pay_for_crack(_, place, paid_for, _, _) returned true
      and moved == arm
      and identical(place, tray.paths[arm].tip())
      and identical(paid_for, taken)
  }

  claim Tray.advance.calls.size <= 1
  claim before Network.extend(_, moved, _) { moved == arm }

  // The plate that pays is one that touches the arm's tip.
  claim before Slab.pay_for_crack(_, _, _, plates, payer) {
    plates == old @plates and any cell: Cell {
      cuts.touches(cell, (old @network).arms[arm].tip()) and plates.owners[cell] == payer
    }
  }

  heading = @steer(arm)

  // If another crack has met this one at its tip, the clay behind may be another plate by now.
  plate = @plates.owners[cuts.cell_ahead(@network.arms[arm].tip(), heading)]
  if @slab.pay_for_crack(@paths[arm].tip(), heading, @plates, plate) {
    @advance(arm, heading)
  } else {
    @paths[arm].stall = Stall { tick: @tick, built: @slab.stress.built }
  }
}

// A crack turns toward the easiest axis, and wanders a little. It looks far enough ahead to miss
// the clay that it has just relieved itself.
fn Tray.steer(edit self, arm: ArmId) -> Vec2 {
  (tip, heading) = (@paths[arm].tip(), @paths[arm].heading)

  // A crack along a grain frees too narrow a band to bend another in time, so this comes first.
  if @way_to_meeting(arm) is some(way) {
    angle = heading.cross(way).atan2(heading.dot(way))
    return heading.rotate(direction(clamp(angle, -sharpest_turn, sharpest_turn)))
      .normalize_or_zero()
  }

  easiest = @slab.easiest_axis(grid.cell_at(tip + heading * 2))
  turn = axis.along(heading).cross(easiest) * 0.18 + F32(@rng.normal()) * 0.045
  heading.rotate(direction(clamp(turn, -0.3, 0.3))).normalize_or_zero()
}

// The shortest way from an arm's tip to another crack's side, if it's near one and closing on it.
fn Tray.way_to_meeting(self, arm: ArmId) -> Vec2? {
  tip = @paths[arm].tip()

  // A line is less than a millimeter from its corners.
  cells = grid.cells_near(tip + 0.5, homing_distance + 1)
  cracks = Set.of(cells.filter_map(cell => @network.crack_at[cuts.top_left(cell)]))
  var ways = List<Vec2>()
  for crack in cracks {
    if crack == crack_of(arm) { continue }
    place = @nearest_on_crack(crack, arm, tip)

    // A tip has no side to meet squarely, whether it's that crack's or this one's.
    is_at_tip = @has_tip_at(arm, place) or arms_of(crack).any(met => @has_tip_at(met, place))
    if not is_at_tip { ways.push(place - tip) }
  }

  way = try ways.min_by(found => found.length())
  is_closing = way.dot(@paths[arm].heading) > 0.04 * way.length()
  if is_closing and way.length() < homing_distance { way } else { none }
}

fn Tray.has_tip_at(self, arm: ArmId, place: Vec2) -> Bool {
  @network.arms[arm].ending is none and (@paths[arm].tip() - place).length() < 0.01
}

fn Tray.advance(edit self, arm: ArmId, heading: Vec2) {
  from = @paths[arm].tip()
  var to = from + heading
  @cut_along(arm, from, to)

  // A stride that stretched to a meeting may have left its arm's corners, so that the grid doesn't
  // stop this one from crossing it. Cutting on to that arm's tip ends this one too.
  if @paths.find_where(other => other.last_stride_blocks(from, to)) is some(met) {
    @cut_along(arm, to, cuts.place_of(@network.arms[met].tip()))
  }

  if @network.arms[arm].ending is some(ending) {
    to = @meeting_place(arm, ending, to)

    // Another arm may have joined at nearly the same place, and be in the way.
    for other in @paths { to = other.cut_short(from, to) }
  }

  @paths[arm].points.push(@point_at(to))
  @paths[arm].heading = heading
}

// Has an arm cut from corner to corner beside a line, unless it ends on the way.
fn Tray.cut_along(edit self, arm: ArmId, from: Vec2, to: Vec2) {
  while @network.arms[arm].ending is none {
    way = path.way_to_follow(@network.arms[arm].tip(), from, to) else return
    @cut(arm, way)
  }
}

fn Tray.cut(edit self, arm: ArmId, way: Way) {
  parting.extend(edit @network, edit @plates, arm, way)
  @slab.forbid_cracks_near(@network.arms[arm].tip())
}

// Where an arm that was making for `goal` joins the rim, or the line of the crack that it has met.
fn Tray.meeting_place(self, arm: ArmId, ending: Corner, goal: Vec2) -> Vec2 {
  crack = @network.crack_at[ending] else return grid.nearest_on_rim(goal)
  @nearest_on_crack(crack, arm, goal)
}

// Of the places where an arm could join a crack's line, the one that's nearest to `goal`.
fn Tray.nearest_on_crack(self, crack: CrackId, arm: ArmId, goal: Vec2) -> Vec2 {
  places = arms_of(crack).filter_map(met => {
    points = @paths[met].points

    // An arm that has come around in a loop joins its earlier self, and not its own tip.
    path.nearest_on(points[..if met == arm { max(points.size - 4, 0) } else { points.size }], goal)
  })

  places.min_by(place => (place - goal).length()) else panic("one of the two arms has a point")
}

fn Tray.point_at(self, at: Vec2) -> Point {
  Point { at, dryness: @slab.clay.dryness[grid.cell_at(at)], tick: @tick }
}
