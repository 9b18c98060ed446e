// What has to be true of any tray's cracks and plates, however it was worked and dried.
import shading { Vec2 }
import ./cuts
import ./grid
import ./network { ArmId }
import ./tray { Tray }

pub data Line { from: Vec2, to: Vec2 }

// Places this many millimeters apart count as the same.
const rounding: F32 = 0.01

pub fn expect_sound(tray: Tray, is_crowd: Bool = false) {
  expect crossings(tray) == 0
  expect_plates_match_cuts(tray)

  // This is a thousandth of what it would take to start a crack beside another.
  expect tray.slab.stress.stored.all(amount => amount < 1_000_000)
  for arm in 0..tray.paths.size {
    expect_short_strides(tray, arm)
    expect_line_follows_cuts(tray, arm)
    expect_line_reaches_ending(tray, arm, is_crowd)
  }
}

// The cracks that have cut clay, by their numbers. This goes by the grid, and not by their paths.
pub fn cracks_that_have_cut(tray: Tray) -> List<Int> {
  var cutting = Set<Int>()
  for id, arm in tray.network.arms {
    if arm.trail.size > 1 or arm.ending is not none { cutting.add(id / 2) }
  }

  cutting.keys()
}

// The first has no length, and stands for the place where the arm started.
pub fn strides(tray: Tray, arm: ArmId) -> List<Line> {
  points = tray.paths[arm].points
  List.filled_by(points.size, k => Line { from: points[max(k - 1, 0)].at, to: points[k].at })
}

fn Line.distance_to(self, place: Vec2) -> F32 {
  span = @to - @from
  if (place - @from).dot(span) <= 0 { return (place - @from).length() }
  if (place - @to).dot(span) >= 0 { return (place - @to).length() }
  span.cross(place - @from).abs() / span.length()
}

pub fn is_within(distance: F32, place: Vec2, lines: [Line]) -> Bool {
  lines.any(line => line.distance_to(place) <= distance)
}

// The flood from each plate's first cell has to cover that plate, and nothing else.
fn expect_plates_match_cuts(tray: Tray) {
  owners = tray.plates.owners
  for id, plate in tray.plates.all {
    if plate.first_child is not none { continue }
    inside = owners.find(id) else panic("a plate has no area")
    outside = owners.find_where(owner => owner != id) else panic("the clay didn't break")
    expect tray.network.cuts.piece_apart(inside, outside) == owners.map(owner => owner == id)
  }
}

fn Line.straddles(self, other: Line) -> Bool {
  heading = (other.to - other.from).normalize_or_zero()
  (from, to) = (heading.cross(@from - other.from), heading.cross(@to - other.from))
  min(from, to) < -rounding and max(from, to) > rounding
}

fn crossings(tray: Tray) -> Int {
  var lines = List<Line>(), count = 0
  for arm in 0..tray.paths.size { lines += strides(tray, arm) }
  lines.sort_by(line => min(line.from.x, line.to.x))
  for k, line in lines {
    for other in lines[k + 1..] {
      if min(other.from.x, other.to.x) > max(line.from.x, line.to.x) { break }
      if line.straddles(other) and other.straddles(line) { count += 1 }
    }
  }

  count
}

// A payment is for a millimeter. Only the stride that ends an arm may be another length.
fn expect_short_strides(tray: Tray, arm: ArmId) {
  lengths = strides(tray, arm).map(line => (line.to - line.from).length())
  for k in 1..lengths.size {
    if k == lengths.size - 1 and tray.network.arms[arm].ending is not none {
      expect lengths[k] < 3
    } else {
      expect (lengths[k] - 1).abs() < rounding
    }
  }
}

// A line cuts at the corners that it's nearest to, so half a cell's diagonal is as far as they part
// until its last stride.
fn expect_line_follows_cuts(tray: Tray, arm: ArmId) {
  (line, corners) = (strides(tray, arm), tray.network.arms[arm].trail.map(cuts.place_of))
  for stride in line {
    expect corners.any(corner => (corner - stride.from).length() <= 0.71)
  }

  has_ended = tray.network.arms[arm].ending is not none
  for corner in corners {
    expect is_within(0.71, corner, line)
      or (has_ended and is_within(2, corner, line[line.size - 1..]))
  }
}

// An arm that has ended touches what it met, unless a third one lay in its way just short of that.
fn expect_line_reaches_ending(tray: Tray, arm: ArmId, is_crowd: Bool) {
  if tray.network.arms[arm].ending is none or ends_within(rounding, tray, arm) { return }

  // In a crowd alone, it may also fall short by as much of its last stride as the third one took.
  last = strides(tray, arm)[tray.paths[arm].points.size - 1]
  lost = if is_crowd { max(1 - (last.to - last.from).length(), 0) } else { 0 }
  expect ends_within(1.5 + lost, tray, arm)
  expect List.filled_by(tray.paths.size, other => other).any(other => {
    other != arm and is_within(rounding, tray.paths[arm].tip(), strides(tray, other))
  })
}

pub fn ends_within(distance: F32, tray: Tray, arm: ArmId) -> Bool {
  tip = tray.paths[arm].tip()
  ending = tray.network.arms[arm].ending else return false
  crack = tray.network.crack_at[ending]
    else return [tip.x, tip.y, grid.size.x - tip.x, grid.size.y - tip.y].any(
      gap => gap.abs() <= distance
    )

  [2 * crack, 2 * crack + 1].any(met => {
    line = strides(tray, met)
    is_within(distance, tip, line[..if met == arm { line.size - 1 } else { line.size }])
  })
}

// Nine in ten of the arms that run into a crack's side end within 30 degrees of square.
pub fn expect_square_meetings(tray: Tray) {
  slants = List
    .filled_by(tray.paths.size, arm => arm)
    .filter(arm => not joins_end_to_end(tray, arm))
    .filter_map(arm => slant(tray, arm, approach(tray, arm)))
  expect slants.size > 100
  expect 100 * slants.count(sine => sine < 0.5) / slants.size >= 90
}

// Whether an arm ended within 2.5 mm of where the other crack's tip was just then.
fn joins_end_to_end(tray: Tray, arm: ArmId) -> Bool {
  crack = tray.network.crack_at[tray.network.arms[arm].ending else return false] else return false
  last = tray.paths[arm].points[tray.paths[arm].points.size - 1]
  [2 * crack, 2 * crack + 1].any(met => {
    tip = tray.paths[met].points.last_where(point => point.tick <= last.tick)
      else panic("it was met before it started")
    (tip.at - last.at).length() < 2.5
  })
}

// An arm's last two strides.
pub fn approach(tray: Tray, arm: ArmId) -> Vec2 {
  points = tray.paths[arm].points
  tray.paths[arm].tip() - points[max(points.size - 3, 0)].at
}

// How far from square an arm's ending is, as the sine of the angle. It's none at the rim.
pub fn slant(tray: Tray, arm: ArmId, heading: Vec2) -> F32? {
  crack = try tray.network.crack_at[try tray.network.arms[arm].ending]
  met = tray.paths[2 * crack].points.reversed() + tray.paths[2 * crack + 1].points
  nearby = met.filter(point => (point.at - tray.paths[arm].tip()).length() < 2)
  span = (try nearby.last()).at - (try nearby.first()).at
  (try span.normalize()).dot(try heading.normalize()).abs()
}
