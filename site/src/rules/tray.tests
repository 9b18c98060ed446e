import math
import ./inspection { approach, ends_within, expect_sound, expect_square_meetings, slant }
import ./samples { Drying, Work, any_fractions, any_heading, bake, leave_in_shade }

fn Tray.warm_all(edit self, heat: F32) {
  for cell in 0..cell_count { @warm(cell, heat) }
}

fn Tray.run_straight(edit self, arm: ArmId) {
  while @network.arms[arm].ending is none { @advance(arm, @paths[arm].heading) }
}

fn all_arms(tray: Tray) -> List<ArmId> { List.filled_by(tray.paths.size, arm => arm) }

test "a dried tray is a mosaic of real pieces, whose cracks don't cross" {
  set_time_limit(2m)
  seed = each(0..8)
  var tray = samples.scribbled(seed, strokes: seed % 4 * 8)
  bake(edit tray, 70)
  expect 150 < tray.plates.piece_count() < 900
  expect_sound(tray)
}

test "the mosaic is sound however the clay was worked, by the sun or the dryer" {
  set_time_limit(5m)
  tray = samples.dried(each(Work.all), each(Drying.all), each(0, 1))
  expect tray.plates.piece_count() > 40
  expect_sound(tray)
  expect_square_meetings(tray)
}

// Cracks that pay nothing, and start, turn and wait by chance. They meet at odd angles and in tight
// corners far more often than drying makes them. If `homes`, they also turn for each other.
fn crowded(seed: Int, homes: Bool = false) -> Tray {
  var tray = Tray(seed), rng = random.new(seed)
  for _ in 0..12_000 {
    cell = grid.cell_at(any_fractions(edit rng) * 100)
    if rng.chance(0.3) and tray.slab.strengths[cell] < 200_000 {
      tray.open_crack(cuts.top_left(cell), any_heading(edit rng))
    }

    if tray.growing.is_empty() { continue }
    arm = tray.growing[rng.below(tray.growing.size)]
    if homes and tray.way_to_meeting(arm) is not none {
      tray.advance(arm, tray.steer(arm))
    } else {
      tray.advance(arm, tray.paths[arm].heading.rotate(direction(F32(rng.float()) * 0.6 - 0.3)))
    }

    tray.growing.retain(id => tray.network.arms[id].ending is none)
  }

  tray
}

test "cracks in a crowd stop at each other" (seed: u16, homes: Bool) {
  set_time_limit(2m)
  tray = crowded(seed, homes: homes)
  expect tray.plates.piece_count() > 200
  expect_sound(tray, is_crowd: true)
}

// In each of these, a third crack has run over the arm's tip, or within 0.03 mm of it.
test "in a rare crowd, an arm rests on a third crack more than 1.5 mm from the one that it met" {
  set_time_limit(2m)
  tray = crowded(each(2701, 3544, 3627, 3858), homes: true)
  ended = all_arms(tray).filter(arm => tray.network.arms[arm].ending is not none)
  expect ended.count(arm => not ends_within(1.5, tray, arm)) == 1
  expect_sound(tray, is_crowd: true)
}

// Each of these trays once had a crossing.
test "a crack stops at a stride that left its own corners to reach a meeting" {
  set_time_limit(2m)
  for seed in [70, 219, 458, 670, 872, 885, 960, 1010, 1155, 1248, 1413, 1498] {
    expect_sound(crowded(seed))
  }

  for seed in [6, 12] { expect_sound(samples.dried(:combed, :sun, seed)) }
}

test "an arm that comes around in a loop ends on its own line, and frees the clay inside" {
  (radius, hand) = (F32(each(4, 9, 30)), F32(each(1, -1)))
  var tray = Tray(1)
  tray.open_crack(cuts.top_left(grid.cell_at(grid.size / 2)), direction(F32(each(0..6))))
  while tray.network.arms[0].ending is none {
    tray.advance(0, tray.paths[0].heading.rotate(direction(hand / radius)))
  }

  expect tray.plates.piece_count() == 2
  inside = F32(min(tray.plates.all[1].area, tray.plates.all[2].area))
  expect (inside / (math.pi * radius * radius) - 1).abs() < 0.1
  expect_sound(tray)
}

// The part of the cracks' length that's within 25 degrees of a heading.
fn part_along(tray: Tray, heading: Vec2) -> F32 {
  var aligned = 0, total = 0
  for arm in tray.paths {
    for k in 1..arm.points.size {
      stride = (arm.points[k].at - arm.points[k - 1].at).normalize_or_zero()
      if stride.dot(heading).abs() > 0.906 { aligned += 1 }
      total += 1
    }
  }

  F32(aligned) / F32(total)
}

test "cracks run along combing and across shaking, at any angle" {
  set_time_limit(2m)
  heading = direction(F32(each(0.0, 0.5, 2.3)))
  var plain = Tray(1), combed = Tray(1), shaken = Tray(1)
  combed.comb(grid.size / 2, 900, heading * 9)
  shaken.shake(heading * 90)
  bake(edit plain, 50)
  bake(edit combed, 50)
  bake(edit shaken, 50)
  expect part_along(plain, heading) < 0.45
  expect part_along(combed, heading) > 0.65
  expect part_along(shaken, heading.perpendicular()) > 0.65
}

test "nine cracks in ten meet another within 15 degrees of square" {
  var tray = Tray(2)
  bake(edit tray, 50)
  slants = all_arms(tray).filter_map(arm => slant(tray, arm, tray.paths[arm].heading))
  expect slants.size > 200
  expect slants.count(sine => sine < 0.26) * 10 > slants.size * 9
}

// The figures that README.md gives. They include tips that join end to end along a grain.
table least_percent_square(work: Work) -> Int {
  :untouched or :thin => 95
  :thick              => 90
  :scribbled          => 85
  :combed or :shaken  => 65
  :thin_and_shaken    => 50
}

test "over their last two strides, each kind of tray has its share of square meetings" {
  set_time_limit(5m)
  work = each(Work.all)
  tray = samples.dried(work, each(Drying.all), each(2, 3))
  slants = all_arms(tray).filter_map(arm => slant(tray, arm, approach(tray, arm)))

  expect slants.size > 100
  expect 100 * slants.count(sine => sine < 0.26) / slants.size >= least_percent_square(work)
}

test "a crack that drifts toward another along a strong grain turns to meet it squarely" {
  var tray = samples.worked(:thin, 5)
  tray.shake(vec2(0, 90))
  tray.warm_all(0.5)
  tray.open_crack(cuts.top_left(grid.cell_at(vec2(100, 80))), direction(0.25))
  tray.run_straight(0)
  tray.open_crack(cuts.top_left(grid.cell_at(vec2(110, 90))), vec2(1, 0))
  for _ in 0..60 {
    if tray.network.arms[2].ending is none { tray.grow(2) }
  }

  sine = slant(tray, 2, approach(tray, 2)) else panic("they didn't meet")
  expect sine < 0.5
}

test "thick clay breaks into larger plates" {
  (thick, thin) = (vec2(70, 88), vec2(218, 88))
  var tray = Tray(3)
  tray.heap(thick, 70, 30)
  tray.heap(thin, 70, -30)
  bake(edit tray, 70)
  [few, many] = [thick, thin].map(place => {
    Set.of(grid.cells_near(place, 45).map(cell => tray.plates.owners[cell])).size
  }) else panic("there are two places")

  expect few > 3 and many > 4 * few
}

test "each crack starts at the cell that's most overloaded" {
  var tray = Tray(4)
  tray.warm_all(0.5)
  while tray.paths.size < 40 {
    (count, weakest) = (tray.paths.size, tray.slab.breaking_point() else panic("the clay held"))
    tray.step(false)
    if tray.paths.size > count {
      expect grid.cell_at(tray.paths[count].points[0].at) == weakest
    }
  }
}

test "a crack can start just over 2 mm from the rim or from another, and no nearer" {
  (edge, away) = each(
    (vec2(0, 40.5), vec2(1, 0)),
    (vec2(288, 40.5), vec2(-1, 0)),
    (vec2(40.5, 0), vec2(0, 1)),
    (vec2(40.5, 176), vec2(0, -1)),
    (vec2(40.5, 80), vec2(0, 1)),
    (vec2(40.5, 80), vec2(0, -1)),
  )

  var tray = Tray(4)
  tray.open_crack(cuts.top_left(grid.cell_at(vec2(100, 80))), vec2(-1, 0))
  tray.run_straight(0)
  distance = F32(each(0.5, 1.5, 2.5))
  tray.warm(grid.cell_at(edge + away * distance), 2)
  expect tray.slab.stress.built > 120_000
  tray.step(false)
  expect tray.paths.size / 2 == if distance > 2 { 2 } else { 1 }
}

test "a crack waits at the edge of wet clay, and goes on once that has dried" {
  var tray = Tray(5)
  for cell in grid.cells_near(grid.size / 2, 30) { tray.warm(cell, 0.4) }
  leave_in_shade(edit tray, 10)
  expect tray.paths.all(arm => (arm.tip() - grid.size / 2).length() < 33)
  expect (tray.paths[0].tip() - grid.size / 2).length() > 25 and tray.growing.has(0)

  length = tray.paths[0].points.size
  bake(edit tray, 15)
  expect tray.paths[0].points.size > length
}

test "a crack in set clay halts for want of stress, and goes on once there's enough" {
  // This much heat sets all of the clay, and leaves it a fifth of the stress that would break it.
  var tray = samples.worked(:thin, 5)
  tray.warm_all(0.0893)
  for cell in grid.cells_near(grid.size / 2, 30) { tray.warm(cell, 0.2) }
  leave_in_shade(edit tray, 10)
  halted = copy tray.paths
  expect halted.all(arm => (arm.tip() - grid.size / 2).length() < 36)
  expect (halted[0].tip() - grid.size / 2).length() > 29 and tray.growing.has(0)
  expect not tray.slab.clay.is_workable(grid.cell_at(halted[0].tip()))

  // A little more has it try again, in vain.
  tray.warm_all(0.0001)
  leave_in_shade(edit tray, 1)
  expect tray.paths[0].points.size == halted[0].points.size
    and tray.paths[0].stall != halted[0].stall

  tray.warm_all(0.01)
  leave_in_shade(edit tray, 1)
  expect tray.paths[0].points.size > halted[0].points.size + 20
}

test "a crack whose waiting tip was met goes on at the cost of the plate ahead, not the one behind" {
  heading = each(vec2(1, 0), vec2(-1, 0), vec2(0, 1), vec2(0, -1))
  (tip, side) = (vec2(100, 80), heading.perpendicular() * F32(each(1, -1)))
  var tray = Tray(5)
  tray.warm_all(0.4)
  tray.open_crack(cuts.top_left(grid.cell_at(tip)), heading)
  tray.open_crack(cuts.top_left(grid.cell_at(tip + side * 20)), side)
  for arm in 1..4 { tray.run_straight(arm) }
  expect tray.plates.piece_count() == 2

  before = copy tray.slab.stress.stored
  tray.grow(0)
  ahead = tray.plates.owners[grid.cell_at(tip + heading * 5)]
  expect tray.paths[0].points.size == 2
  for cell, owner in tray.plates.owners {
    expect owner == ahead or tray.slab.stress.stored[cell] == before[cell]
  }
}

test "the first crack runs down a lone stroke" {
  var tray = Tray(6)
  for k in 0..100 { tray.comb(vec2(44 + 2 * F32(k), 60), 15, vec2(2, 0)) }

  bake(edit tray, 14)
  points = tray.paths[0].points + tray.paths[1].points
  expect points.count(point => (point.at.y - 60).abs() < 12) > 100
}

test "a finished mosaic stays as it is" {
  var tray = samples.scribbled(3, strokes: 24)
  bake(edit tray, 75)
  finished = copy tray.paths
  bake(edit tray, 30)
  expect tray.paths == finished
}
