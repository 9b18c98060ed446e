import random { Rng }
import shading { Vec2, direction, vec2 }
import ../visits
import ../world { World }
import ./samples { Work, are_identical }
import ./tray { ticks_per_second }

fn History.run(edit self, seconds: Int, is_sunny: Bool) {
  for _ in 0..seconds * ticks_per_second { @step(is_sunny) }
}

fn History.blow(edit self, place: Vec2) {
  _ = @touch(:blow(place, 42, 0.004))
  @step(false)
}

fn History.size(self) -> (Int, Int, Int) { (@journal.size, @marks.size, @snapshots.size) }

fn stride_count(tray: Tray) -> Int { tray.paths.sum(path => path.points.size - 1) }

fn any_touch(edit rng: Rng) -> Touch? {
  place = samples.anywhere(edit rng, beyond: 0.2)
  motion = samples.any_heading(edit rng) * 2
  match rng.below(8) {
    0 => :comb(place, 15, motion)
    1 => :shake(motion)
    2 => :heap(place, 30, F32(rng.normal()) * 0.2)
    3 | 4 | 5 => :blow(place, 42, 0.004)
    else => none
  }
}

// The model is a plain tray that gets every touch, and is copied at some of the ticks in which its
// dryness or its cracks are seen to change. Enough is done that many snapshots are dropped.
test "whatever is done to a tray, each moment is recalled as it was, in any order" {
  set_time_limit(10m)
  seed = each(0..3)
  var history = History(Tray(seed)), plain = Tray(seed), rng = random.new(seed)
  var seen = List<Glimpse>(), moment = 0
  for _ in 0..80 {
    (touch, is_sunny) = (any_touch(edit rng), rng.chance(0.15))
    for _ in 0..rng.below(200) {
      (dryness, strides) = (copy plain.slab.clay.dryness, stride_count(plain))
      if touch is some(held) {
        held.apply(edit plain)
        _ = history.touch(held)
      }

      plain.step(is_sunny)
      history.step(is_sunny)
      if plain.slab.clay.dryness != dryness or stride_count(plain) != strides {
        moment += 1
        if rng.chance(0.01) { seen.push(Glimpse { moment, tray: plain }) }
      }

      expect history.latest() == moment
    }
  }

  expect are_identical(history.now, plain) and plain.crack_count() > 50
  expect seen.size > 20 and history.snapshots.size == most_snapshots
  var last: Glimpse? = none, shuffled = copy seen
  rng.shuffle(edit shuffled)
  for wanted in seen + shuffled {
    found = history.recall(wanted.moment, last)
    expect found.moment == wanted.moment and are_identical(found.tray, wanted.tray)
    last = found
  }
}

test "the past begins with the clay as it was worked, just before the sun or the dryer reached it" {
  var history = History(Tray(1))
  _ = history.touch(:comb(vec2(50, 50), 15, vec2(2, 0)))
  history.run(5, false)
  history.blow(vec2(-50, 50))
  expect history.marks.is_empty()

  wet = copy history.now
  if each(true, false) { history.step(true) } else { history.blow(vec2(50, 50)) }
  expect history.latest() == 1 and are_identical(history.recall(0, none).tray, wet)
}

test "while a mound is the only damp clay, every tick of sun still counts" {
  set_time_limit(2m)
  var history = History(Tray(1))
  _ = history.touch(:heap(vec2(100, 80), 20, 99))
  history.run(60, true)
  expect history.latest() == 60 * ticks_per_second and not history.now.slab.clay.is_dry()
}

test "the past doesn't grow while a tray stands idle, or while a tool is held in vain" {
  set_time_limit(5m)
  var history = History(Tray(1))
  for seconds in [0, 15, 60] {
    history.run(seconds, true)
    history.run(10, seconds == 60)
    before = history.size()
    history.run(120, seconds == 60)
    expect history.size() == before
  }

  finished = history.size()
  for touch in [Touch.shake(vec2(3, 0)), :heap(vec2(50, 50), 30, 1), :blow(vec2(50, 50), 42, 1)] {
    expect not history.touch(touch)
    history.step(true)
  }

  expect history.size() == finished
}

// The most that recalling any one moment could take, given the cost of each deed.
fn History.worst_recall(self, cost: fn(Deed) -> Int) -> Int {
  var worst = 0
  for k, snapshot in @snapshots {
    last = (@snapshots.get(k + 1)?.glimpse.moment else @marks.size) - 1
    (from, to) = (@marks[snapshot.glimpse.moment].deed_count, @marks[last].deed_count)
    worst = max(worst, @journal.sum(run => {
      max(min(run.to, to) - max(run.from, from), 0) * cost(run.deed)
    }))
  }

  worst
}

test "in the sun, no moment is over two seconds from a snapshot, even after waits and shaking" {
  set_time_limit(10m)
  var history = History(samples.worked(each(Work.untouched, Work.thick, Work.thin_and_shaken), 1))
  for _ in 0..3 {
    history.run(1, true)
    history.run(300, false)
    for _ in 0..200 { _ = history.touch(:shake(vec2(1, 2))) }
  }

  history.run(75, true)

  // Stalls have a test of their own, so each deed is costed on a tray that has none.
  wet = Tray(1)
  expect history.worst_recall(deed => deed.effort(wet))
    <= 2 * ticks_per_second * Deed.tick(true).effort(wet)
}

// This doesn't go by the past's own idea of effort. A tick takes a browser a millisecond or two.
fn History.most_ticks_redone(self) -> Int {
  @worst_recall(deed => if deed is :tick(_) { 1 } else { 0 })
}

test "in thin clay that cracks on with the sun off, no moment is over two seconds from a snapshot" {
  set_time_limit(2m)
  var world = World(1)
  visits.sweep(edit world, :thin)
  visits.bake(edit world, 32)
  world.obey(:set_sun(false))
  visits.wait_until_finished(edit world)
  expect world.report().cracks == 1082
  expect world.current.history.most_ticks_redone() <= 2 * ticks_per_second
}

test "whenever the sun is off, and for however long, no moment is over four seconds of work away" {
  set_time_limit(10m)
  (work, longest_spell) = (each(Work.thin, Work.scribbled, Work.thick), each(2, 30))
  var history = History(samples.worked(work, 1)), rng = random.new(longest_spell)
  while not history.now.slab.clay.is_dry() {
    history.run(1 + rng.below(longest_spell), true)
    history.run([1, 10, 100][rng.below(3)], false)
  }

  history.run(60, false)
  expect history.now.is_at_rest() and history.most_ticks_redone() <= 4 * ticks_per_second
}

// One takes a browser about a twelfth of a millisecond.
test "in thick, shaken clay that's dried in short spells, no moment is 4,000 failed payments away" {
  set_time_limit(5m)
  var tray = samples.worked(:thick, 1)
  tray.shake(vec2(0, 90))
  var history = History(tray), failed: List<Int> = [0]
  for tick in 0..70 * 5 * ticks_per_second {
    history.step(tick / ticks_per_second % 5 == 0)
    failed.push(failed[tick] + history.now.stall_count())
  }

  expect failed[failed.size - 1] > 20_000
  for moment, mark in history.marks {
    snapshot = history.snapshots.last_where(kept => kept.glimpse.moment <= moment)
      else panic("moment 0 has a snapshot")
    expect failed[mark.deed_count] - failed[history.marks[snapshot.glimpse.moment].deed_count]
      < 4000
  }
}
