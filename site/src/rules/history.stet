// A tray and its past. The clay does the same thing whenever the same things are done to it, so the
// past is kept as a journal of those, with a few snapshots to start from.
import ./plates { PlateId }
import ./touch { Touch }
import ./tray { Tray }

// A snapshot takes 3 to 4 MB in a browser, and a tray's past has to stay under 200.
const most_snapshots = 40

// One is taken when the work since the last comes to about a second of sunshine.
const effort_between_snapshots = 6000

// Everything that ever happens to a tray. Deeds are numbered in the order that they were done.
// `rest` is a tick with no sun, in a tray that's at rest.
type Deed = touch(Touch) | tick(is_sunny: Bool) | rest

// The deeds numbered `from..to`, which are all the same. So a day of standing idle is one run.
data Run { deed: Deed, from: Int, to: Int }

// A moment is the end of a tick in which clay dried or a crack moved, but moment 0 is just before
// the first of those. This is how many deeds had been done by then, and how many plates made.
data Mark { deed_count: Int, plate_count: Size }

// The tray as it was at a moment.
pub data Glimpse { moment: Size, tray: Tray }

// `effort` is what it would take to get here from the start.
data Snapshot { glimpse: Frozen<Glimpse>, effort: Int }

// `trays` is only for proofs. It has `now` as it really was at first, and after each deed.
pub type History {
  pub readonly now: Tray,
  trays: ProofOnly<List<Tray>>,
  journal: List<Run> = [],
  pub readonly deed_count: Int = 0,
  marks: List<Mark> = [],
  snapshots: List<Snapshot> = [],
  effort: Int = 0,
  has_dried_this_tick: Bool = false,
}
  claim @deed_count >= 0 and @trays.size == @deed_count + 1 and identical(@trays[@deed_count], @now)
  // The journal has no gaps, and each of its deeds leads from one of those trays to the next.
  claim @deed_count == end_of(@journal, @journal.size)
  claim every k, run in @journal {
    run.from == end_of(@journal, k) and 0 <= run.from < run.to <= @deed_count
  }
  claim every run in @journal {
    every k in run.from..run.to { identical(@trays[k + 1], run.deed.done_to(@trays[k])) }
  }
  claim every mark in @marks {
    0 <= mark.deed_count <= @deed_count
      and mark.plate_count == @trays[mark.deed_count].plates.all.size
  }
  claim every later in 0..@marks.size {
    every earlier in 0..later { @marks[earlier].deed_count <= @marks[later].deed_count }
  }
  claim every snapshot in @snapshots { @was(snapshot.glimpse.moment, snapshot.glimpse.tray) }
  claim @snapshots.size <= 40
  claim if @journal.last()?.deed is some(:rest) { @now.is_at_rest() }

spec fn end_of(journal: [Run], count: Int) -> Int {
  if 0 < count <= journal.size { journal[count - 1].to } else { 0 }
}

// Whether this has all of an earlier history's moments, unchanged.
spec fn History.continues(self, earlier: History) -> Bool {
  @marks.size >= earlier.marks.size
    and @trays.size >= earlier.trays.size
    and (every k, mark in earlier.marks { @marks[k] == mark })
    and every k, tray in earlier.trays { identical(@trays[k], tray) }
}

// Whether the tray really was like this at this moment.
pub spec fn History.was(self, moment: Int, tray: Tray) -> Bool {
  0 <= moment < @marks.size
    and 0 <= @marks[moment].deed_count < @trays.size
    and identical(tray, @trays[@marks[moment].deed_count])
}

pub fn History.new(take tray: Tray) -> History { History { trays: proof_only([tray]), now: tray } }

// The number of the moment that stands for now.
pub fn History.latest(self) -> Size { max(@marks.size - 1, 0) }

// Returns whether the touch affected the clay. One that didn't leaves no trace.
pub fn History.touch(edit self, touch: Touch) -> Bool {
  claim @continues(old self)
  claim result == touch.affects(old @now)
  claim identical(@now.paths, (old @now).paths)
  claim if result {
    identical(@now, Deed.touch(touch).done_to(old @now))
  } else {
    identical(self, old self)
  }

  if not touch.affects(@now) { return false }
  if touch is :blow(_, _, _) { @note_drying() }
  @perform(:touch(touch))
  true
}

pub fn History.step(edit self, is_sunny: Bool) {
  claim @continues(old self)
  claim identical(@now, Deed.tick(is_sunny).done_to(old @now))

  // A new moment is the tray as this tick leaves it.
  claim if @latest() != (old self).latest() {
    @latest() == (old self).latest() + 1 and @was(@latest(), @now)
  }

  // The sun falls on one band at a time, but to the eye it's drying any clay that's still damp.
  if is_sunny and not @now.slab.clay.is_dry() { @note_drying() }
  spent = @now.slab.stress.spent
  @perform(:tick(is_sunny))

  // A crack moves just when it has paid.
  if replace(edit @has_dried_this_tick, false) or @now.slab.stress.spent != spent { @mark() }
}

fn History.note_drying(edit self) {
  if @marks.is_empty() { @mark() }
  @has_dried_this_tick = true
}

// Does a deed in such a way that it can be done again.
fn History.perform(edit self, deed: Deed) {
  proved require deed is not :rest

  entry = @entry_for(deed)
  deed.apply(edit @now)

  // What goes in the journal has the same effect as what was done.
  prove if entry is :rest { (old @now).is_at_rest() }
  prove if entry is :rest { identical(@now, (old @now).rested()) }
  prove identical(@now, entry.done_to(old @now))

  @effort += entry.effort(@now)
  write_down(edit @journal, entry, @deed_count)
  @deed_count += 1
  @trays = proof_only(@trays + [@now])
}

// What the journal will say of a deed that's about to be done. A rest is much quicker to do again
// than the tick that it stands for.
fn History.entry_for(self, deed: Deed) -> Deed {
  if deed is :tick(false) and @is_at_rest() { :rest } else { deed }
}

// The journal often knows, which saves looking at every cell.
fn History.is_at_rest(self) -> Bool { @journal.last()?.deed is some(:rest) or @now.is_at_rest() }

// Like ticks share a run, and each touch has its own.
fn write_down(edit journal: List<Run>, deed: Deed, number: Int) {
  if journal.last() is some(run) and deed is :tick(_) | :rest and run.deed == deed {
    journal[journal.size - 1].to += 1
  } else {
    journal.push(Run { deed, from: number, to: number + 1 })
  }
}

fn Deed.done_to(self, take tray: Tray) -> Tray {
  @apply(edit tray)
  tray
}

fn Deed.apply(self, edit tray: Tray) {
  match self {
    :touch(touch) => touch.apply(edit tray)
    :tick(is_sunny) => tray.step(is_sunny)
    :rest => tray.rest()
  }
}

// Roughly how long it took in a browser, given the tray that it left. A tick of sunshine is 100,
// and running cracks take about as long as that, with the sun or without.
fn Deed.effort(self, after: Tray) -> Int {
  match self {
    :rest => 0
    :touch(:comb(_, _, _)) => 10
    :tick(true) | :touch(:heap(_, _, _) | :blow(_, _, _)) => 100
    :touch(:shake(_)) => 200

    // After a spell of sun each waiting tip tries to pay again, and hundreds may fail.
    :tick(false) => 100 + 10 * after.stall_count()
  }
}

// After a lot of work, the very next moment gets a snapshot. So looking back doesn't have to go
// through that again.
fn History.mark(edit self) {
  @marks.push(Mark { deed_count: @deed_count, plate_count: @now.plates.all.size })
  if @snapshots.last() is some(last) and @effort - last.effort < effort_between_snapshots { return }
  glimpse = Frozen.of(Glimpse { moment: @latest(), tray: @now })
  @snapshots.push(Snapshot { glimpse, effort: @effort })
  if @snapshots.size > most_snapshots { _ = @snapshots.remove(least_needed(@snapshots)) }
}

// The one whose neighbors are closest together. It's never the first or the last.
fn least_needed(snapshots: [Snapshot]) -> Int {
  inner = List.filled_by(snapshots.size - 2, k => k + 1)
  inner.min_by(k => snapshots[k + 1].effort - snapshots[k - 1].effort) else panic("there are many")
}

// The last moment before a plate broke from its parent. The whole tray has none.
pub fn History.moment_before(self, plate: PlateId) -> Size? {
  claim if result is some(found) { found < @marks.size }
  claim every moment, mark in @marks {
    is_there = plate < @trays[mark.deed_count].plates.all.size
    if result == moment { not is_there } else { is_there or moment < (result else 0) }
  }

  @marks.find_last_where(mark => mark.plate_count <= plate)
}

// Works out how the tray was. It goes on from `last` if that's quicker, as it is in a replay.
pub fn History.recall(self, moment: Size, take last: Glimpse?) -> Glimpse {
  require moment < @marks.size
  proved require if last is some(near) { @was(near.moment, near.tray) }
  claim result.moment == moment and @was(moment, result.tray)

  snapshot = @snapshots.last_where(kept => kept.glimpse.moment <= moment)
    else panic("moment 0 has a snapshot")
  var glimpse = match take last {
    some(near) if snapshot.glimpse.moment <= near.moment <= moment => near
    else => copy snapshot.glimpse.value
  }

  @redo(edit glimpse.tray, @marks[glimpse.moment].deed_count, @marks[moment].deed_count)
  glimpse.moment = moment
  glimpse
}

fn History.redo(self, edit tray: Tray, from: Int, to: Int) {
  proved require 0 <= from <= to <= @deed_count and identical(tray, @trays[from])
  claim identical(tray, @trays[to])

  for k, run in @journal {
    // The tray has got to the start of this run, as far as that's within `from..to`.
    invariant identical(tray, @trays[min(max(end_of(@journal, k), from), to)])

    for done in max(run.from, from)..min(run.to, to) {
      invariant identical(tray, @trays[min(done, to)])

      run.deed.apply(edit tray)
    }
  }
}
