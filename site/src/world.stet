// The whole exhibit. The page sends it commands, steps it, draws it and shows its report.
import shading { Vec2 }
import ./experiment { Experiment, Lens, Stage, usual_family_count }
import ./families { FamilyCount, Kin }
import ./hand { Tool }
import ./idle { IdleClock, ticks_until_tour }
import ./rules/tray { Tray }
import ./tour { Tour }
import ./waiting { Cause, Waiting }

part report

pub const most_steps_per_frame = 6

pub type Command =
  | point(place: Vec2, is_down: Bool)
  | leave
  | choose(Tool)
  | set_sun(Bool)
  | look(Lens)
  | set_families(FamilyCount)
  | look_back(moment: Size)
  | replay
  | pause
  | go_to_parent
  | start_tour
  | pour
  | bring_back

pub type World {
  // The tray that's on the table.
  pub readonly current: Experiment,
  tour: Tour = Tour(),
  is_touring: Bool = false,
  // A tray that the tour poured stays the tour's until the visitor's tool changes its clay.
  is_tours_tray: Bool = false,
  waiting: Waiting = Waiting(),
  idle: IdleClock = IdleClock(),
  // This goes up whenever the tray is replaced, and is the seed of one that's poured.
  pub readonly tray_number: Int,
}
  claim if @is_touring { @is_tours_tray and @current.past is none }
  // The tour neither warns nor returns under a held tool, in a replay, or while it's playing.
  claim if @current.hand.is_down() or @current.is_replaying or @is_touring { @idle.ticks == 0 }

pub fn World.new(seed: Int) -> World {
  World { current: Experiment(Tray(seed)), tray_number: seed }
}

// Any command ends the tour, except from a pointer that passes over the tray or leaves it. Use that
// gives no command, such as a key or a press on the caption, goes to `notice_visitor` instead.
pub fn World.obey(edit self, command: Command) {
  spec was_mosaic = not old @is_tours_tray and (old @current).history.now.crack_count() > 0
  spec brings_back = command is :bring_back and not (old @waiting).trays.is_empty()

  // No command loses a visitor's cracks. They're still on the table, or they've been set aside.
  claim if was_mosaic {
    identical(@current.history.now.paths, (old @current).history.now.paths)
      or (@waiting.trays.last() is some(kept) and identical(kept.history, old @current.history))
  }

  // Only such a tray is set aside. It joins the back as the one in front returns, and otherwise
  // it's the only one that's kept. Nothing else displaces those that are waiting.
  claim if brings_back {
    spec others = (old @waiting).trays.size - 1
    @waiting.trays.size == others + (if was_mosaic { 1 } else { 0 })
      and (if others > 0 { identical(@waiting.trays[0], (old @waiting).trays[1]) })
      and if was_mosaic { is_as_left(@waiting.trays[others], old @current) }
  } else if was_mosaic and command is :pour | :start_tour {
    @waiting.trays.size == 1 and is_as_left(@waiting.trays[0], old @current)
  } else {
    identical(@waiting.trays, old @waiting.trays)
  }

  claim if command is :bring_back and (old @waiting).trays.first() is some(kept) {
    is_as_left(kept, @current) and not @is_touring and not @current.is_replaying
  }

  // Looking back never changes a tray, and nor does a press on the past.
  claim if command is :look_back(_) | :replay | :pause | :go_to_parent
      or (old @current.past is not none and command is :point(_, _) | :look(_) | :set_families(_)) {
    identical(@current.history, old @current.history) and @current.is_sunny == old @current.is_sunny
  }

  // Leaving ends a press without working the clay, and it takes a new one to put the tool down.
  claim if command is :leave
      or (command is :point(_, false) and not (old @current).hand.is_on_clay) {
    identical(@current.history, old @current.history)
      and (old @is_touring or not @current.hand.is_down())
  }

  // Any earlier moment of a cracked tray can be had.
  claim if command is :look_back(moment)
      and moment < @current.history.latest()
      and @current.has_crack() {
    @current.past?.moment == moment and not @current.is_replaying
  }

  claim if command is :choose(_) | :set_sun(_) { @current.past is none }

  // A new tray is the tour's just if the tour poured it. It becomes the visitor's just when their
  // pointer does something to its clay.
  claim if @tray_number != old @tray_number {
    @is_tours_tray == (command is :start_tour)
  } else if command is :point(_, _) {
    @is_tours_tray
      == (old @is_tours_tray and @current.history.deed_count == (old @current).history.deed_count)
  } else {
    @is_tours_tray == old @is_tours_tray
  }

  // Every command is use, but for a pointer that's still where it was and isn't pressed.
  claim if command is :point(place, false) and (old @current).hand.at == place {
    @idle.ticks == old @idle.ticks
  } else {
    @idle.ticks == 0
  }

  if not @is_only_resting(command) { @idle.restart() }
  if @is_touring {
    if command is :point(_, false) | :leave { return }
    @is_touring = false
    @current.change_hands()

    // Someone who reaches for the clay or a tool wants a tray of their own.
    if command is :point(_, _) | :choose(_) { @pour(:fresh_clay, is_for_tour: false) }
  }

  @carry_out(command)
}

// For use that gives no command, such as a finger that's held on a slider. It doesn't end the tour.
pub fn World.notice_visitor(edit self) {
  claim @idle.ticks == 0 and identical(self, World { ..old self, idle: @idle })

  @idle.restart()
}

// A browser may report a pointer that hasn't moved, as it does when a hovering pen tilts.
fn World.is_only_resting(self, command: Command) -> Bool {
  command is :point(place, false) and @current.hand.at == place
}

spec fn is_as_left(kept: Experiment, current: Experiment) -> Bool {
  identical(kept.history, current.history)
    and identical(kept.past, current.past)
    and identical(kept.pin, current.pin)
    and kept.is_sunny == current.is_sunny
    and kept.lens == current.lens
    and kept.family_count == current.family_count
}

fn World.carry_out(edit self, command: Command) {
  proved require if @is_touring {
    command is not :bring_back | :look_back(_) | :replay | :go_to_parent
  }

  proved require @idle.ticks == 0 or command is :point(_, false)

  match command {
    :point(place, is_down) => if @current.point(place, is_down) { @note_changed_clay() }
    :leave => @current.leave()
    :choose(tool) => @current.choose(tool)
    :set_sun(is_on) => @current.set_sun(is_on)
    :look(lens) => @current.lens = lens
    :set_families(count) => @current.family_count = count
    :look_back(moment) => @current.look_back(moment)
    :replay => @current.replay()
    :pause => @current.pause()
    :go_to_parent => @current.go_to_parent()
    :pour => @pour(:fresh_clay, is_for_tour: @is_touring)
    :bring_back => @bring_back()
    :start_tour => @start_tour(:fresh_clay)
  }
}

fn World.note_changed_clay(edit self) {
  if not @is_touring { @is_tours_tray = false }
}

fn World.start_tour(edit self, cause: Cause) {
  proved require cause != :brought_back

  @pour(cause, is_for_tour: true)
  @tour.skip()
  @idle.restart()
  @is_touring = true
}

fn World.pour(edit self, cause: Cause, is_for_tour: Bool) {
  proved require cause != :brought_back and (is_for_tour or not @is_touring)

  @change_tray(@current.successor(Tray(@tray_number +% 1)), cause, is_for_tour)
}

fn World.bring_back(edit self) {
  proved require not @is_touring

  kept = @waiting.take_front() else return
  @change_tray(kept, :brought_back, is_for_tour: false)
}

// Puts another tray on the table, and sets this one aside if it's a visitor's and has a crack.
fn World.change_tray(edit self, take next: Experiment, cause: Cause, is_for_tour: Bool) {
  proved require not next.hand.is_down() and not next.is_replaying
  proved require if @is_touring { is_for_tour and next.past is none }
  proved require if cause == :brought_back { @waiting.trays.size < 2 }

  left = replace(edit @current, next)
  if not @is_tours_tray and left.has_crack() { @waiting.add(left, cause) }
  (@is_tours_tray, @tray_number) = (is_for_tour, @tray_number +% 1)
}

pub fn World.step(edit self) {
  spec tour_returns = old @idle.ticks >= ticks_until_tour

  claim @is_touring == (old @is_touring or tour_returns)

  // Each tick brings the tour nearer, unless there's a press or something to watch.
  claim if @is_touring
      or old @current.is_replaying
      or (old @current).hand.is_down()
      or @current.history.latest() != (old @current).history.latest() {
    @idle.ticks == 0
  } else {
    @idle.ticks == old @idle.ticks + 1
  }

  // Waiting never loses the tray that "Bring mine back" would have given.
  claim if (old @waiting).trays.first() is some(front) {
    any kept in @waiting.trays { identical(kept, front) }
  }

  // The returning tour puts a visitor's cracked tray in front of that one. Nothing else that time
  // or the tour does touches the trays that are waiting.
  claim if tour_returns
      and not old @is_tours_tray
      and (old @current).history.now.crack_count() > 0 {
    @waiting.trays.size == min((old @waiting).trays.size + 1, 2)
      and is_as_left(@waiting.trays[0], old @current)
      and if @waiting.trays.size == 2 { identical(@waiting.trays[1], (old @waiting).trays[0]) }
  } else {
    identical(@waiting.trays, old @waiting.trays)
  }

  // The tour's tray becomes the visitor's just when a tool that they hold affects its clay.
  claim @is_tours_tray
    == (tour_returns or (old @is_tours_tray and not (old self).is_visitor_working()))

  // The tray waits while its past is shown, and a replay goes on by one moment.
  claim if old @current.past is some(seen) and not tour_returns {
    identical(@current.history, old @current.history)
      and @current.is_sunny == old @current.is_sunny
      and if not old @current.is_replaying {
        identical(@current.past, old @current.past)
      } else if seen.moment + 1 < @current.history.latest() and @current.has_crack() {
        @current.is_replaying and @current.past?.moment == seen.moment + 1
      } else {
        @current.past is none
      }
  }

  if @idle.is_up() { @start_tour(:returning_tour) }
  is_in_use = @is_touring or @current.is_replaying or @current.hand.is_down()
  latest = @current.history.latest()

  if @is_touring {
    spec kept = @waiting.trays
    for command in @tour.step(@current.stage() == :finished) {
      invariant @is_touring and identical(@waiting.trays, kept)

      @carry_out(command)
    }
  }

  if @current.step() { @note_changed_clay() }

  // The past gets a new moment just when clay dries or a crack moves.
  if is_in_use or @current.history.latest() != latest { @idle.restart() } else { @idle.tick() }
}

// Whatever state the exhibit is in, the tour stays away for two minutes after someone uses it, and
// for one frame's steps more. This is only here for its claim.
pub fn World.used_and_left(take self, command: Command, ticks: Size) -> World {
  proved require command is not :start_tour and ticks <= 2 * 60 * 60 + 6

  // Passing over the tray doesn't end a tour, and a pointer that's only resting isn't use.
  proved require if @is_touring { command is not :point(_, false) | :leave }
  proved require if command is :point(place, false) { @current.hand.at != place }
  claim not result.is_touring

  @obey(command)
  for tick in 0..ticks {
    invariant not @is_touring and @idle.ticks <= tick

    @step()
  }

  self
}

spec fn World.is_visitor_working(self) -> Bool {
  var hand = @current.hand
  held = hand.step(@current.history.now.tick)
  not @is_touring
    and @current.past is none
    and held is some(touch)
    and touch.affects(@current.history.now)
}
