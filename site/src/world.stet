// The whole exhibit. The page sends it commands, steps it, draws it and shows its report.
import shading { Vec2 }
import ./families { FamilyCount, Kin }
import ./hand { Hand, Tool }
import ./rules/grid
import ./rules/history { Glimpse, History }
import ./rules/plates { PlateId }
import ./rules/touch { Touch }
import ./rules/tray { Tray, ticks_per_second }
import ./tour { Tour }

const usual_family_count = 18

pub const most_steps_per_frame = 6

// The tour returns after two minutes without use. A frame's steps make up for the time before its
// commands came, so the first of them aren't part of those minutes.
const ticks_until_tour = 120 * ticks_per_second + most_steps_per_frame
const warning_ticks = 10 * ticks_per_second

// The ways of looking at the clay.
pub type Lens = clay | stress | memory | families

// How far each lens has faded in, from 0 to 1.
pub data Lenses { stress: F32 = 0, memory: F32 = 0, families: F32 = 0 }

pub type Command =
  | point(place: Vec2, is_down: Bool)
  | leave
  | choose(Tool)
  | set_sun(Bool)
  | look(Lens)
  | set_families(FamilyCount)
  | look_back(moment: Size)
  | replay
  | pause
  | go_to_parent
  | start_tour
  | pour
  | bring_back

// A tray that's off the table, with all that's needed to go on as it was left.
type SetAside {
  history: History,
  past: Glimpse?,
  pin: Vec2?,
  hand: Hand,
  sunlight: F32,
  lenses: Lenses,
  family_count: FamilyCount,
  lens: Lens,
  is_sunny: Bool,
}
  claim is_true_to(@history, @past)
  claim not @hand.is_down()

pub type World {
  pub readonly history: History,
  pub readonly hand: Hand,
  // This eases from 0 to 1 after the sun is switched on.
  pub readonly sunlight: F32 = 0,
  pub readonly lenses: Lenses = Lenses {},
  pub readonly family_count: FamilyCount = usual_family_count,
  // The earlier moment that's being shown, if any. The tray itself waits meanwhile.
  past: Glimpse? = none,
  is_replaying: Bool = false,
  pin: Vec2? = none,
  lens: Lens = :clay,
  is_sunny: Bool = false,
  tour: Tour = Tour(),
  is_touring: Bool = false,
  // A tray that the tour poured stays the tour's until the visitor's tool changes its clay.
  is_tours_tray: Bool = false,
  // The trays that are waiting to be brought back, with the next one first.
  set_aside: List<SetAside> = [],
  // How long it's been since anyone used the exhibit, or had anything to watch.
  idle_ticks: Size = 0,
  // This goes up whenever the tray is replaced, and is the seed of one that's poured.
  pub readonly tray_number: Int,
}
  claim if @is_touring { @is_tours_tray and @past is none }
  claim if @is_replaying { @past is not none }
  // The tour neither warns nor returns under a held tool, in a replay, or while it's playing.
  claim if @hand.is_down() or @is_replaying or @is_touring { @idle_ticks == 0 }
  claim is_true_to(@history, @past)
  claim @set_aside.size <= 2

// What a visitor sees on looking back is what the tray really was at that moment.
spec fn is_true_to(history: History, past: Glimpse?) -> Bool {
  if past is some(seen) {
    seen.moment < history.latest() and history.was(seen.moment, seen.tray)
  }
}

pub fn World.new(seed: Int) -> World {
  World { history: History(Tray(seed)), hand: Hand(), tray_number: seed }
}

// Any command ends the tour, except from a pointer that passes over the tray or leaves it. Use that
// gives no command, such as a key or a press on the caption, goes to `notice_visitor` instead.
pub fn World.obey(edit self, command: Command) {
  spec was_mosaic = not old @is_tours_tray and (old @history).now.crack_count() > 0
  spec brings_back = command is :bring_back and not (old @set_aside).is_empty()

  // No command loses a visitor's cracks. They're still on the table, or they've been set aside.
  claim if was_mosaic {
    identical(@history.now.paths, (old @history).now.paths)
      or (@set_aside.last() is some(kept) and identical(kept.history, old @history))
  }

  // Only such a tray is set aside. It joins the back as the one in front returns, and otherwise
  // it's the only one that's kept. Nothing else displaces those that are waiting.
  claim if brings_back {
    spec others = (old @set_aside).size - 1
    @set_aside.size == others + (if was_mosaic { 1 } else { 0 })
      and (if others > 0 { identical(@set_aside[0], (old @set_aside)[1]) })
      and if was_mosaic { is_as_left(@set_aside[others], old self) }
  } else if was_mosaic and command is :pour | :start_tour {
    @set_aside.size == 1 and is_as_left(@set_aside[0], old self)
  } else {
    identical(@set_aside, old @set_aside)
  }

  claim if command is :bring_back and (old @set_aside).first() is some(kept) {
    is_as_left(kept, self) and not @is_touring and not @is_replaying
  }

  // Looking back never changes a tray, and nor does a press on the past.
  claim if command is :look_back(_) | :replay | :pause | :go_to_parent
      or (old @past is not none and command is :point(_, _) | :look(_) | :set_families(_)) {
    identical(@history, old @history) and @is_sunny == old @is_sunny
  }

  // Leaving ends a press without working the clay, and it takes a new one to put the tool down.
  claim if command is :leave or (command is :point(_, false) and not (old @hand).is_on_clay) {
    identical(@history, old @history) and (old @is_touring or not @hand.is_down())
  }

  // Any earlier moment of a cracked tray can be had.
  claim if command is :look_back(moment) and moment < @history.latest() and @has_crack() {
    @past?.moment == moment and not @is_replaying
  }

  claim if command is :choose(_) | :set_sun(_) { @past is none }

  // A new tray is the tour's just if the tour poured it. It becomes the visitor's just when their
  // pointer does something to its clay.
  claim if @tray_number != old @tray_number {
    @is_tours_tray == (command is :start_tour)
  } else if command is :point(_, _) {
    @is_tours_tray == (old @is_tours_tray and @history.deed_count == (old @history).deed_count)
  } else {
    @is_tours_tray == old @is_tours_tray
  }

  // Every command is use, but for a pointer that's still where it was and isn't pressed.
  claim if command is :point(place, false) and (old @hand).at == place {
    @idle_ticks == old @idle_ticks
  } else {
    @idle_ticks == 0
  }

  if not @is_only_resting(command) { @idle_ticks = 0 }
  if @is_touring {
    if command is :point(_, false) | :leave { return }
    (@is_touring, @hand) = (false, Hand())

    // Someone who reaches for the clay or a tool wants a tray of their own.
    if command is :point(_, _) | :choose(_) { @pour(is_for_tour: false) }
  }

  @carry_out(command)
}

// For use that gives no command, such as a finger that's held on a slider. It doesn't end the tour.
pub fn World.notice_visitor(edit self) {
  claim identical(self, World { ..old self, idle_ticks: 0 })

  @idle_ticks = 0
}

// A browser may report a pointer that hasn't moved, as it does when a hovering pen tilts.
fn World.is_only_resting(self, command: Command) -> Bool {
  command is :point(place, false) and @hand.at == place
}

spec fn is_as_left(kept: SetAside, world: World) -> Bool {
  identical(kept.history, world.history)
    and identical(kept.past, world.past)
    and identical(kept.pin, world.pin)
    and kept.is_sunny == world.is_sunny
    and kept.lens == world.lens
    and kept.family_count == world.family_count
}

fn World.carry_out(edit self, command: Command) {
  proved require if @is_touring {
    command is not :bring_back | :look_back(_) | :replay | :go_to_parent
  }

  proved require @idle_ticks == 0 or command is :point(_, false)

  match command {
    :point(place, is_down) => @point(place, is_down)
    :leave => @hand.leave()
    :choose(tool) => {
      @return_to_now()
      @hand.tool = tool
    }
    :set_sun(is_on) => {
      @return_to_now()
      @is_sunny = is_on
    }
    :look(lens) => @lens = lens
    :set_families(count) => @family_count = count
    :look_back(moment) => @pause_at(moment)
    :replay => {
      if @past is none { @show(0) }
      @is_replaying = @past is not none
    }
    :pause => @is_replaying = false
    :go_to_parent => @go_to_parent()
    :pour => @pour(is_for_tour: @is_touring)
    :bring_back => @bring_back()
    :start_tour => {
      @pour(is_for_tour: true)
      @tour.skip()
      @is_touring = true
    }
  }
}

fn World.point(edit self, place: Vec2, is_down: Bool) {
  proved require @idle_ticks == 0 or not is_down

  if is_down and not @hand.is_down() and @can_pin() {
    @pin = if grid.contains(place) { place } else { none }
  }

  touches = @hand.point(place, is_down, @history.now.tick)
  if @past is not none {
    @hand.lift()
    return
  }

  for touch in touches {
    invariant @past is none and identical(@history.now.paths, (old @history).now.paths)
    invariant @history.deed_count >= (old @history).deed_count
    invariant @is_tours_tray
      == (old @is_tours_tray and (@is_touring or @history.deed_count == (old @history).deed_count))

    @work(touch)
  }
}

fn World.can_pin(self) -> Bool {
  @lens == :families and (@is_looking_back() or @stage() == :finished)
}

fn World.work(edit self, touch: Touch) {
  proved require @past is none

  if @history.touch(touch) and not @is_touring { @is_tours_tray = false }
}

fn World.show(edit self, moment: Size) {
  proved require not @is_touring

  if moment >= @history.latest() or not @has_crack() {
    @return_to_now()
    return
  }

  @past = @history.recall(moment, @past.take())
  @hand.lift()
}

fn World.pause_at(edit self, moment: Size) {
  proved require not @is_touring

  @show(moment)
  @is_replaying = false
}

fn World.go_to_parent(edit self) {
  proved require not @is_touring

  piece = @pinned_piece() else return
  if @history.moment_before(piece) is some(moment) { @pause_at(moment) }
}

fn World.return_to_now(edit self) { (@past, @is_replaying) = (none, false) }

fn World.has_crack(self) -> Bool { @history.now.crack_count() > 0 }

fn World.pour(edit self, is_for_tour: Bool) {
  proved require is_for_tour or not @is_touring

  if @make_room() is some(left) { @set_aside = [left] }
  (@history, @past, @pin, @hand) = (History(Tray(@tray_number)), none, none, Hand())
  (@lens, @is_sunny, @is_tours_tray) = (:clay, false, is_for_tour)
}

fn World.bring_back(edit self) {
  proved require not @is_touring

  if @set_aside.is_empty() { return }
  kept = @set_aside.remove(0)
  if @make_room() is some(left) { @set_aside.push(left) }
  (@history, @past, @pin) = (kept.history, kept.past, kept.pin)
  (@hand, @is_tours_tray) = (kept.hand, false)
  (@is_sunny, @sunlight) = (kept.is_sunny, kept.sunlight)
  (@lens, @lenses, @family_count) = (kept.lens, kept.lenses, kept.family_count)
}

// Nobody asked for this, so the tray that was in front isn't forgotten. It waits behind this one.
fn World.resume_tour(edit self) {
  is_displaced = @is_worth_keeping() and not @set_aside.is_empty()
  front = if is_displaced { some(@set_aside.remove(0)) } else { none }
  @obey(:start_tour)
  if front is some(kept) { @set_aside.push(kept) }
}

fn World.is_worth_keeping(self) -> Bool { not @is_tours_tray and @has_crack() }

// Gets ready for another tray, and returns this one if it's to be set aside.
fn World.make_room(edit self) -> SetAside? {
  @tray_number = @tray_number +% 1
  @is_replaying = false
  if not @is_worth_keeping() { return none }

  // The hand has this tray's grooves. A tool that's being held mustn't still be when it comes back.
  @hand.leave()
  SetAside {
    history: @history,
    past: @past,
    pin: @pin,
    hand: @hand,
    sunlight: @sunlight,
    lenses: @lenses,
    family_count: @family_count,
    lens: @lens,
    is_sunny: @is_sunny,
  }
}

pub fn World.step(edit self) {
  spec tour_returns = old @idle_ticks >= ticks_until_tour

  claim @is_touring == (old @is_touring or tour_returns)

  // Each tick brings the tour nearer, unless there's a press or something to watch.
  claim if @is_touring
      or old @is_replaying
      or (old @hand).is_down()
      or @history.latest() != (old @history).latest() {
    @idle_ticks == 0
  } else {
    @idle_ticks == old @idle_ticks + 1
  }

  // Waiting never loses the tray that "Bring mine back" would have given.
  claim if (old @set_aside).first() is some(front) {
    any kept in @set_aside { identical(kept, front) }
  }

  // The returning tour puts a visitor's cracked tray in front of that one. Nothing else that time
  // or the tour does touches the trays that are waiting.
  claim if tour_returns and not old @is_tours_tray and (old @history).now.crack_count() > 0 {
    @set_aside.size == min((old @set_aside).size + 1, 2)
      and is_as_left(@set_aside[0], old self)
      and if @set_aside.size == 2 { identical(@set_aside[1], (old @set_aside)[0]) }
  } else {
    identical(@set_aside, old @set_aside)
  }

  // The tour's tray becomes the visitor's just when a tool that they hold affects its clay.
  claim @is_tours_tray
    == (tour_returns or (old @is_tours_tray and not (old self).is_visitor_working()))

  // The tray waits while its past is shown, and a replay goes on by one moment.
  claim if old @past is some(seen) and not tour_returns {
    identical(@history, old @history)
      and @is_sunny == old @is_sunny
      and if not old @is_replaying {
        identical(@past, old @past)
      } else if seen.moment + 1 < @history.latest() and @has_crack() {
        @is_replaying and @past?.moment == seen.moment + 1
      } else {
        @past is none
      }
  }

  if @idle_ticks >= ticks_until_tour { @resume_tour() }
  is_in_use = @is_touring or @is_replaying or @hand.is_down()
  latest = @history.latest()

  if @is_touring {
    spec kept = @set_aside
    for command in @tour.step(@stage() == :finished) {
      invariant @is_touring and identical(@set_aside, kept)

      @carry_out(command)
    }
  }

  if @past?.moment is some(moment) {
    if @is_replaying { @show(moment + 1) }
  } else {
    if @hand.step(@history.now.tick) is some(touch) { @work(touch) }
    @history.step(@is_sunny)
  }

  // The past gets a new moment just when clay dries or a crack moves.
  @idle_ticks = if is_in_use or @history.latest() != latest { 0 } else { @idle_ticks + 1 }

  @sunlight = eased(@sunlight, @is_sunny)
  @lenses.stress = eased(@lenses.stress, @lens == :stress)
  @lenses.memory = eased(@lenses.memory, @lens == :memory)
  @lenses.families = eased(@lenses.families, @lens == :families)
}

// Whatever state the exhibit is in, the tour stays away for two minutes after someone uses it, and
// for one frame's steps more. This is only here for its claim.
pub fn World.used_and_left(take self, command: Command, ticks: Size) -> World {
  proved require command is not :start_tour and ticks <= 2 * 60 * 60 + 6

  // Passing over the tray doesn't end a tour, and a pointer that's only resting isn't use.
  proved require if @is_touring { command is not :point(_, false) | :leave }
  proved require if command is :point(place, false) { @hand.at != place }
  claim not result.is_touring

  @obey(command)
  for tick in 0..ticks {
    invariant not @is_touring and @idle_ticks <= tick

    @step()
  }

  self
}

spec fn World.is_visitor_working(self) -> Bool {
  var hand = @hand
  held = hand.step(@history.now.tick)
  not @is_touring and @past is none and held is some(touch) and touch.affects(@history.now)
}

fn eased(level: F32, is_on: Bool) -> F32 {
  if is_on { min(level + 0.03, 1) } else { max(level - 0.03, 0) }
}

// The tray as the visitor sees it.
pub fn World.shown(self) -> read Tray {
  if @past is some(past) { past.tray } else { @history.now }
}

pub fn World.is_looking_back(self) -> Bool { @past is not none }

pub fn World.shown_pin(self) -> Vec2? {
  if @lens == :families { @pin } else { none }
}

fn World.pinned_piece(self) -> PlateId? { @shown().plates.owners[grid.cell_at(try @shown_pin())] }

// The piece that the visitor has pinned, or else is pointing at, while they look at the families.
pub fn World.chosen_piece(self) -> PlateId? {
  if @pinned_piece() is some(piece) { return piece }
  place = try @hand.at
  if @lens != :families or not grid.contains(place) { return none }
  @shown().plates.owners[grid.cell_at(place)]
}

// Whether the tool would work anywhere in the tray.
pub fn World.is_tool_useful(self) -> Bool {
  if @is_looking_back() { return false }
  if @hand.tool == :dryer { @stage() != :finished } else { @stage() == :wet }
}

fn World.is_pressing_in_vain(self) -> Bool {
  place = @hand.at else return false
  @hand.is_on_clay and match @hand.tool {
    :comb | :thicken | :thin => not @shown().slab.clay.is_workable(grid.cell_at(place))
    :shake | :dryer => not @is_tool_useful()
  }
}

// The tray counts as wet while any of its clay can still be worked. It's finished once it's dry and
// has stopped cracking, which in thin clay is much later.
pub type Stage = wet | set | finished

// What the page says about the world. `is_too_stiff` means that a tool is being pressed in vain.
// `moment` is the one that's shown and `latest` is now, both in ticks.
pub data Report {
  tool: Tool = :comb,
  is_sunny: Bool = false,
  lens: Lens = :clay,
  family_count: FamilyCount = usual_family_count,
  kin: Kin? = none,
  can_pin: Bool = false,
  is_pinned: Bool = false,
  is_touring: Bool = false,
  is_tour_near: Bool = false,
  can_bring_back: Bool = false,
  can_look_back: Bool = false,
  moment: Size = 0,
  latest: Size = 0,
  is_replaying: Bool = false,
  is_too_stiff: Bool = false,
  stage: Stage = :wet,
  cracks: Int = 0,
  pieces: Int = 1,
  percent_spent: Int = 0,
}

pub fn Report.is_looking_back(self) -> Bool { @moment < @latest }

pub fn World.report(self) -> Report {
  // The moment that the caption gives is the one that's drawn and counted.
  claim if result.is_looking_back() {
    @history.was(result.moment, @shown())
  } else {
    identical(@shown(), @history.now)
  }

  claim result.cracks == @shown().crack_count() and result.pieces == @shown().plates.piece_count()

  // The warning is for the last ten seconds.
  claim result.is_tour_near == (ticks_until_tour - @idle_ticks < 10 * 60)

  tray = @shown()
  Report {
    tool: @hand.tool,
    is_sunny: @is_sunny,
    lens: @lens,
    family_count: @family_count,
    kin: if @chosen_piece() is some(piece) { families.kin(tray.plates, piece) } else { none },
    can_pin: @can_pin(),
    is_pinned: @shown_pin() is not none,
    is_touring: @is_touring,
    is_tour_near: @idle_ticks > ticks_until_tour - warning_ticks,
    can_bring_back: not @set_aside.is_empty(),
    can_look_back: @has_crack(),
    moment: @past?.moment else @history.latest(),
    latest: @history.latest(),
    is_replaying: @is_replaying,
    is_too_stiff: @is_pressing_in_vain(),
    stage: @stage(),
    cracks: tray.crack_count(),
    pieces: tray.plates.piece_count(),
    percent_spent: 100 * tray.slab.stress.spent / max(tray.slab.stress.built, 1),
  }
}

fn World.stage(self) -> Stage {
  tray = @shown()
  if tray.slab.clay.is_wet_anywhere() { return :wet }
  if tray.slab.clay.is_dry() and tray.is_at_rest() { :finished } else { :set }
}
