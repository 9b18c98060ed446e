// One tray of clay, with all that goes with it: its past, the tool, the sun, the lens and the pin.
// It's set aside and brought back whole.
import shading { Vec2 }
import ./families { FamilyCount, Kin }
import ./hand { Hand, Tool }
import ./rules/grid
import ./rules/history { Glimpse, History }
import ./rules/plates { PlateId }
import ./rules/touch { Touch }
import ./rules/tray { Tray }

part pinning

pub const usual_family_count = 18

// The ways of looking at the clay.
pub type Lens = clay | stress | memory | families

// How far each lens has faded in, from 0 to 1.
pub data Lenses { stress: F32 = 0, memory: F32 = 0, families: F32 = 0 }

// The tray counts as wet while any of its clay can still be worked. It's finished once it's dry and
// has stopped cracking, which in thin clay is much later.
pub type Stage = wet | set | finished

pub type Experiment {
  pub readonly history: History,
  // The earlier moment that's being shown, if any. The tray itself waits meanwhile.
  pub readonly past: Glimpse? = none,
  pub readonly is_replaying: Bool = false,
  pub readonly hand: Hand = Hand(),
  pub readonly is_sunny: Bool = false,
  // This eases from 0 to 1 after the sun is switched on.
  pub readonly sunlight: F32 = 0,
  pub lens: Lens = :clay,
  pub readonly lenses: Lenses = Lenses {},
  pub family_count: FamilyCount = usual_family_count,
  pub readonly pin: Vec2? = none,
}
  claim if @is_replaying { @past is not none }
  claim is_true_to(@history, @past)

// What a visitor sees on looking back is what the tray really was at that moment.
spec fn is_true_to(history: History, past: Glimpse?) -> Bool {
  if past is some(seen) {
    seen.moment < history.latest() and history.was(seen.moment, seen.tray)
  }
}

pub fn Experiment.new(take tray: Tray) -> Experiment { Experiment { history: History(tray) } }

// What follows this one when fresh clay is poured. "Parent plates" stays where it is, the sun and
// the lenses fade out from where they are, and all else starts over.
pub fn Experiment.successor(self, take tray: Tray) -> Experiment {
  Experiment {
    history: History(tray),
    sunlight: @sunlight,
    lenses: @lenses,
    family_count: @family_count,
  }
}

// Returns whether that changed the clay.
pub fn Experiment.point(edit self, place: Vec2, is_down: Bool) -> Bool {
  if is_down and not @hand.is_down() { @move_pin(place) }
  touches = @hand.point(place, is_down, @history.now.tick)
  if @is_looking_back() {
    @hand.lift()
    return false
  }

  var is_changed = false
  for touch in touches {
    invariant @history.deed_count >= (old @history).deed_count
    invariant is_changed == (@history.deed_count != (old @history).deed_count)

    if @history.touch(touch) { is_changed = true }
  }

  is_changed
}

pub fn Experiment.leave(edit self) { @hand.leave() }

// The visitor doesn't inherit the tour's tool, or its grooves.
pub fn Experiment.change_hands(edit self) { @hand = Hand() }

pub fn Experiment.choose(edit self, tool: Tool) {
  @return_to_now()
  @hand.tool = tool
}

pub fn Experiment.set_sun(edit self, is_on: Bool) {
  @return_to_now()
  @is_sunny = is_on
}

pub fn Experiment.look_back(edit self, moment: Size) {
  @show(moment)
  @pause()
}

pub fn Experiment.replay(edit self) {
  if not @is_looking_back() { @show(0) }
  @is_replaying = @is_looking_back()
}

pub fn Experiment.pause(edit self) { @is_replaying = false }

fn Experiment.show(edit self, moment: Size) {
  if moment >= @history.latest() or not @has_crack() {
    @return_to_now()
    return
  }

  @past = @history.recall(moment, @past.take())
  @hand.lift()
}

fn Experiment.return_to_now(edit self) { (@past, @is_replaying) = (none, false) }

// Lets a tick pass, and returns whether a tool that's being held changed the clay.
pub fn Experiment.step(edit self) -> Bool {
  var is_changed = false
  if @past?.moment is some(moment) {
    if @is_replaying { @show(moment + 1) }
  } else {
    if @hand.step(@history.now.tick) is some(touch) { is_changed = @history.touch(touch) }
    @history.step(@is_sunny)
  }

  @sunlight = eased(@sunlight, @is_sunny)
  @lenses.stress = eased(@lenses.stress, @lens == :stress)
  @lenses.memory = eased(@lenses.memory, @lens == :memory)
  @lenses.families = eased(@lenses.families, @lens == :families)
  is_changed
}

fn eased(level: F32, is_on: Bool) -> F32 {
  if is_on { min(level + 0.03, 1) } else { max(level - 0.03, 0) }
}

// The tray as the visitor sees it.
pub fn Experiment.shown(self) -> read Tray {
  if @past is some(past) { past.tray } else { @history.now }
}

pub fn Experiment.is_looking_back(self) -> Bool { @past is not none }

pub fn Experiment.has_crack(self) -> Bool { @history.now.crack_count() > 0 }

pub fn Experiment.stage(self) -> Stage {
  tray = @shown()
  if tray.slab.clay.is_wet_anywhere() { return :wet }
  if tray.slab.clay.is_dry() and tray.is_at_rest() { :finished } else { :set }
}

// Whether the tool would work anywhere in the tray.
pub fn Experiment.is_tool_useful(self) -> Bool {
  if @is_looking_back() { return false }
  if @hand.tool == :dryer { @stage() != :finished } else { @stage() == :wet }
}

pub fn Experiment.is_pressing_in_vain(self) -> Bool {
  place = @hand.at else return false
  @hand.is_on_clay and match @hand.tool {
    :comb | :thicken | :thin => not @shown().slab.clay.is_workable(grid.cell_at(place))
    :shake | :dryer => not @is_tool_useful()
  }
}
