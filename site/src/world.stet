// The whole exhibit. The page sends it commands, steps it, draws it and shows its report.
import shading { Vec2 }
import ./families { FamilyCount, Kin }
import ./hand { Hand, Tool }
import ./rules/grid
import ./rules/plates { PlateId }
import ./rules/touch { Touch }
import ./rules/tray { Tray }
import ./tour { Tour }

const usual_family_count = 18

// The ways of looking at the clay.
pub type Lens = clay | stress | memory | families

// How far each lens has faded in, from 0 to 1.
pub data Lenses { stress: F32 = 0, memory: F32 = 0, families: F32 = 0 }

pub type Command =
  | point(place: Vec2, is_pressed: Bool)
  | leave
  | choose(Tool)
  | set_sun(Bool)
  | look(Lens)
  | set_families(FamilyCount)
  | start_tour
  | pour
  | bring_back

// A tray that's off the table, with all that's needed to go on as it was left.
data SetAside {
  tray: Tray,
  hand: Hand,
  sunlight: F32,
  lenses: Lenses,
  family_count: FamilyCount,
  lens: Lens,
  is_sunny: Bool,
}

pub type World {
  pub readonly tray: Tray,
  pub readonly hand: Hand,
  // This eases from 0 to 1 after the sun is switched on.
  pub readonly sunlight: F32 = 0,
  pub readonly lenses: Lenses = Lenses {},
  pub readonly family_count: FamilyCount = usual_family_count,
  lens: Lens = :clay,
  is_sunny: Bool = false,
  tour: Tour = Tour(),
  is_touring: Bool = false,
  // A tray that the tour poured stays the tour's until the visitor's tool changes its clay.
  is_tours_tray: Bool = false,
  set_aside: SetAside? = none,
  // This goes up whenever the tray is replaced, and is the seed of one that's poured.
  pub readonly tray_number: Int,
}
  claim if @is_touring { @is_tours_tray }

pub fn World.new(seed: Int) -> World { World { tray: Tray(seed), hand: Hand(), tray_number: seed } }

// Anything that the visitor does ends the tour, except passing over the tray.
pub fn World.obey(edit self, command: Command) {
  spec was_mosaic = not old @is_tours_tray and (old @tray).crack_count() > 0
  spec brings_back = command is :bring_back and old @set_aside is not none

  // No command loses a visitor's cracks. They're still on the table, or they've been set aside.
  claim if was_mosaic {
    identical(@tray.paths, (old @tray).paths)
      or (@set_aside is some(kept) and identical(kept.tray, old @tray))
  }

  // Only such a tray is set aside, and nothing else displaces the one that's being kept.
  claim if was_mosaic and (brings_back or command is :pour | :start_tour) {
    @set_aside is some(kept) and is_as_left(kept, old self)
  } else {
    if brings_back { @set_aside is none } else { identical(@set_aside, old @set_aside) }
  }

  claim if command is :bring_back and old @set_aside is some(kept) {
    is_as_left(kept, self) and not @is_touring
  }

  // A new tray is the tour's just if the tour poured it. Only the pointer makes it the visitor's,
  // and it is theirs once they've changed it.
  claim if @tray_number != old @tray_number {
    @is_tours_tray == (command is :start_tour)
  } else if command is :point(_, _) {
    if @is_tours_tray { old @is_tours_tray and identical(@tray, old @tray) }
  } else {
    @is_tours_tray == old @is_tours_tray
  }

  if @is_touring {
    if command is :point(_, false) | :leave { return }
    (@is_touring, @hand) = (false, Hand())

    // Someone who reaches for the clay or a tool wants a tray of their own.
    if command is :point(_, _) | :choose(_) { @pour(is_for_tour: false) }
  }

  @carry_out(command)
}

spec fn is_as_left(kept: SetAside, world: World) -> Bool {
  identical(kept.tray, world.tray)
    and kept.is_sunny == world.is_sunny
    and kept.lens == world.lens
    and kept.family_count == world.family_count
}

fn World.carry_out(edit self, command: Command) {
  proved require not (@is_touring and command is :bring_back)

  match command {
    :point(place, is_pressed) => for touch in @hand.point(place, is_pressed, @tray.tick) {
      @work(touch)
    }
    :leave => @hand.leave()
    :choose(tool) => @hand.tool = tool
    :set_sun(is_on) => @is_sunny = is_on
    :look(lens) => @lens = lens
    :set_families(count) => @family_count = count
    :pour => @pour(is_for_tour: @is_touring)
    :bring_back => @bring_back()
    :start_tour => {
      @pour(is_for_tour: true)
      @tour.skip()
      @is_touring = true
    }
  }
}

fn World.work(edit self, touch: Touch) {
  if not touch.affects(@tray) { return }
  touch.apply(edit @tray)
  if not @is_touring { @is_tours_tray = false }
}

fn World.pour(edit self, is_for_tour: Bool) {
  proved require is_for_tour or not @is_touring

  @make_room()
  (@tray, @hand) = (Tray(@tray_number), Hand())
  (@lens, @is_sunny, @is_tours_tray) = (:clay, false, is_for_tour)
}

fn World.bring_back(edit self) {
  proved require not @is_touring

  kept = @set_aside.take() else return
  @make_room()
  (@tray, @hand, @is_tours_tray) = (kept.tray, kept.hand, false)
  (@is_sunny, @sunlight) = (kept.is_sunny, kept.sunlight)
  (@lens, @lenses, @family_count) = (kept.lens, kept.lenses, kept.family_count)
}

// Gets ready for another tray. This one is set aside if it's the visitor's and shows a crack.
fn World.make_room(edit self) {
  @tray_number = @tray_number +% 1
  if @is_tours_tray or @tray.crack_count() == 0 { return }

  // The hand has this tray's grooves. A tool that's being held mustn't still be when it comes back.
  @hand.leave()
  @set_aside = SetAside {
    tray: @tray,
    hand: @hand,
    sunlight: @sunlight,
    lenses: @lenses,
    family_count: @family_count,
    lens: @lens,
    is_sunny: @is_sunny,
  }
}

pub fn World.step(edit self) {
  // Neither time nor the tour touches the tray that's set aside.
  claim identical(@set_aside, old @set_aside)

  // A tray only changes hands here if the visitor's tool affects it.
  claim if @is_tours_tray != old @is_tours_tray {
    old @is_tours_tray and not @is_touring and Touch.affects returned true
  }

  if @is_touring {
    for command in @tour.step(@stage() == :finished) {
      invariant @is_touring and identical(@set_aside, old @set_aside)

      @carry_out(command)
    }
  }

  if @hand.step(@tray.tick) is some(touch) { @work(touch) }
  @tray.step(@is_sunny)
  @sunlight = eased(@sunlight, @is_sunny)
  @lenses.stress = eased(@lenses.stress, @lens == :stress)
  @lenses.memory = eased(@lenses.memory, @lens == :memory)
  @lenses.families = eased(@lenses.families, @lens == :families)
}

fn eased(level: F32, is_on: Bool) -> F32 {
  if is_on { min(level + 0.03, 1) } else { max(level - 0.03, 0) }
}

// The piece that the visitor is pointing at, while they look at the families.
pub fn World.chosen_piece(self) -> PlateId? {
  place = try @hand.at
  if @lens != :families or not grid.contains(place) { return none }
  @tray.plates.owners[grid.cell_at(place)]
}

// Whether the tool would work anywhere in the tray.
pub fn World.is_tool_useful(self) -> Bool {
  if @hand.tool == :dryer { @stage() != :finished } else { @stage() == :wet }
}

fn World.is_pressing_in_vain(self) -> Bool {
  place = @hand.at else return false
  @hand.is_pressed and match @hand.tool {
    :comb | :thicken | :thin => not @tray.slab.clay.is_workable(grid.cell_at(place))
    :shake | :dryer => not @is_tool_useful()
  }
}

// The tray counts as wet while any of its clay can still be worked. It's finished once it's dry and
// has stopped cracking, which in thin clay is much later.
pub type Stage = wet | set | finished

// What the page says about the world. `is_too_stiff` means that a tool is being pressed in vain.
pub data Report {
  tool: Tool = :comb,
  is_sunny: Bool = false,
  lens: Lens = :clay,
  family_count: FamilyCount = usual_family_count,
  kin: Kin? = none,
  is_touring: Bool = false,
  can_bring_back: Bool = false,
  is_too_stiff: Bool = false,
  stage: Stage = :wet,
  cracks: Int = 0,
  pieces: Int = 1,
  percent_spent: Int = 0,
}

pub fn World.report(self) -> Report {
  Report {
    tool: @hand.tool,
    is_sunny: @is_sunny,
    lens: @lens,
    family_count: @family_count,
    kin: if @chosen_piece() is some(piece) { families.kin(@tray.plates, piece) } else { none },
    is_touring: @is_touring,
    can_bring_back: @set_aside is not none,
    is_too_stiff: @is_pressing_in_vain(),
    stage: @stage(),
    cracks: @tray.crack_count(),
    pieces: @tray.plates.piece_count(),
    percent_spent: 100 * @tray.slab.stress.spent / max(@tray.slab.stress.built, 1),
  }
}

fn World.stage(self) -> Stage {
  if @tray.slab.clay.is_wet_anywhere() { return :wet }
  if @tray.slab.clay.is_dry() and @tray.is_at_rest() { :finished } else { :set }
}
