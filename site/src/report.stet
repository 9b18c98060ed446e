// What the page says about the world.
part of world

// `is_too_stiff` means that a tool is being pressed in vain.
// `moment` is the one that's shown and `latest` is now, both in ticks.
pub data Report {
  tool: Tool = :comb,
  is_sunny: Bool = false,
  lens: Lens = :clay,
  family_count: FamilyCount = usual_family_count,
  kin: Kin? = none,
  can_pin: Bool = false,
  is_pinned: Bool = false,
  is_touring: Bool = false,
  is_tour_near: Bool = false,
  can_bring_back: Bool = false,
  can_look_back: Bool = false,
  moment: Size = 0,
  latest: Size = 0,
  is_replaying: Bool = false,
  is_too_stiff: Bool = false,
  stage: Stage = :wet,
  cracks: Int = 0,
  pieces: Int = 1,
  percent_spent: Int = 0,
}

pub fn Report.is_looking_back(self) -> Bool { @moment < @latest }

pub fn World.report(self) -> Report {
  // The moment that the caption gives is the one that's drawn and counted.
  claim if result.is_looking_back() {
    @current.history.was(result.moment, @current.shown())
  } else {
    identical(@current.shown(), @current.history.now)
  }

  claim result.cracks == @current.shown().crack_count()
    and result.pieces == @current.shown().plates.piece_count()

  // The warning is for the last ten seconds.
  claim result.is_tour_near == (ticks_until_tour - @idle.ticks < 10 * 60)

  tray = @current.shown()
  Report {
    tool: @current.hand.tool,
    is_sunny: @current.is_sunny,
    lens: @current.lens,
    family_count: @current.family_count,
    kin: @current.chosen_kin(),
    can_pin: @current.can_pin(),
    is_pinned: @current.shown_pin() is not none,
    is_touring: @is_touring,
    is_tour_near: @idle.is_nearly_up(),
    can_bring_back: not @waiting.trays.is_empty(),
    can_look_back: @current.has_crack(),
    moment: @current.past?.moment else @current.history.latest(),
    latest: @current.history.latest(),
    is_replaying: @current.is_replaying,
    is_too_stiff: @current.is_pressing_in_vain(),
    stage: @current.stage(),
    cracks: tray.crack_count(),
    pieces: tray.plates.piece_count(),
    percent_spent: 100 * tray.slab.stress.spent / max(tray.slab.stress.built, 1),
  }
}
