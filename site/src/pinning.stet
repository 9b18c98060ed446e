// The pin, which marks a spot in Families so that the visitor can follow its piece's ancestors.
part of experiment

pub fn Experiment.can_pin(self) -> Bool {
  @lens == :families and (@is_looking_back() or @stage() == :finished)
}

// A new press puts the pin there, or removes it if that's off the clay.
fn Experiment.move_pin(edit self, place: Vec2) {
  if @can_pin() {
    @pin = if grid.contains(place) { place } else { none }
  }
}

pub fn Experiment.shown_pin(self) -> Vec2? {
  if @lens == :families { @pin } else { none }
}

fn Experiment.pinned_piece(self) -> PlateId? {
  @shown().plates.owners[grid.cell_at(try @shown_pin())]
}

// The piece that the visitor has pinned, or else is pointing at, while they look at the families.
pub fn Experiment.chosen_piece(self) -> PlateId? {
  if @pinned_piece() is some(piece) { return piece }
  place = try @hand.at
  if @lens != :families or not grid.contains(place) { return none }
  @shown().plates.owners[grid.cell_at(place)]
}

pub fn Experiment.chosen_kin(self) -> Kin? { families.kin(@shown().plates, try @chosen_piece()) }

pub fn Experiment.go_to_parent(edit self) {
  piece = @pinned_piece() else return
  if @history.moment_before(piece) is some(moment) { @look_back(moment) }
}
