// The clock that brings the tour back when nobody is using the exhibit.
import ./rules/tray { ticks_per_second }
import ./world { most_steps_per_frame }

// The tour returns after two minutes without use. A frame's steps make up for the time before its
// commands came, so the first of them aren't part of those minutes.
pub const ticks_until_tour = 120 * ticks_per_second + most_steps_per_frame
const warning_ticks = 10 * ticks_per_second

// `ticks` is how long it's been since anyone used the exhibit, or had anything to watch.
pub type IdleClock { pub readonly ticks: Size = 0 }

pub fn IdleClock.new() -> IdleClock { IdleClock {} }

pub fn IdleClock.restart(edit self) { @ticks = 0 }

pub fn IdleClock.tick(edit self) { @ticks += 1 }

pub fn IdleClock.is_up(self) -> Bool { @ticks >= ticks_until_tour }

pub fn IdleClock.is_nearly_up(self) -> Bool { @ticks > ticks_until_tour - warning_ticks }
