// The demonstration that runs until a visitor takes over. It gives the commands that they could.
import ./designs { Design, Stroke }
import ./rules/tray { ticks_per_second }
import ./world { Command }

// The past, and the trays that are set aside, are the visitor's to ask for.
pub type TourCommand = Command where it is not :bring_back | :look_back(_) | :replay | :go_to_parent

type Cue = give(TourCommand) | pause(ticks: Int) | wait_until_finished

// `shown` counts the designs that have been started.
pub type Tour { cues: Deque<Cue> = Deque(), shown: Size = 0, paused_for: Int = 0 }

pub fn Tour.new() -> Tour { Tour {} }

// Drops what's left of this design, so that the next step begins another.
pub fn Tour.skip(edit self) { self = Tour { shown: @shown } }

// The commands for one tick.
pub fn Tour.step(edit self, is_finished: Bool) -> List<TourCommand> {
  var commands = List<TourCommand>()
  @paused_for = max(@paused_for - 1, 0)
  while @paused_for == 0 {
    match @cues.pop_front() {
      some(:give(command)) => commands.push(command)
      some(:pause(ticks)) => @paused_for = ticks
      some(:wait_until_finished) if is_finished => {}
      some(:wait_until_finished) => {
        @cues.push_front(:wait_until_finished)
        @paused_for = 1
      }
      none => @plan_next_design()
    }
  }

  commands
}

fn Tour.plan_next_design(edit self) {
  for cue in script(Design.all[@shown % Design.all.size]) { @cues.push_back(cue) }
  @shown += 1
}

// It begins on fresh clay, and ends by pouring more for the next design.
fn script(design: Design) -> List<Cue> {
  var cues = List<Cue>()
  for stroke in design.strokes() { cues += cues_for(stroke) }
  cues + [
    seconds(1),
    :give(:set_sun(true)),
    seconds(17),
    :give(:look(:stress)),
    seconds(8),
    :give(:look(:clay)),
    :wait_until_finished,
    seconds(4),
    :give(:look(:memory)),
    seconds(6),
    :give(:look(:families)),
    seconds(10),
    :give(:pour),
  ]
}

fn cues_for(stroke: Stroke) -> List<Cue> {
  var cues: List<Cue> = [:give(:choose(stroke.tool))]
  for place in stroke.places { cues += [:give(:point(place, true)), :pause(1)] }
  cues + [:give(:leave)]
}

fn seconds(count: Int) -> Cue { :pause(count * ticks_per_second) }
