// The visitors' trays that have been set aside, and the order in which they come back.
import ./experiment { Experiment }

// What took a tray off the table: a button that pours fresh clay, "Bring mine back", or the tour
// when it returned by itself.
pub type Cause = fresh_clay | brought_back | returning_tour

// The one that comes back next is first.
pub type Waiting { pub readonly trays: List<Experiment> = [] }
  claim @trays.size <= 2
  claim every kept in @trays { not kept.hand.is_down() and not kept.is_replaying }

pub fn Waiting.new() -> Waiting { Waiting {} }

pub fn Waiting.add(edit self, take left: Experiment, cause: Cause) {
  proved require if cause == :brought_back { @trays.size < 2 }

  // Neither a tool that's being held nor a replay may still be going when it comes back.
  left.leave()
  left.pause()
  match cause {
    :fresh_clay => @trays = [left]

    // It joins the back, so that repeated presses show each tray in turn.
    :brought_back => @trays.push(left)

    // Nobody asked for this, so the tray that was in front isn't forgotten.
    :returning_tour => {
      @trays.truncate(1)
      @trays.insert(0, left)
    }
  }
}

pub fn Waiting.take_front(edit self) -> Experiment? {
  if @trays.is_empty() { none } else { @trays.remove(0) }
}
