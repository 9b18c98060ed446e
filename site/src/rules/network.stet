// Where the cracks have been, and the rule that one stops when it meets another. Each crack grows
// both ways from where it starts, so crack n has the arms 2n and 2n + 1.
import ./cuts { Corner, Cuts, Way, corner_count, is_on_rim, next_corner }

pub type CrackId = Size
pub type ArmId = Size

pub const arms_per_crack = 2

pub fn crack_of(arm: ArmId) -> CrackId { arm / arms_per_crack }

pub fn arms_of(crack: CrackId) -> [ArmId; 2] {
  [arms_per_crack * crack, arms_per_crack * crack + 1]
}

// `trail` has the corners that an arm has passed through. `ending` is the one where it met a crack
// or the rim.
pub data Arm { trail: List<Corner>, ending: Corner? = none } where trail.size > 0

pub fn Arm.tip(self) -> Corner { @trail[@trail.size - 1] }

// An arm that runs midway between two rows of corners may waver from one to the other and back.
// That isn't a meeting.
fn Arm.has_just_left(self, corner: Corner) -> Bool {
  @trail.size > 1 and @trail[@trail.size - 2] == corner
}

pub type Network {
  pub readonly arms: List<Arm>,
  pub readonly cuts: Cuts,
  pub readonly crack_at: List<CrackId?>,
} where crack_at.size == corner_count
  claim every id, arm in @arms {
    every corner in arm.trail { @crack_at[corner] == id / 2 and not is_on_rim(corner) }
  }
  // A corner counts as cracked only if an arm has passed through it.
  claim every corner: Corner {
    @crack_at[corner] is none or any arm in @arms { arm.trail.has(corner) }
  }
  // Nothing is cut at a corner that no crack has reached.
  claim every corner: Corner {
    @crack_at[corner] is not none or is_on_rim(corner) or @cuts.is_intact(corner)
  }
  // Each step of a trail is a cut.
  claim every arm in @arms {
    every k in 1..arm.trail.size {
      any way: Way {
        next_corner(arm.trail[k], way) == arm.trail[k - 1] and not @cuts.is_whole(arm.trail[k], way)
      }
    }
  }

// No two cracks ever pass through the same corner.
pub proof fn cracks_never_cross(network: Network, one: ArmId, other: ArmId) {
  require one < network.arms.size and other < network.arms.size and one / 2 != other / 2
  claim every corner in network.arms[one].trail { not network.arms[other].trail.has(corner) }
}

pub fn Network.new() -> Network {
  Network { arms: [], cuts: Cuts(), crack_at: List.filled(corner_count, none) }
}

pub fn Network.is_unbroken(self, corner: Corner) -> Bool {
  @crack_at[corner] is none and not is_on_rim(corner)
}

pub fn Network.start(edit self, corner: Corner) {
  require @is_unbroken(corner) and @arms.size % 2 == 0

  @crack_at[corner] = crack_of(@arms.size)
  @arms.push(Arm { trail: [corner] })
  @arms.push(Arm { trail: [corner] })
}

// Moves an arm on to the next corner.
pub fn Network.extend(edit self, id: ArmId, way: Way) {
  require id < @arms.size
  spec arm = (old @arms)[id]
  spec goal = next_corner(arm.tip(), way)

  // It goes on through unbroken clay, ends at any other crack, and never moves again after that.
  claim if arm.ending is none and (old self).is_unbroken(goal) {
    @arms[id].tip() == goal and @arms[id].ending is none
  }

  claim every other, met in old @arms {
    if arm.ending is none and other / 2 != id / 2 and met.trail.has(goal) {
      @arms[id].ending == goal
    }
  }

  claim if arm.ending is not none { identical(self, old self) }
  claim every other, before in old @arms { other == id or @arms[other] == before }
  claim @arms.size == (old @arms).size
  claim @crack_at == (old @crack_at).with_item_at(@arms[id].tip(), id / 2)

  // It makes one cut, and only goes on if that leads into unbroken clay or was there already.
  claim if arm.ending is none { @cuts.adds_cut(old @cuts, arm.tip(), way) }
  claim if @arms[id].ending is none {
    (old self).is_unbroken(goal) or not (old @cuts).is_whole(arm.tip(), way)
  }

  if @arms[id].ending is not none { return }
  tip = @arms[id].tip()
  next = next_corner(tip, way)
  if @is_unbroken(next) or @arms[id].has_just_left(next) {
    @crack_at[next] = crack_of(id)
    @arms[id].trail.push(next)
  } else {
    @arms[id].ending = next
  }

  @cuts.cut(tip, way)
  proof cuts.cut_spares_other_corners(old @cuts, @cuts, tip, way)
}
