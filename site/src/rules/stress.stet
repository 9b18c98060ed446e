// The stress that's stored in the clay, counted in whole units. Drying is the only way in, and
// paying for a crack is the only way out.
import ./grid { Cell, cell_count }

pub const whole_share = 4096

pub type Parts = Int where 0 <= it <= whole_share

// The part of one cell's stress that a crack would set free, out of `whole_share`.
pub data Share { cell: Cell, parts: Parts }

pub type Stress {
  pub readonly stored: List<Int>,
  pub readonly built: Int = 0,
  pub readonly spent: Int = 0,
} where stored.size == cell_count
  // All that drying has built is either still stored or was spent, and no cell is ever in debt.
  claim @stored.sum() + @spent == @built
  claim every amount in @stored { amount >= 0 }

pub fn Stress.new() -> Stress { Stress { stored: List.filled(cell_count, 0) } }

pub fn Stress.build(edit self, cell: Cell, amount: Size) {
  claim @stored[cell] == old @stored[cell] + amount
  claim @built == old @built + amount and @spent == old @spent

  @stored[cell] += amount
  @built += amount
}

fn worth(stored: [Int], share: Share) -> Int { stored[share.cell] * share.parts / whole_share }

// Spends the shares if together they cover the cost, and otherwise changes nothing. As in real
// clay, whatever is set free beyond the cost is lost too. The shares come in the cells' order, so
// that none is counted twice.
pub fn Stress.pay(edit self, shares: [Share], cost: Int) -> Bool {
  require every k in 1..shares.size { shares[k - 1].cell < shares[k].cell }
  claim result == (shares.sum(share => worth(old @stored, share)) >= cost)
  claim if result { @stored.sum() <= (old @stored).sum() - cost } else { identical(self, old self) }
  claim if result {
    @spent == old @spent + shares.sum(share => worth(old @stored, share))
  }

  claim @built == old @built
  claim every cell: Cell {
    @stored[cell] == (old @stored)[cell] or any share in shares { share.cell == cell }
  }

  if shares.sum(share => worth(@stored, share)) < cost { return false }
  for done, share in shares {
    invariant @spent == old @spent + shares[..done].sum(paid => worth(old @stored, paid))
    invariant every cell in 0..cell_count {
      if done == 0 or cell > shares[done - 1].cell { @stored[cell] == (old @stored)[cell] }
    }

    amount = worth(@stored, share)
    @stored[share.cell] -= amount
    @spent += amount
  }

  true
}

// The cell whose stress most exceeds its strength, or none if the clay holds everywhere.
pub fn Stress.most_overloaded(self, strengths: [Size]) -> Cell? {
  require strengths.size == cell_count
  claim (result is none) == (every cell in 0..cell_count { @stored[cell] <= strengths[cell] })
  claim if result is some(worst) {
    every cell in 0..cell_count {
      @stored[cell] - strengths[cell] <= @stored[worst] - strengths[worst]
    }
  }

  var found: Cell? = none
  var greatest = 0
  for cell in 0..cell_count {
    invariant greatest >= 0 and (found is none) == (greatest == 0)
    invariant if found is some(worst) { greatest == @stored[worst] - strengths[worst] }
    invariant every seen in 0..cell { @stored[seen] - strengths[seen] <= greatest }

    excess = @stored[cell] - strengths[cell]
    if excess > greatest { (found, greatest) = (cell, excess) }
  }

  found
}
