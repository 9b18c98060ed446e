// Keeps the plates in step with the cracks: a plate splits at the very cut that parts it.
import ./cuts { Cuts, Way }
import ./grid { Cell }
import ./network { ArmId, Network }
import ./plates { Plates }

// Two cells are in the same plate just when uncut clay joins them.
pub spec fn plates_are_pieces(plates: Plates, made: Cuts) -> Bool {
  every one: Cell {
    every other: Cell {
      (plates.owners[one] == plates.owners[other]) == made.in_one_piece(one, other)
    }
  }
}

// Moves an arm on to the next corner. Its last cut frees a piece, unless the clay still joins up
// around some other crack's tip.
pub fn extend(edit network: Network, edit plates: Plates, arm: ArmId, way: Way) {
  require arm < network.arms.size and network.arms[arm].ending is none
  proved require plates_are_pieces(plates, network.cuts)
  claim plates_are_pieces(plates, network.cuts)
  claim network.arms.size == (old network).arms.size
  claim network.crack_at == (old network).crack_at.with_item_at(network.arms[arm].tip(), arm / 2)

  spec earlier = network.cuts
  tip = network.arms[arm].tip()
  (one, other) = cuts.cells_beside(tip, way)
  network.extend(arm, way)
  may_part = network.arms[arm].ending is not none and plates.owners[one] == plates.owners[other]
  if may_part and network.cuts.piece_apart(one, other) is some(piece) {
    // The piece that has come free was all in one plate.
    prove every cell: Cell {
      if piece[cell] { plates.owners[one] == plates.owners[cell] }
    }

    plates.split(one, piece)
    prove every a: Cell {
      every b: Cell {
        (plates.owners[a] == plates.owners[b]) == network.cuts.in_one_piece(a, b)
      }
    } by {
      cuts.cut_frees_one_piece(earlier, network.cuts, tip, way, piece, a, b)
    }
  } else {
    prove if (old network).is_unbroken(cuts.next_corner(tip, way)) {
      network.cuts.in_one_piece(one, other)
    } by {
      cuts.clay_joins_around_tip(earlier, network.cuts, tip, way)
    }

    proof cuts.cut_frees_nothing(earlier, network.cuts, tip, way)
  }
}
