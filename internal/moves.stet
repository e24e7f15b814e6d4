// The moves that make up an opening. The pointer can cut each of them short without the others.

// Where they compete, the earlier one wins. The other rows part before a card lifts, since that
// decides how far it can.
pub type Move = part_cards | part_rows | slide | lift | shift_own_row

// How much of each move is made, by its position in `Move.all`.
pub type Shares { by_move: [F64; 5] }
  claim every share in @by_move { 0.0 <= share <= 1.0 }

pub Shares is Equal

pub fn Shares.at_rest() -> Shares { Shares { by_move: [0.0; 5] } }
pub fn Shares.whole() -> Shares { Shares { by_move: [1.0; 5] } }

pub fn Shares.of(self, move: Move) -> F64 { @by_move[Int(move)] }

pub fn Shares.changed(self, move: Move, share: F64) -> Shares {
  proved require 0.0 <= share <= 1.0

  var by_move = @by_move
  by_move[Int(move)] = share
  Shares { by_move }
}
