// The moves that make up a hover. The pointer can cut each of them short without the others.

// A move's progress runs from 0, at rest, to 1. One that's cut short stops this near to its limit.
const finest = 1.0 / 1_048_576.0

// Where they compete, the earlier one wins. The other rows part before a card lifts, since that
// decides how far it can.
pub type Move = part_cards | part_rows | slide | lift | shift_own_row

// The progress of each move, by its position in `Move.all`.
pub type Moves { by_move: [F64; 5] }
  claim every progress in @by_move { 0.0 <= progress <= 1.0 }

pub Moves is Equal

pub fn Moves.at_rest() -> Moves { Moves { by_move: [0.0; 5] } }
pub fn Moves.whole() -> Moves { Moves { by_move: [1.0; 5] } }

pub fn Moves.progress_of(self, move: Move) -> F64 { @by_move[Int(move)] }

pub fn Moves.changed(self, move: Move, progress: F64) -> Moves {
  proved require 0.0 <= progress <= 1.0

  var by_move = @by_move
  by_move[Int(move)] = progress
  Moves { by_move }
}

// Returns 1 if all of a move can be made. Or else it goes on from `start`, until a little more
// couldn't be.
pub fn furthest_progress(start: F64, can_go: fn(F64) -> Bool) -> F64 {
  proved require 0.0 <= start <= 1.0
  claim 0.0 <= result <= 1.0

  if start == 1.0 or can_go(1.0) { return 1.0 }

  var low = start + finest, high = 1.0
  if low >= high or not can_go(low) { return start }
  while high - low > finest {
    middle = midway(low, high)
    if can_go(middle) { low = middle } else { high = middle }
  }

  low
}

// Its claim spares each search a proof about rounding, amid all that its `can_go` does.
fn midway(low: F64, high: F64) -> F64 {
  proved require 0.0 <= low <= high <= 1.0, high - low > finest
  claim low <= result <= high

  (low + high) / 2.0
}
