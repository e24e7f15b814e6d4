// Opens a hand around the pointer, as far as it can without changing the answer there.

import ./dragging { Drag }
import ./hovering { Hover, Move, Shares }
import ./input { tolerance_in }
import ./layout { Layout, stack }
import ./place { Hand, Positions }
import ./pointer { Pointer }

// A move that's cut short stops within this share of where it has to.
const finest = 1.0 / 1_048_576.0

// One move can free another, as when a lift lets a row come down, so they take turns. In a narrow
// spot they could free each other a little at a time for far too long.
const turns = 4

pub fn lay_out(hand: Hand, pointer: Pointer?) -> Layout {
  resting = hand.at_rest()
  shown = layout_of(hand, resting)
  given = pointer else return shown
  opened = if shown.answer_at(given) is some(answer) {
    Search { hand, resting, pointer: given, answer }.opened()
  } else {
    none
  }

  (opened else shown).answering(given)
}

fn layout_of(hand: Hand, positions: Positions) -> Layout {
  stack(hand.place(positions), hand.options.direction, tolerance_in(hand.box))
}

// The answer is the resting layout's: the hovered card, or the index for letting go.
type Search { hand: read Hand, resting: read Positions, pointer: Pointer, answer: Size }

// Returns none if nothing moves.
fn Search.opened(self) -> Layout? {
  if @pointer.dragged is none {
    @for_hover(try Hover.of(@answer, @resting, @hand))
  } else {
    @for_drag(try Drag.of(@pointer, @answer, @resting, @hand))
  }
}

fn Search.for_hover(self, hover: Hover) -> Layout? {
  whole = @attempt(hover.positions([1.0; 5], @resting, @hand))
  if whole is not none { return whole }

  var shares: Shares = [0.0; 5]
  for _ in 0..turns {
    before = shares
    for move in Move.all {
      shares[Int(move)] = furthest(shares[Int(move)], share => {
        var tried = copy shares
        tried[Int(move)] = share
        @attempt(hover.positions(tried, @resting, @hand)) is not none
      })
    }

    if shares == before { break }
  }

  @attempt(hover.positions(shares, @resting, @hand))
}

fn Search.for_drag(self, drag: Drag) -> Layout? {
  share = furthest(0.0, tried => @attempt(drag.positions(tried, @resting, @hand)) is not none)
  @attempt(drag.positions(share, @resting, @hand))
}

// Returns the layout at these positions, if it keeps the answer.
fn Search.attempt(self, positions: Positions) -> Layout? {
  layout = layout_of(@hand, positions)
  if layout.answer_at(@pointer) == @answer { layout } else { none }
}

// Given a share of a move that's allowed, returns all of it, or else one that can't go any further.
fn furthest(start: F64, is_allowed: fn(F64) -> Bool) -> F64 {
  if start == 1.0 or is_allowed(1.0) { return 1.0 }

  var low = start + finest, high = 1.0
  if low >= high or not is_allowed(low) { return start }
  while high - low > finest {
    middle = (low + high) / 2.0
    if is_allowed(middle) { low = middle } else { high = middle }
  }

  low
}
