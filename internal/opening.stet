// Opens a hand around the pointer, as far as it can without changing the answer there.

import ./dragging { Drag }
import ./hovering { Hover, Move, Shares }
import ./input { tolerance_in }
import ./layout { Layout, stack }
import ./place { Hand, Positions }
import ./pointer { Pointer }

// A move that's cut short stops within this share of where it has to.
const finest = 1.0 / 1_048_576.0

// One move can free another, as on an arc, so they take turns.
const turns = 4

pub fn lay_out(hand: Hand, pointer: Pointer?) -> Layout {
  resting = hand.at_rest()
  shown = layout_of(hand, resting)
  given = pointer else return shown
  (opened(shown, resting, hand, given) else shown).answering(given)
}

fn layout_of(hand: Hand, positions: Positions) -> Layout {
  stack(hand.place(positions), hand.options.direction, tolerance_in(hand.box))
}

// Returns none if nothing moves.
fn opened(shown: Layout, resting: Positions, hand: Hand, pointer: Pointer) -> Layout? {
  answer = try shown.answer_at(pointer)
  if pointer.dragged is none {
    if hand.options.selected == answer { return none }
    opened_for_hover(
      Hover(answer, shown.cards[answer].row, resting, hand),
      answer,
      resting,
      hand,
      pointer,
    )
  } else {
    opened_for_drag(
      try Drag.of(pointer, answer, shown, resting, hand),
      answer,
      resting,
      hand,
      pointer,
    )
  }
}

fn opened_for_hover(
  hover: Hover,
  answer: Size,
  resting: Positions,
  hand: Hand,
  pointer: Pointer,
) -> Layout? {
  whole = if_answers(answer, hover.positions([1.0; 5], resting, hand), hand, pointer)
  if whole is not none { return whole }

  var shares: Shares = [0.0; 5]
  for _ in 0..turns {
    before = shares
    for move in 0..Move.all.size {
      shares[move] = furthest(shares[move], share => {
        var tried = copy shares
        tried[move] = share
        if_answers(answer, hover.positions(tried, resting, hand), hand, pointer) is not none
      })
    }

    if shares == before { break }
  }

  if_answers(answer, hover.positions(shares, resting, hand), hand, pointer)
}

fn opened_for_drag(
  drag: Drag,
  answer: Size,
  resting: Positions,
  hand: Hand,
  pointer: Pointer,
) -> Layout? {
  share = furthest(
    0.0,
    tried => if_answers(answer, drag.positions(tried, resting, hand), hand, pointer) is not none,
  )
  if_answers(answer, drag.positions(share, resting, hand), hand, pointer)
}

// Returns the layout at these positions, if it has this answer at the pointer.
fn if_answers(answer: Size, positions: Positions, hand: Hand, pointer: Pointer) -> Layout? {
  layout = layout_of(hand, positions)
  if layout.answer_at(pointer) == answer { layout } else { none }
}

// Given a share of a move that's allowed, returns all of it, or else one that can't go any further.
fn furthest(start: F64, is_allowed: fn(F64) -> Bool) -> F64 {
  if start == 1.0 or is_allowed(1.0) { return 1.0 }

  var low = start + finest, high = 1.0
  if low >= high or not is_allowed(low) { return start }
  while high - low > finest {
    middle = (low + high) / 2.0
    if is_allowed(middle) { low = middle } else { high = middle }
  }

  low
}
