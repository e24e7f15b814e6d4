// Opens a hand around the pointer, as far as it can without changing the answer there.

import ./dragging { Drag }
import ./hovering { Hover }
import ./input { tolerance_in }
import ./layout { Layout, stack }
import ./moves { Move, Moves, furthest_progress }
import ./place { Hand, Positions, rows_are_the_same }
import ./pointer { Pointer }
import ./rules { are_stacked_alike }

// One move can free another, as when a lift lets a row come down, so each is tried again in the
// next round. In a narrow spot they could free each other a little at a time for far too long.
const rounds = 4

pub fn lay_out(hand: Hand, pointer: Pointer?) -> Layout {
  proved require if pointer is some(given) { given.is_finite() }
  spec unopened = resting_layout(hand)
  claim hand.is_shown_by(result.cards) and not result.is_turned()
  claim are_stacked_alike(result.cards, unopened.cards) by {
    rows_are_the_same(result.cards, unopened.cards, hand)
  }

  claim match pointer {
    none => identical(result, unopened)
    some(given) => result.answer_at(given) == unopened.answer_at(given)
      and (result.hovered, result.landing)
        == if given.dragged is none {
          (unopened.answer_at(given), none)
        } else {
          (none, unopened.answer_at(given))
        }
  }

  claim never panics

  resting = hand.at_rest()
  shown = layout_of(hand, resting)
  given = pointer else return shown
  (opened(shown.answer_at(given), given, resting, hand) else shown).answering(given)
}

pub spec fn resting_layout(hand: Hand) -> Layout { layout_of(hand, hand.at_rest()) }

fn layout_of(hand: Hand, positions: Positions) -> Layout {
  proved require hand.allows(positions)
  claim hand.is_shown_by(result.cards) and result.hovered is none and result.landing is none
  claim never panics

  stack(hand.place(positions), hand.options.direction, tolerance_in(hand.box))
}

// Looks for the widest opening that keeps the resting layout's answer at the pointer.
type Search { answer: Size, pointer: Pointer, resting: read Positions, hand: read Hand }
  claim @hand.allows(@resting) and @pointer.is_finite()

spec fn keeps_answer(found: Layout?, answer: Size?, pointer: Pointer, hand: Hand) -> Bool {
  if found is some(layout) {
    hand.is_shown_by(layout.cards)
      and layout.answer_at(pointer) == answer
      and layout.hovered is none
      and layout.landing is none
  }
}

// Returns none if nothing moves.
fn opened(at_rest: Size?, pointer: Pointer, resting: Positions, hand: Hand) -> Layout? {
  proved require hand.allows(resting), pointer.is_finite()
  proved require if at_rest is some(index) {
    index < hand.plan.pieces.size
      or (index == hand.plan.pieces.size and pointer.dragged is not none)
  }

  claim keeps_answer(result, at_rest, pointer, hand)
  claim never panics

  answer = try at_rest
  search = Search { answer, pointer, resting, hand }
  if pointer.dragged is none {
    hover = try Hover.of(answer, resting, hand)
    search.hovering(hover, Moves.whole()) else search.hovering(hover, search.cut_short(hover))
  } else {
    drag = try Drag.of(pointer, answer, resting, hand)
    search.dragging(drag, 1.0) else search.dragging(drag, search.furthest_drag(drag))
  }
}

fn Search.hovering(self, hover: Hover, moves: Moves) -> Layout? {
  proved require hover.is_in(@hand)
  claim keeps_answer(result, @answer, @pointer, @hand)
  claim never panics

  @attempt(hover.positions(moves, @resting, @hand))
}

fn Search.dragging(self, drag: Drag, progress: F64) -> Layout? {
  proved require drag.is_in(@hand)
  claim keeps_answer(result, @answer, @pointer, @hand)
  claim never panics

  @attempt(drag.positions(progress, @resting, @hand))
}

// Returns the layout with these positions, if it keeps the answer.
fn Search.attempt(self, positions: Positions) -> Layout? {
  proved require @hand.allows(positions)
  claim keeps_answer(result, @answer, @pointer, @hand)
  claim never panics

  layout = layout_of(@hand, positions)
  if layout.answer_at(@pointer) == @answer { layout } else { none }
}

// Starts at rest, and takes each of a hover's moves as far as it can go.
fn Search.cut_short(self, hover: Hover) -> Moves {
  proved require hover.is_in(@hand)
  claim never panics

  var moves = Moves.at_rest()
  for _ in 0..rounds {
    before = moves
    for move in Move.all { moves = @furthest(hover, move, moves) }
    if moves == before { break }
  }

  moves
}

// Makes as much of a move as keeps the answer.
fn Search.furthest(self, hover: Hover, move: Move, moves: Moves) -> Moves {
  proved require hover.is_in(@hand)
  claim never panics

  found = furthest_progress(
    moves.progress_of(move),
    progress => @hovering(hover, moves.changed(move, progress)) is not none,
  )
  moves.changed(move, found)
}

// A drag is a single move, since its two cards stop together.
fn Search.furthest_drag(self, drag: Drag) -> F64 {
  proved require drag.is_in(@hand)
  claim never panics

  furthest_progress(0.0, progress => @dragging(drag, progress) is not none)
}
