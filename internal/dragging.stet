// Parts the two cards that a dragged card would land between.

import ./place { Hand, Positions }
import ./pointer { Pointer }
import ./sliding { Side }

pub type Drag {
  before: Side,
  after: Side,
  distance: F64,  // How much further apart the two get, with the room that there is.
}

pub spec fn Drag.is_in(self, hand: Hand) -> Bool { @before.is_in(hand) and @after.is_in(hand) }

// Returns none if nothing should move. `landing` is the index for letting go at the pointer.
pub fn Drag.of(pointer: Pointer, landing: Size, resting: Positions, hand: Hand) -> Drag? {
  proved require landing <= hand.plan.pieces.size, hand.allows(resting)
  claim if result is some(drag) { drag.is_in(hand) }
  claim never panics

  if not hand.box.holds(pointer.at, 0.0) { return none }

  // A card of the hand is still in the layout, though its index counts it as removed.
  count = hand.plan.pieces.size
  var next = Int(landing)
  if pointer.dragged is some(:card(index)) and index < count {
    if landing == index { return none }
    if landing > index { next += 1 }
  }

  if next >= count { return none }

  number = hand.plan.row_of(next)
  row = hand.plan.rows[number]
  if next == row.start { return none }

  at = next - row.start
  centers = resting.centers[number]
  before = Side(next - 1, :back, resting, hand)
  after = Side(next, :ahead, resting, hand)
  wanted = step_for_landing(next, hand) - (centers[at] - centers[at - 1])
  Drag { before, after, distance: max(min(wanted, before.room() + after.room()), 0.0) }
}

// Returns the step to the card at `next` that leaves a space half as long as the shorter card.
fn step_for_landing(next: Size, hand: Hand) -> F64 {
  (first, second) = (hand.plan.pieces[next - 1], hand.plan.pieces[next])
  depth = min(first.depth, second.depth)
  space = min(first.length, second.length) / 2.0
  hand.track.step_leaving(
    space,
    first.length,
    second.length,
    depth - hand.plan.stacking.rise(depth),
  )
}

// Returns where the cards are when the two have made this much progress.
pub fn Drag.positions(self, progress: F64, resting: Positions, hand: Hand) -> Positions {
  proved require @is_in(hand), hand.allows(resting)
  claim hand.allows(result)
  claim never panics

  distance = @distance * progress
  back = min(max(distance / 2.0, distance - @after.room()), @before.room())

  var opened = copy resting
  @before.push(edit opened, back, hand)
  @after.push(edit opened, distance - back, hand)
  opened
}
