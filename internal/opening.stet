// Opens a hand around the pointer, without changing the answer there.

import ./layout { Layout, stack }
import ./input { tolerance_in }
import ./place { Hand, Positions }
import ./pointer { Pointer }

pub fn lay_out(hand: Hand, pointer: Pointer?) -> Layout {
  resting = layout_of(hand, hand.at_rest())
  if pointer is some(given) { resting.answering(given) } else { resting }
}

fn layout_of(hand: Hand, positions: Positions) -> Layout {
  stack(hand.place(positions), hand.options.direction, tolerance_in(hand.box))
}
