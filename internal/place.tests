// Rounding in very long rows. These call `place`, since the check in `arrange` takes seconds here.

import ./input { validate }

test "rounding doesn't push a card out of a long row whose edges line up" {
  // Each card should end where the one under it does, but falls short by a rounding.
  var cards = List.filled_by(30_000, i => Card.face_down(10.0 + 0.3 * F64(30_000 - i), 1.0))
  cards.insert(0, Card.face_down(75_010.0, 1.0))
  options = Options { curve: :line, sliver: 2e-6, spread: 0.0, align: :end, on_top: :later }
  box = Rect { width: 100_000.0, height: 1.0 }
  validate(cards, box, options)
  placed = place(cards, box, options)
  expect placed.size == cards.size
  expect placed.all(card => card.frame.is_inside(box, tolerance_in(box)))
}
