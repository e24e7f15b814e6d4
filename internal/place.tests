// Rounding in very long rows. These call `place`, since the check in `arrange` takes seconds here.

import ./input { validate }

fn place(cards: [Card], box: Rect, options: Options) -> List<Placement> {
  hand = Hand(cards, box, options)
  hand.place(hand.at_rest())
}

test "rounding doesn't push a card out of a long row whose edges line up" {
  // Each card should end where the one under it does, but falls short by a rounding.
  var cards = List.filled_by(30_000, i => Card.face_down(10.0 + 0.3 * F64(30_000 - i), 1.0))
  cards.insert(0, Card.face_down(75_010.0, 1.0))
  options = Options { curve: :line, sliver: 2e-6, spread: 0.0, align: :end, on_top: :later }
  box = Rect { width: 100_000.0, height: 1.0 }
  validate(cards, box, options)
  placed = place(cards, box, options)
  expect placed.size == cards.size
  expect placed.all(card => card.frame.is_inside(box, tolerance_in(box)))
}

test "rounding doesn't cost a card its place in 20,000 that fit exactly, along or across" {
  strip = each(0.3, 0.6, 0.7)
  card = Card.face_up(2.0, 2.0, Rect { width: strip, height: strip })
  long = 2.0 + strip * 19_999.0
  box = each(Rect { width: long, height: 2.0 }, Rect { width: 2.0, height: long })
  placed = place(List.filled(20_000, card), box, Options { on_top: :later })
  expect placed.size == 20_000
  expect placed.all(shown => shown.frame.is_inside(box, tolerance_in(box)))
}
