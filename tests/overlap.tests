// How the room across the box is shared among rows.

import cardfan { Card, Options, Rect }
import ./helpers { box_of, face, fitted, tops }

// The box is one card wide, so each card has a row to itself.
fn tops_in(cards: [Card], depth: F64, options: Options) -> List<F64> {
  tops(fitted(cards, box_of(100.0, depth), options))
}

fn photo(height: F64, caption_top: F64) -> Card {
  Card.face_up(100.0, height, Rect { y: caption_top, width: 100.0, height: 20.0 })
}

test "short rows part to uncover the selected card, though a tall one fills the box" {
  cards = [photo(300.0, 0.0), photo(60.0, 0.0), photo(60.0, 0.0)]
  expect fitted(cards, box_of(100.0, 300.0), Options { selected: 1 }).exposed(1)[0].area() == 6000.0
}

test "short rows use the room beside a tall one, whichever are on top" {
  options = Options { lift: 0.0 }
  expect tops_in([photo(300.0, 0.0), photo(60.0, 0.0)], 300.0, options) == [0.0, 240.0]

  // Here the first row is on top, and the second has to come out from under it.
  cards = [photo(60.0, 40.0), photo(60.0, 40.0), photo(300.0, 280.0)]
  expect tops_in(cards, 300.0, options)[1] > 20.0
}

test "no rows overlap in a box that's as deep as all of them" {
  whole = Card.face_up(100.0, 140.0, Rect { width: 100.0, height: 140.0 })
  expect tops_in([face, whole, face], 420.0, Options { lift: 0.0 }) == [0.0, 140.0, 280.0]
}
