// Compares the count of cards that fit with a search of every choice.

import cardfan { Card, Rect }
import random
import ./models/count { Span, can_show }
import ./support/helpers { box_of, shown }

fn random_span(edit rng: random.Rng) -> Span {
  size = rng.below(6) + 1
  from = rng.below(size)
  Span { size, from, to: from + 1 + rng.below(size - from) }
}

test "no stacking or choice of rows shows more cards than the result says" (seed: u64) {
  var rng = random.new(seed)
  widths = List.filled_by(7, _ => random_span(edit rng))
  heights = List.filled_by(7, _ => random_span(edit rng))
  width = 5 + rng.below(10)
  height = 5 + rng.below(10)
  cards = List.filled_by(7, i => {
    (x, y) = (widths[i], heights[i])
    region = Rect {
      x: F64(x.from),
      y: F64(y.from),
      width: F64(x.to - x.from),
      height: F64(y.to - y.from),
    }

    Card.face_up(F64(x.size), F64(y.size), region)
  })

  count = shown(cards, box_of(F64(width), F64(height))).cards.size
  expect can_show(widths[..count], heights[..count], width, height)
  expect count == 7 or not can_show(widths[..count + 1], heights[..count + 1], width, height)
}
