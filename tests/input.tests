// Which input is refused, and in what words.

import cardfan { Card, Options, Rect, arrange }
import ./support/helpers { box_of, face, small_face }

fn refusal(cards: [Card], box: Rect, options: Options = Options {}) -> Text? {
  _ = arrange(cards, box, options) catch problem { return "{problem}" }
  none
}

test "each problem has its words" {
  box = box_of(200.0, 200.0)
  overhanging = Card.face_up(70.0, 100.0, Rect { x: 60.0, width: 16.0, height: 30.0 })
  expect refusal([small_face], Rect { ..box, width: -1.0 })
    == "the box has a negative size, or a coordinate that isn't within 1e100 of 0"
  expect refusal([small_face], box, Options { lift: 2.0 }) == "the option lift is out of range"
  expect refusal([small_face, overhanging], box) == "card 1 has a region that isn't inside it"
  expect refusal([small_face, small_face, Card { ..small_face, width: 0.0 }], box)
    == "card 2 has a side that isn't between 1e-100 and 1e100"
  expect refusal([small_face], Rect { ..box, x: 1e15 })
    == "card 0's sliver would be lost to rounding in a box like this"
}

test "malformed input fails" {
  expect arrange([face, Card.face_down(0.0, 1.0)], box_of(9.0, 9.0)) fails :bad_size(1)
}
