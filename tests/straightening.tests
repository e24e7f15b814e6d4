// How a hovered card is stood upright.

import cardfan { Card, Options, Pointer, Rect, arrange }
import ./helpers { box_of, drag_new, hover }

const card = Card.face_up(70.0, 100.0, Rect { width: 16.0, height: 30.0 })
const fan: List<Card> = List.filled(13, card)
const roomy = box_of(1000.0, 300.0)

test "a straighten that's out of range is refused by name, with or without a pointer" {
  options = Options { straighten: each(-0.1, 1.1, F64.nan(), F64.infinity()) }
  pointer: Pointer? = each(none, hover(355.0, 124.0), drag_new(355.0, 124.0))
  expect arrange(fan, roomy, options, pointer) fails :bad_option("straighten")
}
