// Which cards and rows are on top.

import cardfan { Card, Options, Rect, arrange }
import ./support/helpers { box_of, faces, fitted, hand_of, lefts, sizes_of, small_back, tops }

const tab_on_right = Card.face_up(100.0, 140.0, Rect { x: 80.0, width: 20.0, height: 40.0 })

test "the first card is on top when the regions are at the far edge" {
  layout = fitted(List.filled(3, tab_on_right), box_of(140.0, 140.0))
  expect layout.draw_order == [2, 1, 0] and lefts(layout) == [0.0, 20.0, 40.0]
}

test "a hand that runs to the left still shows its top left corners" {
  layout = fitted(faces(3), box_of(140.0, 140.0), Options { direction: :left })
  expect layout.draw_order == [2, 1, 0] and lefts(layout) == [40.0, 20.0, 0.0]
}

test "the first row is on top when the regions are at the bottom" {
  photo = Card.face_up(100.0, 140.0, Rect { y: 110.0, width: 50.0, height: 30.0 })
  layout = fitted(List.filled(4, photo), box_of(150.0, 170.0))
  expect layout.draw_order == [2, 3, 0, 1] and tops(layout) == [0.0, 0.0, 30.0, 30.0]
}

test "the caller can fix the stacking, even if fewer cards then fit" {
  cards = List.filled(3, tab_on_right)
  expect arrange(cards, box_of(200.0, 140.0), Options { on_top: :later }) is :too_many(2, _)
  expect fitted(faces(2), box_of(200.0, 140.0), Options { on_top: :earlier }).draw_order == [1, 0]
}

test "groups have no say in the stacking, though another would split fewer" {
  up = Card.face_up(70.0, 100.0, Rect { x: 20.0, width: 20.0, height: 30.0 })
  (cards, box) = (hand_of([(2, up), (4, up), (4, small_back)]), box_of(230.0, 300.0))
  layout = fitted(cards, box)
  expect layout.draw_order == List<Size>.filled_by(10, i => i) and sizes_of(layout) == [3, 7]
  expect sizes_of(fitted(cards, box, Options { on_top: :earlier })) == [2, 8]
}
