// One straight row. The boxes are exactly as tall as the cards.

import cardfan { Card, Options, Rect, arrange }
import ./support/helpers { back, box_of, corner, face, faces, fitted, lefts, shown, tops }

test "with room to spare, half of each card shows, in the middle of the box" {
  layout = fitted(faces(3), Rect { x: -50.0, y: 7.0, width: 400.0, height: 140.0 })
  expect lefts(layout) == [50.0, 100.0, 150.0] and tops(layout) == [7.0, 7.0, 7.0]
  expect layout.draw_order == [0, 1, 2]
}

test "the options move and spread a row" {
  box = box_of(400.0, 140.0)
  expect lefts(fitted(faces(2), box, Options { align: :start })) == [0.0, 50.0]
  expect lefts(fitted(faces(2), box, Options { align: :end, spread: 1.0 })) == [200.0, 300.0]
  expect lefts(fitted(faces(2), box, Options { align: :start, spread: 0.0 })) == [0.0, 20.0]
}

test "cards squeeze evenly, down to their regions" {
  expect lefts(fitted(faces(3), box_of(160.0, 140.0))) == [0.0, 30.0, 60.0]
  expect lefts(fitted(faces(3), box_of(140.0, 140.0))) == [0.0, 20.0, 40.0]
}

test "a face-down card keeps a sliver" {
  expect lefts(fitted([back, back, face], box_of(106.0, 140.0))) == [0.0, 3.0, 6.0]
  expect arrange([back, back, face], box_of(105.0, 140.0)) is :too_many(2, _)
}

test "when there are too many, the result says how many fit and lays those out" {
  :too_many(count, layout) = arrange(faces(9), box_of(159.0, 140.0)) else panic("they fit")
  expect count == 3 and lefts(layout) == [0.0, 29.5, 59.0]
}

test "a card that's larger than the box ends the run" {
  giant = each(Card.face_down(501.0, 10.0), Card.face_down(10.0, 141.0))
  expect arrange([face, giant, face], box_of(500.0, 140.0)) is :too_many(1, _)
  expect arrange([giant], box_of(500.0, 140.0)) is :too_many(0, _)
}

test "no cards fit in any box, and an empty box holds none" {
  expect fitted([], box_of(0.0, 0.0)).cards.is_empty()
  expect shown(faces(2), box_of(0.0, 0.0)).cards.is_empty()
}

test "a narrow card doesn't end before the wide one under it" {
  cards = [face, Card.face_up(30.0, 140.0, corner), face]
  expect lefts(fitted(cards, box_of(190.0, 140.0))) == [0.0, 70.0, 90.0]
}

test "an exact fit isn't lost to rounding" {
  card = Card.face_up(0.1, 0.7, Rect { width: 0.1, height: 0.7 })
  expect arrange([card, card, card], Rect { x: 0.1, y: 0.2, width: 0.3, height: 0.7 }) is :fits(_)
}

test "malformed input fails" {
  expect arrange([face, Card.face_down(0.0, 1.0)], box_of(9.0, 9.0)) fails :bad_size(1)
}
