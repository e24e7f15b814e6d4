// Rows that run left, down or up.

import cardfan { Card, Options, Rect }
import ./support/helpers { box_of, faces, fitted, lefts, pass, tops }

test "a wallet runs down, and keeps the top of each pass showing" {
  layout = fitted([pass, pass, pass], box_of(300.0, 270.0), Options { direction: :down })
  expect tops(layout) == [0.0, 40.0, 80.0] and lefts(layout) == [0.0, 0.0, 0.0]
}

test "a vertical row's next row is to its right" {
  layout = fitted(faces(4), box_of(120.0, 180.0), Options { direction: :down })
  expect tops(layout) == [0.0, 40.0, 0.0, 40.0] and lefts(layout) == [0.0, 0.0, 20.0, 20.0]
}

test "a row can run from right to left, or upward" {
  card = Card.face_up(100.0, 140.0, Rect { x: 80.0, y: 110.0, width: 20.0, height: 30.0 })
  cards = [card, card, card]
  expect lefts(fitted(cards, box_of(140.0, 140.0), Options { direction: :left }))
    == [40.0, 20.0, 0.0]
  expect tops(fitted(cards, box_of(100.0, 200.0), Options { direction: :up })) == [60.0, 30.0, 0.0]
}
