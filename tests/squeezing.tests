// What gives way first as a row runs out of room.

import cardfan { Card, Options, arrange }
import ./helpers { back, box_of, face, fitted, lefts }

fn lefts_in(cards: [Card], width: F64) -> List<F64> { lefts(fitted(cards, box_of(width, 140.0))) }

test "face-down cards are squeezed all the way before a face-up one is" {
  cards = [back, face, back, face]
  expect lefts_in(cards, 250.0) == [0.0, 50.0, 100.0, 150.0]
  expect lefts_in(cards, 200.0) == [0.0, 25.0, 75.0, 100.0]
  expect lefts_in(cards, 156.0) == [0.0, 3.0, 53.0, 56.0]
  expect lefts_in(cards, 136.0) == [0.0, 3.0, 33.0, 36.0]
}

test "the gap between groups is the last to close" {
  other = Card { ..face, group: 7 }
  cards = [face, face, other, other]
  expect lefts_in(cards, 275.0) == [0.0, 50.0, 125.0, 175.0]
  expect lefts_in(cards, 185.0) == [0.0, 20.0, 65.0, 85.0]
  expect lefts_in(cards, 170.0) == [0.0, 20.0, 50.0, 70.0]
  expect lefts_in(cards, 160.0) == [0.0, 20.0, 40.0, 60.0]
}

test "groups never cost a card its place, and are never sorted" {
  cards = [face, Card { ..face, group: 1 }, face]
  expect arrange(cards, box_of(140.0, 140.0)) is :fits(_)
  expect lefts(fitted(cards, box_of(400.0, 140.0), Options { group_gap: 1.0 }))
    == [0.0, 150.0, 300.0]
}
