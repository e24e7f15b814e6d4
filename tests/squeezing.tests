// What gives way first as a row runs out of room.

import cardfan { Card, Direction, Options, arrange }
import ./support/helpers { back, box_of, face, fitted, lefts }
import ./support/scenes { Scene, Shape, scene_of }
import ./support/strips { Strip, strips_of, unused_length }

fn lefts_in(cards: [Card], width: F64) -> List<F64> { lefts(fitted(cards, box_of(width, 140.0))) }

test "face-down cards are squeezed all the way before a face-up one is" {
  cards = [back, face, back, face]
  expect lefts_in(cards, 250.0) == [0.0, 50.0, 100.0, 150.0]
  expect lefts_in(cards, 200.0) == [0.0, 25.0, 75.0, 100.0]
  expect lefts_in(cards, 156.0) == [0.0, 3.0, 53.0, 56.0]
  expect lefts_in(cards, 136.0) == [0.0, 3.0, 33.0, 36.0]
}

test "the gap between groups is the last to close" {
  other = Card { ..face, group: 7 }
  cards = [face, face, other, other]
  expect lefts_in(cards, 275.0) == [0.0, 50.0, 125.0, 175.0]
  expect lefts_in(cards, 185.0) == [0.0, 20.0, 65.0, 85.0]
  expect lefts_in(cards, 170.0) == [0.0, 20.0, 50.0, 70.0]
  expect lefts_in(cards, 160.0) == [0.0, 20.0, 40.0, 60.0]
}

test "groups never cost a card its place, and are never sorted" {
  cards = [face, Card { ..face, group: 1 }, face]
  expect arrange(cards, box_of(140.0, 140.0)) is :fits(_)
  expect lefts(fitted(cards, box_of(400.0, 140.0), Options { group_gap: 1.0 }))
    == [0.0, 150.0, 300.0]
}

fn is_squeezed(strip: Strip) -> Bool {
  strip.shown < max(strip.least, strip.spread) + strip.group_gap - 1e-6
}

fn has_room_to_give(strip: Strip, scene: Scene) -> Bool {
  is_beside_selected =
    scene.options.selected == strip.lower or scene.options.selected == strip.upper
  not is_beside_selected and strip.shown > strip.least + strip.bend + strip.group_gap + 1e-6
}

test "in any scene, no face-up card is squeezed while a face-down one has room to give" (
  seed: u64,
) {
  scene = scene_of(each(Shape.all), each(Direction.all), seed)
  for row in strips_of(scene).chunks_by(strip => strip.row) {
    if row.any(strip => scene.cards[strip.lower].face is :up(_) and is_squeezed(strip)) {
      for strip in row {
        if scene.cards[strip.lower].face is :down { expect not has_room_to_give(strip, scene) }
      }
    }
  }
}

test "no card is squeezed past its region or its sliver" (seed: u64) {
  scene = scene_of(each(Shape.all), each(Direction.all), seed)
  for strip in strips_of(scene) { expect strip.shown >= strip.least - 1e-6 }
}

test "no card in a straight row is squeezed until the row fills the box" (seed: u64) {
  scene = scene_of(each(:one_line, :lines), each(Direction.all), seed)
  for strip in strips_of(scene) {
    if is_squeezed(strip) { expect unused_length(scene, strip.row) < 1e-6 }
  }
}

test "the gaps between groups stay open while any card in the row has room to give" (seed: u64) {
  scene = scene_of(each(Shape.all), each(Direction.all), seed)
  for row in strips_of(scene).chunks_by(strip => strip.row) {
    if row.any(strip => has_room_to_give(strip, scene)) {
      for strip in row { expect strip.shown >= strip.least + strip.group_gap - 1e-6 }
    }
  }
}
