// How far apart the cards of a row are, and what gives way first as it runs out of room.

import cardfan { Card, Direction, Options, Rect, arrange }
import ./support/helpers { back, box_of, corner, face, faces, fitted, lefts, shown, tops }
import ./support/scenes { Scene, Shape, scene_of }
import ./support/strips { Strip, strips_of, unused_length }

test "with room to spare, half of each card shows, in the middle of the box" {
  layout = fitted(faces(3), Rect { x: -50.0, y: 7.0, width: 400.0, height: 140.0 })
  expect lefts(layout) == [50.0, 100.0, 150.0] and tops(layout) == [7.0, 7.0, 7.0]
  expect layout.draw_order == [0, 1, 2]
}

test "the options move and spread a row" {
  box = box_of(400.0, 140.0)
  expect lefts(fitted(faces(2), box, Options { align: :start })) == [0.0, 50.0]
  expect lefts(fitted(faces(2), box, Options { align: :end, spread: 1.0 })) == [200.0, 300.0]
  expect lefts(fitted(faces(2), box, Options { align: :start, spread: 0.0 })) == [0.0, 20.0]
}

test "cards squeeze evenly, down to their regions" {
  expect lefts(fitted(faces(3), box_of(160.0, 140.0))) == [0.0, 30.0, 60.0]
  expect lefts(fitted(faces(3), box_of(140.0, 140.0))) == [0.0, 20.0, 40.0]
}

test "a face-down card keeps a sliver" {
  expect lefts(fitted([back, back, face], box_of(106.0, 140.0))) == [0.0, 3.0, 6.0]
  expect arrange([back, back, face], box_of(105.0, 140.0)) is :too_many(2, _)
}

test "a narrow card doesn't end before the wide one under it" {
  cards = [face, Card.face_up(30.0, 140.0, corner), face]
  expect lefts(fitted(cards, box_of(190.0, 140.0))) == [0.0, 70.0, 90.0]
}

fn lefts_in(cards: [Card], width: F64) -> List<F64> { lefts(fitted(cards, box_of(width, 140.0))) }

test "face-down cards are squeezed all the way before a face-up one is" {
  cards = [back, face, back, face]
  expect lefts_in(cards, 250.0) == [0.0, 50.0, 100.0, 150.0]
  expect lefts_in(cards, 200.0) == [0.0, 25.0, 75.0, 100.0]
  expect lefts_in(cards, 156.0) == [0.0, 3.0, 53.0, 56.0]
  expect lefts_in(cards, 136.0) == [0.0, 3.0, 33.0, 36.0]
}

test "the gap between groups is the last to close" {
  other = Card { ..face, group: 7 }
  cards = [face, face, other, other]
  expect lefts_in(cards, 275.0) == [0.0, 50.0, 125.0, 175.0]
  expect lefts_in(cards, 185.0) == [0.0, 20.0, 65.0, 85.0]
  expect lefts_in(cards, 170.0) == [0.0, 20.0, 50.0, 70.0]
  expect lefts_in(cards, 160.0) == [0.0, 20.0, 40.0, 60.0]
}

test "groups never cost a card its place, and are never sorted" {
  cards = [face, Card { ..face, group: 1 }, face]
  expect arrange(cards, box_of(140.0, 140.0)) is :fits(_)
  expect lefts(fitted(cards, box_of(400.0, 140.0), Options { group_gap: 1.0 }))
    == [0.0, 150.0, 300.0]
}

fn is_squeezed(strip: Strip) -> Bool {
  strip.shown < max(strip.least, strip.spread) + strip.group_gap - 1e-6
}

fn has_room_to_give(strip: Strip, scene: Scene) -> Bool {
  is_beside_selected =
    scene.options.selected == strip.lower or scene.options.selected == strip.upper
  not is_beside_selected and strip.shown > strip.least + strip.bend + strip.group_gap + 1e-6
}

test "in any scene, no face-up card is squeezed while a face-down one has room to give" (
  seed: u64,
) {
  scene = scene_of(each(Shape.all), each(Direction.all), seed)
  for row in strips_of(scene).chunks_by(strip => strip.row) {
    if row.any(strip => scene.cards[strip.lower].face is :up(_) and is_squeezed(strip)) {
      for strip in row {
        if scene.cards[strip.lower].face is :down { expect not has_room_to_give(strip, scene) }
      }
    }
  }
}

test "no card is squeezed past its region or its sliver" (seed: u64) {
  scene = scene_of(each(Shape.all), each(Direction.all), seed)
  for strip in strips_of(scene) { expect strip.shown >= strip.least - 1e-6 }
}

test "no card in a straight row is squeezed until the row fills the box" (seed: u64) {
  scene = scene_of(each(:one_line, :lines), each(Direction.all), seed)
  for strip in strips_of(scene) {
    if is_squeezed(strip) { expect unused_length(scene, strip.row) < 1e-6 }
  }
}

test "the gaps between groups stay open while any card in the row has room to give" (seed: u64) {
  scene = scene_of(each(Shape.all), each(Direction.all), seed)
  for row in strips_of(scene).chunks_by(strip => strip.row) {
    if row.any(strip => has_room_to_give(strip, scene)) {
      for strip in row { expect strip.shown >= strip.least + strip.group_gap - 1e-6 }
    }
  }
}

test "no face-up card is squeezed while a face-down one in its row has room to give" (
  is_face_up: List<Bool>,
  extra_width: u8,
) {
  cards = is_face_up.map(is_up => if is_up { face } else { back })
  layout = shown(cards, box_of(100.0 + F64(extra_width), 300.0), Options { curve: :line })
  edges = lefts(layout)
  for row in List.filled_by(edges.size, i => i).chunks_by(i => layout.cards[i].row) {
    // For each pair of neighbors, whether the lower one is face up, and how much of it shows.
    strips = row[1..].map(i => {
      lower = if layout.cards[i].layer < layout.cards[i - 1].layer { i } else { i - 1 }
      (is_face_up[lower], edges[i] - edges[i - 1])
    })

    is_squeezed = strips.any(((is_up, width)) => is_up and width < 49.999)
    has_room_to_give = strips.any(((is_up, width)) => not is_up and width > 3.001)
    expect not (is_squeezed and has_room_to_give)
  }
}
