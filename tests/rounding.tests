// Rounding mustn't turn away cards that fit exactly, or choose between layouts that are as good as
// each other. So neither the unit nor the place of the box matters.

import cardfan { Card, Pointer, Rect, arrange }
import random
import ./support/helpers { at, box_of, faces, fitted, rows_of }
import ./support/scenes { Scene, between, random_scene, scaled, scaled_rect, whole_scene }

test "photos with centered captions keep their stacking as the box is resized" {
  photo = Card.face_up(63.5, 100.0, Rect { x: 26.65, y: 80.0, width: 10.2, height: 20.0 })
  for width in 200..520 {
    expect fitted([photo, photo, photo], box_of(F64(width), 200.0)).draw_order == [0, 1, 2]
  }
}

test "a hand keeps its rows as the box slides sideways" {
  for x in 0..300 {
    box = Rect { x: F64(x), width: 249.0, height: 252.0 }
    expect rows_of(fitted(faces(13), box)) == List.filled(7, 0) + List.filled(6, 1)
  }
}

test "a scene looks the same in any unit, and wherever its box is" (seed: u64) {
  var rng = random.new(seed)
  for _ in 0..20 {
    scene = whole_scene(rng.next())
    unit = between(edit rng, 0.1, 30.0)
    corner = at(between(edit rng, -500.0, 500.0), between(edit rng, -500.0, 500.0))
    box = Rect { ..scaled_rect(scene.box, unit, unit), x: corner.x, y: corner.y }
    cards = scene.cards.map(card => scaled(card, unit, unit))

    (expected, layout) = (scene.layout(), Scene { ..scene, cards, box }.layout())
    expect rows_of(layout) == rows_of(expected) and layout.draw_order == expected.draw_order
    for i, card in layout.cards {
      expect ((card.frame.center - corner) / unit - expected.cards[i].frame.center).length() < 1e-6
    }
  }
}

test "an exact fit isn't lost to rounding" {
  card = Card.face_up(0.1, 0.7, Rect { width: 0.1, height: 0.7 })
  expect arrange([card, card, card], Rect { x: 0.1, y: 0.2, width: 0.3, height: 0.7 }) is :fits(_)
}

test "rounding doesn't build up along a long row that fits exactly" {
  card = Card.face_up(0.7, 1.0, Rect { width: 0.1, height: 0.3 })
  expect arrange(List.filled(2000, card), box_of(200.6, 1.0)) is :fits(_)
}

test "the unit of length doesn't matter" (seed: u64) {
  scene = random_scene(seed)
  by = (2.0).powi(each(-300, 300))
  cards = scene.cards.map(card => scaled(card, by, by))
  frames = Scene { ..scene, cards, box: scaled_rect(scene.box, by, by) }.layout().cards
    .map(card => card.frame)
  expect frames.map(frame => frame.center / by)
    == scene.layout().cards.map(card => card.frame.center)
}

test "the unit of length doesn't matter to a pointer" (seed: u64) {
  any_scene = random_scene(seed).straightening(each(0.0, 1.0))
  scene = any_scene.with_pointer(each(:hover, :drag_new, :drag_own), seed)
  by = (2.0).powi(each(-300, 300))
  cards = scene.cards.map(card => scaled(card, by, by))
  pointer = scene.pointer.map(given => Pointer { ..given, at: given.at * by })
  layout = Scene { ..scene, cards, box: scaled_rect(scene.box, by, by), pointer }.layout()
  expect layout.cards.map(card => (card.frame.center / by, card.frame.angle))
    == scene.layout().cards.map(card => (card.frame.center, card.frame.angle))
}
