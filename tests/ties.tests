// Where two layouts are as good as each other, rounding mustn't be what chooses between them.

import cardfan { Card, Rect }
import random
import ./support/helpers { at, box_of, faces, fitted, rows_of }
import ./support/scenes { Scene, between, scaled, scaled_rect, whole_scene }

test "photos with centered captions keep their stacking as the box is resized" {
  photo = Card.face_up(63.5, 100.0, Rect { x: 26.65, y: 80.0, width: 10.2, height: 20.0 })
  for width in 200..520 {
    expect fitted([photo, photo, photo], box_of(F64(width), 200.0)).draw_order == [0, 1, 2]
  }
}

test "a hand keeps its rows as the box slides sideways" {
  for x in 0..300 {
    box = Rect { x: F64(x), width: 249.0, height: 252.0 }
    expect rows_of(fitted(faces(13), box)) == List.filled(7, 0) + List.filled(6, 1)
  }
}

test "a scene looks the same in any unit, and wherever its box is" (seed: u64) {
  var rng = random.new(seed)
  for _ in 0..20 {
    scene = whole_scene(rng.next())
    unit = between(edit rng, 0.1, 30.0)
    corner = at(between(edit rng, -500.0, 500.0), between(edit rng, -500.0, 500.0))
    box = Rect { ..scaled_rect(scene.box, unit, unit), x: corner.x, y: corner.y }
    cards = scene.cards.map(card => scaled(card, unit, unit))

    (expected, layout) = (scene.layout(), Scene { ..scene, cards, box }.layout())
    expect rows_of(layout) == rows_of(expected) and layout.draw_order == expected.draw_order
    for i, card in layout.cards {
      expect ((card.frame.center - corner) / unit - expected.cards[i].frame.center).length() < 1e-6
    }
  }
}
