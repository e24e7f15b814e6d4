// Picking and the exposed shapes agree with what's drawn. internal/layout.tests has the examples.

import random
import ./support/scenes { Gesture, between, depth_in, drawn_at, painted_at, random_scene }

test "picking gives the card that was painted last" (seed: u64) {
  scene = random_scene(seed).straightening(each(0.0, 1.0))
  layout = scene.with_pointer(each(Gesture.all), seed).layout()
  var rng = random.new(seed)
  for card in layout.cards {
    x = between(edit rng, -0.3, 1.3) * card.frame.width
    y = between(edit rng, -0.3, 1.3) * card.frame.height
    point = drawn_at(card, x, y)
    expect layout.pick(point) == painted_at(layout, point)
  }
}

test "a point is in one piece of the picked card's exposed shape, and in no other's" (seed: u64) {
  scene = random_scene(seed).straightening(each(0.0, 1.0))
  layout = scene.with_pointer(each(Gesture.all), seed).layout()
  shapes = List.filled_by(layout.cards.size, index => layout.exposed(index))
  var rng = random.new(seed)
  for card in layout.cards {
    // Thin pieces gather at the edges of a fan, so those get as many points as the middle.
    for (low, high) in [(-0.2, 1.2), (-0.02, 0.02), (0.98, 1.02)] {
      x = between(edit rng, -0.2, 1.2) * card.frame.width
      point = drawn_at(card, x, between(edit rng, low, high) * card.frame.height)
      picked = layout.pick(point)
      for index, shape in shapes {
        expect shape.count(piece => depth_in(piece.corners, point) >= 0.0)
          == if picked == index { 1 } else { 0 }
      }
    }
  }
}
