// Sizes at the edges of what's accepted: cards that are tiny, thin or wildly unlike, and boxes that
// are huge, far away or as small as they can be. `arrange` panics if a layout breaks a rule.

import cardfan { Options, Rect, arrange }
import random
import ./support/helpers { box_of, faces, fitted }
import ./support/scenes { Gesture, Scene, between, random_scene, scaled }

test "cards of wildly different sizes can share a box that's far from the origin" (seed: u64) {
  scene = random_scene(seed)
  var rng = random.new(seed)
  cards = scene.cards.map(card => {
    by = (10.0).pow(between(edit rng, -3.0, 0.5))
    scaled(card, by, by)
  })

  box = Rect { ..scene.box, x: each(0.0, 1e6) }
  pointer = Scene { ..scene, cards, box }.with_pointer(each(Gesture.all), seed).pointer
  expect arrange(cards, box, scene.options, pointer) succeeds
}

test "cards may be as thin as needles, either way" (seed: u64) {
  scene = random_scene(seed)
  var rng = random.new(seed)
  (x, y) = each((1.0, 0.0), (0.0, 1.0), (1.0, 1.0))
  cards = scene.cards.map(card => {
    thinning = if rng.below(2) == 0 { 1e-6 } else { (10.0).pow(between(edit rng, -6.0, 0.0)) }
    scaled(card, thinning.pow(x), thinning.pow(y))
  })

  pointer = Scene { ..scene, cards }.with_pointer(each(Gesture.all), seed).pointer
  expect arrange(cards, scene.box, scene.options, pointer) succeeds
}

// Shrinks the box to the last digit that still shows as many cards, and says whether it then does.
fn survives_shrinking(scene: Scene) -> Bool {
  count = scene.layout().cards.size
  var box = copy scene.box
  for is_width in [true, false] {
    var step = if is_width { box.width } else { box.height }
    for _ in 0..55 {
      step /= 2.0
      smaller = if is_width {
        Rect { ..box, width: box.width - step }
      } else {
        Rect { ..box, height: box.height - step }
      }

      if Scene { ..scene, box: smaller }.layout().cards.size == count { box = smaller }
    }
  }

  Scene { ..scene, box }.layout().cards.size == count
}

test "the rules hold in the smallest box that the cards fit in" (seed: u64) {
  expect survives_shrinking(random_scene(seed))
}

test "a card that's longer than the box by a rounding is left out of every row" {
  expect survives_shrinking(random_scene(32299454303054988))
}

test "a box may be far larger than its cards" {
  expect fitted(faces(13), box_of(1e10, 1e10), Options { selected: 3 }).cards[0].frame.angle < 0.0
}
