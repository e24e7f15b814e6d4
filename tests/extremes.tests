// Input at the edges of what's accepted. `arrange` checks each layout that it makes, and panics if
// one breaks a rule, so these only have to get it to try.

import cardfan { Card, Options, Pointer, Rect, arrange }
import random
import ./support/helpers { box_of, faces, fitted }
import ./support/scenes { Gesture, Scene, between, outline, random_scene, scaled }

test "cards of wildly different sizes can share a box that's far from the origin" (seed: u64) {
  scene = random_scene(seed)
  var rng = random.new(seed)
  cards = scene.cards.map(card => {
    by = (10.0).pow(between(edit rng, -3.0, 0.5))
    scaled(card, by, by)
  })

  box = Rect { ..scene.box, x: each(0.0, 1e6) }
  pointer = Scene { ..scene, cards, box }.with_pointer(each(Gesture.all), seed).pointer
  expect arrange(cards, box, scene.options, pointer) succeeds
}

test "cards may be as thin as needles, either way" (seed: u64) {
  scene = random_scene(seed)
  var rng = random.new(seed)
  (x, y) = each((1.0, 0.0), (0.0, 1.0), (1.0, 1.0))
  cards = scene.cards.map(card => {
    thinning = if rng.below(2) == 0 { 1e-6 } else { (10.0).pow(between(edit rng, -6.0, 0.0)) }
    scaled(card, thinning.pow(x), thinning.pow(y))
  })

  pointer = Scene { ..scene, cards }.with_pointer(each(Gesture.all), seed).pointer
  expect arrange(cards, scene.box, scene.options, pointer) succeeds
}

// Shrinks the box to the last digit that still shows as many cards, and says whether it then does.
fn survives_shrinking(scene: Scene) -> Bool {
  count = scene.layout().cards.size
  var box = copy scene.box
  for is_width in [true, false] {
    var step = if is_width { box.width } else { box.height }
    for _ in 0..55 {
      step /= 2.0
      smaller = if is_width {
        Rect { ..box, width: box.width - step }
      } else {
        Rect { ..box, height: box.height - step }
      }

      if Scene { ..scene, box: smaller }.layout().cards.size == count { box = smaller }
    }
  }

  Scene { ..scene, box }.layout().cards.size == count
}

test "the rules hold in the smallest box that the cards fit in" (seed: u64) {
  expect survives_shrinking(random_scene(seed))
}

test "a card that's longer than the box by a rounding is left out of every row" {
  expect survives_shrinking(random_scene(32299454303054988))
}

test "any input is either refused or laid out" (
  cards: List<Card>,
  any_box: Rect,
  any_options: Options,
) {
  box = each(any_box, box_of(500.0, 500.0))
  options = each(any_options, Options {})
  arrangement = arrange(cards, box, options) catch _ { return }
  expect arrangement is :fits(_) or not cards.is_empty()
}

// Generated floats almost never make a whole input valid, so this spoils one number of a scene.
test "a scene with any one number in it is either refused or laid out" (seed: u64, number: F64) {
  var scene = random_scene(seed)
  match each(0..12) {
    0 => scene.box.x = number
    1 => scene.box.width = number.abs()
    2 => scene.box.height = number.abs()
    3 => scene.cards[0].width = number.abs()
    4 => scene.cards[0].height = number.abs()
    5 => scene.cards[0] = Card.face_down(number.abs(), number.abs())
    6 => scene.cards[0].face = :up(Rect { width: number.abs(), height: number.abs() })
    7 => scene.options.curve = :arc(number.abs())
    8 => scene.options.spread = number.abs()
    9 => scene.options.sliver = number.abs()
    10 => scene.options.group_gap = number.abs()
    else => scene.options.lift = number.abs()
  }

  _ = arrange(scene.cards, scene.box, scene.options) catch _ { return }
  for card in scene.layout().cards {
    expect outline(card).all(corner => corner.x.is_finite() and corner.y.is_finite())
  }
}

test "any pointer is either refused or answered" (seed: u64, pointer: Pointer) {
  scene = random_scene(seed)
  _ = arrange(scene.cards, scene.box, scene.options, pointer) catch _ { return }
  layout = Scene { ..scene, pointer }.layout()
  expect (layout.landing is none) == (pointer.dragged is none)
}

test "a box may be far larger than its cards" {
  expect fitted(faces(13), box_of(1e10, 1e10), Options { selected: 3 }).cards[0].frame.angle < 0.0
}
