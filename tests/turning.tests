// How far a hovered card turns, on random scenes.

import cardfan { Card, Direction, Frame, Options, Placement, Pointer }
import math { pi }
import random
import ./models/straightening { margin_at }
import ./support/helpers { box_of, small_back, small_faces }
import ./support/scenes { Gesture, Scene, Shape, between, drawn_at, scene_of }

// Random scenes hardly ever have a card that a turn could hide, so this has a small one in a pile.
fn pile(seed: u64) -> Scene {
  var rng = random.new(seed)
  var cards = List.filled(6 + rng.below(6), small_back)
  small = 1 + rng.below(cards.size - 2)
  cards[small] = Card.face_down(20.0, 20.0)
  box = box_of(between(edit rng, 140.0, 220.0), 240.0)
  scene = Scene { cards, box, options: Options { lift: 0.0 } }
  at = drawn_at(scene.layout().cards[small + 1], 1.0, between(edit rng, 0.0, 100.0))
  Scene { ..scene, pointer: Pointer { at } }
}

// An end card of a half circle has far to turn. On the way, it can come off a pointer that's near
// its corner, or cross a region or the box's edge, and then be clear again.
fn wide_fan(seed: u64) -> Scene {
  var rng = random.new(seed)
  cards = small_faces(7 + rng.below(7))
  box = box_of(between(edit rng, 300.0, 1000.0), between(edit rng, 220.0, 400.0))
  scene = Scene { cards, box, options: Options { curve: :arc(pi), lift: 0.15 * F64(rng.below(2)) } }
  end = scene.layout().cards[(cards.size - 1) * rng.below(2)]
  x = between(edit rng, 0.0, 15.0) + 55.0 * F64(rng.below(2))
  y = between(edit rng, 0.0, 25.0) + 75.0 * F64(rng.below(2))
  Scene { ..scene, pointer: Pointer { at: drawn_at(end, x, y) } }
}

fn turns_as_far_as_it_may(scene: Scene, fraction: F64) {
  layout = scene.layout()
  index = layout.hovered else return
  from = layout.cards[index].frame.angle
  angle = scene.straightening(fraction).layout().cards[index].frame.angle
  wanted = from * (1.0 - fraction)
  expect margin_at(angle, layout, scene) > -1e-8
  if (angle - wanted).abs() < 1e-15 { return }

  expect min(from, wanted) <= angle <= max(from, wanted)
  expect margin_at(wanted, layout, scene) < 1e-11
  expect margin_at(angle + (wanted - from) * 1e-6, layout, scene) < 1e-11

  // No run of allowed angles that's further on spans a hundredth of the lean.
  var further = angle - from / 200.0
  while (further - from / 100.0 - wanted) / from >= 0.0 {
    expect [0.0, 0.005, 0.01].any(more => margin_at(further - from * more, layout, scene) < 1e-11)
    further -= from / 200.0
  }
}

test "a hovered card breaks no rule, and ends at the furthest angle that breaks none" (seed: u64) {
  scene = scene_of(each(:one_arc, :arcs), each(Direction.all), seed).with_pointer(:hover, seed)
  turns_as_far_as_it_may(scene, [1.0, 1.0, 0.5, 0.1][Int(seed % 4)])
}

test "it's the same beside a small card in a pile" (seed: u64) {
  turns_as_far_as_it_may(pile(seed), 1.0)
}

test "it's the same at the end of a wide fan, whatever lies on the way" (seed: u64) {
  turns_as_far_as_it_may(wide_fan(seed), [1.0, 1.0, 0.9, 0.7][Int(seed % 4)])
}

test "straightening changes nothing but the hovered card's angle" (seed: u64) {
  any_scene = scene_of(each(Shape.all), Direction.all[Int(seed % 4)], seed)
  scene = any_scene.with_pointer(each(Gesture.all), seed)
  (before, after) = (scene.layout(), scene.straightening(1.0).layout())
  expect after.hovered == before.hovered and after.landing == before.landing
  expect after.draw_order == before.draw_order
  for i, card in after.cards {
    was = before.cards[i]
    if after.hovered != i or was.frame.angle == 0.0 {
      expect card == was
    } else {
      frame = Frame(was.frame.center, was.frame.width, was.frame.height, card.frame.angle)
      region = scene.cards[i].region().map(part => frame.part(part))
      expect card == Placement { ..was, frame, region }
    }
  }
}

test "straightening changes where a card lands only if it's let go on itself" (seed: u64) {
  scene = scene_of(each(:one_arc, :arcs), each(Direction.all), seed).with_pointer(:hover, seed)
  (before, after) = (scene.layout(), scene.straightening(1.0).layout())
  index = after.hovered else return
  var rng = random.new(seed)
  for card in [before.cards[index], after.cards[index], after.cards[rng.below(after.cards.size)]] {
    for _ in 0..10 {
      (x, y) = (between(edit rng, -0.3, 1.3), between(edit rng, -0.3, 1.3))
      point = drawn_at(card, x * card.frame.width, y * card.frame.height)
      expect after.drop_index(point) == before.drop_index(point)
      for dragged in 0..scene.cards.size {
        expect after.move_index(dragged, point)
          == if after.pick(point) == dragged { dragged } else { before.move_index(dragged, point) }
      }
    }
  }
}
