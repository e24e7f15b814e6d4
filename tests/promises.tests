// The rules in NOTES.md, on random scenes.

import cardfan { Direction, Options, arrange }
import random
import ./support/helpers { answer_at, at, back, box_of, face, lefts, rows_of, shown }
import ./support/scenes {
  Gesture, Scene, Shape, between, depth_in, drawn_at, outline, painted_at, random_scene, scene_of,
  shows_at_a_corner,
}

test "every card is drawn inside the box" (seed: u64) {
  scene = random_scene(seed).with_pointer(each(Gesture.all), seed)
  for card in scene.layout().cards {
    for corner in outline(card) {
      expect scene.box.x - 1e-8 <= corner.x <= scene.box.x + scene.box.width + 1e-8
      expect scene.box.y - 1e-8 <= corner.y <= scene.box.y + scene.box.height + 1e-8
    }
  }
}

test "no card is drawn over a region's corners, edges or middle" (seed: u64) {
  scene = random_scene(seed).with_pointer(each(Gesture.all), seed)
  layout = scene.layout()
  outlines = layout.cards.map(outline)
  for layer, index in layout.draw_order {
    :up(region) = scene.cards[index].face else continue
    for step in 0..9 {
      x = region.x + region.width * F64(step % 3) / 2.0
      y = region.y + region.height * F64(step / 3) / 2.0
      point = drawn_at(layout.cards[index], x, y)
      expect layout.draw_order[layer + 1..].all(upper => depth_in(outlines[upper], point) < 1e-8)
    }
  }
}

test "every card shows at a corner, even face down" (seed: u64) {
  layout = random_scene(seed).with_pointer(each(Gesture.all), seed).layout()
  for index in 0..layout.cards.size { expect shows_at_a_corner(layout, index) }
}

test "picking gives the card that was painted last" (seed: u64) {
  scene = random_scene(seed).straightening(each(0.0, 1.0))
  layout = scene.with_pointer(each(Gesture.all), seed).layout()
  var rng = random.new(seed)
  for card in layout.cards {
    x = between(edit rng, -0.3, 1.3) * card.frame.width
    y = between(edit rng, -0.3, 1.3) * card.frame.height
    point = drawn_at(card, x, y)
    expect layout.pick(point) == painted_at(layout, point)
  }
}

test "a point is in one piece of the picked card's exposed shape, and in no other's" (seed: u64) {
  scene = random_scene(seed).straightening(each(0.0, 1.0))
  layout = scene.with_pointer(each(Gesture.all), seed).layout()
  shapes = List.filled_by(layout.cards.size, index => layout.exposed(index))
  var rng = random.new(seed)
  for card in layout.cards {
    // Thin pieces gather at the edges of a fan, so those get as many points as the middle.
    for (low, high) in [(-0.2, 1.2), (-0.02, 0.02), (0.98, 1.02)] {
      x = between(edit rng, -0.2, 1.2) * card.frame.width
      point = drawn_at(card, x, between(edit rng, low, high) * card.frame.height)
      picked = layout.pick(point)
      for index, shape in shapes {
        expect shape.count(piece => depth_in(piece.corners, point) >= 0.0)
          == if picked == index { 1 } else { 0 }
      }
    }
  }
}

test "as many cards as the result says do fit, just as shown, and one more doesn't" (seed: u64) {
  scene = random_scene(seed)
  if arrange(scene.cards, scene.box, scene.options) is :too_many(count, layout) {
    var options = copy scene.options
    if options.selected is some(index) and index >= count { options.selected = none }
    expect arrange(scene.cards[..count], scene.box, options) == :fits(layout)
    expect arrange(scene.cards[..count + 1], scene.box, options) == :too_many(count, layout)
  }
}

test "selecting a card leaves every card in its row and at its layer" (seed: u64) {
  scene = random_scene(seed)
  closed = scene.unselected().layout()
  opened = scene.layout()
  expect opened.cards.map(card => card.row) == closed.cards.map(card => card.row)
  expect opened.draw_order == closed.draw_order
}

test "hovering never changes what's under the pointer" (seed: u64) {
  scene = scene_of(each(Shape.all), each(Direction.all), seed).with_pointer(:hover, seed)
  (resting, opened, point) = (scene.at_rest().layout(), scene.layout(), (try scene.pointer).at)
  expect opened.pick(point) == resting.pick(point) and opened.hovered == resting.pick(point)
  expect opened.landing is none
}

test "a card lands where it was shown" (seed: u64) {
  any_scene = scene_of(each(Shape.all), each(Direction.all), seed)
  scene = any_scene.with_pointer(each(:drag_new, :drag_own), seed)
  (resting, opened, pointer) = (scene.at_rest().layout(), scene.layout(), try scene.pointer)
  expect opened.hovered is none and opened.landing == answer_at(resting, pointer)
  expect answer_at(opened, pointer) == answer_at(resting, pointer)
}

test "wherever the pointer is, the same cards show in the same rows and layers" (seed: u64) {
  scene = random_scene(seed).with_pointer(each(:hover, :drag_new, :drag_own), seed)
  (resting, opened) = (scene.at_rest().layout(), scene.layout())
  expect rows_of(opened) == rows_of(resting) and opened.draw_order == resting.draw_order
}

test "in straight rows, both edges of the cards are in order, and so are the rows" (seed: u64) {
  any_scene = random_scene(seed)
  options = Options { ..any_scene.options, selected: none, curve: :line, direction: :right }
  layout = Scene { ..any_scene, options }.layout()
  for i in 1..layout.cards.size {
    (before, after) = (outline(layout.cards[i - 1]), outline(layout.cards[i]))
    if layout.cards[i].row == layout.cards[i - 1].row {
      expect after[0].x >= before[0].x - 1e-8 and after[2].x >= before[2].x - 1e-8
    } else {
      expect after[0].y > before[0].y or after[2].y > before[2].y
    }
  }
}

test "no face-up card is squeezed while a face-down one in its row has room to give" (
  is_face_up: List<Bool>,
  extra_width: u8,
) {
  cards = is_face_up.map(is_up => if is_up { face } else { back })
  layout = shown(cards, box_of(100.0 + F64(extra_width), 300.0), Options { curve: :line })
  edges = lefts(layout)
  for row in List.filled_by(edges.size, i => i).chunks_by(i => layout.cards[i].row) {
    // For each pair of neighbors, whether the lower one is face up, and how much of it shows.
    strips = row[1..].map(i => {
      lower = if layout.cards[i].layer < layout.cards[i - 1].layer { i } else { i - 1 }
      (is_face_up[lower], edges[i] - edges[i - 1])
    })

    is_squeezed = strips.any(((is_up, width)) => is_up and width < 49.999)
    has_room_to_give = strips.any(((is_up, width)) => not is_up and width > 3.001)
    expect not (is_squeezed and has_room_to_give)
  }
}
