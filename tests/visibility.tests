// Every card is inside the box and can be seen, with or without a pointer.

import ./support/scenes { Gesture, depth_in, drawn_at, outline, random_scene, shows_at_a_corner }

test "every card is drawn inside the box" (seed: u64) {
  scene = random_scene(seed).with_pointer(each(Gesture.all), seed)
  for card in scene.layout().cards {
    for corner in outline(card) {
      expect scene.box.x - 1e-8 <= corner.x <= scene.box.x + scene.box.width + 1e-8
      expect scene.box.y - 1e-8 <= corner.y <= scene.box.y + scene.box.height + 1e-8
    }
  }
}

test "no card is drawn over a region's corners, edges or middle" (seed: u64) {
  scene = random_scene(seed).with_pointer(each(Gesture.all), seed)
  layout = scene.layout()
  outlines = layout.cards.map(outline)
  for layer, index in layout.draw_order {
    :up(region) = scene.cards[index].face else continue
    for step in 0..9 {
      x = region.x + region.width * F64(step % 3) / 2.0
      y = region.y + region.height * F64(step / 3) / 2.0
      point = drawn_at(layout.cards[index], x, y)
      expect layout.draw_order[layer + 1..].all(upper => depth_in(outlines[upper], point) < 1e-8)
    }
  }
}

test "every card shows at a corner, even face down" (seed: u64) {
  layout = random_scene(seed).with_pointer(each(Gesture.all), seed).layout()
  for index in 0..layout.cards.size { expect shows_at_a_corner(layout, index) }
}
