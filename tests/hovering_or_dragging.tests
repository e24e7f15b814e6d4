// What holds for any pointer, whether it hovers or drags a card.

import cardfan { Direction }
import ./support/helpers { box_of, drag_new, faces, hover, line, rows_of, shown }
import ./support/scenes { random_scene, scene_of }
import ./support/strips { across }

test "without a pointer, no card is hovered and none lands" {
  layout = shown(faces(5), box_of(600.0, 220.0), line)
  expect layout.hovered is none and layout.landing is none
}

test "with no cards showing, none is hovered and a dragged one goes first" {
  cards = faces(each(0, 3))
  expect shown(cards, box_of(9.0, 9.0), line, hover(3.0, 3.0)).hovered is none
  expect shown(cards, box_of(9.0, 9.0), line, drag_new(3.0, 3.0)).landing == 0
}

test "a finite pointer may be as far away as it likes" {
  (box, far) = (box_of(700.0, 260.0), F64.max_value())
  expect shown(faces(13), box, pointer: hover(far, -far)).hovered is none
  expect shown(faces(13), box, pointer: drag_new(far, 0.0)).landing == 13
}

test "wherever the pointer is, the same cards show in the same rows and layers" (seed: u64) {
  scene = random_scene(seed).with_pointer(each(:hover, :drag_new, :drag_own), seed)
  (resting, opened) = (scene.at_rest().layout(), scene.layout())
  expect rows_of(opened) == rows_of(resting) and opened.draw_order == resting.draw_order
}

test "only the pointer's row moves along its curve, and only the hovered card lifts from it" (
  seed: u64,
) {
  any_scene = scene_of(each(:one_arc, :arcs), each(Direction.all), seed)
  scene = any_scene.unselected().with_pointer(each(:hover, :drag_new), seed)
  (resting, opened) = (scene.at_rest().layout(), scene.layout())
  row = opened.cards.get(opened.hovered else opened.landing else -1)?.row
  for i, card in opened.cards {
    was = resting.cards[i].frame
    if row != card.row { expect card.frame.angle == was.angle }
    if opened.hovered == i
        or (opened.hovered is not none and opened.cards.any(other => other.row > 0)) {
      continue
    }

    // A chord of a circle is square to the radius that's halfway between its ends.
    radius = across(scene.options.direction, (card.frame.angle + was.angle) / 2.0)
    expect (card.frame.center - was.center).dot(radius).abs() < 1e-6
  }
}
