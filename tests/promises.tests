// The rules in NOTES.md, on random scenes.

import cardfan { Direction }
import ./support/helpers { answer_at, rows_of }
import ./support/scenes { Shape, random_scene, scene_of }

test "selecting a card leaves every card in its row and at its layer" (seed: u64) {
  scene = random_scene(seed)
  closed = scene.unselected().layout()
  opened = scene.layout()
  expect opened.cards.map(card => card.row) == closed.cards.map(card => card.row)
  expect opened.draw_order == closed.draw_order
}

test "hovering never changes what's under the pointer" (seed: u64) {
  scene = scene_of(each(Shape.all), each(Direction.all), seed).with_pointer(:hover, seed)
  (resting, opened, point) = (scene.at_rest().layout(), scene.layout(), (try scene.pointer).at)
  expect opened.pick(point) == resting.pick(point) and opened.hovered == resting.pick(point)
  expect opened.landing is none
}

test "a card lands where it was shown" (seed: u64) {
  any_scene = scene_of(each(Shape.all), each(Direction.all), seed)
  scene = any_scene.with_pointer(each(:drag_new, :drag_own), seed)
  (resting, opened, pointer) = (scene.at_rest().layout(), scene.layout(), try scene.pointer)
  expect opened.hovered is none and opened.landing == answer_at(resting, pointer)
  expect answer_at(opened, pointer) == answer_at(resting, pointer)
}

test "wherever the pointer is, the same cards show in the same rows and layers" (seed: u64) {
  scene = random_scene(seed).with_pointer(each(:hover, :drag_new, :drag_own), seed)
  (resting, opened) = (scene.at_rest().layout(), scene.layout())
  expect rows_of(opened) == rows_of(resting) and opened.draw_order == resting.draw_order
}
