// How far a hand opens at the pointer, on random scenes. Straight rows are compared with a slow
// model of the rules in NOTES.md, and arcs with what a selection does.

import cardfan { Direction }
import ./models/opening {
  are_near, centers_toward, is_on_any_brink, is_on_brink, model_of_drag, model_of_hover,
}
import ./support/scenes { Shape, scene_of }
import ./support/strips { across, ahead, strips_of }

test "along a line, a hover matches the model unless the pointer is at the card's end" (seed: u64) {
  direction = each(Direction.all)
  scene = scene_of(each(:one_line, :lines), direction, seed).with_pointer(:hover, seed)
  (layout, forward) = (scene.layout(), ahead(direction, 0.0))
  hovered = layout.hovered else return
  expect are_near(centers_toward(layout, forward), model_of_hover(hovered, scene.at_rest()))
    or is_on_brink(scene, [forward])
}

test "along a line, a drag matches the model unless its index is about to change" (seed: u64) {
  direction = each(Direction.all)
  any_scene = scene_of(each(:one_line, :lines), direction, seed)
  scene = any_scene.with_pointer(each(:drag_new, :drag_own), seed)
  (layout, forward, inward) = (scene.layout(), ahead(direction, 0.0), across(direction, 0.0))
  expect are_near(centers_toward(layout, inward), centers_toward(scene.at_rest().layout(), inward))
  expect are_near(
    centers_toward(layout, forward),
    model_of_drag(try scene.pointer, scene.at_rest()),
  ) or is_on_any_brink(scene)
}

test "across straight rows, a hover matches a selection unless the pointer is at an edge" (
  seed: u64,
) {
  direction = each(Direction.all)
  scene = scene_of(each(:one_line, :lines), direction, seed).unselected().with_pointer(:hover, seed)
  (layout, inward) = (scene.layout(), across(direction, 0.0))
  selected = scene.at_rest().selecting(layout.hovered).layout()
  expect are_near(centers_toward(layout, inward), centers_toward(selected, inward))
    or is_on_brink(scene, [inward])
}

test "the other rows part all the way, unless one is about to reach the pointer" (seed: u64) {
  direction = each(Direction.all)
  scene = scene_of(:lines, direction, seed).unselected().with_pointer(:hover, seed)
  (layout, point) = (scene.layout(), (try scene.pointer).at)
  index = layout.hovered else return
  hovered = layout.cards[index]
  if layout.cards.any(
    card => card.row != hovered.row
      and card.layer > hovered.layer
      and card.frame.distance_to(point) < 0.01
  ) {
    return
  }

  selected = scene.at_rest().selecting(index).layout()
  for i, card in layout.cards {
    if card.row == hovered.row { continue }
    expect (card.frame.center - selected.cards[i].frame.center).length() < 1e-6
  }
}

test "on any curve, a hovered card's neighbor moves off it as far as for a selection" (seed: u64) {
  any_scene = scene_of(each(Shape.all), each(Direction.all), seed)
  scene = any_scene.unselected().with_pointer(:hover, seed)
  hovered = scene.layout().hovered else return
  opened = strips_of(scene).first_where(strip => strip.lower == hovered) else return
  selected =
    try strips_of(scene.at_rest().selecting(hovered)).first_where(strip => strip.lower == hovered)
  expect opened.shown >= min(selected.shown, selected.length) - 1e-6 or is_on_any_brink(scene)
}

test "only the pointer's row moves along its curve, and only the hovered card lifts from it" (
  seed: u64,
) {
  any_scene = scene_of(each(:one_arc, :arcs), each(Direction.all), seed)
  scene = any_scene.unselected().with_pointer(each(:hover, :drag_new), seed)
  (resting, opened) = (scene.at_rest().layout(), scene.layout())
  row = opened.cards.get(opened.hovered else opened.landing else -1)?.row
  for i, card in opened.cards {
    was = resting.cards[i].frame
    if row != card.row { expect card.frame.angle == was.angle }
    if opened.hovered == i
        or (opened.hovered is not none and opened.cards.any(other => other.row > 0)) {
      continue
    }

    // A chord of a circle is square to the radius that's halfway between its ends.
    radius = across(scene.options.direction, (card.frame.angle + was.angle) / 2.0)
    expect (card.frame.center - was.center).dot(radius).abs() < 1e-6
  }
}
