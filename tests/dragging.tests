// How a hand opens for a dragged card.

import cardfan { Card, Direction, Options, Rect }
import ./models/opening { are_near, centers_toward, is_on_any_brink, model_of_drag }
import ./support/helpers {
  answer_at, at, back, box_of, corner, drag, drag_new, face, faces, filled, lefts, line, roomy,
  shown, tops,
}
import ./support/scenes { Shape, scene_of }
import ./support/strips { across, ahead }

test "the two cards that a dragged one would land between part equally, and nothing lifts" {
  layout = roomy(drag_new(290.0, 100.0))
  expect layout.landing == 3 and layout.hovered is none
  expect lefts(layout) == [100.0, 150.0, 200.0, 350.0, 400.0] and tops(layout) == [40.0; 5]
}

test "a dragged card of the hand stays in the layout, and its index counts it as removed" {
  (first, last) = (roomy(drag(0, 290.0, 100.0)), roomy(drag(4, 290.0, 100.0)))
  expect first.landing == 2 and first.cards == roomy(drag_new(290.0, 100.0)).cards
  expect last.landing == 3 and last.cards == first.cards
}

test "nothing moves for a drag to the card's own index, to either end, or outside the box" {
  (pointer, landing) = each(
    (drag(2, 290.0, 100.0), 2),
    (drag(2, 240.0, 100.0), 2),
    (drag(2, 310.0, 100.0), 2),
    (drag_new(440.0, 100.0), 5),
    (drag(0, 440.0, 100.0), 4),
    (drag_new(160.0, 100.0), 0),
    (drag_new(290.0, -50.0), 3),
  )
  expect roomy(pointer).landing == landing and roomy(pointer).cards == roomy(none).cards
}

test "a drag on the box's edge opens the hand like one inside it" {
  expect roomy(drag_new(290.0, each(0.0, 220.0))).cards == roomy(drag_new(290.0, 100.0)).cards
}

test "nothing moves for a drag to where one row ends and the next begins" {
  box = box_of(170.0, 400.0)
  layout = shown(faces(6), box, line, each(drag_new(165.0, 100.0), drag_new(2.0, 300.0)))
  expect layout.landing == 3 and layout.cards == shown(faces(6), box, line).cards
}

test "if one card runs out of room to part for a drag, the other goes further" {
  layout = filled(faces(5), drag_new(70.0, 100.0))
  expect layout.landing == 1 and lefts(layout) == [0.0, 140.0, 160.0, 180.0, 200.0]
  expect lefts(filled(faces(5), drag_new(210.0, 100.0))) == [0.0, 20.0, 40.0, 60.0, 200.0]
}

test "cards stop parting for a drag before it would land somewhere else" {
  layout = filled(faces(5), drag_new(30.0, 100.0))
  expect layout.landing == 1 and layout.drop_index(at(30.0, 100.0)) == 1
  expect lefts(layout)[0] == 0.0 and 59.99 <= lefts(layout)[1] < 60.0
}

test "cards stop parting for a drag before another row shows at the pointer" {
  // The second row rests at 50, 100 and 150, and would part by 50 each way.
  cards = faces(11) + List.filled(3, Card { ..face, group: 1 })
  layout = shown(cards, box_of(300.0, 200.0), line, drag_new(170.0, 100.0))
  expect layout.landing == 13 and layout.drop_index(at(170.0, 100.0)) == 13
  expect lefts(layout)[11..].map(left => left.round_to(2)) == [20.0, 70.0, 180.0]
}

test "the space for a dragged card is half as long as its shorter neighbor" {
  cards = [face, Card.face_up(60.0, 140.0, corner)]
  expect lefts(shown(cards, box_of(310.0, 140.0), line)) == [100.0, 150.0]
  expect lefts(shown(cards, box_of(310.0, 140.0), line, drag_new(160.0, 70.0))) == [60.0, 190.0]
}

test "two cards that already have the space for a dragged one stay where they are" {
  cards = [face, Card { ..face, group: 1 }]
  (box, options) = (box_of(600.0, 140.0), Options { ..line, spread: 1.0, group_gap: 1.0 })
  expect shown(cards, box, options, drag_new(300.0, 70.0)).cards == shown(cards, box, options).cards
}

test "each side of a drag's opening closes up by itself, face-down cards first" {
  // Each side gives 50. That's 47 from the back and 3 from a face, or else 25 from each face.
  cards = [back, face, face, face, face, face]
  layout = shown(cards, box_of(350.0, 140.0), line, drag_new(150.0, 70.0))
  expect lefts(layout) == [0.0, 3.0, 50.0, 200.0, 225.0, 250.0]
}

test "on an arc, the space for a dragged card is measured between the inner corners" {
  box = box_of(1000.0, 400.0)
  layout = shown(faces(13), box, pointer: drag_new(each(300.0, 500.0), 200.0))
  next = try layout.landing
  (first, second) = (layout.cards[next - 1].frame, layout.cards[next].frame)
  expect first.angle < second.angle
  expect (second.corners()[3] - first.corners()[2]).length().is_near(50.0, 1e-9)
}

test "on an arc, an opening's room ends where the resting arc does, however large the box" {
  cards = List.filled(5, Card.face_up(70.0, 100.0, Rect { width: 60.0, height: 30.0 }))
  (box, pointer) = each(
    (box_of(2000.0, 1000.0), drag_new(967.0, 487.0)),
    (box_of(4000.0, 2000.0), drag_new(1967.0, 987.0)),
  )
  layout = shown(cards, box, pointer: pointer)
  space = layout.cards[2].frame.corners()[3] - layout.cards[1].frame.corners()[2]
  expect layout.landing == 2 and space.length().round_to(2) == 24.40
}

test "a dragged card that didn't fit counts as new" {
  box = box_of(160.0, 140.0)
  layout = shown(faces(5), box, line, drag(4, 25.0, 70.0))
  expect layout.landing == 1 and layout.hovered is none
  expect layout == shown(faces(5), box, line, drag_new(25.0, 70.0))
  expect shown(faces(5), box, line, drag(4, 150.0, 70.0)).landing == 4
}

test "a dragged card lands where it was shown" (seed: u64) {
  any_scene = scene_of(each(Shape.all), each(Direction.all), seed)
  scene = any_scene.with_pointer(each(:drag_new, :drag_own), seed)
  (resting, opened, pointer) = (scene.at_rest().layout(), scene.layout(), try scene.pointer)
  expect opened.hovered is none and opened.landing == answer_at(resting, pointer)
  expect answer_at(opened, pointer) == answer_at(resting, pointer)
}

test "along a line, a drag matches the model unless its index is about to change" (seed: u64) {
  direction = each(Direction.all)
  any_scene = scene_of(each(:one_line, :lines), direction, seed)
  scene = any_scene.with_pointer(each(:drag_new, :drag_own), seed)
  (layout, forward, inward) = (scene.layout(), ahead(direction, 0.0), across(direction, 0.0))
  expect are_near(centers_toward(layout, inward), centers_toward(scene.at_rest().layout(), inward))
  expect are_near(
    centers_toward(layout, forward),
    model_of_drag(try scene.pointer, scene.at_rest()),
  ) or is_on_any_brink(scene)
}
