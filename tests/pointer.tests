// What a layout says about the pointer, and which pointers are refused.

import cardfan { arrange }
import ./support/helpers { box_of, drag, drag_new, faces, hover, lefts, line, shown }

test "without a pointer, no card is hovered and none lands" {
  layout = shown(faces(5), box_of(600.0, 220.0), line)
  expect layout.hovered is none and layout.landing is none
}

test "a full hand says which card is hovered, and doesn't open" {
  :too_many(count, layout) =
    arrange(faces(5), box_of(160.0, 140.0), line, hover(25.0, 70.0)) else panic("five cards fit")
  expect count == 4 and layout.hovered == 1 and layout.landing is none
  expect lefts(layout) == [0.0, 20.0, 40.0, 60.0]
  expect layout.cards == shown(faces(5), box_of(160.0, 140.0), line).cards
}

test "a dragged card that didn't fit counts as new" {
  box = box_of(160.0, 140.0)
  layout = shown(faces(5), box, line, drag(4, 25.0, 70.0))
  expect layout.landing == 1 and layout.hovered is none
  expect layout == shown(faces(5), box, line, drag_new(25.0, 70.0))
  expect shown(faces(5), box, line, drag(4, 150.0, 70.0)).landing == 4
}

test "with no cards showing, none is hovered and a dragged one goes first" {
  cards = faces(each(0, 3))
  expect shown(cards, box_of(9.0, 9.0), line, hover(3.0, 3.0)).hovered is none
  expect shown(cards, box_of(9.0, 9.0), line, drag_new(3.0, 3.0)).landing == 0
}

test "a dragged index past the last card is refused" {
  expect arrange(faces(5), box_of(160.0, 140.0), line, drag(5, 25.0, 70.0)) fails :bad_option(
    "dragged"
  )
}

test "a pointer that isn't finite is refused" {
  bad = each(F64.infinity(), -F64.infinity(), F64.nan())
  pointer = each(hover(bad, 70.0), hover(25.0, bad), drag_new(bad, 70.0), drag(0, 25.0, bad))
  expect arrange(faces(5), box_of(160.0, 140.0), line, pointer) fails :bad_option("pointer")
}

test "a finite pointer may be as far away as it likes" {
  (box, far) = (box_of(700.0, 260.0), F64.max_value())
  expect shown(faces(13), box, pointer: hover(far, -far)).hovered is none
  expect shown(faces(13), box, pointer: drag_new(far, 0.0)).landing == 13
}
