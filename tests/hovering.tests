// How a hand opens around a hovered card.

import cardfan { Card, Direction, Layout, Options, Pointer, Rect, arrange }
import ./models/opening { are_near, centers_toward, is_on_any_brink, is_on_brink, model_of_hover }
import ./support/helpers {
  at, back, box_of, exposed_area, face, faces, filled, hover, lefts, line, pass, roomy, shown,
  small_faces, tops,
}
import ./support/scenes { Shape, scene_of }
import ./support/strips { across, ahead, strips_of }

test "a hovered card keeps its place and lifts, and its neighbors part from it" {
  expect lefts(roomy(none)) == [150.0, 200.0, 250.0, 300.0, 350.0]
    and tops(roomy(none)) == [40.0; 5]
  layout = roomy(hover(360.0, 100.0))
  expect layout.hovered == 4 and lefts(layout) == [95.0, 145.0, 195.0, 245.0, 350.0]
  expect tops(layout) == [40.0, 40.0, 40.0, 40.0, 19.0]
}

test "a hovered card doesn't lift off the pointer, and its neighbors part all the same" {
  layout = roomy(hover(260.0, 175.0))
  expect layout.hovered == 2 and layout.pick(at(260.0, 175.0)) == 2
  expect lefts(layout) == [95.0, 145.0, 250.0, 355.0, 405.0] and 35.0 <= tops(layout)[2] <= 35.01
}

test "a pointer on a card's very corner holds it down, and stops nothing else" {
  layout = roomy(hover(250.0, 180.0))
  expect lefts(layout) == [95.0, 145.0, 250.0, 355.0, 405.0] and tops(layout) == [40.0; 5]
}

test "nothing moves for a pointer that's on no card" {
  expect roomy(hover(260.0, 30.0)) == roomy(none)
}

test "a hovered card slides if the neighbor that covers it runs out of room" {
  expect lefts(filled(faces(5), none)) == [0.0, 50.0, 100.0, 150.0, 200.0]
  layout = filled(faces(5), hover(160.0, 100.0))
  expect layout.hovered == 3 and lefts(layout) == [0.0, 20.0, 40.0, 95.0, 200.0]
}

test "a hovered card doesn't slide off the pointer, and lifts all the same" {
  layout = filled(faces(5), hover(198.0, 100.0))
  expect layout.pick(at(198.0, 100.0)) == 3
  expect 98.0 <= lefts(layout)[3] <= 98.01 and tops(layout)[3] == 19.0
}

test "a hovered card slides from under its neighbor when earlier cards are on top" {
  // The regions are at the end of each card's length, so card 1 shows from 200 to 150.
  options = Options { ..line, direction: :left }
  layout = shown(faces(5), box_of(300.0, 220.0), options, hover(160.0, 100.0))
  expect layout.hovered == 1 and lefts(layout) == [200.0, 95.0, 40.0, 20.0, 0.0]
}

test "the cards beside a hovered one close up face-down first" {
  layout = filled([face, face, back, face, face], hover(10.0, 100.0))
  expect lefts(layout) == [0.0, 105.0, 151.0, 154.0, 200.0]
}

test "a selected card stays lifted and open while another is hovered" {
  expect lefts(roomy(none, 0)) == [122.5, 227.5, 277.5, 327.5, 377.5]
  layout = roomy(hover(340.0, 100.0), 0)
  expect layout.hovered == 3 and lefts(layout) == [67.5, 172.5, 222.5, 327.5, 432.5]
  expect tops(layout) == [19.0, 40.0, 40.0, 19.0, 40.0]
}

test "nothing moves when the selected card is hovered" {
  layout = roomy(hover(150.0, 100.0), 0)
  expect layout.hovered == 0 and layout.cards == roomy(none, 0).cards
}

test "a selection's opening closes after the gaps between groups, and before the pointer's" {
  // They rest at 0, 105, 180 and 230. Card 1 keeps 20 for its region, and 25 for the group's end.
  cards = [face, face, Card { ..face, group: 1 }, Card { ..face, group: 1 }]
  (box, options) = (box_of(330.0, 220.0), Options { ..line, selected: 0 })
  expect lefts(shown(cards, box, options, hover(300.0, 100.0))) == [0.0, 105.0, 125.0, 230.0]
  expect lefts(shown(cards, box, options, hover(200.0, 100.0))) == [0.0, 20.0, 125.0, 230.0]
}

test "a gap between groups that's wider than a hover's opening keeps its width" {
  cards = [face, Card { ..face, group: 1 }, Card { ..face, group: 1 }]
  (box, options) = (box_of(600.0, 220.0), Options { ..line, group_gap: 1.0, align: :end })
  expect lefts(shown(cards, box, options)) == [300.0, 450.0, 500.0]
  expect lefts(shown(cards, box, options, hover(460.0, 100.0))) == [245.0, 395.0, 500.0]
}

// Three rows of three, whose tops rest at 21, 111 and 201.
fn in_rows(pointer: Pointer?, selected: Size? = none) -> Layout {
  shown(faces(9), box_of(140.0, 341.0), Options { ..line, selected }, pointer)
}

test "the rows part for a hover as for a selection" {
  expect tops(in_rows(none)) == [21.0, 21.0, 21.0, 111.0, 111.0, 111.0, 201.0, 201.0, 201.0]

  first = in_rows(hover(30.0, 40.0))
  expect first.hovered == 1 and lefts(first) == lefts(in_rows(none))
  expect tops(first) == [21.0, 0.0, 21.0, 161.0, 161.0, 161.0, 201.0, 201.0, 201.0]

  second = in_rows(hover(30.0, 130.0))
  expect second.hovered == 4 and lefts(second) == lefts(in_rows(none))
  expect tops(second) == [21.0, 21.0, 21.0, 61.0, 61.0, 61.0, 201.0, 201.0, 201.0]
}

test "a selection's row gives way to the hovered one, and its card stays lifted" {
  layout = in_rows(hover(30.0, 170.0), 1)
  expect layout.hovered == 4
  expect tops(layout) == [21.0, 0.0, 21.0, 61.0, 61.0, 61.0, 201.0, 201.0, 201.0]
}

test "the hovered row stops at the pointer, and the others part all the same" {
  (box, options) = (box_of(100.0, 440.0), Options { ..line, lift: 0.0 })
  expect tops(shown(faces(4), box, options)) == [0.0, 100.0, 200.0, 300.0]
  expect tops(shown(faces(4), box, Options { ..options, selected: 1 }))
    == [0.0, 113.0, 260.0, 300.0]
  layout = shown(faces(4), box, options, hover(50.0, 105.0))
  expect layout.pick(at(50.0, 105.0)) == 1
  expect tops(layout).map(top => top.round_to(2)) == [0.0, 105.0, 260.0, 300.0]
}

test "a row stops before its shallow card reaches a pointer that's below it" {
  cards = [(200.0, 300.0), (100.0, 30.0), (100.0, 100.0), (100.0, 100.0)].map(((width, height)) => {
    Card.face_up(width, height, Rect { width, height: 20.0 })
  })

  (box, options) = (box_of(200.0, 300.0), Options { ..line, lift: 0.0, on_top: :later })
  expect tops(shown(cards, box, options))[1] < 150.0
  expect tops(shown(cards, box, options, hover(20.0, 100.0))) == [0.0, 180.0, 180.0, 200.0]
  layout = shown(cards, box, options, hover(20.0, 190.0))
  expect layout.pick(at(20.0, 190.0)) == 0 and 159.99 <= tops(layout)[1] < 160.0
}

test "a sweep across a fan hovers every card in turn, either way" {
  (width, height) = each((360, 160.0), (1000, 300.0))
  is_backward = each(false, true)
  var seen = List<Size>()
  for step in 0..=width {
    pointer = hover(F64(if is_backward { width - step } else { step }), height / 2.0)
    layout = shown(small_faces(13), box_of(F64(width), height), pointer: pointer)
    if layout.pick(pointer.at) is some(index) { seen.push(index) }
  }

  seen.dedup()
  expect seen == List<Size>.filled_by(13, i => if is_backward { 12 - i } else { i })
}

test "in a roomy fan, a card that's hovered at its region keeps its angle, and all of it shows" {
  (box, index) = (box_of(1000.0, 300.0), each(0..13))
  card = shown(small_faces(13), box).cards[index]
  layout = shown(small_faces(13), box, pointer: Pointer { at: (try card.region).center })
  expect layout.hovered == index and layout.cards[index].frame.angle == card.frame.angle
  expect exposed_area(layout, index).is_near(7000.0, 1e-9)
}

fn wallet(pointer: Pointer?) -> Layout {
  shown(List.filled(4, pass), box_of(400.0, 700.0), Options { direction: :down }, pointer)
}

test "a wallet opens at the pointer" {
  expect lefts(wallet(none)) == [50.0; 4] and tops(wallet(none)) == [112.5, 207.5, 302.5, 397.5]

  second = wallet(hover(200.0, 230.0))
  expect second.hovered == 1 and lefts(second) == [50.0, 5.0, 50.0, 50.0]
  expect tops(second) == [8.0, 207.5, 407.0, 502.0]

  first = wallet(hover(340.0, 200.0))
  expect first.hovered == 0
  expect lefts(first).map(left => left.round_to(2)) == [40.0, 50.0, 50.0, 50.0]
  expect tops(first) == [112.5, 312.0, 407.0, 502.0]
}

test "a full hand says which card is hovered, and doesn't open" {
  :too_many(count, layout) =
    arrange(faces(5), box_of(160.0, 140.0), line, hover(25.0, 70.0)) else panic("five cards fit")
  expect count == 4 and layout.hovered == 1 and layout.landing is none
  expect lefts(layout) == [0.0, 20.0, 40.0, 60.0]
  expect layout.cards == shown(faces(5), box_of(160.0, 140.0), line).cards
}

test "hovering never changes what's under the pointer" (seed: u64) {
  scene = scene_of(each(Shape.all), each(Direction.all), seed).with_pointer(:hover, seed)
  (resting, opened, point) = (scene.at_rest().layout(), scene.layout(), (try scene.pointer).at)
  expect opened.pick(point) == resting.pick(point) and opened.hovered == resting.pick(point)
  expect opened.landing is none
}

test "along a line, a hover matches the model unless the pointer is at the card's end" (seed: u64) {
  direction = each(Direction.all)
  scene = scene_of(each(:one_line, :lines), direction, seed).with_pointer(:hover, seed)
  (layout, forward) = (scene.layout(), ahead(direction, 0.0))
  hovered = layout.hovered else return
  expect are_near(centers_toward(layout, forward), model_of_hover(hovered, scene.at_rest()))
    or is_on_brink(scene, [forward])
}

test "across straight rows, a hover matches a selection unless the pointer is at an edge" (
  seed: u64,
) {
  direction = each(Direction.all)
  scene = scene_of(each(:one_line, :lines), direction, seed).unselected().with_pointer(:hover, seed)
  (layout, inward) = (scene.layout(), across(direction, 0.0))
  selected = scene.at_rest().selecting(layout.hovered).layout()
  expect are_near(centers_toward(layout, inward), centers_toward(selected, inward))
    or is_on_brink(scene, [inward])
}

test "the rows around a hover part all the way, unless one is about to reach the pointer" (
  seed: u64,
) {
  direction = each(Direction.all)
  scene = scene_of(:lines, direction, seed).unselected().with_pointer(:hover, seed)
  (layout, point) = (scene.layout(), (try scene.pointer).at)
  index = layout.hovered else return
  hovered = layout.cards[index]
  if layout.cards.any(
    card => card.row != hovered.row
      and card.layer > hovered.layer
      and card.frame.distance_to(point) < 0.01
  ) {
    return
  }

  selected = scene.at_rest().selecting(index).layout()
  for i, card in layout.cards {
    if card.row == hovered.row { continue }
    expect (card.frame.center - selected.cards[i].frame.center).length() < 1e-6
  }
}

test "on any curve, a hovered card's neighbor moves off it as far as for a selection" (seed: u64) {
  any_scene = scene_of(each(Shape.all), each(Direction.all), seed)
  scene = any_scene.unselected().with_pointer(:hover, seed)
  hovered = scene.layout().hovered else return
  opened = strips_of(scene).first_where(strip => strip.lower == hovered) else return
  selected =
    try strips_of(scene.at_rest().selecting(hovered)).first_where(strip => strip.lower == hovered)
  expect opened.shown >= min(selected.shown, selected.length) - 1e-6 or is_on_any_brink(scene)
}
