// How a hand opens around the selected card.

import cardfan { Card, Direction, Options, Point, Rect, arrange }
import math { pi }
import random
import ./support/helpers {
  back, box_of, exposed_area, face, faces, fitted, lefts, rows_of, sweep, tops,
}
import ./support/scenes { Scene, Shape, random_scene, scene_of, shows_at_a_corner }
import ./support/strips { Strip, across, ahead, side_along, strips_of, unused_length }
import ./support/tiers { Tier, edge_of, tiers_of }

test "a selected card lifts, and its neighbors part on both sides" {
  layout = fitted(faces(4), box_of(360.0, 161.0), Options { selected: 1, curve: :line })
  expect lefts(layout) == [0.0, 105.0, 210.0, 260.0] and tops(layout) == [21.0, 0.0, 21.0, 21.0]
  expect tops(fitted(faces(4), box_of(360.0, 161.0), Options { curve: :line })) == [21.0; 4]
}

test "in a tight row, the card that covers the selected one moves first" {
  options = Options { selected: 1 }
  expect lefts(fitted(faces(4), box_of(255.0, 140.0), options)) == [0.0, 30.0, 135.0, 155.0]
  expect lefts(fitted(faces(4), box_of(170.0, 140.0), options)) == [0.0, 20.0, 50.0, 70.0]
}

test "the room for a selection comes from face-down cards first" {
  layout = fitted([face, face, back, face], box_of(258.0, 140.0), Options { selected: 0 })
  expect lefts(layout) == [0.0, 105.0, 155.0, 158.0]
}

test "a selection moves nothing in a full box" {
  box = box_of(140.0, 180.0)
  expect fitted(faces(6), box, Options { selected: each(0..6) }) == fitted(faces(6), box)
}

test "rows part around the selected card's row" {
  layout = fitted(faces(3), box_of(100.0, 369.0), Options { selected: 1 })
  expect tops(layout) == [21.0, 61.0, 229.0]
}

test "a lifted card stops short of the regions in the row above" {
  layout = fitted(faces(2), box_of(100.0, 200.0), Options { selected: 1 })
  expect tops(layout) == [10.0, 50.0]
}

test "selecting a card that doesn't fit changes nothing" {
  box = box_of(150.0, 140.0)
  expect arrange(faces(9), box, Options { selected: 8 }) == arrange(faces(9), box)
}

test "a selection opens even where less of its card then shows" {
  landscape = Card.face_up(150.0, 100.0, Rect { y: 80.0, width: 60.0, height: 20.0 })
  portrait = Card.face_up(100.0, 150.0, Rect { y: 130.0, width: 60.0, height: 20.0 })
  photos = [landscape, landscape, portrait, landscape, portrait]
  (selected, left, area): (Size?, F64, F64) = each((none, 107.5, 2975.0), (4, 140.0, 2000.0))
  layout = fitted(photos, box_of(240.0, 170.0), Options { selected })
  expect rows_of(layout) == [0, 0, 0, 1, 1] and lefts(layout)[4] == left
  expect exposed_area(layout, 4).round_to(2) == area
}

test "with room, nothing covers any of the selected card in a fan" {
  count = each(2, 5, 13)
  selected = each(0..count)
  layout =
    fitted(faces(count), box_of(1500.0, 700.0), Options { selected, curve: each(:auto, :arc(pi)) })
  expect sweep(layout) > 0.0
  for upper in layout.cards[selected + 1..] {
    expect upper.frame.is_clear_of(layout.cards[selected].frame, 0.0)
  }
}

test "a wide card doesn't reach past a narrow one to cover the selected card's inner corner" {
  narrow = Card.face_down(10.0, 140.0)
  cards = [narrow, narrow, Card.face_down(140.0, 140.0)]
  layout =
    fitted(cards, box_of(2000.0, 2000.0), Options { selected: 0, spread: 0.0, curve: :arc(pi) })
  expect sweep(layout) > 0.0
  expect layout.cards[2].frame.is_clear_of(layout.cards[0].frame, 0.0)
}

test "selecting a card leaves every card in its row and at its layer" (seed: u64) {
  scene = random_scene(seed)
  closed = scene.unselected().layout()
  opened = scene.layout()
  expect opened.cards.map(card => card.row) == closed.cards.map(card => card.row)
  expect opened.draw_order == closed.draw_order
}

// A scene of this shape, and one of the cards that it shows.
fn scene_and_card(shape: Shape, direction: Direction, seed: u64) -> (Scene, Size) {
  scene = scene_of(shape, direction, seed).unselected()
  var rng = random.new(seed)
  (scene, rng.below(scene.layout().cards.size))
}

fn strip_of(scene: Scene, index: Size) -> Strip? {
  strips_of(scene).first_where(strip => strip.lower == index)
}

test "a selected card's neighbor moves off it, if another card has room to give" (seed: u64) {
  (scene, index) = scene_and_card(each(Shape.all), each(Direction.all), seed)
  closed = strip_of(scene, index) else return
  opened = strip_of(scene.selecting(index), index) else panic("it has lost its neighbor")
  expect opened.shown >= min(closed.shown, closed.length) - 1e-6

  has_room = strips_of(scene).any(other => {
    other.row == closed.row
      and other.lower != index
      and other.shown > other.least + other.bend + 1e-3
  })

  if has_room {
    expect opened.shown >= min(closed.shown + 5e-4, closed.length)
  }
}

test "in a straight row, a selected card gets all the room there is until it's uncovered" (
  seed: u64,
) {
  (scene, index) = scene_and_card(each(:one_line, :lines), each(Direction.all), seed)
  opened = strip_of(scene.selecting(index), index) else return
  row = strips_of(scene).filter(strip => strip.row == opened.row)
  room = unused_length(scene, opened.row) + row.sum(strip => strip.shown - strip.least)
  expect opened.shown >= min(opened.least + room, opened.length) - 1e-6
}

test "on a single line, more of a selected card shows wherever its neighbor has moved off it" (
  seed: u64,
) {
  (scene, index) = scene_and_card(:one_line, each(Direction.all), seed)
  selected = scene.selecting(index)
  gain = exposed_area(selected.layout(), index) - exposed_area(scene.layout(), index)
  expect gain >= -1e-6

  closed = strip_of(scene, index) else return
  opened = strip_of(selected, index) else panic("it has lost its neighbor")
  is_partly_covered = exposed_area(scene.layout(), index) < area_of(scene, index) - 1e-3
  if is_partly_covered and opened.shown > closed.shown + 1e-3 { expect gain > 0.0 }
}

fn area_of(scene: Scene, index: Size) -> F64 {
  scene.cards[index].width * scene.cards[index].height
}

// Makes the box far larger in one upright direction.
fn enlarged(scene: Scene, toward: Point) -> Scene {
  box = Rect {
    ..scene.box,
    width: scene.box.width + toward.x.abs() * 50_000.0,
    height: scene.box.height + toward.y.abs() * 50_000.0,
  }

  Scene { ..scene, box }
}

test "in a large box, all of the selected card shows" (seed: u64) {
  direction = each(Direction.all)
  (small, index) = scene_and_card(each(Shape.all), direction, seed)
  scene = enlarged(enlarged(small, ahead(direction, 0.0)), across(direction, 0.0))
  expect exposed_area(scene.selecting(index).layout(), index).is_near(area_of(scene, index), 1e-4)
}

test "in a deep box, no card of another row touches the selected card" (seed: u64) {
  direction = each(Direction.all)
  (shallow, index) = scene_and_card(each(:lines, :arcs), direction, seed)
  cards = enlarged(shallow, across(direction, 0.0)).selecting(index).layout().cards
  for other in cards {
    if other.row != cards[index].row { expect other.frame.is_clear_of(cards[index].frame, 0.0) }
  }
}

// Says whether the tier at `other` can't make room for the one at `own`, since it's at or above one
// that lies over `own` and already reaches as far across the box as any.
fn is_cut_off(other: Size, own: Size, tiers: [Tier]) -> Bool {
  furthest = tiers.map(tier => tier.edge + tier.depth).max() else panic("no rows")
  any i, tier in tiers {
    own < i <= other and tier.edge + tier.depth > furthest - 1e-3
  }
}

test "the row that covers a selected card moves off it, if another row has room to give" (
  seed: u64,
) {
  direction = each(Direction.all)
  (scene, index) = scene_and_card(:lines, direction, seed)
  (tiers, row) = (tiers_of(scene), scene.layout().cards[index].row)
  own = tiers.find_where(tier => tier.row == row) else panic("no tier has the card")
  if own == tiers.size - 1 { return }

  selected = scene.selecting(index)
  closed = tiers[own].shown
  opened = tiers_of(selected)[own + 1].edge - edge_of(index, selected.layout(), direction)
  depth = side_along(scene.cards[index], across(direction, 0.0))
  expect opened >= min(closed, depth) - 1e-6

  has_room = any i, tier in tiers[..tiers.size - 1] {
    i != own and tier.shown > tier.least + 1e-3 and not is_cut_off(i, own, tiers)
  }

  if has_room { expect opened >= min(closed + 5e-4, depth - 1e-6) }
}

test "a corner of every other card still shows beside a lifted one" (seed: u64) {
  (scene, selected) = scene_and_card(each(Shape.all), each(Direction.all), seed)
  layout = scene.selecting(selected).layout()
  expect layout.cards.size == scene.layout().cards.size
  for index in 0..layout.cards.size { expect shows_at_a_corner(layout, index) }
}
