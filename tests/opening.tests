// How much a selection uncovers, on random scenes.

import cardfan { Direction, Point, Rect }
import random
import ./support/helpers { exposed_area }
import ./support/scenes { Scene, Shape, scene_of, shows_at_a_corner }
import ./support/strips { Strip, across, ahead, side_along, strips_of, unused_length }
import ./support/tiers { Tier, edge_of, tiers_of }

// A scene of this shape, and one of the cards that it shows.
fn scene_and_card(shape: Shape, direction: Direction, seed: u64) -> (Scene, Size) {
  scene = scene_of(shape, direction, seed).unselected()
  var rng = random.new(seed)
  (scene, rng.below(scene.layout().cards.size))
}

fn strip_of(scene: Scene, index: Size) -> Strip? {
  strips_of(scene).first_where(strip => strip.lower == index)
}

test "a selected card's neighbor moves off it, if another card has room to give" (seed: u64) {
  (scene, index) = scene_and_card(each(Shape.all), each(Direction.all), seed)
  closed = strip_of(scene, index) else return
  opened = strip_of(scene.selecting(index), index) else panic("it has lost its neighbor")
  expect opened.shown >= min(closed.shown, closed.length) - 1e-6

  has_room = strips_of(scene).any(other => {
    other.row == closed.row
      and other.lower != index
      and other.shown > other.least + other.bend + 1e-3
  })

  if has_room {
    expect opened.shown >= min(closed.shown + 5e-4, closed.length)
  }
}

test "in a straight row, it gets all the room that there is until it's uncovered" (seed: u64) {
  (scene, index) = scene_and_card(each(:one_line, :lines), each(Direction.all), seed)
  opened = strip_of(scene.selecting(index), index) else return
  row = strips_of(scene).filter(strip => strip.row == opened.row)
  room = unused_length(scene, opened.row) + row.sum(strip => strip.shown - strip.least)
  expect opened.shown >= min(opened.least + room, opened.length) - 1e-6
}

test "on a single line, more of it shows wherever its neighbor has moved off it" (seed: u64) {
  (scene, index) = scene_and_card(:one_line, each(Direction.all), seed)
  selected = scene.selecting(index)
  gain = exposed_area(selected.layout(), index) - exposed_area(scene.layout(), index)
  expect gain >= -1e-6

  closed = strip_of(scene, index) else return
  opened = strip_of(selected, index) else panic("it has lost its neighbor")
  is_partly_covered = exposed_area(scene.layout(), index) < area_of(scene, index) - 1e-3
  if is_partly_covered and opened.shown > closed.shown + 1e-3 { expect gain > 0.0 }
}

fn area_of(scene: Scene, index: Size) -> F64 {
  scene.cards[index].width * scene.cards[index].height
}

// Makes the box far larger in one upright direction.
fn enlarged(scene: Scene, toward: Point) -> Scene {
  box = Rect {
    ..scene.box,
    width: scene.box.width + toward.x.abs() * 50_000.0,
    height: scene.box.height + toward.y.abs() * 50_000.0,
  }

  Scene { ..scene, box }
}

test "in a large box, all of the selected card shows" (seed: u64) {
  direction = each(Direction.all)
  (small, index) = scene_and_card(each(Shape.all), direction, seed)
  scene = enlarged(enlarged(small, ahead(direction, 0.0)), across(direction, 0.0))
  expect exposed_area(scene.selecting(index).layout(), index).is_near(area_of(scene, index), 1e-4)
}

test "in a deep box, no card of another row touches the selected card" (seed: u64) {
  direction = each(Direction.all)
  (shallow, index) = scene_and_card(each(:lines, :arcs), direction, seed)
  cards = enlarged(shallow, across(direction, 0.0)).selecting(index).layout().cards
  for other in cards {
    if other.row != cards[index].row { expect other.frame.is_clear_of(cards[index].frame, 0.0) }
  }
}

// Says whether the tier at `other` can't make room for the one at `own`, since it's at or above one
// that lies over `own` and already reaches as far across the box as any.
fn is_cut_off(other: Size, own: Size, tiers: [Tier]) -> Bool {
  furthest = tiers.map(tier => tier.edge + tier.depth).max() else panic("no rows")
  any i, tier in tiers {
    own < i <= other and tier.edge + tier.depth > furthest - 1e-3
  }
}

test "the row that covers a selected card moves off it, if another row has room to give" (
  seed: u64,
) {
  direction = each(Direction.all)
  (scene, index) = scene_and_card(:lines, direction, seed)
  (tiers, row) = (tiers_of(scene), scene.layout().cards[index].row)
  own = tiers.find_where(tier => tier.row == row) else panic("no tier has the card")
  if own == tiers.size - 1 { return }

  selected = scene.selecting(index)
  closed = tiers[own].shown
  opened = tiers_of(selected)[own + 1].edge - edge_of(index, selected.layout(), direction)
  depth = side_along(scene.cards[index], across(direction, 0.0))
  expect opened >= min(closed, depth) - 1e-6

  has_room = any i, tier in tiers[..tiers.size - 1] {
    i != own and tier.shown > tier.least + 1e-3 and not is_cut_off(i, own, tiers)
  }

  if has_room { expect opened >= min(closed + 5e-4, depth - 1e-6) }
}

test "a corner of every other card still shows beside a lifted one" (seed: u64) {
  (scene, selected) = scene_and_card(each(Shape.all), each(Direction.all), seed)
  layout = scene.selecting(selected).layout()
  expect layout.cards.size == scene.layout().cards.size
  for index in 0..layout.cards.size { expect shows_at_a_corner(layout, index) }
}
