// How much a selection uncovers, on random scenes.

import cardfan { Direction, Point, Rect }
import random
import ./support/helpers { exposed_area }
import ./support/scenes { Scene, Shape, scene_of, shows_at_a_corner }
import ./support/strips {
  Strip, across, ahead, edge_middle, needed, side_along, strips_of, unused_length,
}

// A scene of this shape, and one of the cards that it shows.
fn scene_and_card(shape: Shape, direction: Direction, seed: u64) -> (Scene, Size) {
  scene = scene_of(shape, direction, seed).unselected()
  var rng = random.new(seed)
  (scene, rng.below(scene.layout().cards.size))
}

fn strip_of(scene: Scene, index: Size) -> Strip? {
  strips_of(scene).first_where(strip => strip.lower == index)
}

test "a selected card's neighbor moves off it, if another card has room to give" (seed: u64) {
  (scene, index) = scene_and_card(each(Shape.all), each(Direction.all), seed)
  closed = strip_of(scene, index) else return
  opened = strip_of(scene.selecting(index), index) else panic("it has lost its neighbor")
  expect opened.shown >= min(closed.shown, closed.length) - 1e-6

  has_room = strips_of(scene).any(other => {
    other.row == closed.row
      and other.lower != index
      and other.shown > other.least + other.bend + 1e-3
  })

  if has_room {
    expect opened.shown >= min(closed.shown + 5e-4, closed.length)
  }
}

test "in a straight row, it gets all the room that there is until it's uncovered" (seed: u64) {
  (scene, index) = scene_and_card(each(:one_line, :lines), each(Direction.all), seed)
  opened = strip_of(scene.selecting(index), index) else return
  row = strips_of(scene).filter(strip => strip.row == opened.row)
  room = unused_length(scene, opened.row) + row.sum(strip => strip.shown - strip.least)
  expect opened.shown >= min(opened.least + room, opened.length) - 1e-6
}

test "on a single line, more of it shows wherever its neighbor has moved off it" (seed: u64) {
  (scene, index) = scene_and_card(:one_line, each(Direction.all), seed)
  selected = scene.selecting(index)
  gain = exposed_area(selected.layout(), index) - exposed_area(scene.layout(), index)
  expect gain >= -1e-6

  closed = strip_of(scene, index) else return
  opened = strip_of(selected, index) else panic("it has lost its neighbor")
  is_partly_covered = exposed_area(scene.layout(), index) < area_of(scene, index) - 1e-3
  if is_partly_covered and opened.shown > closed.shown + 1e-3 { expect gain > 0.0 }
}

fn area_of(scene: Scene, index: Size) -> F64 {
  scene.cards[index].width * scene.cards[index].height
}

// Makes the box far larger in one upright direction.
fn enlarged(scene: Scene, toward: Point) -> Scene {
  box = Rect {
    ..scene.box,
    width: scene.box.width + toward.x.abs() * 50_000.0,
    height: scene.box.height + toward.y.abs() * 50_000.0,
  }

  Scene { ..scene, box }
}

test "in a large box, all of the selected card shows" (seed: u64) {
  direction = each(Direction.all)
  (small, index) = scene_and_card(each(Shape.all), direction, seed)
  scene = enlarged(enlarged(small, ahead(direction, 0.0)), across(direction, 0.0))
  expect exposed_area(scene.selecting(index).layout(), index).is_near(area_of(scene, index), 1e-4)
}

test "in a deep box, no card of another row touches the selected card" (seed: u64) {
  direction = each(Direction.all)
  (shallow, index) = scene_and_card(each(:lines, :arcs), direction, seed)
  cards = enlarged(shallow, across(direction, 0.0)).selecting(index).layout().cards
  for other in cards {
    if other.row != cards[index].row { expect other.frame.is_clear_of(cards[index].frame, 0.0) }
  }
}

// How much of a straight row its neighbor leaves showing, and how much its regions need.
data Band { shown: F64, least: F64 }

// It's measured at the card at `index`, and is none if that card's row is the top one.
fn band_at(scene: Scene, index: Size) -> Band? {
  direction = scene.options.direction
  cards = scene.layout().cards
  lower = cards[index]
  upper =
    try cards.first_where(card => (card.row - lower.row).abs() == 1 and card.layer > lower.layer)
  is_near_edge = upper.row > lower.row
  inward = across(direction, 0.0) * if is_near_edge { 1.0 } else { -1.0 }
  offset = edge_middle(upper, direction, is_near_edge) - edge_middle(lower, direction, is_near_edge)
  var least = 0.0
  for i, card in cards {
    if card.row == lower.row {
      least = max(least, needed(scene.cards[i], inward, scene.options.sliver))
    }
  }

  Band { shown: offset.dot(inward), least }
}

// Says whether a row can't make room for the card at `index`, since it's at or above one that lies
// over that card's row and already reaches as far across the box as any.
fn is_cut_off(row: Size, index: Size, scene: Scene) -> Bool {
  direction = scene.options.direction
  layout = scene.layout()
  is_near_edge = layout.cards[layout.draw_order[0]].row == 0
  up = if is_near_edge { 1 } else { -1 }
  inward = across(direction, 0.0) * F64(up)
  reaches = layout.cards.map(card => edge_middle(card, direction, not is_near_edge).dot(inward))
  furthest = reaches.max() else panic("no cards")
  any i, card in layout.cards {
    layout.cards[index].row * up < card.row * up <= row * up and reaches[i] > furthest - 1e-3
  }
}

test "the row that covers a selected card moves off it, if another row has room to give" (
  seed: u64,
) {
  direction = each(Direction.all)
  (scene, index) = scene_and_card(:lines, direction, seed)
  closed = band_at(scene, index) else return
  opened = band_at(scene.selecting(index), index) else panic("it has lost the row that covered it")
  depth = side_along(scene.cards[index], across(direction, 0.0))
  expect opened.shown >= min(closed.shown, depth) - 1e-6

  cards = scene.layout().cards
  has_room = any i, card in cards {
    card.row != cards[index].row
      and band_at(scene, i) is some(band)
      and band.shown > band.least + 1e-3
      and not is_cut_off(card.row, index, scene)
  }

  if has_room {
    expect opened.shown >= min(closed.shown + 5e-4, depth - 1e-6)
  }
}

test "a corner of every other card still shows beside a lifted one" (seed: u64) {
  (scene, selected) = scene_and_card(each(Shape.all), each(Direction.all), seed)
  layout = scene.selecting(selected).layout()
  expect layout.cards.size == scene.layout().cards.size
  for index in 0..layout.cards.size { expect shows_at_a_corner(layout, index) }
}
