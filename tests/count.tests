// How many cards fit.

import cardfan { Card, Direction, Options, Rect, arrange }
import random
import ./models/count { Span, can_show }
import ./support/helpers { box_of, face, faces, fitted, lefts, rows_of, shown }
import ./support/scenes { Scene, random_scene }

test "when there are too many, the result says how many fit and lays those out" {
  :too_many(count, layout) = arrange(faces(9), box_of(159.0, 140.0)) else panic("they fit")
  expect count == 3 and lefts(layout) == [0.0, 29.5, 59.0]
}

test "a card that's larger than the box ends the run" {
  giant = each(Card.face_down(501.0, 10.0), Card.face_down(10.0, 141.0))
  expect arrange([face, giant, face], box_of(500.0, 140.0)) is :too_many(1, _)
  expect arrange([giant], box_of(500.0, 140.0)) is :too_many(0, _)
}

test "no cards fit in any box, and an empty box holds none" {
  expect fitted([], box_of(0.0, 0.0)).cards.is_empty()
  expect shown(faces(2), box_of(0.0, 0.0)).cards.is_empty()
}

test "the count takes in every row that fits" {
  expect arrange(faces(52), box_of(340.0, 260.0)) is :fits(_)
  expect arrange(faces(52), box_of(339.0, 260.0)) is :too_many(48, _)
  expect arrange(faces(52), box_of(340.0, 259.0)) is :too_many(39, _)
}

test "deep cards share a row, when filling the first row would leave one out" {
  small = Card.face_up(100.0, 10.0, Rect { width: 100.0, height: 10.0 })
  large = Card.face_up(100.0, 100.0, Rect { width: 100.0, height: 100.0 })
  expect rows_of(fitted([small, large, large], box_of(200.0, 110.0))) == [0, 1, 1]
}

test "as many cards as the result says do fit, just as shown, and one more doesn't" (seed: u64) {
  scene = random_scene(seed)
  if arrange(scene.cards, scene.box, scene.options) is :too_many(count, layout) {
    var options = copy scene.options
    if options.selected is some(index) and index >= count { options.selected = none }
    expect arrange(scene.cards[..count], scene.box, options) == :fits(layout)
    expect arrange(scene.cards[..count + 1], scene.box, options) == :too_many(count, layout)
  }
}

fn random_span(edit rng: random.Rng) -> Span {
  size = rng.below(6) + 1
  from = rng.below(size)
  Span { size, from, to: from + 1 + rng.below(size - from) }
}

test "no stacking or choice of rows shows more cards than the result says" (seed: u64) {
  var rng = random.new(seed)
  widths = List.filled_by(7, _ => random_span(edit rng))
  heights = List.filled_by(7, _ => random_span(edit rng))
  width = 5 + rng.below(10)
  height = 5 + rng.below(10)
  cards = List.filled_by(7, i => {
    (x, y) = (widths[i], heights[i])
    region = Rect {
      x: F64(x.from),
      y: F64(y.from),
      width: F64(x.to - x.from),
      height: F64(y.to - y.from),
    }

    Card.face_up(F64(x.size), F64(y.size), region)
  })

  count = shown(cards, box_of(F64(width), F64(height))).cards.size
  expect can_show(widths[..count], heights[..count], width, height)
  expect count == 7 or not can_show(widths[..count + 1], heights[..count + 1], width, height)
}

// Redraws a card of a row that runs right, so that it looks the same to a row in `direction`.
fn reflected(card: Card, direction: Direction) -> Card {
  var region = copy card.region() else Rect { width: 0.0, height: 0.0 }
  if direction is :left | :up { region.x = max(card.width - region.x - region.width, 0.0) }
  if direction is :down | :up {
    region = Rect { x: region.y, y: region.x, width: region.height, height: region.width }
  }

  (width, height) = if direction is :down | :up {
    (card.height, card.width)
  } else {
    (card.width, card.height)
  }

  Card { ..card, width, height, face: if card.face is :down { :down } else { :up(region) } }
}

// The search above only runs right, so this carries its answer to the other directions.
test "as many cards fit in each direction, once the cards and the box are reflected" (seed: u64) {
  drawn = random_scene(seed)
  scene = Scene { ..drawn, options: Options { ..drawn.options, direction: :right } }
  direction = each(Direction.left, :down, :up)
  other = Scene {
    cards: scene.cards.map(card => reflected(card, direction)),
    box: if direction is :left { scene.box } else { box_of(scene.box.height, scene.box.width) },
    options: Options { ..scene.options, direction },
  }

  expect other.layout().cards.size == scene.layout().cards.size
}

test "the curve has no say in how many cards fit" (seed: u64) {
  scene = random_scene(seed)
  straight = Scene { ..scene, options: Options { ..scene.options, curve: :line } }
  expect rows_of(scene.layout()) == rows_of(straight.layout())
}
