// Where one row ends and the next begins.

import cardfan { Card, Direction, OnTop, Options, Rect }
import random
import ./models/row_breaks { breaks_of, pile_of }
import ./support/helpers {
  at, box_of, face, faces, fitted, hand_of, rows_of, sizes_of, small_back, small_face,
}
import ./support/scenes { Scene }
import ./support/strips { ahead }

test "a row is added only when one won't do" {
  expect rows_of(fitted(faces(4), box_of(160.0, 900.0))) == [0, 0, 0, 0]
  expect rows_of(fitted(faces(4), box_of(120.0, 900.0))) == [0, 0, 1, 1]
}

// The size of each row, in a box that holds five cards to a row.
fn row_sizes(groups: [Int]) -> List<Int> {
  sizes_of(fitted(groups.map(group => Card { ..face, group }), box_of(180.0, 900.0)))
}

test "cards are shared evenly among the fewest rows" {
  expect row_sizes([0; 6]) == [3, 3]
  expect row_sizes([0; 7]) == [4, 3]
  expect row_sizes([0; 13]) == [4, 5, 4]
}

test "rows break between groups, unless that would take another row" {
  expect row_sizes([1, 1, 2, 2, 2, 2]) == [2, 4]
  expect row_sizes([1, 1, 1, 2, 2, 2, 3, 3, 3]) == [5, 4]
}

test "in a low box, face-down cards fill the row that has no depth for a region" {
  (down, up) = (small_back, small_face)
  grouped = hand_of([(13, down), (4, up), (3, up), (3, up), (3, up)])
  cards = each(grouped, grouped.map(card => Card { ..card, group: 0 }))
  expect sizes_of(fitted(cards, box_of(280.0, 120.0))) == [13, 13]
}

test "in a low box, rows still break between groups" {
  cards = hand_of([(4, small_back), (3, small_face), (5, small_face)])
  expect sizes_of(fitted(cards, box_of(190.0, 110.0))) == [4, 8]
}

test "a low box gets no row that it doesn't need" {
  (down, up) = (small_back, small_face)
  cards = hand_of([(12, down), (6, up), (16, down), (6, up), (8, down)])
  sizes = sizes_of(fitted(cards, box_of(150.0, 180.0)))
  expect sizes.size == 4 and sizes[..2] == [12, 6]
  expect 16 < sizes[2] < 22  // So the last break is in the fourth group.
}

test "a low box breaks between groups with the first row on top" {
  up = Card.face_up(70.0, 100.0, Rect { y: 70.0, width: 16.0, height: 30.0 })
  cards = hand_of([(4, up), (3, up), (3, up), (3, up), (13, small_back)])
  layout = fitted(cards, box_of(280.0, 120.0))
  expect sizes_of(layout) == [13, 13]
  expect layout.draw_order == List<Size>.filled_by(26, layer => (layer + 13) % 26)
}

// Runs of a few kinds of card, in a box that has the depth for only some choices of rows.
fn low_scene(direction: Direction, seed: u64, runs: Size) -> Scene {
  var rng = random.new(seed)
  is_one_size = rng.below(3) > 0
  kinds = List.filled_by(1 + rng.below(2), _ => {
    length = if is_one_size { 8.0 } else { F64(5 + rng.below(4)) }
    region = rect_in(direction, F64(2 + rng.below(2)), F64(2 + rng.below(6)))
    size = rect_in(direction, length, 8.0)
    x = F64(rng.below(2)) * (size.width - region.width)
    y = F64(rng.below(2)) * (size.height - region.height)
    Card.face_up(size.width, size.height, Rect { ..region, x, y })
  })

  var cards = List<Card>(), group = 0
  for run in 0..runs {
    card = kinds[rng.below(kinds.size)]
    side = if (run + Int(seed % 2)) % 2 == 0 { :down } else { card.face }
    for _ in 0..1 + rng.below(if side is :down { 5 } else { 3 }) {
      if rng.below(4) == 0 { group += 1 }
      cards.push(Card { ..card, face: side, group })
    }
  }

  on_top: OnTop? = if rng.below(3) == 0 { none } else { OnTop.all[rng.below(2)] }
  box = rect_in(direction, F64(9 + rng.below(7)), F64(9 + rng.below(16)))
  Scene { cards, box, options: Options { direction, on_top, sliver: 0.125 } }
}

fn rect_in(direction: Direction, length: F64, depth: F64) -> Rect {
  (width, height) = if direction is :right | :left { (length, depth) } else { (depth, length) }
  Rect { width, height }
}

test "no rows that fit are fewer, or split fewer groups, or are more even" (seed: u64) {
  scene = low_scene(each(Direction.all), seed, runs: 4)
  layout = scene.layout()
  breaks = breaks_of(layout)
  if breaks.size <= 2 { return }

  pile = pile_of(scene, layout)
  best = pile.choices_that_fit().min_by(choice => (pile.cost(choice), pile.unevenness(choice)))
  expect best == breaks
}

test "as a long hand's box gets lower, no rows that fit are fewer or split fewer groups" (
  seed: u64,
) {
  direction = Direction.all[Int(seed % 4)]
  var scene = low_scene(direction, seed, runs: 16)
  length = at(scene.box.width, scene.box.height).dot(ahead(direction, 0.0)).abs()
  var depth = 400.0
  for _ in 0..4 {
    scene.box = rect_in(direction, length, depth)
    layout = scene.layout()
    breaks = breaks_of(layout)
    if breaks.size <= 2 { return }

    pile = pile_of(scene, layout)
    expect pile.least_cost() == pile.cost(breaks)
    depth = pile.depth_for(breaks) - 1.0
  }
}
