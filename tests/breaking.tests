// Compares where the rows break with a search of every choice of rows, for cards of one depth. The
// lengths are all eighths, so the search has no rounding.

import cardfan { Card, Direction, OnTop, Options, Rect }
import random
import ./models/row_breaks { breaks_of, pile_of }
import ./support/helpers { at }
import ./support/scenes { Scene }
import ./support/strips { ahead }

// Runs of a few kinds of card, in a box that has the depth for only some choices of rows.
fn low_scene(direction: Direction, seed: u64, runs: Size) -> Scene {
  var rng = random.new(seed)
  is_one_size = rng.below(3) > 0
  kinds = List.filled_by(1 + rng.below(2), _ => {
    length = if is_one_size { 8.0 } else { F64(5 + rng.below(4)) }
    region = rect_in(direction, F64(2 + rng.below(2)), F64(2 + rng.below(6)))
    size = rect_in(direction, length, 8.0)
    x = F64(rng.below(2)) * (size.width - region.width)
    y = F64(rng.below(2)) * (size.height - region.height)
    Card.face_up(size.width, size.height, Rect { ..region, x, y })
  })

  var cards = List<Card>(), group = 0
  for run in 0..runs {
    card = kinds[rng.below(kinds.size)]
    face = if (run + Int(seed % 2)) % 2 == 0 { :down } else { card.face }
    for _ in 0..1 + rng.below(if face is :down { 5 } else { 3 }) {
      if rng.below(4) == 0 { group += 1 }
      cards.push(Card { ..card, face, group })
    }
  }

  on_top: OnTop? = if rng.below(3) == 0 { none } else { OnTop.all[rng.below(2)] }
  box = rect_in(direction, F64(9 + rng.below(7)), F64(9 + rng.below(16)))
  Scene { cards, box, options: Options { direction, on_top, sliver: 0.125 } }
}

fn rect_in(direction: Direction, length: F64, depth: F64) -> Rect {
  (width, height) = if direction is :right | :left { (length, depth) } else { (depth, length) }
  Rect { width, height }
}

test "no rows that fit are fewer, or split fewer groups, or are more even" (seed: u64) {
  scene = low_scene(each(Direction.all), seed, runs: 4)
  layout = scene.layout()
  breaks = breaks_of(layout)
  if breaks.size <= 2 { return }

  pile = pile_of(scene, layout)
  best = pile.choices_that_fit().min_by(choice => (pile.cost(choice), pile.unevenness(choice)))
  expect best == breaks
}

test "nor are any fewer or less split in a long hand, as its box gets lower" (seed: u64) {
  direction = Direction.all[Int(seed % 4)]
  var scene = low_scene(direction, seed, runs: 16)
  length = at(scene.box.width, scene.box.height).dot(ahead(direction, 0.0)).abs()
  var depth = 400.0
  for _ in 0..4 {
    scene.box = rect_in(direction, length, depth)
    layout = scene.layout()
    breaks = breaks_of(layout)
    if breaks.size <= 2 { return }

    pile = pile_of(scene, layout)
    expect pile.least_cost() == pile.cost(breaks)
    depth = pile.depth_for(breaks) - 1.0
  }
}
