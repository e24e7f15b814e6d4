// The index that a card gets when it's let go, whether it's new or one of the hand.

import cardfan { Card, Layout, Options, Point, Rect }
import math { pi }
import random
import ./support/helpers {
  at, box_of, corner, drag, face, faces, fitted, lefts, line, pass, rows_of, shown, small_faces,
  tops,
}
import ./support/scenes { between, drawn_at, outline, random_scene, whole_scene }

test "a new card goes before or after the one it's over, by which half of the strip it's in" {
  layout = fitted(faces(3), box_of(140.0, 140.0))
  xs = [-500.0, 9.0, 11.0, 29.0, 31.0, 89.0, 91.0, 500.0]
  y = each(70.0, -300.0, 900.0)
  expect xs.map(x => layout.drop_index(at(x, y))) == [0, 0, 1, 1, 2, 2, 3, 3]
}

test "a new card goes by the halves of the strips in a hand that runs left, first card on top" {
  layout = fitted(faces(3), box_of(140.0, 140.0), Options { direction: :left })
  xs = [91.0, 89.0, 31.0, 29.0, 11.0, 9.0]
  expect xs.map(x => layout.drop_index(at(x, 70.0))) == [0, 1, 1, 2, 2, 3]
}

test "a new card goes in the row that's seen where it's let go, or the nearest" {
  layout = fitted(faces(6), box_of(140.0, 180.0))
  expect [-50.0, 39.0, 41.0, 300.0].map(y => layout.drop_index(at(15.0, y))) == [1, 1, 4, 4]
  expect [39.0, 41.0].map(y => layout.drop_index(at(200.0, y))) == [3, 6]
}

test "a card that's let go on a row's edge goes in the row of the card that's picked there" {
  layout = fitted(small_faces(7), box_of(100.0, 230.0), line)
  (point, index) = each((at(10.0, 49.0), 0), (at(10.0, 50.0), 0), (at(10.0, 51.0), 2))
  expect rows_of(layout) == [0, 0, 1, 1, 2, 2, 3] and layout.pick(point) == index
  expect layout.drop_index(point) == index and layout.move_index(6, point) == index
}

test "a new card goes at 0 in an empty hand" {
  expect fitted([], box_of(9.0, 9.0)).drop_index(at(3.0, 3.0)) == 0
}

test "a dragged card stays put while it's over its own strip" {
  layout = fitted(faces(3), box_of(140.0, 140.0))
  expect [5.0, 21.0, 39.0, 139.0].map(x => layout.move_index(1, at(x, 70.0))) == [0, 1, 1, 2]
}

test "dragging across a fan passes each place in turn, at any height" {
  layout = fitted(faces(13), box_of(700.0, 260.0), Options { selected: each(none, 4) })
  y = each(-40.0, 30.0, 120.0, 250.0, 400.0)
  var indexes = List.filled_by(900, x => layout.drop_index(at(F64(x - 100), y)))
  indexes.dedup()
  expect indexes == List.filled_by(14, index => index)
}

test "a card that's dropped on a region goes next to that region's card" (seed: u64) {
  scene = random_scene(seed)
  layout = scene.layout()
  for index, card in layout.cards {
    :up(region) = scene.cards[index].face else continue
    if region.width == 0.0 or region.height == 0.0 { continue }
    point = drawn_at(card, region.x + region.width / 2.0, region.y + region.height / 2.0)
    expect index <= layout.drop_index(point) <= index + 1
  }
}

test "letting go doesn't mistake one end of a half circle for the other" {
  layout =
    fitted(faces(13), box_of(1500.0, 700.0), Options { curve: :arc(pi), spread: 1.0, selected: 6 })
  expect layout.drop_index(drawn_at(layout.cards[0], 5.0, 20.0)) == 0
  expect layout.drop_index(drawn_at(layout.cards[12], 95.0, 20.0)) == 13
}

test "a card that's let go as far away as can be goes at that end" {
  layout = fitted(faces(13), box_of(700.0, 260.0))
  expect layout.drop_index(at(F64.max_value(), 0.0)) == 13
  expect layout.drop_index(at(-F64.max_value(), 0.0)) == 0
}

fn tight_hand(card: Card, selected: Size) -> Layout {
  fitted(List.filled(5, card), box_of(180.0, 161.0), Options { curve: :line, selected })
}

fn tall_photo_under_short_ones() -> Layout {
  photos = faces(1) + List.filled(3, Card.face_up(100.0, 60.0, corner))
  fitted(photos, box_of(160.0, 140.0), Options { curve: :line })
}

test "a selected card stays put on its raised edge, right up to the corner" {
  layout = tight_hand(face, 1)
  expect lefts(layout) == [0.0, 20.0, 40.0, 60.0, 80.0]
  expect tops(layout) == [21.0, 0.0, 21.0, 21.0, 21.0]
  point = each(at(110.0, 10.0), at(120.0, 0.0))
  expect layout.pick(point) == 1
  expect layout.move_index(1, point) == 1
}

test "a selected card stays put on its raised edge when earlier cards are on top" {
  layout = tight_hand(Card.face_up(100.0, 140.0, Rect { ..corner, x: 80.0 }), 3)
  expect layout.draw_order == [4, 3, 2, 1, 0] and layout.pick(at(65.0, 10.0)) == 3
  expect layout.move_index(3, at(65.0, 10.0)) == 3
}

test "a tall photo stays put where it shows below the others" {
  layout = tall_photo_under_short_ones()
  expect layout.pick(at(90.0, 100.0)) == 0
  expect layout.move_index(0, at(90.0, 100.0)) == 0
}

test "a pass stays put where it sticks out of a wallet" {
  passes = List.filled(4, pass)
  layout = fitted(passes, box_of(345.0, 310.0), Options { direction: :down, selected: 1 })
  expect layout.pick(at(20.0, 220.0)) == 1
  expect layout.move_index(1, at(20.0, 220.0)) == 1
}

test "a card stays put when it's let go on its own edge in a fan" {
  layout = fitted(small_faces(13), box_of(360.0, 160.0))
  expect layout.pick(at(198.5, 118.5)) == 7
  expect layout.move_index(7, at(198.5, 118.5)) == 7
}

test "a card moves when it's let go just off its edge, or where another covers it" {
  hand = tight_hand(face, 1)
  expect hand.pick(at(121.0, 10.0)) is none and hand.move_index(1, at(121.0, 10.0)) == 3
  expect hand.pick(at(110.0, 30.0)) == 4 and hand.move_index(1, at(110.0, 30.0)) == 3

  photos = tall_photo_under_short_ones()
  expect photos.pick(at(90.0, 20.0)) == 3 and photos.move_index(0, at(90.0, 20.0)) == 2
}

test "over a raised edge, other cards and new ones go by the strips below it" {
  layout = tight_hand(face, 1)
  point = at(110.0, 10.0)
  expect layout.move_index(0, point) == 3 and layout.move_index(4, point) == 4
  expect layout.drop_index(point) == 4
}

test "a card that didn't fit goes in where its landing was shown" {
  (cards, box) = (small_faces(13), box_of(200.0, 100.0))
  (x, index) = each((50.0, 3), (1.0, 0), (199.0, 9))
  dragging = shown(cards, box, pointer: drag(12, x, 50.0))
  expect dragging.cards.size == 9 and dragging.landing == index
  expect dragging.move_index(12, at(x, 50.0)) == index
  expect shown(cards, box).move_index(12, at(x, 50.0)) == index
}

test "a dragged card goes in at 0 when no card fits" {
  layout = shown(small_faces(13), box_of(50.0, 50.0))
  expect layout.cards.is_empty() and layout.move_index(0, at(10.0, 10.0)) == 0
}

// Points on and around each card, and the corners of each card and of what shows of it.
fn points_to_try(layout: Layout, seed: u64) -> List<Point> {
  var rng = random.new(seed), points = List<Point>()
  for index, card in layout.cards {
    points.append(outline(card))
    for piece in layout.exposed(index) { points.extend(piece.corners) }
    for _ in 0..6 {
      x = between(edit rng, -0.2, 1.2) * card.frame.width
      y = between(edit rng, -0.2, 1.2) * card.frame.height
      points.push(drawn_at(card, x, y))
    }
  }

  points
}

test "a card that's picked and let go at the same point goes back where it was" (seed: u64) {
  layout = random_scene(seed).layout()
  for point in points_to_try(layout, seed) {
    if layout.pick(point) is some(index) { expect layout.move_index(index, point) == index }
  }
}

test "a card that's let go anywhere but on itself ends up where a new card would" (seed: u64) {
  layout = random_scene(seed).layout()
  hand = List.filled_by(layout.cards.size, index => index)
  var rng = random.new(seed)
  for point in points_to_try(layout, seed) {
    dragged = rng.below(hand.size)
    if layout.pick(point) == dragged { continue }

    var with_new_card = copy hand
    with_new_card.insert(layout.drop_index(point), -1)
    with_new_card.retain(card => card != dragged)
    expect with_new_card.find(-1) == layout.move_index(dragged, point)
  }
}

test "a card that's let go where another is picked goes in that one's row" (seed: u64) {
  layout = each(random_scene(seed), whole_scene(seed)).layout()
  var rng = random.new(seed)
  for point in points_to_try(layout, seed) {
    picked = layout.pick(point) else continue
    var rows = rows_of(layout)
    dragged = rng.below(rows.size + 1)  // The one past the last is a new card.
    if dragged < rows.size { rows.remove(dragged) }
    rows.insert(layout.move_index(dragged, point), layout.cards[picked].row)
    expect rows.is_sorted()
  }
}
