import cardfan { Options }
import math { pi }
import ./support/helpers { at, box_of, faces, fitted, line, rows_of, small_faces }
import ./support/scenes { drawn_at, random_scene }

test "a card goes before or after the one it's over, by which half of the strip it's in" {
  layout = fitted(faces(3), box_of(140.0, 140.0))
  xs = [-500.0, 9.0, 11.0, 29.0, 31.0, 89.0, 91.0, 500.0]
  y = each(70.0, -300.0, 900.0)
  expect xs.map(x => layout.drop_index(at(x, y))) == [0, 0, 1, 1, 2, 2, 3, 3]
}

test "it's the same in a hand that runs left, with its first card on top" {
  layout = fitted(faces(3), box_of(140.0, 140.0), Options { direction: :left })
  xs = [91.0, 89.0, 31.0, 29.0, 11.0, 9.0]
  expect xs.map(x => layout.drop_index(at(x, 70.0))) == [0, 1, 1, 2, 2, 3]
}

test "it goes in the row that's seen there, or the nearest" {
  layout = fitted(faces(6), box_of(140.0, 180.0))
  expect [-50.0, 39.0, 41.0, 300.0].map(y => layout.drop_index(at(15.0, y))) == [1, 1, 4, 4]
  expect [39.0, 41.0].map(y => layout.drop_index(at(200.0, y))) == [3, 6]
}

test "on a row's edge, it goes in the row of the card that's picked there" {
  layout = fitted(small_faces(7), box_of(100.0, 230.0), line)
  (point, index) = each((at(10.0, 49.0), 0), (at(10.0, 50.0), 0), (at(10.0, 51.0), 2))
  expect rows_of(layout) == [0, 0, 1, 1, 2, 2, 3] and layout.pick(point) == index
  expect layout.drop_index(point) == index and layout.move_index(6, point) == index
}

test "a first card goes at 0" {
  expect fitted([], box_of(9.0, 9.0)).drop_index(at(3.0, 3.0)) == 0
}

test "a dragged card stays put while it's over its own strip" {
  layout = fitted(faces(3), box_of(140.0, 140.0))
  expect [5.0, 21.0, 39.0, 139.0].map(x => layout.move_index(1, at(x, 70.0))) == [0, 1, 1, 2]
}

test "dragging across a fan passes each place in turn, at any height" {
  layout = fitted(faces(13), box_of(700.0, 260.0), Options { selected: each(none, 4) })
  y = each(-40.0, 30.0, 120.0, 250.0, 400.0)
  var indexes = List.filled_by(900, x => layout.drop_index(at(F64(x - 100), y)))
  indexes.dedup()
  expect indexes == List.filled_by(14, index => index)
}

test "a card that's dropped on a region goes next to that region's card" (seed: u64) {
  scene = random_scene(seed)
  layout = scene.layout()
  for index, card in layout.cards {
    :up(region) = scene.cards[index].face else continue
    if region.width == 0.0 or region.height == 0.0 { continue }
    point = drawn_at(card, region.x + region.width / 2.0, region.y + region.height / 2.0)
    expect index <= layout.drop_index(point) <= index + 1
  }
}

test "the ends of a half circle aren't mistaken for each other" {
  layout =
    fitted(faces(13), box_of(1500.0, 700.0), Options { curve: :arc(pi), spread: 1.0, selected: 6 })
  expect layout.drop_index(drawn_at(layout.cards[0], 5.0, 20.0)) == 0
  expect layout.drop_index(drawn_at(layout.cards[12], 95.0, 20.0)) == 13
}

test "the furthest points go at the ends" {
  layout = fitted(faces(13), box_of(700.0, 260.0))
  expect layout.drop_index(at(F64.max_value(), 0.0)) == 13
  expect layout.drop_index(at(-F64.max_value(), 0.0)) == 0
}
