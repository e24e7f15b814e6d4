import cardfan { Card, Layout, Options, Rect, arrange }
import ./support/helpers { box_of, face, faces, fitted, rows_of, small_back, small_face, tops }

test "a row is added only when one won't do" {
  expect rows_of(fitted(faces(4), box_of(160.0, 900.0))) == [0, 0, 0, 0]
  expect rows_of(fitted(faces(4), box_of(120.0, 900.0))) == [0, 0, 1, 1]
}

test "rows overlap down to their regions, and part when there's room" {
  expect tops(fitted(faces(2), box_of(100.0, 180.0))) == [0.0, 40.0]
  expect tops(fitted(faces(2), box_of(100.0, 240.0))) == [21.0, 100.0]
  expect tops(fitted(faces(2), box_of(100.0, 408.0))) == [50.0, 218.0]
}

test "the count takes in every row that fits" {
  expect arrange(faces(52), box_of(340.0, 260.0)) is :fits(_)
  expect arrange(faces(52), box_of(339.0, 260.0)) is :too_many(48, _)
  expect arrange(faces(52), box_of(340.0, 259.0)) is :too_many(39, _)
}

test "deep cards share a row, when filling the first row would leave one out" {
  small = Card.face_up(100.0, 10.0, Rect { width: 100.0, height: 10.0 })
  large = Card.face_up(100.0, 100.0, Rect { width: 100.0, height: 100.0 })
  expect rows_of(fitted([small, large, large], box_of(200.0, 110.0))) == [0, 1, 1]
}

fn sizes_of(layout: Layout) -> List<Int> {
  rows_of(layout).chunks_by(row => row).map(row => Int(row.size))
}

// The size of each row, in a box that holds five cards to a row.
fn row_sizes(groups: [Int]) -> List<Int> {
  sizes_of(fitted(groups.map(group => Card { ..face, group }), box_of(180.0, 900.0)))
}

test "cards are shared evenly among the fewest rows" {
  expect row_sizes([0; 6]) == [3, 3]
  expect row_sizes([0; 7]) == [4, 3]
  expect row_sizes([0; 13]) == [4, 5, 4]
}

test "rows break between groups, unless that would take another row" {
  expect row_sizes([1, 1, 2, 2, 2, 2]) == [2, 4]
  expect row_sizes([1, 1, 1, 2, 2, 2, 3, 3, 3]) == [5, 4]
}

// Each group is so many of one card.
fn hand_of(groups: [(Size, Card)]) -> List<Card> {
  var cards = List<Card>()
  for group, (count, card) in groups { cards.grow_by(count, Card { ..card, group }) }
  cards
}

test "in a low box, face-down cards fill the row that has no depth for a region" {
  (down, up) = (small_back, small_face)
  grouped = hand_of([(13, down), (4, up), (3, up), (3, up), (3, up)])
  cards = each(grouped, grouped.map(card => Card { ..card, group: 0 }))
  expect sizes_of(fitted(cards, box_of(280.0, 120.0))) == [13, 13]
}

test "in a low box, rows still break between groups" {
  cards = hand_of([(4, small_back), (3, small_face), (5, small_face)])
  expect sizes_of(fitted(cards, box_of(190.0, 110.0))) == [4, 8]
}

test "a low box gets no row that it doesn't need" {
  (down, up) = (small_back, small_face)
  cards = hand_of([(12, down), (6, up), (16, down), (6, up), (8, down)])
  sizes = sizes_of(fitted(cards, box_of(150.0, 180.0)))
  expect sizes.size == 4 and sizes[..2] == [12, 6]
  expect 16 < sizes[2] < 22  // So the last break is in the fourth group.
}

test "a low box breaks between groups with the first row on top" {
  up = Card.face_up(70.0, 100.0, Rect { y: 70.0, width: 16.0, height: 30.0 })
  cards = hand_of([(4, up), (3, up), (3, up), (3, up), (13, small_back)])
  layout = fitted(cards, box_of(280.0, 120.0))
  expect sizes_of(layout) == [13, 13]
  expect layout.draw_order == List<Size>.filled_by(26, layer => (layer + 13) % 26)
}

test "groups have no say in the stacking, though another would split fewer" {
  up = Card.face_up(70.0, 100.0, Rect { x: 20.0, width: 20.0, height: 30.0 })
  (cards, box) = (hand_of([(2, up), (4, up), (4, small_back)]), box_of(230.0, 300.0))
  layout = fitted(cards, box)
  expect layout.draw_order == List<Size>.filled_by(10, i => i) and sizes_of(layout) == [3, 7]
  expect sizes_of(fitted(cards, box, Options { on_top: :earlier })) == [2, 8]
}
