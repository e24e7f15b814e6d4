import cardfan { Card, Rect, arrange }
import ./helpers { box_of, face, faces, fitted, rows_of, tops }

test "a row is added only when one won't do" {
  expect rows_of(fitted(faces(4), box_of(160.0, 900.0))) == [0, 0, 0, 0]
  expect rows_of(fitted(faces(4), box_of(120.0, 900.0))) == [0, 0, 1, 1]
}

test "rows overlap down to their regions, and part when there's room" {
  expect tops(fitted(faces(2), box_of(100.0, 180.0))) == [0.0, 40.0]
  expect tops(fitted(faces(2), box_of(100.0, 240.0))) == [21.0, 100.0]
  expect tops(fitted(faces(2), box_of(100.0, 408.0))) == [50.0, 218.0]
}

test "the count takes in every row that fits" {
  expect arrange(faces(52), box_of(340.0, 260.0)) is :fits(_)
  expect arrange(faces(52), box_of(339.0, 260.0)) is :too_many(48, _)
  expect arrange(faces(52), box_of(340.0, 259.0)) is :too_many(39, _)
}

test "deep cards share a row, when filling the first row would leave one out" {
  small = Card.face_up(100.0, 10.0, Rect { width: 100.0, height: 10.0 })
  large = Card.face_up(100.0, 100.0, Rect { width: 100.0, height: 100.0 })
  expect rows_of(fitted([small, large, large], box_of(200.0, 110.0))) == [0, 1, 1]
}

// The size of each row, in a box that holds five cards to a row.
fn row_sizes(groups: [Int]) -> List<Int> {
  layout = fitted(groups.map(group => Card { ..face, group }), box_of(180.0, 900.0))
  rows_of(layout).chunks_by(row => row).map(row => Int(row.size))
}

test "cards are shared evenly among the fewest rows" {
  expect row_sizes([0; 6]) == [3, 3]
  expect row_sizes([0; 7]) == [4, 3]
  expect row_sizes([0; 13]) == [4, 5, 4]
}

test "rows break between groups, unless that would take another row" {
  expect row_sizes([1, 1, 2, 2, 2, 2]) == [2, 4]
  expect row_sizes([1, 1, 1, 2, 2, 2, 3, 3, 3]) == [5, 4]
}
