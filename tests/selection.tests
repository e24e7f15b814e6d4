import cardfan { Card, Options, Rect, arrange }
import ./support/helpers { back, box_of, exposed_area, face, faces, fitted, lefts, rows_of, tops }

test "the neighbors part on both sides, and the card lifts" {
  layout = fitted(faces(4), box_of(360.0, 161.0), Options { selected: 1, curve: :line })
  expect lefts(layout) == [0.0, 105.0, 210.0, 260.0] and tops(layout) == [21.0, 0.0, 21.0, 21.0]
  expect tops(fitted(faces(4), box_of(360.0, 161.0), Options { curve: :line })) == [21.0; 4]
}

test "in a tighter row, the card that covers the selected one moves first" {
  options = Options { selected: 1 }
  expect lefts(fitted(faces(4), box_of(255.0, 140.0), options)) == [0.0, 30.0, 135.0, 155.0]
  expect lefts(fitted(faces(4), box_of(170.0, 140.0), options)) == [0.0, 20.0, 50.0, 70.0]
}

test "the room for it comes from face-down cards first" {
  layout = fitted([face, face, back, face], box_of(258.0, 140.0), Options { selected: 0 })
  expect lefts(layout) == [0.0, 105.0, 155.0, 158.0]
}

test "a full box stays as it was" {
  box = box_of(140.0, 180.0)
  expect fitted(faces(6), box, Options { selected: each(0..6) }) == fitted(faces(6), box)
}

test "rows part around the selected card's row" {
  layout = fitted(faces(3), box_of(100.0, 369.0), Options { selected: 1 })
  expect tops(layout) == [21.0, 61.0, 229.0]
}

test "a lifted card stops short of the regions in the row above" {
  layout = fitted(faces(2), box_of(100.0, 200.0), Options { selected: 1 })
  expect tops(layout) == [10.0, 50.0]
}

test "selecting a card that doesn't fit changes nothing" {
  box = box_of(150.0, 140.0)
  expect arrange(faces(9), box, Options { selected: 8 }) == arrange(faces(9), box)
}

test "a selection opens even where less of its card then shows" {
  landscape = Card.face_up(150.0, 100.0, Rect { y: 80.0, width: 60.0, height: 20.0 })
  portrait = Card.face_up(100.0, 150.0, Rect { y: 130.0, width: 60.0, height: 20.0 })
  photos = [landscape, landscape, portrait, landscape, portrait]
  (selected, left, area): (Size?, F64, F64) = each((none, 107.5, 2975.0), (4, 140.0, 2000.0))
  layout = fitted(photos, box_of(240.0, 170.0), Options { selected })
  expect rows_of(layout) == [0, 0, 0, 1, 1] and lefts(layout)[4] == left
  expect exposed_area(layout, 4).round_to(2) == area
}
