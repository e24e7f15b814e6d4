const box = Rect { width: 500.0, height: 200.0 }
const back = Card.face_down(100.0, 140.0)

fn with_region(x: F64, y: F64, width: F64, height: F64) -> Card {
  Card.face_up(100.0, 140.0, Rect { x, y, width, height })
}

test "a box has to be finite, but may be empty" {
  bad = each(F64.nan(), F64.infinity(), 1e101)
  expect validate([], Rect { ..box, x: bad }, Options {}) fails :bad_box
  expect validate([], Rect { ..box, height: bad }, Options {}) fails :bad_box
  expect validate([], Rect { ..box, width: -1.0 }, Options {}) fails :bad_box
  expect validate([back], Rect { width: 0.0, height: 0.0 }, Options {}) succeeds
}

test "a card's sides have to be positive and finite" {
  bad = each(0.0, -1.0, F64.nan(), F64.infinity())
  expect validate([back, Card { ..back, width: bad }], box, Options {}) fails :bad_size(1)
  expect validate([Card { ..back, height: bad }], box, Options {}) fails :bad_size(0)
}

test "a region has to be inside its card" {
  card = each(
    with_region(-1.0, 0.0, 20.0, 30.0),
    with_region(81.0, 0.0, 20.0, 30.0),
    with_region(0.0, 111.0, 20.0, 30.0),
    with_region(30.0, 0.0, -20.0, 30.0),
    with_region(0.0, F64.nan(), 20.0, 30.0),
  )
  expect validate([back, card], box, Options {}) fails :bad_region(1)
}

test "a region may be flush with its card's edge, despite rounding" {
  card = Card.face_up(0.3, 0.3, Rect { x: 0.1, y: 0.1, width: 0.2, height: 0.2 })
  expect validate([card], box, Options {}) succeeds
}

test "a card that floats couldn't place is refused" {
  expect validate([back], Rect { ..box, x: 1e9 }, Options {}) succeeds
  expect validate([back], Rect { ..box, x: 1e15 }, Options {}) fails :too_small(0)
}

test "an option that's out of range is named" {
  bad = each(-0.1, 1.1, F64.nan())
  expect validate([], box, Options { spread: bad }) fails :bad_option("spread")
  expect validate([], box, Options { sliver: bad }) fails :bad_option("sliver")
  expect validate([], box, Options { group_gap: bad }) fails :bad_option("group_gap")
  expect validate([], box, Options { lift: bad }) fails :bad_option("lift")
  expect validate([back], box, Options { selected: 1 }) fails :bad_option("selected")
  expect validate([], box, Options { curve: :arc(bad * 3.0) }) fails :bad_option("curve")
  expect validate([], box, Options { sliver: 0.0 }) fails :bad_option("sliver")
}
