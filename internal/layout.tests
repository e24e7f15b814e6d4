fn at(x: F64, y: F64) -> Point { Point { x, y } }

// A card of 10 by 10, whose left edge is at x.
fn square(x: F64, layer: Size) -> Placement {
  Placement { frame: Frame(at(x + 5.0, 5.0), 10.0, 10.0, 0.0), region: none, row: 0, layer }
}

test "picking goes by layer, and not by position in the list" {
  layout = stack([square(0.0, 1), square(4.0, 2), square(8.0, 0)])
  expect layout.draw_order == [2, 0, 1]
  expect [1.0, 4.0, 9.0, 14.0, 15.0].map(x => layout.pick(at(x, 5.0))) == [0, 1, 1, 1, 2]
}

test "picking finds nothing where there's no card" {
  layout = stack([square(0.0, 0)])
  expect layout.pick(at(5.0, 10.5)) is none and layout.pick(at(F64.nan(), 5.0)) is none
  expect stack([]).pick(at(0.0, 0.0)) is none
}
