import ../tests/support/helpers { at, exposed_area }

// A card of 10 by 10, whose left edge is at x.
fn square(x: F64, layer: Size) -> Placement {
  Placement { frame: Frame(at(x + 5.0, 5.0), 10.0, 10.0, 0.0), region: none, row: 0, layer }
}

test "picking goes by layer, and not by position in the list" {
  layout = stack([square(0.0, 1), square(4.0, 2), square(8.0, 0)], :right, 0.0)
  expect layout.draw_order == [2, 0, 1]
  expect [1.0, 4.0, 9.0, 14.0, 15.0].map(x => layout.pick(at(x, 5.0))) == [0, 1, 1, 1, 2]
}

test "picking finds nothing where there's no card" {
  layout = stack([square(0.0, 0)], :right, 0.0)
  expect layout.pick(at(5.0, 10.5)) is none and layout.pick(at(F64.nan(), 5.0)) is none
  expect stack([], :right, 0.0).pick(at(0.0, 0.0)) is none
}

test "the exposed shape is what the cards above leave" {
  layout = stack([square(0.0, 1), square(4.0, 2), square(8.0, 0)], :right, 0.0)
  expect layout.exposed(0).map(piece => piece.corners)
    == [[at(0.0, 0.0), at(4.0, 0.0), at(4.0, 10.0), at(0.0, 10.0)]]
  expect exposed_area(layout, 1) == 100.0 and exposed_area(layout, 2) == 40.0
}

test "a small card on top leaves a ring, and an equal one leaves nothing" {
  small = Placement { ..square(0.0, 1), frame: Frame(at(5.0, 5.0), 2.0, 2.0, 0.3) }
  expect exposed_area(stack([square(0.0, 0), small], :right, 0.0), 0).is_near(96.0, 1e-9)
  expect stack([square(0.0, 0), square(0.0, 1)], :right, 0.0).exposed(0).is_empty()
}
