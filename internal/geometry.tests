import math { pi }

fn at(x: F64, y: F64) -> Point { Point { x, y } }

test "a positive angle turns a frame clockwise" {
  corners = Frame(at(10.0, 10.0), 4.0, 2.0, pi / 2.0).corners()
  for i, expected in [at(11.0, 8.0), at(11.0, 12.0), at(9.0, 12.0), at(9.0, 8.0)] {
    expect (corners[i] - expected).length() < 1e-12
  }
}

test "a frame covers its edges, and not the corners of its upright bounds" {
  expect Frame(at(0.0, 0.0), 4.0, 2.0, 0.0).covers(at(2.0, -1.0))
  expect not Frame(at(0.0, 0.0), 4.0, 2.0, 0.0).covers(at(2.001, 0.0))

  diamond = Frame(at(0.0, 0.0), 2.0, 2.0, pi / 4.0)
  expect diamond.covers(at(1.4, 0.0)) and not diamond.covers(at(0.9, 0.9))
  expect not diamond.covers(at(F64.nan(), 0.0))
}

test "a part turns with its frame" {
  part = Frame(at(10.0, 10.0), 4.0, 2.0, pi / 2.0).part(Rect { width: 2.0, height: 1.0 })
  expect (part.center - at(10.5, 9.0)).length() < 1e-12
}

test "frames that only touch are clear of each other" {
  square = Frame(at(0.0, 0.0), 2.0, 2.0, 0.0)
  expect square.is_clear_of(Frame(at(2.0, 0.0), 2.0, 2.0, 0.0), 0.0)
  expect not square.is_clear_of(Frame(at(1.9, 0.0), 2.0, 2.0, 0.0), 0.0)
  expect not square.is_clear_of(Frame(at(0.0, 0.0), 9.0, 0.1, 1.0), 0.0)

  // Only the diamond has an edge that parts these two.
  expect square.is_clear_of(Frame(at(1.8, 1.8), 2.0, 2.0, pi / 4.0), 0.0)
  expect not square.is_clear_of(Frame(at(1.6, 1.6), 2.0, 2.0, pi / 4.0), 0.0)
}

test "a frame that fills a box sticks out once it's turned" {
  box = Rect { x: 1.0, y: 2.0, width: 4.0, height: 6.0 }
  expect Frame(box.center(), 4.0, 6.0, 0.0).is_inside(box, 0.0)
  expect not Frame(box.center(), 4.0, 6.0, 0.01).is_inside(box, 0.0)
}
