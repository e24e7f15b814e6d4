// The rules guard every layout, so each is tried here on a layout that breaks it.

import ./geometry { Frame, Point }

const box = Rect { width: 200.0, height: 140.0 }
const corner = Rect { width: 20.0, height: 40.0 }
const face = Card.face_up(100.0, 140.0, corner)

fn placed_at(left: F64, layer: Size) -> Placement {
  frame = Frame(Point { x: left + 50.0, y: 70.0 }, 100.0, 140.0, 0.0)
  Placement { frame, region: frame.part(corner), row: 0, layer }
}

fn accepts(placed: [Placement]) -> Bool { are_kept(placed, [face, face, face], box, :right) }

test "a good layout passes" { expect accepts([placed_at(0.0, 0), placed_at(20.0, 1)]) }

test "a covered region is caught, whichever card is on top" {
  expect not accepts([placed_at(0.0, 0), placed_at(19.999, 1)])
  expect not accepts([placed_at(0.0, 1), placed_at(50.0, 0)])
}

test "a card outside the box is caught" {
  expect not accepts([placed_at(each(-0.001, 100.001), 0)])
}

test "cards out of order are caught" {
  expect not accepts([placed_at(20.0, 1), placed_at(0.0, 0)])
  expect not accepts([Placement { ..placed_at(0.0, 0), row: 1 }, placed_at(20.0, 1)])
}

// A face-down card with its top at `top`, in the middle of the box.
fn in_row(row: Size, top: F64, height: F64, layer: Size) -> Placement {
  frame = Frame(Point { x: 100.0, y: top + height / 2.0 }, 10.0, height, 0.0)
  Placement { frame, region: none, row, layer }
}

test "rows are in order only if the edges that show are" {
  tall = in_row(0, 10.0, 100.0, 1)
  direction = each(Direction.right, :left)
  expect follows(in_row(1, 11.0, 10.0, 2), tall, direction)
  expect not follows(in_row(1, each(9.0, 10.0), 120.0, 2), tall, direction)
  expect follows(in_row(1, 0.0, 111.0, 0), tall, direction)
  expect not follows(in_row(1, each(99.0, 100.0), 10.0, 0), tall, direction)
}

test "a vertical row that's to the left of the one before it is caught" {
  direction = each(Direction.down, :up)
  first = placed_at(20.0, 0)
  expect follows(Placement { ..placed_at(21.0, 1), row: 1 }, first, direction)
  expect not follows(Placement { ..placed_at(19.0, 1), row: 1 }, first, direction)
}

test "a card that isn't the caller's is caught" {
  expect not accepts([Placement { ..placed_at(0.0, 0), region: none }])
  expect not are_kept([placed_at(0.0, 0)], [Card { ..face, height: 139.0 }], box, :right)
  expect not are_kept([placed_at(0.0, 0)], [], box, :right)
}
