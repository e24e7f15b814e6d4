// What the tests on a frame come to when it isn't turned.

part of geometry

pub proof fn upright_offset(frame: Frame, point: Point) {
  spec x = point.x - frame.center.x
  spec y = point.y - frame.center.y

  require frame.angle == 0.0, x.is_finite(), y.is_finite()

  claim frame.offset_of(point).x == x and frame.offset_of(point).y == y

  upright_dot(frame.x_axis.x, frame.x_axis.y, x, y)
}

proof fn upright_axis(angle: F64) {
  require angle == 0.0

  claim angle.cos() == 1.0 and angle.sin() == 0.0
}

proof fn upright_dot(cos: F64, sin: F64, x: F64, y: F64) {
  require cos == 1.0, sin == 0.0, x.is_finite(), y.is_finite()

  claim x * cos + y * sin == x and x * -sin + y * cos == y
}

internal spec fn Frame.is_upright(self) -> Bool {
  @angle == 0.0
    and @center.x.abs() <= 1e22
    and @center.y.abs() <= 1e22
    and @width.abs() <= 1e22
    and @height.abs() <= 1e22
}

pub proof fn upright_point(frame: Frame, x: F64, y: F64) {
  require frame.is_upright(), x.abs() <= 1e23, y.abs() <= 1e23

  claim frame.point_at(x, y).x == frame.center.x + x
    and frame.point_at(x, y).y == frame.center.y + y

  upright_sum(frame.x_axis.x, frame.x_axis.y, frame.center, x, y)
}

proof fn upright_sum(cos: F64, sin: F64, center: Point, x: F64, y: F64) {
  require cos == 1.0,
    sin == 0.0,
    center.x.abs() <= 1e22,
    center.y.abs() <= 1e22,
    x.abs() <= 1e23,
    y.abs() <= 1e23

  claim center.x + cos * x + -sin * y == center.x + x
    and center.y + sin * x + cos * y == center.y + y

  prove cos * x == x and cos * y == y and sin * x == 0.0 and -sin * y == 0.0
}

// Says whether both ends of a side are in `low..high`.
pub spec fn ends_are_in(center: F64, side: F64, low: F64, high: F64) -> Bool {
  low <= center + -(side / 2.0) <= high and low <= center + side / 2.0 <= high
}

pub proof fn upright_is_inside(frame: Frame, box: Rect, tolerance: F64) {
  require frame.is_upright()
  require ends_are_in(frame.center.x, frame.width, box.x - tolerance, box.x + box.width + tolerance)
  require ends_are_in(
    frame.center.y,
    frame.height,
    box.y - tolerance,
    box.y + box.height + tolerance,
  )

  claim frame.is_inside(box, tolerance)

  spec x = frame.width / 2.0
  spec y = frame.height / 2.0
  upright_point(frame, -x, -y)
  upright_point(frame, x, -y)
  upright_point(frame, x, y)
  upright_point(frame, -x, y)
}

pub spec fn are_apart(a: F64, a_side: F64, b: F64, b_side: F64, tolerance: F64) -> Bool {
  (b - a).abs() + tolerance >= (a_side + b_side) / 2.0
}

pub proof fn upright_is_clear(a: Frame, b: Frame, tolerance: F64) {
  require a.is_upright(), b.is_upright(), 0.0 <= tolerance <= 1e22
  require are_apart(a.center.x, a.width, b.center.x, b.width, tolerance)
    or are_apart(a.center.y, a.height, b.center.y, b.height, tolerance)

  claim a.is_clear_of(b, tolerance)

  upright_axis(a.angle)
  upright_axis(b.angle)
  upright_offset(a, b.center)
  spec cos = a.x_axis.dot(b.x_axis).abs()
  spec sin = a.x_axis.cross(b.x_axis).abs()
  prove cos == 1.0 and sin == 0.0
  spec offset = a.offset_of(b.center)
  upright_reach(cos, sin, offset.x, b.center.x - a.center.x, a.width, b.width, b.height, tolerance)
  upright_reach(cos, sin, offset.y, b.center.y - a.center.y, a.height, b.height, b.width, tolerance)
}

proof fn upright_reach(
  cos: F64,
  sin: F64,
  offset: F64,
  distance: F64,
  side: F64,
  same: F64,
  other: F64,
  tolerance: F64,
) {
  require cos == 1.0,
    sin == 0.0,
    offset == distance,
    distance.abs() <= 1e23,
    0.0 <= tolerance <= 1e22
  require side.abs() <= 1e22, same.abs() <= 1e22, other.abs() <= 1e22

  claim offset.abs() + tolerance == distance.abs() + tolerance
  claim (side + same * cos + other * sin) / 2.0 == (side + same) / 2.0
  claim (side + other * sin + same * cos) / 2.0 == (side + same) / 2.0

  prove same * cos == same and other * sin == 0.0
}

pub proof fn upright_part(frame: Frame, part: Rect) {
  require frame.is_upright(),
    frame.center.x.abs() <= 1e21,
    frame.center.y.abs() <= 1e21,
    0.0 <= frame.width <= 1e21,
    0.0 <= frame.height <= 1e21
  require 0.0 <= part.x <= 1e21,
    0.0 <= part.y <= 1e21,
    0.0 <= part.width <= 1e21,
    0.0 <= part.height <= 1e21

  spec turned = frame.part(part)
  claim turned.is_upright()
    and turned == turned
    and identical(turned.width, part.width)
    and identical(turned.height, part.height)
  claim turned.center.x == frame.center.x + (part.x + part.width / 2.0 - frame.width / 2.0)
  claim turned.center.y == frame.center.y + (part.y + part.height / 2.0 - frame.height / 2.0)

  upright_axis(frame.angle)
  upright_point(
    frame,
    part.x + part.width / 2.0 - frame.width / 2.0,
    part.y + part.height / 2.0 - frame.height / 2.0,
  )
}
