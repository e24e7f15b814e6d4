// Lemmas about rounding in a turned frame.

part of geometry

pub proof fn upright_offset(frame: Frame, point: Point) {
  spec x = point.x - frame.center.x
  spec y = point.y - frame.center.y

  require frame.angle == 0.0, x.is_finite(), y.is_finite()

  claim frame.offset_of(point).x == x and frame.offset_of(point).y == y

  upright_axis(frame.angle)
  upright_dot(frame.x_axis.x, frame.x_axis.y, x, y)
}

proof fn upright_axis(angle: F64) {
  require angle == 0.0

  claim angle.cos() == 1.0 and angle.sin() == 0.0
}

proof fn upright_dot(cos: F64, sin: F64, x: F64, y: F64) {
  require cos == 1.0, sin == 0.0, x.is_finite(), y.is_finite()

  claim x * cos + y * sin == x and x * -sin + y * cos == y
}

proof fn offset_undoes_drawing(frame: Frame, spot: Point, scale: F64) {
  require frame.is_at_scale(scale), spot.x.abs() <= scale, spot.y.abs() <= scale

  spec drawn = frame.drawn_at(spot)
  claim are_within(frame.offset_of(drawn), spot, scale * 1e-14)
  claim drawn.x.abs() <= 3.1 * scale and drawn.y.abs() <= 3.1 * scale

  offset_undoes_turning(frame.x_axis.x, frame.x_axis.y, frame.center, spot, scale)
}

proof fn offset_undoes_turning(cos: F64, sin: F64, center: Point, spot: Point, scale: F64) {
  require is_unit(cos, sin), 1e-20 <= scale <= 1e20
  require center.x.abs() <= scale,
    center.y.abs() <= scale,
    spot.x.abs() <= scale,
    spot.y.abs() <= scale

  spec x = center.x + cos * spot.x - sin * spot.y
  spec y = center.y + sin * spot.x + cos * spot.y
  claim ((x - center.x) * cos + (y - center.y) * sin - spot.x).abs() <= scale * 1e-14
  claim ((x - center.x) * -sin + (y - center.y) * cos - spot.y).abs() <= scale * 1e-14
  claim x.abs() <= 3.1 * scale and y.abs() <= 3.1 * scale
}

proof fn turning_undoes_offset(cos: F64, sin: F64, center: Point, point: Point, scale: F64) {
  require is_unit(cos, sin), 1e-20 <= scale <= 1e20
  require center.x.abs() <= scale,
    center.y.abs() <= scale,
    point.x.abs() <= scale,
    point.y.abs() <= scale

  spec x = (point.x - center.x) * cos + (point.y - center.y) * sin
  spec y = (point.x - center.x) * -sin + (point.y - center.y) * cos
  claim (point.x - (center.x + cos * x - sin * y)).abs() <= scale * 1e-14
  claim (point.y - (center.y + sin * x + cos * y)).abs() <= scale * 1e-14
}

proof fn near_points_have_near_offsets(frame: Frame, a: Point, b: Point, scale: F64) {
  require frame.is_at_scale(scale), are_within(a, b, scale * 1e-14)
  require b.x.abs() <= 3.1 * scale, b.y.abs() <= 3.1 * scale

  claim are_within(frame.offset_of(a), frame.offset_of(b), scale * 4e-14)

  near_dots(frame.x_axis.x, frame.x_axis.y, frame.center, a, b, scale)
  near_dots(-frame.x_axis.y, frame.x_axis.x, frame.center, a, b, scale)
}

proof fn near_dots(u: F64, v: F64, center: Point, a: Point, b: Point, scale: F64) {
  require u.abs() <= 1.0, v.abs() <= 1.0, 1e-20 <= scale <= 1e20
  require center.x.abs() <= scale, center.y.abs() <= scale, are_within(a, b, scale * 1e-14)
  require b.x.abs() <= 3.1 * scale, b.y.abs() <= 3.1 * scale

  claim (
    ((a.x - center.x) * u + (a.y - center.y) * v) - ((b.x - center.x) * u + (b.y - center.y) * v)
  ).abs() <= scale * 4e-14

  prove a.x.abs() <= 3.2 * scale and a.y.abs() <= 3.2 * scale

  near_products(a.x - center.x, b.x - center.x, u, scale)
  near_products(a.y - center.y, b.y - center.y, v, scale)
}

proof fn near_products(a: F64, b: F64, factor: F64, scale: F64) {
  require factor.abs() <= 1.0, 1e-20 <= scale <= 1e20
  require a.abs() <= 5.0 * scale, b.abs() <= 5.0 * scale, (a - b).abs() <= scale * 1.2e-14

  claim (a * factor - b * factor).abs() <= scale * 1.6e-14
  claim (a * factor).abs() <= 5.1 * scale and (b * factor).abs() <= 5.1 * scale

  prove ((a - b) * factor).abs() <= scale * 1.3e-14
}

proof fn stays_inside(a: F64, b: F64, c: F64, side: F64, scale: F64) {
  require 1e-20 <= scale <= 1e20, 0.0 <= side <= scale, c.abs() <= side / 2.0 - scale * 1e-13
  require (a - b).abs() <= scale * 4e-14, (b - c).abs() <= scale * 1e-14

  claim a.abs() <= side / 2.0

  prove c.abs() <= scale
  prove b.abs() <= 2.0 * scale
  prove a.abs() <= 3.0 * scale
}
