// Lemmas about rounding in a turned frame.

part of geometry

proof fn offset_undoes_drawing(frame: Frame, spot: Point, scale: F64) {
  require frame.is_at_scale(scale), spot.x.abs() <= scale, spot.y.abs() <= scale

  spec drawn = frame.drawn_at(spot)
  claim are_within(frame.offset_of(drawn), spot, scale * 1e-14)
  claim drawn.x.abs() <= 3.1 * scale and drawn.y.abs() <= 3.1 * scale

  offset_undoes_turning(frame.x_axis.x, frame.x_axis.y, frame.center, spot, scale)
}

proof fn offset_undoes_turning(cos: F64, sin: F64, center: Point, spot: Point, scale: F64) {
  require is_unit(cos, sin), 1e-20 <= scale <= 1e20
  require center.x.abs() <= scale,
    center.y.abs() <= scale,
    spot.x.abs() <= scale,
    spot.y.abs() <= scale

  spec x = center.x + cos * spot.x + -sin * spot.y
  spec y = center.y + sin * spot.x + cos * spot.y
  claim ((x - center.x) * cos + (y - center.y) * sin - spot.x).abs() <= scale * 1e-14
  claim ((x - center.x) * -sin + (y - center.y) * cos - spot.y).abs() <= scale * 1e-14
  claim x.abs() <= 3.1 * scale and y.abs() <= 3.1 * scale
}

proof fn turning_undoes_offset(cos: F64, sin: F64, center: Point, point: Point, scale: F64) {
  require is_unit(cos, sin), 1e-20 <= scale <= 1e20
  require center.x.abs() <= scale,
    center.y.abs() <= scale,
    point.x.abs() <= scale,
    point.y.abs() <= scale

  spec x = (point.x - center.x) * cos + (point.y - center.y) * sin
  spec y = (point.x - center.x) * -sin + (point.y - center.y) * cos
  claim (point.x - (center.x + cos * x + -sin * y)).abs() <= scale * 3e-14
  claim (point.y - (center.y + sin * x + cos * y)).abs() <= scale * 3e-14
}

proof fn near_points_have_near_offsets(frame: Frame, a: Point, b: Point, scale: F64) {
  require frame.is_at_scale(scale), are_within(a, b, scale * 1e-14)
  require b.x.abs() <= 3.1 * scale, b.y.abs() <= 3.1 * scale

  claim are_within(frame.offset_of(a), frame.offset_of(b), scale * 4e-14)

  near_dots(frame.x_axis.x, frame.x_axis.y, frame.center, a, b, scale)
  near_dots(-frame.x_axis.y, frame.x_axis.x, frame.center, a, b, scale)
}

proof fn near_dots(u: F64, v: F64, center: Point, a: Point, b: Point, scale: F64) {
  require u.abs() <= 1.0, v.abs() <= 1.0, 1e-20 <= scale <= 1e20
  require center.x.abs() <= scale, center.y.abs() <= scale, are_within(a, b, scale * 1e-14)
  require b.x.abs() <= 3.1 * scale, b.y.abs() <= 3.1 * scale

  claim (
    ((a.x - center.x) * u + (a.y - center.y) * v) - ((b.x - center.x) * u + (b.y - center.y) * v)
  ).abs() <= scale * 4e-14

  prove a.x.abs() <= 3.2 * scale and a.y.abs() <= 3.2 * scale

  near_products(a.x - center.x, b.x - center.x, u, scale)
  near_products(a.y - center.y, b.y - center.y, v, scale)
}

proof fn near_products(a: F64, b: F64, factor: F64, scale: F64) {
  require factor.abs() <= 1.0, 1e-20 <= scale <= 1e20
  require a.abs() <= 5.0 * scale, b.abs() <= 5.0 * scale, (a - b).abs() <= scale * 1.2e-14

  claim (a * factor - b * factor).abs() <= scale * 1.6e-14
  claim (a * factor).abs() <= 5.1 * scale and (b * factor).abs() <= 5.1 * scale

  prove ((a - b) * factor).abs() <= scale * 1.3e-14
}

proof fn stays_inside(a: F64, b: F64, c: F64, side: F64, scale: F64) {
  require 1e-20 <= scale <= 1e20, 0.0 <= side <= scale, c.abs() <= side / 2.0 - scale * 1e-13
  require (a - b).abs() <= scale * 4e-14, (b - c).abs() <= scale * 1e-14

  claim a.abs() <= side / 2.0

  prove c.abs() <= scale
  prove b.abs() <= 2.0 * scale
  prove a.abs() <= 3.0 * scale
}

proof fn between_corners(
  center: F64,
  u: F64,
  v: F64,
  spot: Point,
  half: Point,
  low: F64,
  high: F64,
) {
  require center.abs() <= 1e20, u.abs() <= 1.0, v.abs() <= 1.0
  require spot.x.abs() <= half.x <= 1e20, spot.y.abs() <= half.y <= 1e20
  require low <= center + u * -half.x + v * -half.y <= high
  require low <= center + u * half.x + v * -half.y <= high
  require low <= center + u * half.x + v * half.y <= high
  require low <= center + u * -half.x + v * half.y <= high

  claim low <= center + u * spot.x + v * spot.y <= high

  between_ends(u, spot.x, half.x)
  between_ends(v, spot.y, half.y)
  spec x = if u >= 0.0 { half.x } else { -half.x }
  spec y = if v >= 0.0 { half.y } else { -half.y }
  spec other_x = if u >= 0.0 { -half.x } else { half.x }
  spec other_y = if v >= 0.0 { -half.y } else { half.y }
  sums_keep_order(center, u * spot.x, v * spot.y, u * x, v * y)
  sums_keep_order(center, u * other_x, v * other_y, u * spot.x, v * spot.y)
}

proof fn sums_keep_order(start: F64, a: F64, b: F64, more_a: F64, more_b: F64) {
  require start.abs() <= 1e20, -1e21 <= a <= more_a <= 1e21, -1e21 <= b <= more_b <= 1e21

  claim start + a + b <= start + more_a + more_b
}

proof fn between_ends(factor: F64, x: F64, half: F64) {
  require factor.abs() <= 1.0, x.abs() <= half <= 1e20

  claim (factor * half).abs() <= 1e21 and (factor * -half).abs() <= 1e21
  claim if factor >= 0.0 {
    factor * -half <= factor * x <= factor * half
  } else {
    factor * half <= factor * x <= factor * -half
  }
}

proof fn offsets_add(center: F64, u: F64, v: F64, a: Point, b: Point, scale: F64) {
  require 1e-20 <= scale <= 1e20, center.abs() <= scale, u.abs() <= 1.0, v.abs() <= 1.0
  require a.x.abs() <= 2.0 * scale, a.y.abs() <= 2.0 * scale, b.x.abs() <= scale, b.y.abs() <= scale

  claim (
    (center + u * a.x + v * a.y + u * b.x + v * b.y) - (center + u * (a.x + b.x) + v * (a.y + b.y))
  ).abs() <= scale * 1e-14
}

proof fn outside_an_edge(a: Frame, b: Frame, tolerance: F64, on_a: Point, on_b: Point, scale: F64) {
  require a.is_at_scale(scale), b.is_at_scale(scale), 0.0 <= tolerance <= scale
  require a.has(on_a, tolerance + scale * 2e-13), b.has(on_b, tolerance + scale * 2e-13)
  require a.has_outside_an_edge(b, tolerance)

  claim not are_within(b.drawn_at(on_b), a.drawn_at(on_a), scale * 1e-14)

  if are_within(b.drawn_at(on_b), a.drawn_at(on_a), scale * 1e-14) {
    spot_in_range(a, on_a, tolerance + scale * 2e-13, scale)
    spot_in_range(b, on_b, tolerance + scale * 2e-13, scale)
    offset_undoes_drawing(a, on_a, scale)
    near_points_have_near_offsets(a, b.drawn_at(on_b), a.drawn_at(on_a), scale)
    spec seen = a.offset_of(b.drawn_at(on_b))
    spec exact = a.offset_of(a.drawn_at(on_a))
    spec middle = a.offset_of(b.center)
    spec cos = a.x_axis.dot(b.x_axis)
    spec sin = a.x_axis.cross(b.x_axis)
    turning_adds(a.x_axis, b.x_axis, a.center, b.center, on_b, scale)
    within_reach(cos, on_b.x, b.width, scale)
    within_reach(sin, on_b.y, b.height, scale)
    within_reach(sin, on_b.x, b.width, scale)
    within_reach(cos, on_b.y, b.height, scale)
    not_parted(
      seen.x,
      exact.x,
      on_a.x,
      middle.x,
      cos * on_b.x,
      -sin * on_b.y,
      a.width,
      b.width * cos.abs(),
      b.height * sin.abs(),
      tolerance,
      scale,
    )
    not_parted(
      seen.y,
      exact.y,
      on_a.y,
      middle.y,
      sin * on_b.x,
      cos * on_b.y,
      a.height,
      b.width * sin.abs(),
      b.height * cos.abs(),
      tolerance,
      scale,
    )
  }
}

// A spot on one frame, seen from another, is turned by the angle between them.
proof fn turning_adds(
  a: Point,
  b: Point,
  a_center: Point,
  b_center: Point,
  spot: Point,
  scale: F64,
) {
  require is_unit(a.x, a.y), is_unit(b.x, b.y), 1e-20 <= scale <= 1e20
  require a_center.x.abs() <= scale,
    a_center.y.abs() <= scale,
    b_center.x.abs() <= scale,
    b_center.y.abs() <= scale
  require spot.x.abs() <= scale, spot.y.abs() <= scale

  spec x = b_center.x + b.x * spot.x + -b.y * spot.y - a_center.x
  spec y = b_center.y + b.y * spot.x + b.x * spot.y - a_center.y
  spec middle_x = (b_center.x - a_center.x) * a.x + (b_center.y - a_center.y) * a.y
  spec middle_y = (b_center.x - a_center.x) * -a.y + (b_center.y - a_center.y) * a.x
  spec cos = a.x * b.x + a.y * b.y
  spec sin = a.x * b.y - a.y * b.x
  claim (x * a.x + y * a.y - (middle_x + cos * spot.x + -sin * spot.y)).abs() <= scale * 2e-14
  claim (x * -a.y + y * a.x - (middle_y + sin * spot.x + cos * spot.y)).abs() <= scale * 2e-14
  claim cos.abs() <= 2.5 and sin.abs() <= 2.5
  claim middle_x.abs() <= 5.0 * scale and middle_y.abs() <= 5.0 * scale
}

proof fn within_reach(factor: F64, x: F64, side: F64, scale: F64) {
  require 1e-20 <= scale <= 1e20, factor.abs() <= 2.5, 0.0 <= side <= scale, x.abs() <= side / 2.0

  claim (factor * x).abs() <= side * factor.abs() / 2.0 + scale * 1e-14
  claim (-factor * x).abs() <= side * factor.abs() / 2.0 + scale * 1e-14
  claim 0.0 <= side * factor.abs() <= 3.0 * scale
}

// Along one axis, a spot that's on both frames leaves no room for an edge between them.
proof fn not_parted(
  seen: F64,
  exact: F64,
  spot: F64,
  middle: F64,
  p: F64,
  q: F64,
  side: F64,
  p_side: F64,
  q_side: F64,
  tolerance: F64,
  scale: F64,
) {
  require 1e-20 <= scale <= 1e20, 0.0 <= tolerance <= scale, 0.0 <= side <= scale
  require spot.abs() <= side / 2.0 - (tolerance + scale * 2e-13), middle.abs() <= 5.0 * scale
  require (seen - exact).abs() <= scale * 4e-14, (exact - spot).abs() <= scale * 1e-14
  require 0.0 <= p_side <= 3.0 * scale, p.abs() <= p_side / 2.0 + scale * 1e-14
  require 0.0 <= q_side <= 3.0 * scale, q.abs() <= q_side / 2.0 + scale * 1e-14
  require (seen - (middle + p + q)).abs() <= scale * 2e-14

  claim middle.abs() + tolerance < (side + p_side + q_side) / 2.0

  prove spot.abs() <= scale and p.abs() <= 2.0 * scale and q.abs() <= 2.0 * scale
  prove exact.abs() <= 2.0 * scale
  prove seen.abs() <= 3.0 * scale
  prove seen.abs() <= side / 2.0 - tolerance - scale * 1.4e-13

  spec sum = middle + p + q
  prove sum.abs() <= 10.0 * scale
  near_both_ways(seen, sum, scale)
  prove middle + tolerance < (side + p_side + q_side) / 2.0
  prove -middle + tolerance < (side + p_side + q_side) / 2.0
}

proof fn spot_in_range(frame: Frame, spot: Point, margin: F64, scale: F64) {
  require 1e-20 <= scale <= 1e20, 0.0 <= frame.width <= scale, 0.0 <= frame.height <= scale
  require frame.has(spot, margin), 0.0 <= margin <= 2.0 * scale

  claim spot.x.abs() <= frame.width / 2.0 <= scale and spot.y.abs() <= frame.height / 2.0 <= scale
}

proof fn near_both_ways(a: F64, b: F64, scale: F64) {
  require 1e-20 <= scale <= 1e20, a.abs() <= 3.0 * scale, b.abs() <= 10.0 * scale
  require (a - b).abs() <= scale * 2e-14

  claim a - scale * 3e-14 <= b <= a + scale * 3e-14 by { cases a - b >= 0.0 }
}
