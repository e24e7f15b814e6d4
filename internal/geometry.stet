// Points and rectangles. As on a screen, y grows downward and a positive angle turns clockwise.

part proofs/geometry, proofs/upright

import vectors { Vec2 }

pub type Point = Vec2<F64>

// An upright rectangle, whose top left corner is at (x, y).
pub data Rect { x: F64 = 0.0, y: F64 = 0.0, width: F64, height: F64 }

pub fn Rect.right(self) -> F64 { @x + @width }
pub fn Rect.bottom(self) -> F64 { @y + @height }

pub fn Rect.center(self) -> Point { Point { x: @x + @width / 2.0, y: @y + @height / 2.0 } }

// Says whether the point is in the rectangle, or at most `tolerance` outside it.
pub fn Rect.holds(self, point: Point, tolerance: F64) -> Bool {
  @x - tolerance <= point.x <= @right() + tolerance
    and @y - tolerance <= point.y <= @bottom() + tolerance
}

pub type Edge = left | right | top | bottom

// A rectangle that's turned about its center.
pub type Frame {
  pub readonly center: Point,
  pub readonly width: F64,
  pub readonly height: F64,
  pub readonly angle: F64,  // In radians.
  x_axis: Point,            // The angle's cosine and sine, which every query needs.
}
  claim identical(@x_axis.x, @angle.cos()) and identical(@x_axis.y, @angle.sin())

pub Frame is Equal

// Where a renderer draws a spot on the frame. A spot is measured from the center, before turning.
internal spec fn Frame.drawn_at(self, spot: Point) -> Point {
  (cos, sin) = (@angle.cos(), @angle.sin())
  Point { x: @center.x + cos * spot.x + -sin * spot.y, y: @center.y + sin * spot.x + cos * spot.y }
}

// Says whether a spot is at least `margin` inside every edge.
internal spec fn Frame.has(self, spot: Point, margin: F64) -> Bool {
  spot.x.abs() <= @width / 2.0 - margin and spot.y.abs() <= @height / 2.0 - margin
}

// The claims on turned frames allow for rounding in proportion to a `scale` that no number exceeds.
internal spec fn Frame.is_at_scale(self, scale: F64) -> Bool {
  1e-20 <= scale <= 1e20
    and is_unit(@angle.cos(), @angle.sin())
    and @center.x.abs() <= scale
    and @center.y.abs() <= scale
    and 0.0 <= @width <= scale
    and 0.0 <= @height <= scale
}

pub spec fn is_unit(cos: F64, sin: F64) -> Bool {
  cos.abs() <= 1.0 and sin.abs() <= 1.0 and (cos * cos + sin * sin - 1.0).abs() <= 1e-15
}

pub spec fn are_within(a: Point, b: Point, distance: F64) -> Bool {
  (a.x - b.x).abs() <= distance and (a.y - b.y).abs() <= distance
}

pub fn Frame.new(center: Point, width: F64, height: F64, angle: F64) -> Frame {
  // The prover can't follow a sine, so `is_at_scale` asks for this.
  tested claim if angle.abs() <= 1e6 { is_unit(angle.cos(), angle.sin()) }

  Frame { center, width, height, angle, x_axis: Point { x: angle.cos(), y: angle.sin() } }
}

fn Frame.y_axis(self) -> Point { Point { x: -@x_axis.y, y: @x_axis.x } }

// Returns how far a point is from the center, along the frame's own axes.
pub fn Frame.offset_of(self, point: Point) -> Point {
  offset = point - @center
  Point { x: offset.dot(@x_axis), y: offset.dot(@y_axis()) }
}

// Returns the point that's this far from the center, along the frame's own axes.
internal fn Frame.point_at(self, x: F64, y: F64) -> Point { @center + @x_axis * x + @y_axis() * y }

// Returns the corners clockwise, from the frame's own top left.
pub fn Frame.corners(self) -> [Point; 4] {
  x = @width / 2.0
  y = @height / 2.0
  [@point_at(-x, -y), @point_at(x, -y), @point_at(x, y), @point_at(-x, y)]
}

// Returns where a part of the frame is. The part is measured from the frame's own top left corner.
pub fn Frame.part(self, part: Rect) -> Frame {
  middle = part.center()
  center = @point_at(middle.x - @width / 2.0, middle.y - @height / 2.0)
  Frame { ..self, center, width: part.width, height: part.height }
}

// A point on an edge counts as covered.
pub fn Frame.covers(self, point: Point) -> Bool {
  // An upright frame covers just the points whose distances from its center are in range.
  spec from_center = Point { x: point.x - @center.x, y: point.y - @center.y }
  claim if @angle == 0.0 and from_center.x.is_finite() and from_center.y.is_finite() {
    result == @has(from_center, 0.0)
  } by {
    upright_offset(self, point)
  }

  offset = @offset_of(point)
  offset.x.abs() <= @width / 2.0 and offset.y.abs() <= @height / 2.0
}

// It's 0 for a point that the frame covers.
pub fn Frame.distance_to(self, point: Point) -> F64 {
  offset = @offset_of(point)
  max(offset.x.abs() - @width / 2.0, 0.0).hypot(max(offset.y.abs() - @height / 2.0, 0.0))
}

// Returns how far a point is outside the line of one edge. It's negative on the frame's side.
internal fn Frame.height_outside(self, point: Point, edge: Edge) -> F64 {
  offset = @offset_of(point)
  match edge {
    :left => -offset.x - @width / 2.0
    :right => offset.x - @width / 2.0
    :top => -offset.y - @height / 2.0
    :bottom => offset.y - @height / 2.0
  }
}

pub fn Frame.is_inside(self, box: Rect, tolerance: F64) -> Bool {
  @corners().all(corner => box.holds(corner, tolerance))
}

// Says whether the frames are apart, or reach into each other by no more than `tolerance`.
pub fn Frame.is_clear_of(self, other: Frame, tolerance: F64) -> Bool {
  // Two rectangles are apart exactly when an edge of one has all of the other outside it.
  @has_outside_an_edge(other, tolerance) or other.has_outside_an_edge(self, tolerance)
}

fn Frame.has_outside_an_edge(self, other: Frame, tolerance: F64) -> Bool {
  offset = @offset_of(other.center)
  cos = @x_axis.dot(other.x_axis).abs()
  sin = @x_axis.cross(other.x_axis).abs()
  offset.x.abs() + tolerance >= (@width + other.width * cos + other.height * sin) / 2.0
    or offset.y.abs() + tolerance >= (@height + other.width * sin + other.height * cos) / 2.0
}

// At any angle, a frame covers each point where it's drawn, short of a rounding from its edges.
pub proof fn covers_what_is_drawn(frame: Frame, spot: Point, point: Point, scale: F64) {
  require frame.is_at_scale(scale), frame.has(spot, scale * 1e-13)
  require are_within(point, frame.drawn_at(spot), scale * 1e-14)

  claim frame.covers(point)

  offset_undoes_drawing(frame, spot, scale)
  near_points_have_near_offsets(frame, point, frame.drawn_at(spot), scale)
  spec offset = frame.offset_of(point)
  spec exact = frame.offset_of(frame.drawn_at(spot))
  stays_inside(offset.x, exact.x, spot.x, frame.width, scale)
  stays_inside(offset.y, exact.y, spot.y, frame.height, scale)
}

// And it covers no point that's more than a rounding from where it's drawn.
pub proof fn covers_only_what_is_drawn(frame: Frame, point: Point, scale: F64) {
  require frame.is_at_scale(scale), point.x.abs() <= scale, point.y.abs() <= scale
  require frame.covers(point)

  spec spot = frame.offset_of(point)
  claim frame.has(spot, 0.0) and are_within(point, frame.drawn_at(spot), scale * 3e-14)

  turning_undoes_offset(frame.x_axis.x, frame.x_axis.y, frame.center, point, scale)
}

// All of a frame is in the box if `is_inside` says so, and not just its corners.
pub proof fn inside_means_every_spot(
  frame: Frame,
  box: Rect,
  tolerance: F64,
  spot: Point,
  scale: F64,
) {
  require frame.is_at_scale(scale), frame.has(spot, 0.0), frame.is_inside(box, tolerance)

  claim box.holds(frame.drawn_at(spot), tolerance)

  spec half = Point { x: frame.width / 2.0, y: frame.height / 2.0 }
  spec axis = frame.x_axis
  spot_in_range(frame, spot, 0.0, scale)
  between_corners(
    frame.center.x,
    axis.x,
    -axis.y,
    spot,
    half,
    box.x - tolerance,
    box.right() + tolerance,
  )
  between_corners(
    frame.center.y,
    axis.y,
    axis.x,
    spot,
    half,
    box.y - tolerance,
    box.bottom() + tolerance,
  )
}

// Frames that are clear of each other are never both drawn at one point, except near their edges.
pub proof fn clear_means_no_shared_spot(
  a: Frame,
  b: Frame,
  tolerance: F64,
  on_a: Point,
  on_b: Point,
  scale: F64,
) {
  require a.is_at_scale(scale), b.is_at_scale(scale), 0.0 <= tolerance <= scale
  require a.has(on_a, tolerance + scale * 2e-13), b.has(on_b, tolerance + scale * 2e-13)
  require a.is_clear_of(b, tolerance)

  claim not (are_within(a.drawn_at(on_a), b.drawn_at(on_b), scale * 1e-14)
    and are_within(b.drawn_at(on_b), a.drawn_at(on_a), scale * 1e-14))

  if a.has_outside_an_edge(b, tolerance) {
    outside_an_edge(a, b, tolerance, on_a, on_b, scale)
  } else {
    outside_an_edge(b, a, tolerance, on_b, on_a, scale)
  }
}

// A part of a frame is drawn over the same spots of the frame itself.
pub proof fn part_turns_with_its_frame(frame: Frame, part: Rect, spot: Point, scale: F64) {
  require frame.is_at_scale(scale), spot.x.abs() <= scale, spot.y.abs() <= scale
  require 0.0 <= part.x <= scale,
    0.0 <= part.y <= scale,
    0.0 <= part.width <= scale,
    0.0 <= part.height <= scale

  spec on_frame = Point {
    x: part.x + part.width / 2.0 - frame.width / 2.0 + spot.x,
    y: part.y + part.height / 2.0 - frame.height / 2.0 + spot.y,
  }

  claim are_within(frame.part(part).drawn_at(spot), frame.drawn_at(on_frame), scale * 1e-14)

  spec middle = Point {
    x: part.x + part.width / 2.0 - frame.width / 2.0,
    y: part.y + part.height / 2.0 - frame.height / 2.0,
  }

  offsets_add(frame.center.x, frame.x_axis.x, -frame.x_axis.y, middle, spot, scale)
  offsets_add(frame.center.y, frame.x_axis.y, frame.x_axis.x, middle, spot, scale)
}
