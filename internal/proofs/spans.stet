// The argument that straight rows keep the rules, one axis at a time. The cards of a row are spans
// along one axis, and the rows are spans along the other.

import ../geometry { are_apart, ends_are_in }
import ../input { is_on_side }
import ../piece { is_enough, needed }
import ../stacking { OnTop }

// One side of a card, measured from where the rows begin, and how much of it has to show.
pub spec data Span { center: F64, side: F64, kept: F64 }

// One side of the box.
pub spec data Axis { start: F64, length: F64, is_reversed: Bool }

pub spec fn Axis.is_at_scale(self, scale: F64) -> Bool {
  1e-20 <= scale <= 1e20
    and @start.abs() <= scale
    and (@start + @length).abs() <= scale
    and 0.0 <= @length <= 2.1 * scale
}

pub spec fn Axis.position_of(self, span: Span) -> F64 {
  if @is_reversed { @start + @length - span.center } else { @start + span.center }
}

pub spec fn Span.is_at_scale(self, scale: F64) -> Bool {
  1e-20 <= scale <= 1e20
    and 0.0 <= @center <= 3.0 * scale
    and 0.0 <= @side <= 2.1 * scale
    and scale * 1.5e-11 <= @kept <= 4.3 * scale
}

pub spec fn Span.is_within(self, length: F64, scale: F64) -> Bool {
  @is_at_scale(scale)
    and @side / 2.0 <= @center + scale * 6e-13
    and @center + @side / 2.0 <= length + scale * 6e-13
}

// Says whether this span comes far enough after `first` to leave the lower of them what it keeps.
pub spec fn Span.follows(self, first: Span, on_top: OnTop, scale: F64) -> Bool {
  if on_top is :later {
    first.center + first.kept + @side / 2.0 <= @center + first.side / 2.0 + scale * 3e-13
  } else {
    first.center + @kept + first.side / 2.0 <= @center + @side / 2.0 + scale * 3e-13
  }
}

// The sliver of the middle span is more than the rounding, so that doesn't build up along a row.
pub proof fn following_carries_on(a: Span, b: Span, c: Span, on_top: OnTop, scale: F64) {
  require a.is_at_scale(scale), b.is_at_scale(scale), c.is_at_scale(scale)
  require b.follows(a, on_top, scale), c.follows(b, on_top, scale)

  claim c.follows(a, on_top, scale) by { cases on_top }
}

pub proof fn span_is_in_box(span: Span, axis: Axis, scale: F64) {
  require axis.is_at_scale(scale), span.is_within(axis.length, scale)

  spec tolerance = scale * 1e-12
  spec center = axis.position_of(span)
  claim center.abs() <= 5.0 * scale and center.abs() <= 1e21
  claim ends_are_in(center, span.side, axis.start - tolerance, axis.start + axis.length + tolerance)

  position_is_near(span, axis, scale)
  prove axis.start - scale * 7e-13 <= center - span.side / 2.0 by { cases axis.is_reversed }
  prove center + span.side / 2.0 <= axis.start + axis.length + scale * 7e-13 by {
    cases axis.is_reversed
  }

  ends_are_close_enough(center, span.side, axis.start, axis.start + axis.length, scale)
}

proof fn ends_are_close_enough(center: F64, side: F64, low: F64, high: F64, scale: F64) {
  require 1e-20 <= scale <= 1e20,
    center.abs() <= 5.0 * scale,
    0.0 <= side <= 2.1 * scale,
    low.abs() <= scale,
    high.abs() <= scale
  require low - scale * 7e-13 <= center - side / 2.0, center + side / 2.0 <= high + scale * 7e-13

  claim ends_are_in(center, side, low - scale * 1e-12, high + scale * 1e-12)

  prove center + -(side / 2.0) == center - side / 2.0
  prove center - side / 2.0 <= center + side / 2.0
  prove low - scale * 1e-12 <= low - scale * 7e-13 and high + scale * 7e-13 <= high + scale * 1e-12
}

proof fn position_is_near(span: Span, axis: Axis, scale: F64) {
  require axis.is_at_scale(scale), span.is_at_scale(scale)

  claim axis.position_of(span).abs() <= 5.0 * scale
}

// Two spans are as far apart in the box as they are from where the rows begin.
spec fn is_distance(distance: F64, first: Span, second: Span, scale: F64) -> Bool {
  distance.abs() <= 4.0 * scale
    and first.center + distance <= second.center + scale * 1e-14
    and second.center <= first.center + distance + scale * 1e-14
}

spec fn Axis.ahead(self, first: Span, second: Span) -> F64 {
  distance = @position_of(second) - @position_of(first)
  if @is_reversed { -distance } else { distance }
}

proof fn distance_is_kept(first: Span, second: Span, axis: Axis, scale: F64) {
  require axis.is_at_scale(scale), first.is_at_scale(scale), second.is_at_scale(scale)

  claim is_distance(axis.ahead(first, second), first, second, scale) by { cases axis.is_reversed }
}

pub proof fn centers_are_in_order(first: Span, second: Span, axis: Axis, scale: F64) {
  require axis.is_at_scale(scale), first.is_at_scale(scale), second.is_at_scale(scale)
  require first.center + scale * 1e-12 <= second.center

  spec distance = axis.position_of(second) - axis.position_of(first)
  claim distance.is_finite() and if axis.is_reversed { distance < 0.0 } else { distance > 0.0 }

  distance_is_kept(first, second, axis, scale)
  distance_is_positive(axis.ahead(first, second), first, second, scale)
}

proof fn distance_is_positive(distance: F64, first: Span, second: Span, scale: F64) {
  require first.is_at_scale(scale),
    second.is_at_scale(scale),
    is_distance(distance, first, second, scale)
  require first.center + scale * 1e-12 <= second.center

  claim 0.0 < distance <= 1e21
}

pub proof fn edges_are_in_order(
  first: Span,
  second: Span,
  edge: F64,
  on_top: OnTop,
  axis: Axis,
  scale: F64,
) {
  spec side = if on_top is :later { -0.5 } else { 0.5 }

  require axis.is_at_scale(scale),
    not axis.is_reversed,
    first.is_at_scale(scale),
    second.is_at_scale(scale)
  require second.follows(first, on_top, scale),
    edge == axis.position_of(second) + side * second.side

  claim edge - axis.position_of(first) > side * first.side
      and (edge - axis.position_of(first)).is_finite() by {
    cases on_top
  }

  position_is_near(first, axis, scale)
  position_is_near(second, axis, scale)
  prove edge.abs() <= 7.0 * scale
  prove edge - axis.position_of(first) >= side * first.side + scale * 1e-11 by { cases on_top }
}

pub proof fn region_is_clear(
  lower: Span,
  upper: Span,
  start: F64,
  size: F64,
  middle: F64,
  on_top: OnTop,
  axis: Axis,
  scale: F64,
) {
  require axis.is_at_scale(scale), lower.is_at_scale(scale), upper.is_at_scale(scale)
  require if on_top is :later {
    upper.follows(lower, on_top, scale)
  } else {
    lower.follows(upper, on_top, scale)
  }

  require is_on_side(start, size, lower.side),
    is_enough(
      lower.kept,
      needed(start, size, lower.side, axis.is_reversed, on_top),
      lower.side,
      scale,
    )
  require middle == axis.position_of(lower) + (start + size / 2.0 - lower.side / 2.0)

  claim are_apart(middle, size, axis.position_of(upper), upper.side, scale * 1e-12)

  region_is_in_range(start, size, lower.side, scale)
  position_is_near(lower, axis, scale)
  position_is_near(upper, axis, scale)
  spec a = axis.position_of(lower)
  spec b = axis.position_of(upper)
  spec is_beyond = (on_top is :later) != axis.is_reversed
  if is_beyond {
    prove a + start + size + upper.side / 2.0 <= b + lower.side / 2.0 + scale * 4e-13 by {
      cases on_top
    }

    apart_after(a, b, start, size, middle, lower.side, upper.side, scale)
  } else {
    prove b + upper.side / 2.0 + lower.side / 2.0 <= a + start + scale * 4e-13 by { cases on_top }
    apart_before(a, b, start, size, middle, lower.side, upper.side, scale)
  }
}

pub proof fn region_is_in_range(start: F64, size: F64, side: F64, scale: F64) {
  require 1e-20 <= scale <= 1e20, 0.0 <= side <= 2.1 * scale, is_on_side(start, size, side)

  claim 0.0 <= start <= 2.2 * scale <= 1e21 and 0.0 <= size <= 2.2 * scale
}

spec fn is_region(
  a: F64,
  b: F64,
  start: F64,
  size: F64,
  middle: F64,
  side: F64,
  other: F64,
  scale: F64,
) -> Bool {
  1e-20 <= scale <= 1e20
    and a.abs() <= 5.0 * scale
    and b.abs() <= 5.0 * scale
    and 0.0 <= start <= 2.2 * scale
    and 0.0 <= size <= 2.2 * scale
    and 0.0 <= side <= 2.1 * scale
    and 0.0 <= other <= 2.1 * scale
    and middle == a + (start + size / 2.0 - side / 2.0)
}

proof fn apart_after(
  a: F64,
  b: F64,
  start: F64,
  size: F64,
  middle: F64,
  side: F64,
  other: F64,
  scale: F64,
) {
  require is_region(a, b, start, size, middle, side, other, scale),
    a + start + size + other / 2.0 <= b + side / 2.0 + scale * 4e-13

  claim are_apart(middle, size, b, other, scale * 1e-12)

  prove middle.abs() <= 10.0 * scale
  prove b - middle + scale * 5e-13 >= (size + other) / 2.0
}

proof fn apart_before(
  a: F64,
  b: F64,
  start: F64,
  size: F64,
  middle: F64,
  side: F64,
  other: F64,
  scale: F64,
) {
  require is_region(a, b, start, size, middle, side, other, scale),
    b + other / 2.0 + side / 2.0 <= a + start + scale * 4e-13

  claim are_apart(middle, size, b, other, scale * 1e-12)

  prove middle.abs() <= 10.0 * scale
  prove scale * 5e-13 - (b - middle) >= (size + other) / 2.0
}
