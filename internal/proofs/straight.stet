// Why straight rows keep the rules. It reads each card as a span along its row and a span across,
// and leaves the arithmetic to spans.stet.
//
// The check allows for rounding of 1e-12 of the scale. The room's slack takes 2.6e-13 of that,
// widening takes 1.6e-13, and each later step rounds the total up to leave room for its own.

part of place

import ../bands { kept_between, members_are_ordinary, row_depth }
import ../direction { Direction }
import ../geometry {
  Point, upright_is_clear, upright_is_inside, upright_offset, upright_part, upright_point,
}
import ../input { is_good_card, is_on_side }
import ../piece { depths_are_the_greatest, is_enough, needed }
import ../rules { follows, is_copy_of, is_placement_of }
import ../stacking { OnTop }
import ./spans {
  Axis, Span, centers_are_in_order, edges_are_in_order, following_carries_on, region_is_clear,
  region_is_in_range, span_is_in_box,
}

// What's known of a hand whose options rule out an arc.
spec fn is_straight_plan_for(
  plan: Plan,
  track: Track,
  cards: [Card],
  box: Rect,
  options: Options,
) -> Bool {
  plan.is_for(cards, room_in(box, options), options)
    and plan.is_straight(track, options)
    and identical(track.length, axis_along(box, options.direction).length)
    and has_slack(axis_across(box, options.direction).length, plan.room.depth, plan.room.scale)
}

spec fn span_along(along: F64, piece: Piece, length: F64) -> Span {
  Span { center: length / 2.0 + along, side: piece.length, kept: piece.kept_length }
}

spec fn span_across(lift: F64, piece: Piece, band: Band, plan: Plan) -> Span {
  drop = piece.depth / 2.0 - plan.stacking.rise(piece.depth) - min(lift, band.headroom)
  Span { center: band.baseline + drop, side: piece.depth, kept: piece.kept_depth }
}

spec fn axis_along(box: Rect, direction: Direction) -> Axis {
  Axis {
    start: direction.sides(box.x, box.y).0,
    length: direction.sides(box.width, box.height).0,
    is_reversed: direction.is_reversed,
  }
}

spec fn axis_across(box: Rect, direction: Direction) -> Axis {
  Axis {
    start: direction.sides(box.x, box.y).1,
    length: direction.sides(box.width, box.height).1,
    is_reversed: false,
  }
}

spec fn spans_frame(
  along: Span,
  across: Span,
  frame: Frame,
  box: Rect,
  direction: Direction,
) -> Bool {
  (x, y) = direction.sides(frame.center.x, frame.center.y)
  frame.angle == 0.0
    and identical(x, axis_along(box, direction).position_of(along))
    and identical(y, axis_across(box, direction).position_of(across))
}

spec fn is_at(
  frame: Frame,
  along: F64,
  lift: F64,
  piece: Piece,
  band: Band,
  plan: Plan,
  box: Rect,
  options: Options,
) -> Bool {
  length = axis_along(box, options.direction).length
  spans_frame(
    span_along(along, piece, length),
    span_across(lift, piece, band, plan),
    frame,
    box,
    options.direction,
  )
}

// What the loops in `place` know of the cards so far.
spec fn are_at_their_positions(
  placed: [Placement],
  alongs: [F64],
  lifts: [F64],
  bands: [Band],
  plan: Plan,
  box: Rect,
  options: Options,
) -> Bool {
  length = axis_along(box, options.direction).length
  placed.size == alongs.size <= lifts.size == plan.pieces.size
    and every i, card in placed {
      card.row < bands.size
        and is_at(
          card.frame,
          alongs[i],
          lifts[i],
          plan.pieces[i],
          bands[card.row],
          plan,
          box,
          options,
        )
        and is_within_track(alongs[i], plan.pieces[i].length, length, plan.room.scale)
    }
    and every i in 1..placed.size {
      if placed[i].row == placed[i - 1].row {
        alongs[i - 1] + tight_step(plan.pieces[i - 1], plan.pieces[i], plan.stacking.in_row)
          <= alongs[i] + plan.room.scale * 1.8e-13
      }
    }
}

// Says whether the spans are the card's, are inside the box, and keep the card's region.
spec fn are_spans_of(
  along: Span,
  across: Span,
  placement: Placement,
  card: Card,
  stacking: Stacking,
  box: Rect,
  direction: Direction,
) -> Bool {
  scale = largest_coordinate(box)
  (length, depth) = direction.sides(card.width, card.height)
  is_copy_of(placement, card)
    and spans_frame(along, across, placement.frame, box, direction)
    and identical(along.side, length)
    and identical(across.side, depth)
    and axis_along(box, direction).is_at_scale(scale)
    and axis_across(box, direction).is_at_scale(scale)
    and along.is_within(axis_along(box, direction).length, scale)
    and across.is_within(axis_across(box, direction).length, scale)
    and if card.face is :up(region) {
      (x, y) = direction.sides(region.x, region.y)
      (width, height) = direction.sides(region.width, region.height)
      is_on_side(x, width, length)
        and is_on_side(y, height, depth)
        and is_enough(
          along.kept,
          needed(x, width, length, direction.is_reversed, stacking.in_row),
          length,
          scale,
        )
        and is_enough(
          across.kept,
          needed(y, height, depth, false, stacking.between_rows),
          depth,
          scale,
        )
    }
}

proof fn straight_rows_keep_the_rules(
  placed: [Placement],
  alongs: [F64],
  lifts: [F64],
  bands: [Band],
  plan: Plan,
  cards: [Card],
  box: Rect,
  options: Options,
) {
  spec direction = options.direction
  spec scale = largest_coordinate(box)
  spec length = axis_along(box, direction).length

  require is_ordinary(cards, box, options), plan.is_for(cards, room_in(box, options), options)
  require are_banded(bands, plan, axis_across(box, direction).length),
    placed.size == plan.pieces.size,
    every lift in lifts { lift >= 0.0 }
  require are_copies_of(placed, cards),
    are_in_their_rows(placed, plan),
    are_at_their_positions(placed, alongs, lifts, bands, plan, box, options)

  claim are_kept(placed, cards, box, direction)

  spec along = range_list(0, placed.size).map(i => span_along(alongs[i], plan.pieces[i], length))
  spec across = range_list(0, placed.size)
    .map(i => span_across(lifts[i], plan.pieces[i], bands[placed[i].row], plan))
  room_is_ordinary(cards, box, options)
  rows_give_the_order(placed, plan)
  prove identical(plan.room.scale, scale)
  prove every i in 0..placed.size { is_in_band(plan.pieces[i], placed[i].row, bands, plan) } by {
    card_is_in_band(placed[i], i, bands, plan)
  }

  prove every i in 0..placed.size {
    are_spans_of(along[i], across[i], placed[i], cards[i], plan.stacking, box, direction)
  } by {
    prove plan.pieces[i].stands_for(cards[i], plan.stacking, plan.room, options)
    card_has_spans(
      placed[i],
      cards[i],
      alongs[i],
      lifts[i],
      plan.pieces[i],
      bands[placed[i].row],
      row_depth(plan, placed[i].row),
      plan,
      box,
      options,
    )
  }

  prove every i in 0..placed.size { along[i].is_at_scale(scale) and across[i].is_at_scale(scale) }
  prove every i in 1..placed.size {
    if placed[i].row == placed[i - 1].row {
      is_next(along[i], along[i - 1], plan.stacking.in_row, scale)
    }
  } by {
    neighbors_are_in_order(
      alongs[i - 1],
      alongs[i],
      plan.pieces[i - 1],
      plan.pieces[i],
      plan.stacking.in_row,
      length,
      scale,
    )
  }

  prove every j in 0..placed.size {
    every i in 0..j {
      if placed[j].row == placed[i].row + 1 {
        across[j].follows(across[i], plan.stacking.between_rows, scale)
      }
    }
  } by {
    rows_are_in_order(
      plan.pieces[i],
      plan.pieces[j],
      lifts[i],
      lifts[j],
      placed[j].row,
      bands,
      plan,
      axis_across(box, direction).length,
    )
  }

  spans_keep_the_rules(placed, along, across, cards, plan, box, direction)
}

spec fn is_in_band(piece: Piece, number: Int, bands: [Band], plan: Plan) -> Bool {
  next = if plan.stacking.between_rows is :later { number + 1 } else { number }
  0 <= number < bands.size
    and 0.0 < piece.depth <= row_depth(plan, number)
    and piece.kept_depth <= kept_between(plan, next)
}

proof fn card_is_in_band(card: Placement, index: Int, bands: [Band], plan: Plan) {
  require plan.fits(), bands.size == plan.rows.size, is_in_its_row(card, index, plan)

  claim is_in_band(plan.pieces[index], card.row, bands, plan)

  spec row = plan.rows[card.row]
  depths_are_the_greatest(plan.members(row))
}

proof fn card_has_spans(
  placement: Placement,
  card: Card,
  along: F64,
  lift: F64,
  piece: Piece,
  band: Band,
  band_depth: F64,
  plan: Plan,
  box: Rect,
  options: Options,
) {
  spec direction = options.direction
  spec scale = largest_coordinate(box)
  spec length = axis_along(box, direction).length
  spec depth = axis_across(box, direction).length

  require 1e-20 <= scale <= 1e20,
    identical(plan.room.scale, scale),
    0.0 <= length <= 2.1 * scale,
    0.0 <= depth <= 2.1 * scale
  require lift >= 0.0,
    is_good_card(card, options.sliver, scale),
    piece.stands_for(card, plan.stacking, plan.room, options)
  require is_copy_of(placement, card),
    is_at(placement.frame, along, lift, piece, band, plan, box, options)
  require is_within_track(along, piece.length, length, scale), piece.depth <= band_depth
  require band.is_inside(band_depth, plan.stacking.between_rows, depth, scale)

  claim are_spans_of(
    span_along(along, piece, length),
    span_across(lift, piece, band, plan),
    placement,
    card,
    plan.stacking,
    box,
    direction,
  )

  on_line_is_within(along, piece.length, piece.kept_length, length, scale)
  in_band_is_within(
    band,
    band_depth,
    piece.depth,
    piece.kept_depth,
    min(lift, band.headroom),
    plan.stacking.between_rows,
    depth,
    scale,
  )
  prove axis_along(box, direction).is_at_scale(scale)
    and axis_across(box, direction).is_at_scale(scale)
}

proof fn on_line_is_within(along: F64, side: F64, kept: F64, length: F64, scale: F64) {
  require 1e-20 <= scale <= 1e20,
    0.0 <= length <= 2.1 * scale,
    is_within_track(along, side, length, scale)
  require side > 0.0, scale * 1.5e-11 <= kept <= 2.0 * side

  claim Span { center: length / 2.0 + along, side, kept }.is_within(length, scale)
}

spec fn lifted(baseline: F64, side: F64, kept: F64, lift: F64, on_top: OnTop) -> Span {
  Span {
    center: baseline + (side / 2.0 - (if on_top is :later { 0.0 } else { side }) - lift),
    side,
    kept,
  }
}

proof fn in_band_is_within(
  band: Band,
  band_depth: F64,
  side: F64,
  kept: F64,
  lift: F64,
  on_top: OnTop,
  depth: F64,
  scale: F64,
) {
  require 1e-20 <= scale <= 1e20,
    0.0 <= depth <= 2.1 * scale,
    band.is_inside(band_depth, on_top, depth, scale)
  require 0.0 < side <= band_depth,
    scale * 1.5e-11 <= kept <= 2.0 * side,
    0.0 <= lift <= band.headroom

  claim lifted(band.baseline, side, kept, lift, on_top).is_within(depth, scale) by { cases on_top }

  lifted_is_near(band.baseline, side, kept, lift, on_top, scale)
}

// Says whether the edge that the span lines up on is `lift` short of the baseline.
spec fn is_lifted(span: Span, baseline: F64, lift: F64, on_top: OnTop, scale: F64) -> Bool {
  (above, below) = if on_top is :later { (span.side / 2.0, 0.0) } else { (0.0, span.side / 2.0) }
  span.center.abs() <= 9.0 * scale
    and span.center + lift + below <= baseline + above + scale * 1e-14
    and baseline + above <= span.center + lift + below + scale * 1e-14
}

proof fn lifted_is_near(baseline: F64, side: F64, kept: F64, lift: F64, on_top: OnTop, scale: F64) {
  require 1e-20 <= scale <= 1e20,
    0.0 <= baseline <= 3.0 * scale,
    0.0 <= side <= 2.1 * scale,
    0.0 <= lift <= 3.0 * scale

  claim is_lifted(lifted(baseline, side, kept, lift, on_top), baseline, lift, on_top, scale) by {
    cases on_top
  }
}

spec fn is_next(second: Span, first: Span, on_top: OnTop, scale: F64) -> Bool {
  second.follows(first, on_top, scale) and first.center + scale * 1e-12 <= second.center
}

proof fn neighbors_are_in_order(
  a: F64,
  b: F64,
  first: Piece,
  second: Piece,
  on_top: OnTop,
  length: F64,
  scale: F64,
) {
  require 0.0 <= length <= 2.1 * scale, a.abs() <= 2.0 * scale, b.abs() <= 2.0 * scale
  require span_along(a, first, length).is_at_scale(scale),
    span_along(b, second, length).is_at_scale(scale)
  require a + tight_step(first, second, on_top) <= b + scale * 1.8e-13

  claim is_next(span_along(b, second, length), span_along(a, first, length), on_top, scale) by {
    cases on_top
  }

  spec lower = if on_top is :later { first } else { second }
  spec upper = if on_top is :later { second } else { first }
  spec step = tight_step(first, second, on_top)
  step_shows_enough(step, lower.kept_length, lower.length, upper.length, scale)
  prove length / 2.0 + a + step <= length / 2.0 + b + scale * 2e-13
}

proof fn step_shows_enough(step: F64, kept: F64, lower: F64, upper: F64, scale: F64) {
  spec growth = (upper - lower) / 2.0

  require 1e-20 <= scale <= 1e20,
    0.0 <= lower <= 2.1 * scale,
    0.0 <= upper <= 2.1 * scale,
    scale * 1.5e-11 <= kept <= 4.3 * scale
  require identical(step, max(kept + growth, growth.abs()))

  claim scale * 7e-12 <= step <= 6.0 * scale
    and kept + upper / 2.0 <= step + lower / 2.0 + scale * 1e-14

  prove growth.abs() <= 1.1 * scale
}

proof fn rows_are_in_order(
  first: Piece,
  second: Piece,
  first_lift: F64,
  second_lift: F64,
  number: Int,
  bands: [Band],
  plan: Plan,
  depth: F64,
) {
  spec scale = plan.room.scale
  spec on_top = plan.stacking.between_rows

  require are_banded(bands, plan, depth),
    0 < number < bands.size,
    first_lift >= 0.0,
    second_lift >= 0.0
  require is_in_band(first, number - 1, bands, plan), is_in_band(second, number, bands, plan)

  spec a = span_across(first_lift, first, bands[number - 1], plan)
  spec b = span_across(second_lift, second, bands[number], plan)

  require a.is_at_scale(scale), b.is_at_scale(scale)

  claim b.follows(a, on_top, scale)

  prove bands[number].is_inside(row_depth(plan, number), on_top, depth, scale)
  prove bands[number].is_clear_of(bands[number - 1], kept_between(plan, number), scale)
  spec a_lift = min(first_lift, bands[number - 1].headroom)
  spec b_lift = min(second_lift, bands[number].headroom)
  lifted_is_near(bands[number - 1].baseline, a.side, a.kept, a_lift, on_top, scale)
  lifted_is_near(bands[number].baseline, b.side, b.kept, b_lift, on_top, scale)
  lifted_spans_are_in_order(
    a,
    b,
    bands[number - 1],
    bands[number],
    a_lift,
    b_lift,
    kept_between(plan, number),
    on_top,
    scale,
  )
}

proof fn lifted_spans_are_in_order(
  a: Span,
  b: Span,
  first: Band,
  second: Band,
  a_lift: F64,
  b_lift: F64,
  kept: F64,
  on_top: OnTop,
  scale: F64,
) {
  require a.is_at_scale(scale), b.is_at_scale(scale), second.is_clear_of(first, kept, scale)
  require 0.0 <= first.baseline <= 3.0 * scale, 0.0 <= second.baseline <= 3.0 * scale
  require 0.0 <= a_lift <= 3.0 * scale, 0.0 <= b_lift <= second.headroom <= 3.0 * scale
  require is_lifted(a, first.baseline, a_lift, on_top, scale),
    is_lifted(b, second.baseline, b_lift, on_top, scale)
  require (if on_top is :later { a.kept } else { b.kept }) <= kept

  claim b.follows(a, on_top, scale) by { cases on_top }
}

// Says whether each card follows the one before it in its row, and all those in the row before.
spec fn are_neighbors_in_order(
  placed: [Placement],
  along: [Span],
  across: [Span],
  stacking: Stacking,
  scale: F64,
) -> Bool {
  placed.size == along.size == across.size
    and are_numbered(placed)
    and every i in 0..placed.size { along[i].is_at_scale(scale) and across[i].is_at_scale(scale) }
    and every i in 1..placed.size {
      if placed[i].row == placed[i - 1].row {
        is_next(along[i], along[i - 1], stacking.in_row, scale)
      }
    }
    and every j in 0..placed.size {
      every i in 0..j {
        placed[i].row <= placed[j].row
          and if placed[j].row == placed[i].row + 1 {
            across[j].follows(across[i], stacking.between_rows, scale)
          }
      }
    }
}

proof fn row_mates_are_in_order(
  placed: [Placement],
  along: [Span],
  across: [Span],
  stacking: Stacking,
  scale: F64,
  i: Int,
  j: Int,
) {
  require are_neighbors_in_order(placed, along, across, stacking, scale),
    0 <= i < j < placed.size,
    placed[i].row == placed[j].row
  decreases j

  claim along[j].follows(along[i], stacking.in_row, scale)

  if i < j - 1 {
    row_mates_are_in_order(placed, along, across, stacking, scale, i, j - 1)
    following_carries_on(along[i], along[j - 1], along[j], stacking.in_row, scale)
  }
}

// `k` searches back from `j` for a card in the row before it.
proof fn all_rows_are_in_order(
  placed: [Placement],
  along: [Span],
  across: [Span],
  stacking: Stacking,
  scale: F64,
  i: Int,
  j: Int,
  k: Int,
) {
  require are_neighbors_in_order(placed, along, across, stacking, scale),
    0 <= i < k <= j < placed.size
  require placed[i].row < placed[j].row, placed[k].row == placed[j].row
  decreases k

  claim across[j].follows(across[i], stacking.between_rows, scale)

  if placed[j].row > placed[i].row + 1 {
    if placed[k - 1].row == placed[k].row {
      all_rows_are_in_order(placed, along, across, stacking, scale, i, j, k - 1)
    } else {
      all_rows_are_in_order(placed, along, across, stacking, scale, i, k - 1, k - 1)
      following_carries_on(across[i], across[k - 1], across[j], stacking.between_rows, scale)
    }
  }
}

proof fn spans_keep_the_rules(
  placed: [Placement],
  along: [Span],
  across: [Span],
  cards: [Card],
  plan: Plan,
  box: Rect,
  direction: Direction,
) {
  spec scale = largest_coordinate(box)
  spec stacking = plan.stacking

  require are_neighbors_in_order(placed, along, across, stacking, scale), placed.size <= cards.size
  require every i in 0..placed.size {
    are_spans_of(along[i], across[i], placed[i], cards[i], stacking, box, direction)
  }

  require every j in 0..placed.size {
    every i in 0..j { is_stacked_after(placed[j], placed[i], plan) }
  }

  claim are_kept(placed, cards, box, direction)

  prove every i, card in placed {
    is_placement_of(card, cards[i]) and card.frame.is_inside(box, tolerance_in(box))
  } by {
    card_is_in_box(along[i], across[i], card, cards[i], stacking, box, direction)
  }

  prove every i in 1..placed.size { follows(placed[i], placed[i - 1], direction) } by {
    card_follows(
      along[i - 1],
      across[i - 1],
      placed[i - 1],
      cards[i - 1],
      along[i],
      across[i],
      placed[i],
      cards[i],
      stacking,
      box,
      direction,
    )
  }

  prove every i, lower in placed {
    every j, upper in placed { spares_region(upper, lower, box) }
  } by {
    if upper.layer > lower.layer {
      spec first = min(i, j)
      spec second = max(i, j)
      if upper.row == lower.row {
        row_mates_are_in_order(placed, along, across, stacking, scale, first, second)
      } else {
        all_rows_are_in_order(placed, along, across, stacking, scale, first, second, second)
      }

      region_is_spared(
        along[i],
        across[i],
        lower,
        cards[i],
        along[j],
        across[j],
        upper,
        cards[j],
        stacking,
        box,
        direction,
      )
    }
  }
}

spec fn spares_region(upper: Placement, lower: Placement, box: Rect) -> Bool {
  if upper.layer > lower.layer and lower.region is some(region) {
    region.is_clear_of(upper.frame, tolerance_in(box))
  }
}

spec fn is_modest(frame: Frame) -> Bool {
  frame.is_upright()
    and frame.center.x.abs() <= 1e21
    and frame.center.y.abs() <= 1e21
    and 0.0 <= frame.width <= 1e21
    and 0.0 <= frame.height <= 1e21
}

spec fn is_modest_region(region: Rect) -> Bool {
  0.0 <= region.x <= 1e21
    and 0.0 <= region.y <= 1e21
    and 0.0 <= region.width <= 1e21
    and 0.0 <= region.height <= 1e21
}

proof fn card_is_in_box(
  along: Span,
  across: Span,
  placement: Placement,
  card: Card,
  stacking: Stacking,
  box: Rect,
  direction: Direction,
) {
  require are_spans_of(along, across, placement, card, stacking, box, direction)

  claim is_modest(placement.frame) and if card.face is :up(region) { is_modest_region(region) }
  claim is_placement_of(placement, card) and placement.frame.is_inside(box, tolerance_in(box))

  spec scale = largest_coordinate(box)
  span_is_in_box(along, axis_along(box, direction), scale)
  span_is_in_box(across, axis_across(box, direction), scale)
  prove along.side <= 1e21 and across.side <= 1e21
  prove is_modest(placement.frame)
  prove identical(tolerance_in(box), scale * 1e-12)
  upright_is_inside(placement.frame, box, tolerance_in(box))
  if card.face is :up(region) {
    region_is_in_range(region.x, region.width, card.width, scale)
    region_is_in_range(region.y, region.height, card.height, scale)
    upright_part(placement.frame, region)
  }
}

proof fn card_follows(
  a_along: Span,
  a_across: Span,
  a: Placement,
  a_card: Card,
  b_along: Span,
  b_across: Span,
  b: Placement,
  b_card: Card,
  stacking: Stacking,
  box: Rect,
  direction: Direction,
) {
  spec scale = largest_coordinate(box)

  require are_spans_of(a_along, a_across, a, a_card, stacking, box, direction),
    are_spans_of(b_along, b_across, b, b_card, stacking, box, direction)
  require if b.row == a.row {
    is_next(b_along, a_along, stacking.in_row, scale)
  } else {
    b.row == a.row + 1
      and b_across.follows(a_across, stacking.between_rows, scale)
      and (b.layer > a.layer) == (stacking.between_rows is :later)
  }

  claim follows(b, a, direction)

  card_is_in_box(a_along, a_across, a, a_card, stacking, box, direction)
  card_is_in_box(b_along, b_across, b, b_card, stacking, box, direction)
  if b.row == a.row {
    centers_are_in_order(a_along, b_along, axis_along(box, direction), scale)
    modest_offset(a.frame, b.frame.center)
  } else {
    spec side = if stacking.between_rows is :later { -0.5 } else { 0.5 }
    spec shift = direction.sides(0.0, side * b_across.side)
    spec edge = b.frame.point_at(shift.0, shift.1)
    modest_edge(b.frame, side, b_across.side, direction)
    modest_offset(a.frame, edge)
    edges_are_in_order(
      a_across,
      b_across,
      direction.across(edge.x, edge.y),
      stacking.between_rows,
      axis_across(box, direction),
      scale,
    )
  }
}

proof fn modest_offset(frame: Frame, point: Point) {
  require is_modest(frame), point.x.abs() <= 1e22, point.y.abs() <= 1e22

  claim frame.offset_of(point).x == point.x - frame.center.x
    and frame.offset_of(point).y == point.y - frame.center.y

  upright_offset(frame, point)
}

proof fn modest_edge(frame: Frame, side: F64, depth: F64, direction: Direction) {
  require is_modest(frame), side.abs() <= 0.5, 0.0 <= depth <= 1e21

  spec shift = direction.sides(0.0, side * depth)
  spec edge = frame.point_at(shift.0, shift.1)
  claim edge.x.abs() <= 1e22 and edge.y.abs() <= 1e22
  claim direction.across(edge.x, edge.y)
    == direction.across(frame.center.x, frame.center.y) + side * depth

  prove (side * depth).abs() <= 1e21
  upright_point(frame, shift.0, shift.1)
}

spec fn is_over(upper: Span, lower: Span, on_top: OnTop, scale: F64) -> Bool {
  if on_top is :later {
    upper.follows(lower, on_top, scale)
  } else {
    lower.follows(upper, on_top, scale)
  }
}

proof fn region_is_spared(
  a_along: Span,
  a_across: Span,
  lower: Placement,
  a_card: Card,
  b_along: Span,
  b_across: Span,
  upper: Placement,
  b_card: Card,
  stacking: Stacking,
  box: Rect,
  direction: Direction,
) {
  spec scale = largest_coordinate(box)

  require are_spans_of(a_along, a_across, lower, a_card, stacking, box, direction),
    are_spans_of(b_along, b_across, upper, b_card, stacking, box, direction)
  require is_over(b_along, a_along, stacking.in_row, scale)
    or is_over(b_across, a_across, stacking.between_rows, scale)

  claim spares_region(upper, lower, box)

  card_is_in_box(a_along, a_across, lower, a_card, stacking, box, direction)
  card_is_in_box(b_along, b_across, upper, b_card, stacking, box, direction)
  if a_card.face is :up(region) {
    spec part = lower.frame.part(region)
    spec start = direction.sides(region.x, region.y)
    spec size = direction.sides(region.width, region.height)
    spec middle = direction.sides(part.center.x, part.center.y)
    upright_part(lower.frame, region)
    if is_over(b_along, a_along, stacking.in_row, scale) {
      region_is_clear(
        a_along,
        b_along,
        start.0,
        size.0,
        middle.0,
        stacking.in_row,
        axis_along(box, direction),
        scale,
      )
    } else {
      region_is_clear(
        a_across,
        b_across,
        start.1,
        size.1,
        middle.1,
        stacking.between_rows,
        axis_across(box, direction),
        scale,
      )
    }

    prove identical(tolerance_in(box), scale * 1e-12)
    upright_is_clear(part, upper.frame, tolerance_in(box))
  }
}
