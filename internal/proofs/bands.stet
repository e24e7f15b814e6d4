// Why straight rows stay in the box, and far enough apart.

part of bands

spec fn baselines(bands: [Band]) -> [F64] { bands.map(band => band.baseline) }
spec fn bottoms(bands: [Band]) -> [F64] { bands.map(band => band.baseline + band.below) }

spec fn Gap.is_between(self, first: Row, second: Row, plan: Plan) -> Bool {
  lower = if plan.stacking.between_rows is :later { first } else { second }
  lower.start <= lower.end <= plan.pieces.size
    and @tight == kept_depth_of(plan.members(lower))
    and 0.0 <= @tight <= @under_lift <= 1e21
    and 0.0 <= @relaxed <= 1e21
}

spec fn are_gaps_of(gaps: [Gap], plan: Plan) -> Bool {
  gaps.size == plan.rows.size - 1
    and every i, gap in gaps { gap.is_between(plan.rows[i], plan.rows[i + 1], plan) }
}

pub proof fn members_are_ordinary(row: Row, plan: Plan) {
  require row.start < row.end <= plan.pieces.size

  spec members = plan.members(row)
  claim if plan.fits() {
    are_ordinary(members)
      and 0.0 <= depth_of(members) <= 1e20
      and 0.0 <= kept_depth_of(members) <= 2.0 * depth_of(members)
      and (plan.stacking.between_rows is :later or kept_depth_of(members) <= depth_of(members))
  }

  if plan.fits() {
    depths_are_the_greatest(members)
    prove every piece in members { 2.0 * piece.depth <= 2.0 * depth_of(members) }
  }
}

// It's about as many of the rows as there are bands.
spec fn are_tight_bands(bands: [Band], plan: Plan) -> Bool {
  bands.size <= plan.rows.size
    and every i, band in bands { band.is_tight(i, plan) }
    and every i in 1..bands.size {
      bands[i - 1].baseline + kept_between(plan, i) <= bands[i].baseline
    }
}

spec fn Band.is_tight(self, number: Int, plan: Plan) -> Bool {
  depth = row_depth(plan, number)
  is_later = plan.stacking.between_rows is :later
  0.0 <= depth <= plan.room.depth
    and (if is_later {
      @above == 0.0 and @below == depth
    } else {
      @above == depth and @below == 0.0
    })
    and @above <= @baseline <= @baseline + @below <= plan.room.depth
    and @baseline <= depth_used(
      plan.rows,
      if is_later { number } else { number + 1 },
      plan.pieces,
      plan.stacking,
    )
}

proof fn next_band_is_tight(band: Band, bands: [Band], gaps: [Gap], plan: Plan) {
  spec i = bands.size
  spec depth = row_depth(plan, i)

  require plan.fits(), are_gaps_of(gaps, plan), are_tight_bands(bands, plan), i < plan.rows.size
  require identical(band.above, plan.stacking.rise(depth)),
    identical(band.below, depth - band.above)
  require identical(
    band.baseline,
    if i == 0 { band.above } else { max(band.above, bands[i - 1].baseline + gaps[i - 1].tight) },
  )

  claim are_tight_bands(bands + [band], plan)

  spec members = plan.members(plan.rows[i])
  spec used = depth_used(plan.rows, i, plan.pieces, plan.stacking)
  members_are_ordinary(plan.rows[i], plan)
  prove bottom_of(members, used, plan.stacking) <= plan.room.depth
  if i > 0 {
    spec kept = kept_between(plan, i)
    spec previous = bands[i - 1]
    prove previous.is_tight(i - 1, plan)
      and gaps[i - 1].is_between(plan.rows[i - 1], plan.rows[i], plan)
    spec before = if plan.stacking.between_rows is :later {
      depth_used(plan.rows, i - 1, plan.pieces, plan.stacking)
    } else {
      used
    }

    sum_keeps_order(previous.baseline, gaps[i - 1].tight, before, kept)
    sum_keeps_order(previous.baseline, kept, previous.baseline, gaps[i - 1].tight)
  }

  if plan.stacking.between_rows is :later {
    prove band.below == depth and 0.0 <= band.baseline <= used
    sum_keeps_order(band.baseline, band.below, used, depth)
    sum_keeps_order(depth, 0.0, depth, used)
  } else {
    prove band.below == 0.0
    sum_keeps_order(used, kept_depth_of(members), used, kept_depth_of(members))
    prove depth <= band.baseline <= bottom_of(members, used, plan.stacking)
  }

  prove band.is_tight(i, plan)
}

spec fn is_set_aside(lift: F64, reach: F64, depth: F64, scale: F64) -> Bool {
  0.0 <= reach <= 2.1 * scale
    and reach <= depth + scale * 2.6e-13
    and 0.0 <= lift <= max(depth - reach, 0.0) <= 2.1 * scale
}

proof fn room_is_set_aside(
  tight: [Band],
  reach: F64,
  lift: F64,
  plan: Plan,
  depth: F64,
  options: Options,
) {
  spec scale = plan.room.scale
  spec spare = max(depth - reach, 0.0)

  require plan.fits(), has_slack(depth, plan.room.depth, scale), 0.0 <= options.lift <= 1.0
  require tight.size == plan.rows.size > 0,
    are_tight_bands(tight, plan),
    identical(reach, greatest_of(bottoms(tight)))
  require identical(lift, min(row_depth(plan, 0) * options.lift, spare / F64(plan.rows.size)))

  claim is_set_aside(lift, reach, depth, scale) and are_tight(baselines(tight), spare - lift, scale)
  claim spare - lift >= 0.0 and every band in tight { band.baseline + band.below <= reach }

  prove every i, band in tight { band.is_tight(i, plan) }
  greatest_is_greatest(bottoms(tight), plan.room.depth)
  members_are_ordinary(plan.rows[0], plan)
  product_keeps_order(row_depth(plan, 0), row_depth(plan, 0), options.lift)
  share_is_no_more(depth, reach, plan.rows.size, row_depth(plan, 0) * options.lift, scale)
}

proof fn share_is_no_more(depth: F64, reach: F64, count: Size, wanted: F64, scale: F64) {
  require 1e-20 <= scale <= 1e20,
    0.0 <= depth <= 2.1 * scale,
    0.0 <= reach <= 2.1 * scale,
    count > 0,
    wanted >= 0.0

  spec spare = max(depth - reach, 0.0)
  spec lift = min(wanted, spare / F64(count))
  claim 0.0 <= lift <= spare <= 2.1 * scale <= 2.2 * scale
    and -scale * 1e-12 <= 0.0 <= spare - lift <= spare

  prove F64(count) >= 1.0
  prove 0.0 <= spare / F64(count) <= spare / 1.0
}

proof fn growth_is_in_range(wanted: F64, first: F64, second: F64, scale: F64) {
  require 1e-20 <= scale <= 1e20,
    0.0 <= wanted <= 1e21,
    0.0 <= first <= 6.0 * scale,
    0.0 <= second <= 6.0 * scale

  claim 0.0 <= max(wanted - (second - first), 0.0) <= 1e22
}

// What the last loop of `bands_of` makes of a straight row's band.
spec fn Band.is_moved(
  self,
  number: Int,
  tight: [Band],
  lines: [F64],
  gaps: [Gap],
  top: F64,
) -> Bool {
  if not (0 <= number < tight.size and tight.size == lines.size == gaps.size + 1) { return false }

  to_top = @baseline - tight[number].above
  identical(@baseline, lines[number] + top)
    and identical(
      @headroom,
      if number == 0 {
        to_top
      } else {
        min(to_top, max(lines[number] - lines[number - 1] - gaps[number - 1].under_lift, 0.0) * 1.0)
      },
    )
}

proof fn moved_bands_fit(
  bands: [Band],
  tight: [Band],
  lines: [F64],
  gaps: [Gap],
  reach: F64,
  spread: [Band],
  spread_reach: F64,
  lift: F64,
  plan: Plan,
  depth: F64,
) {
  spec scale = plan.room.scale
  spec spare = max(depth - reach, 0.0) - lift
  spec top = max((depth - spread_reach) / 2.0, lift)
  spec error = error_after(3, scale)

  require plan.fits(), has_slack(depth, plan.room.depth, scale), are_gaps_of(gaps, plan)
  require bands.size == tight.size == spread.size == plan.rows.size, are_tight_bands(tight, plan)
  require identical(reach, greatest_of(bottoms(tight))),
    identical(spread_reach, greatest_of(bottoms(spread)))
  require is_set_aside(lift, reach, depth, scale), are_tight(baselines(tight), spare, scale)
  require is_widened(lines, 0.0, baselines(tight), spare, error)
  require every k in 0..tight.size {
    identical(spread[k].baseline + spread[k].below, lines[k] + tight[k].below)
  }

  require every k, band in bands { band.is_moved(k, tight, lines, gaps, top) }

  claim are_banded(bands, plan, depth)

  widened_is_in_range(lines, 0.0, baselines(tight), spare, 3, scale)
  prove every i, band in tight { band.is_tight(i, plan) }
  greatest_is_greatest(bottoms(tight), plan.room.depth)
  prove every k in 0..tight.size { lines[k] + tight[k].below <= 9.0 * scale } by {
    bottom_is_in_range(lines[k], tight[k].below, scale)
  }

  greatest_is_greatest(bottoms(spread), 9.0 * scale)
  top_is_in_range(depth, spread_reach, lift, scale)
  prove every k, band in bands {
    band.is_inside(row_depth(plan, k), plan.stacking.between_rows, depth, scale)
  } by {
    prove tight[k].is_tight(k, plan) and band.is_moved(k, tight, lines, gaps, top)
    prove identical(bottoms(tight)[k], tight[k].baseline + tight[k].below)
      and identical(bottoms(spread)[k], lines[k] + tight[k].below)
    prove identical(baselines(tight)[k], tight[k].baseline)
    band_ends_in_box(
      lines[k],
      tight[k].baseline,
      tight[k].below,
      row_depth(plan, k),
      reach,
      spread_reach,
      lift,
      depth,
      error,
      scale,
    )
    if k > 0 {
      free_is_not_negative(lines[k - 1], lines[k], gaps[k - 1].under_lift, scale)
    }

    prove 0.0 <= band.headroom <= band.baseline - tight[k].above by {
      line_stays_below(tight[k].above, lines[k], top)
    }

    band_starts_in_box(band.baseline, tight[k].above, row_depth(plan, k), band.headroom, scale)
  }

  prove every k in 1..bands.size {
    bands[k].is_clear_of(bands[k - 1], kept_between(plan, k), scale)
  } by {
    prove bands[k].is_moved(k, tight, lines, gaps, top)
      and bands[k - 1].is_moved(k - 1, tight, lines, gaps, top)
    prove gaps[k - 1].is_between(plan.rows[k - 1], plan.rows[k], plan)
    prove identical(baselines(tight)[k], tight[k].baseline)
      and identical(baselines(tight)[k - 1], tight[k - 1].baseline)
    prove bands[k].is_inside(row_depth(plan, k), plan.stacking.between_rows, depth, scale)
    free_is_not_negative(lines[k - 1], lines[k], gaps[k - 1].under_lift, scale)
    line_stays_below(tight[k].above, lines[k], top)
    lift_is_harmless(
      lines[k - 1],
      lines[k],
      tight[k - 1].baseline,
      tight[k].baseline,
      kept_between(plan, k),
      gaps[k - 1].under_lift,
      bands[k].headroom,
      top,
      error,
      scale,
    )
  }
}

proof fn bottom_is_in_range(line: F64, below: F64, scale: F64) {
  require 1e-20 <= scale <= 1e20, 0.0 <= line <= 6.0 * scale, 0.0 <= below <= 2.1 * scale

  claim 0.0 <= line + below <= 9.0 * scale
}

proof fn top_is_in_range(depth: F64, reach: F64, lift: F64, scale: F64) {
  require 1e-20 <= scale <= 1e20,
    0.0 <= depth <= 2.1 * scale,
    0.0 <= reach <= 9.0 * scale,
    0.0 <= lift <= 2.1 * scale

  claim 0.0 <= max((depth - reach) / 2.0, lift) <= 2.1 * scale <= 1e21
}

proof fn line_stays_below(above: F64, line: F64, top: F64) {
  require 0.0 <= above <= line <= 1e21, 0.0 <= top <= 1e21

  claim line + top - above >= 0.0
}

proof fn free_is_not_negative(first: F64, second: F64, under_lift: F64, scale: F64) {
  require 1e-20 <= scale <= 1e20,
    0.0 <= first <= 6.0 * scale,
    0.0 <= second <= 6.0 * scale,
    0.0 <= under_lift <= 1e21

  claim max(second - first - under_lift, 0.0) * 1.0 >= 0.0 and second <= 1e21
}

proof fn band_ends_in_box(
  line: F64,
  tight: F64,
  below: F64,
  row_depth: F64,
  reach: F64,
  spread_reach: F64,
  lift: F64,
  depth: F64,
  error: F64,
  scale: F64,
) {
  require 1e-20 <= scale <= 1e20, 0.0 <= depth <= 2.1 * scale, 0.0 <= error <= scale * 1.6e-13
  require is_set_aside(lift, reach, depth, scale),
    0.0 <= below <= 2.1 * scale,
    below == row_depth or below == 0.0
  require 0.0 <= tight <= line <= 6.0 * scale,
    tight + below <= reach,
    line + below <= spread_reach <= 9.0 * scale
  require line + 0.0 <= tight + (max(depth - reach, 0.0) - lift) + error

  spec baseline = line + max((depth - spread_reach) / 2.0, lift)
  claim 0.0 <= baseline <= 3.0 * scale and line <= 1e21
  claim baseline + (if below == row_depth { row_depth } else { 0.0 }) <= depth + scale * 5e-13
  claim baseline + 0.0 <= depth + scale * 5e-13

  spec spare = max(depth - reach, 0.0)
  prove reach + spare <= depth + scale * 2.7e-13
  prove 0.0 <= spare - lift <= spare
  prove line + lift + below <= depth + scale * 4.8e-13
  if depth - spread_reach >= 0.0 {
    prove line + (depth - spread_reach) / 2.0 + below <= depth + scale * 4.8e-13
  } else {
    prove (depth - spread_reach) / 2.0 <= 0.0
  }

  prove baseline + below <= depth + scale * 4.8e-13
}

proof fn band_starts_in_box(baseline: F64, above: F64, row_depth: F64, headroom: F64, scale: F64) {
  require 1e-20 <= scale <= 1e20, 0.0 <= baseline <= 3.0 * scale, 0.0 <= above <= 2.1 * scale
  require 0.0 <= headroom <= baseline - above, above == row_depth or above == 0.0

  claim headroom <= 3.0 * scale and 0.0 + headroom <= baseline + scale * 1e-14
  claim if above == row_depth { row_depth + headroom <= baseline + scale * 1e-14 }
}

proof fn lift_is_harmless(
  a: F64,
  b: F64,
  tight_a: F64,
  tight_b: F64,
  kept: F64,
  under_lift: F64,
  headroom: F64,
  top: F64,
  error: F64,
  scale: F64,
) {
  require 1e-20 <= scale <= 1e20, 0.0 <= error <= scale * 1.6e-13, 0.0 <= top <= 2.1 * scale
  require 0.0 <= a <= 6.0 * scale,
    0.0 <= b <= 6.0 * scale,
    0.0 <= tight_a <= 2.2 * scale,
    0.0 <= tight_b <= 2.2 * scale
  require 0.0 <= kept <= under_lift <= 1e21,
    tight_a + kept <= tight_b,
    tight_b + a <= b + tight_a + error
  require 0.0 <= headroom <= 3.0 * scale, headroom <= max(b - a - under_lift, 0.0) * 1.0

  claim kept <= 4.2 * scale and a + top + kept + headroom <= b + top + scale * 2e-13

  prove kept <= tight_a + kept
  prove kept <= 2.2 * scale
  prove a + kept <= b + scale * 1.7e-13
  prove b - a - under_lift <= b - a - kept
  prove (b - a).abs() <= 6.1 * scale
  prove a + kept + headroom <= b + scale * 1.8e-13 by { cases headroom > 0.0 }
}

proof fn wanted_is_in_range(lower: F64, second: F64, lift: F64) {
  require 0.0 <= lower <= 1e20, 0.0 <= second <= 1e20, 0.0 <= lift <= 1.0

  claim 0.0 <= lower * (1.0 + margin) + second * lift <= 1e21
}

proof fn line_adds_nothing(track: Track, clearance: F64) {
  require track.arc is none, 0.0 <= clearance <= 1e21

  claim track.row_step(clearance) == clearance

  prove identical(track.row_step(clearance), (clearance + 0.0) / 1.0)
}
