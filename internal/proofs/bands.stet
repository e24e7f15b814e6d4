// Why straight rows stay in the box, and far enough apart.

part of bands

spec fn RowGap.is_between(self, first: Row, second: Row, plan: Plan) -> Bool {
  lower = if plan.stacking.between_rows is :later { first } else { second }
  lower.start <= lower.end <= plan.pieces.size
    and @tight == kept_depth_of(plan.members(lower))
    and 0.0 <= @tight <= @under_lift <= 1e21
}

spec fn are_row_gaps_of(gaps: [RowGap], plan: Plan) -> Bool {
  gaps.size == plan.rows.size - 1
    and every i, gap in gaps { gap.is_between(plan.rows[i], plan.rows[i + 1], plan) }
}

pub proof fn members_are_ordinary(row: Row, plan: Plan) {
  require row.start < row.end <= plan.pieces.size

  spec members = plan.members(row)
  claim if plan.fits() {
    are_ordinary(members)
      and 0.0 <= depth_of(members) <= 1e20
      and 0.0 <= kept_depth_of(members) <= 2.0 * depth_of(members)
      and (plan.stacking.between_rows is :later or kept_depth_of(members) <= depth_of(members))
  }

  if plan.fits() {
    depths_are_the_greatest(members)
    prove every piece in members { 2.0 * piece.depth <= 2.0 * depth_of(members) }
  }
}

// It's about as many of the rows as there are bands.
spec fn are_tight_bands(bands: [Band], plan: Plan) -> Bool {
  bands.size <= plan.rows.size
    and every i, band in bands { band.is_tight(i, plan) }
    and every i in 1..bands.size {
      bands[i - 1].baseline + kept_between(plan, i) <= bands[i].baseline
    }
}

spec fn Band.is_tight(self, number: Int, plan: Plan) -> Bool {
  depth = row_depth(plan, number)
  is_later = plan.stacking.between_rows is :later
  0.0 <= depth <= plan.room.depth
    and (if is_later {
      @above == 0.0 and @below == depth
    } else {
      @above == depth and @below == 0.0
    })
    and @above <= @baseline <= @baseline + @below <= plan.room.depth
    and @baseline <= depth_used(
      plan.rows,
      if is_later { number } else { number + 1 },
      plan.pieces,
      plan.stacking,
    )
}

proof fn next_band_is_tight(band: Band, bands: [Band], gaps: [RowGap], plan: Plan) {
  spec i = bands.size
  spec depth = row_depth(plan, i)

  require plan.fits(), are_row_gaps_of(gaps, plan), are_tight_bands(bands, plan), i < plan.rows.size
  require identical(band.above, plan.stacking.rise(depth)),
    identical(band.below, depth - band.above)
  require identical(
    band.baseline,
    if i == 0 { band.above } else { max(band.above, bands[i - 1].baseline + gaps[i - 1].tight) },
  )

  claim are_tight_bands(bands + [band], plan)

  spec members = plan.members(plan.rows[i])
  spec used = depth_used(plan.rows, i, plan.pieces, plan.stacking)
  members_are_ordinary(plan.rows[i], plan)
  prove bottom_of(members, used, plan.stacking) <= plan.room.depth
  if i > 0 {
    spec kept = kept_between(plan, i)
    spec previous = bands[i - 1]
    prove previous.is_tight(i - 1, plan)
      and gaps[i - 1].is_between(plan.rows[i - 1], plan.rows[i], plan)
    spec before = if plan.stacking.between_rows is :later {
      depth_used(plan.rows, i - 1, plan.pieces, plan.stacking)
    } else {
      used
    }

    sum_keeps_order(previous.baseline, gaps[i - 1].tight, before, kept)
    sum_keeps_order(previous.baseline, kept, previous.baseline, gaps[i - 1].tight)
  }

  if plan.stacking.between_rows is :later {
    prove band.below == depth and 0.0 <= band.baseline <= used
    sum_keeps_order(band.baseline, band.below, used, depth)
    sum_keeps_order(depth, 0.0, depth, used)
  } else {
    prove band.below == 0.0
    sum_keeps_order(used, kept_depth_of(members), used, kept_depth_of(members))
    prove depth <= band.baseline <= bottom_of(members, used, plan.stacking)
  }

  prove band.is_tight(i, plan)
}

spec fn fit_when_tight(tight: [Band], gaps: [RowGap], plan: Plan, depth: F64) -> Bool {
  plan.fits()
    and has_slack(depth, plan.room.depth, plan.room.scale)
    and are_row_gaps_of(gaps, plan)
    and tight.size == plan.rows.size
    and are_tight_bands(tight, plan)
}

// Says whether a row's baseline keeps it in the box, and far enough from the next row's.
spec fn is_held(i: Int, baselines: [F64], tight: [Band], plan: Plan, depth: F64) -> Bool {
  scale = plan.room.scale
  0 <= i < baselines.size == tight.size
    and tight[i].baseline <= baselines[i] <= 3.0 * scale
    and baselines[i] + tight[i].below <= depth + scale * 4e-13
    and if i + 1 < baselines.size {
      baselines[i] + kept_between(plan, i + 1) <= baselines[i + 1] + scale * 1e-14
    }
}

proof fn next_baseline_is_held(
  i: Int,
  baselines: [F64],
  was: [F64],
  latest: F64,
  wanted: F64,
  tight: [Band],
  gaps: [RowGap],
  plan: Plan,
  depth: F64,
) {
  require fit_when_tight(tight, gaps, plan, depth),
    0 <= i < baselines.size,
    baselines.size == was.size == tight.size
  require i == gaps.size
    or is_held(i + 1, was, tight, plan, depth) and identical(baselines[i + 1], was[i + 1])
  require identical(
    latest,
    if i < gaps.size {
      min(depth - tight[i].below, was[i + 1] - gaps[i].tight)
    } else {
      depth - tight[i].below
    },
  )
  require identical(
    baselines[i],
    max(if wanted < latest { wanted } else { latest }, tight[i].baseline),
  )

  claim is_held(i, baselines, tight, plan, depth)

  spec scale = plan.room.scale
  spec band = tight[i]
  prove band.is_tight(i, plan)
  prove 0.0 <= band.baseline <= plan.room.depth and 0.0 <= band.below <= plan.room.depth
  if i < gaps.size {
    prove tight[i + 1].is_tight(i + 1, plan)
      and gaps[i].is_between(plan.rows[i], plan.rows[i + 1], plan)
    prove gaps[i].tight == kept_between(plan, i + 1)
    prove latest <= depth - band.below and latest <= baselines[i + 1] - gaps[i].tight
    prove band.baseline <= baselines[i]
      and (baselines[i] == band.baseline or baselines[i] <= latest)
    held_baseline_is_clear(
      baselines[i],
      baselines[i + 1],
      band.baseline,
      tight[i + 1].baseline,
      kept_between(plan, i + 1),
      gaps[i].tight,
      scale,
    )
  }

  prove latest <= depth - band.below
  prove band.baseline <= baselines[i] and (baselines[i] == band.baseline or baselines[i] <= latest)
  held_baseline_is_inside(baselines[i], band.baseline, band.below, depth, plan.room.depth, scale)
}

proof fn held_baseline_is_inside(
  baseline: F64,
  tight: F64,
  below: F64,
  depth: F64,
  room: F64,
  scale: F64,
) {
  require 1e-20 <= scale <= 1e20, has_slack(depth, room, scale)
  require 0.0 <= below <= room, 0.0 <= tight <= room, tight + below <= room
  require tight <= baseline, baseline == tight or baseline <= depth - below

  claim baseline <= 3.0 * scale and baseline + below <= depth + scale * 4e-13
}

proof fn held_baseline_is_clear(
  a: F64,
  b: F64,
  tight_a: F64,
  tight_b: F64,
  kept: F64,
  step: F64,
  scale: F64,
) {
  require 1e-20 <= scale <= 1e20, 0.0 <= kept <= 1e21, step == kept
  require 0.0 <= tight_a <= 3.0 * scale, tight_a + kept <= tight_b <= b <= 3.0 * scale
  require tight_a <= a, a == tight_a or a <= b - step

  claim a + kept <= b + scale * 1e-14
}

proof fn held_bands_fit(
  bands: [Band],
  baselines: [F64],
  tight: [Band],
  gaps: [RowGap],
  plan: Plan,
  track: Track,
  depth: F64,
) {
  require fit_when_tight(tight, gaps, plan, depth), track.arc is none
  require bands.size == baselines.size == tight.size
  require every i in 0..baselines.size { is_held(i, baselines, tight, plan, depth) }
  require every i, band in bands { identical(band, band_at(i, baselines, tight, gaps, track)) }

  claim are_banded(bands, plan, depth)

  spec scale = plan.room.scale
  prove every k, band in bands {
    band.is_inside(row_depth(plan, k), plan.stacking.between_rows, depth, scale)
  } by {
    prove tight[k].is_tight(k, plan) and is_held(k, baselines, tight, plan, depth)
    prove identical(band, band_at(k, baselines, tight, gaps, track))
    if k > 0 {
      prove tight[k - 1].is_tight(k - 1, plan) and is_held(k - 1, baselines, tight, plan, depth)
      prove gaps[k - 1].is_between(plan.rows[k - 1], plan.rows[k], plan)
      free_is_not_negative(baselines[k - 1], baselines[k], gaps[k - 1].under_lift, scale)
    }

    prove 0.0 <= band.headroom <= band.baseline - tight[k].above
    band_starts_in_box(band.baseline, tight[k].above, row_depth(plan, k), band.headroom, scale)
    band_ends_in_box(band.baseline, tight[k].below, row_depth(plan, k), depth, scale)
  }

  prove every k in 1..bands.size {
    bands[k].is_clear_of(bands[k - 1], kept_between(plan, k), scale)
  } by {
    prove identical(bands[k], band_at(k, baselines, tight, gaps, track))
      and identical(bands[k - 1], band_at(k - 1, baselines, tight, gaps, track))
    prove tight[k - 1].is_tight(k - 1, plan) and is_held(k - 1, baselines, tight, plan, depth)
    prove gaps[k - 1].is_between(plan.rows[k - 1], plan.rows[k], plan)
    prove bands[k].is_inside(row_depth(plan, k), plan.stacking.between_rows, depth, scale)
    free_is_not_negative(baselines[k - 1], baselines[k], gaps[k - 1].under_lift, scale)
    lift_is_harmless(
      baselines[k - 1],
      baselines[k],
      kept_between(plan, k),
      gaps[k - 1].under_lift,
      bands[k].headroom,
      scale,
    )
  }
}

proof fn free_is_not_negative(first: F64, second: F64, under_lift: F64, scale: F64) {
  require 1e-20 <= scale <= 1e20,
    0.0 <= first <= 3.0 * scale,
    0.0 <= second <= 3.0 * scale,
    0.0 <= under_lift <= 1e21

  claim max(second - first - under_lift, 0.0) * 1.0 >= 0.0 and second <= 1e21
}

proof fn band_ends_in_box(baseline: F64, below: F64, row_depth: F64, depth: F64, scale: F64) {
  require 1e-20 <= scale <= 1e20, 0.0 <= depth <= 2.1 * scale, 0.0 <= baseline <= 3.0 * scale
  require 0.0 <= below <= 2.1 * scale, baseline + below <= depth + scale * 4e-13

  claim if below == row_depth { baseline + row_depth <= depth + scale * 5e-13 }
  claim baseline + 0.0 <= depth + scale * 5e-13
}

proof fn band_starts_in_box(baseline: F64, above: F64, row_depth: F64, headroom: F64, scale: F64) {
  require 1e-20 <= scale <= 1e20, 0.0 <= baseline <= 3.0 * scale, 0.0 <= above <= 2.1 * scale
  require 0.0 <= headroom <= baseline - above, above == row_depth or above == 0.0

  claim headroom <= 3.0 * scale and 0.0 + headroom <= baseline + scale * 1e-14
  claim if above == row_depth { row_depth + headroom <= baseline + scale * 1e-14 }
}

proof fn lift_is_harmless(a: F64, b: F64, kept: F64, under_lift: F64, headroom: F64, scale: F64) {
  require 1e-20 <= scale <= 1e20, 0.0 <= a <= 3.0 * scale, 0.0 <= b <= 3.0 * scale
  require 0.0 <= kept <= under_lift <= 1e21, a + kept <= b + scale * 1e-14
  require 0.0 <= headroom <= 3.0 * scale, headroom <= max(b - a - under_lift, 0.0) * 1.0

  claim kept <= 4.2 * scale and a + kept + headroom <= b + scale * 2e-13

  prove kept <= a + kept
  prove kept <= 3.1 * scale
  prove b - a - under_lift <= b - a - kept
  prove (b - a).abs() <= 3.1 * scale
  prove a + kept + headroom <= b + scale * 2e-13 by { cases headroom > 0.0 }
}

proof fn line_adds_nothing(track: Track, clearance: F64) {
  require track.arc is none, 0.0 <= clearance <= 1e21

  claim track.row_step(clearance) == clearance

  prove identical(track.row_step(clearance), (clearance + 0.0) / 1.0)
}
