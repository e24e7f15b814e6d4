// Decides how far apart the rows are. Each row takes up a band across the box.

part proofs/bands

import ./options { Options }
import ./piece {
  are_ordinary, deepest, deepest_kept, depth_of, depths_are_the_greatest, greatest,
  greatest_is_greatest, greatest_of, kept_depth_of,
}
import ./plan { Plan }
import ./rows { Row, bottom_of, depth_used, has_slack, last_fits, sum_keeps_order }
import ./spacing {
  Demand, are_positions, are_tight, error_after, is_growth, is_widened, margin, product_keeps_order,
  widen, widened_is_in_range, widening_adds_up, widening_starts,
}
import ./stacking { OnTop }
import ./track { Track }

pub data Band {
  baseline: F64,  // The line that the row's cards line up on, measured from the top of the box.
  above: F64,     // How far they reach above it.
  below: F64,
  headroom: F64 = 0.0,  // How far one can be lifted without harm.
}

// What's wanted of the distance from one row's baseline to the next one's.
data Gap {
  tight: F64,
  relaxed: F64,
  under_lift: F64,  // How much of it a card that's lifted from the second row has to leave.
  wish: Wish,
}

// In the order that they're granted.
type Wish = uncover_selected | part_from_selected | spread

fn Gap.between(first: Row, second: Row, plan: Plan, track: Track, options: Options) -> Gap {
  proved require first.start < first.end <= second.start < second.end <= plan.pieces.size
  claim if plan.is_straight(track, options) { result.is_between(first, second, plan) } by {
    members_are_ordinary(first, plan)
    members_are_ordinary(second, plan)
    spec lower = plan.members(plan.stacking.between_rows.lower_first(first, second).0)
    spec wanted = depth_of(lower) * (1.0 + margin) + depth_of(plan.members(second)) * options.lift
    wanted_is_in_range(depth_of(lower), depth_of(plan.members(second)), options.lift)
    line_adds_nothing(track, kept_depth_of(lower))
    line_adds_nothing(track, depth_of(lower))
    line_adds_nothing(track, wanted)
  }

  claim never panics

  (lower, upper) = plan.stacking.between_rows.lower_first(first, second)
  tight = deepest_kept(plan.members(lower))
  clear = deepest(plan.members(lower))
  Gap {
    tight: track.row_step(tight),
    relaxed: track.row_step(clear * (1.0 + margin) + full_lift(second, plan, options)),
    // There's no sense in lifting a card further under the row before it.
    under_lift: track.row_step(if lower == first { tight } else { clear }),
    wish: if has_selected(plan, lower) {
      :uncover_selected
    } else if has_selected(plan, upper) {
      :part_from_selected
    } else {
      :spread
    },
  }
}

fn has_selected(plan: Plan, row: Row) -> Bool { plan.members(row).any(piece => piece.is_selected) }

fn full_lift(row: Row, plan: Plan, options: Options) -> F64 {
  deepest(plan.members(row)) * options.lift
}

fn gaps_of(plan: Plan, track: Track, options: Options) -> List<Gap> {
  proved require plan.rows.size > 0
  claim result.size == plan.rows.size - 1
  claim if plan.is_straight(track, options) { are_gaps_of(result, plan) }
  claim never panics

  rows = plan.rows
  List.filled_by(rows.size - 1, i => Gap.between(rows[i], rows[i + 1], plan, track, options))
}

pub fn depth_demand(plan: Plan, track: Track, options: Options) -> Demand {
  proved require plan.rows.size > 0
  claim never panics

  gaps = gaps_of(plan, track, options)
  least = extent(tight_bands(plan, track, gaps))
  wishes = full_lift(plan.rows[0], plan, options) + gaps.sum(gap => gap.relaxed - gap.tight)
  Demand { least, most: least + wishes }
}

// Says whether each row is inside the box and clear of its neighbor's regions, even when lifted.
pub spec fn are_banded(bands: [Band], plan: Plan, depth: F64) -> Bool {
  bands.size == plan.rows.size
    and every i, band in bands {
      band.is_inside(row_depth(plan, i), plan.stacking.between_rows, depth, plan.room.scale)
    }
    and every i in 1..bands.size {
      bands[i].is_clear_of(bands[i - 1], kept_between(plan, i), plan.room.scale)
    }
}

pub spec fn Band.is_inside(self, row_depth: F64, on_top: OnTop, depth: F64, scale: F64) -> Bool {
  (above, below) = if on_top is :later { (0.0, row_depth) } else { (row_depth, 0.0) }
  0.0 <= @baseline <= 3.0 * scale
    and 0.0 <= @headroom <= 3.0 * scale
    and 0.0 <= row_depth <= 2.1 * scale
    and above + @headroom <= @baseline + scale * 1e-14
    and @baseline + below <= depth + scale * 5e-13
}

pub spec fn Band.is_clear_of(self, previous: Band, kept: F64, scale: F64) -> Bool {
  0.0 <= kept <= 4.2 * scale and previous.baseline + kept + @headroom <= @baseline + scale * 2e-13
}

pub spec fn row_depth(plan: Plan, number: Int) -> F64 {
  if 0 <= number < plan.rows.size { depth_of(plan.members(plan.rows[number])) } else { 0.0 }
}

// How much has to show of whichever is the lower of this row and the one before it.
pub spec fn kept_between(plan: Plan, number: Int) -> F64 {
  lower = if plan.stacking.between_rows is :later { number - 1 } else { number }
  if 0 <= lower < plan.rows.size { kept_depth_of(plan.members(plan.rows[lower])) } else { 0.0 }
}

pub fn bands_of(plan: Plan, track: Track, depth: F64, options: Options) -> List<Band> {
  proved require plan.rows.size > 0
  spec scale = plan.room.scale
  spec is_straight = plan.is_straight(track, options) and has_slack(depth, plan.room.depth, scale)
  claim result.size == plan.rows.size
  claim if is_straight { are_banded(result, plan, depth) }
  claim never panics

  gaps = gaps_of(plan, track, options)
  var bands = tight_bands(plan, track, gaps)
  spec tight = bands
  spec reach = greatest_of(bottoms(bands))
  spare = max(depth - extent(bands), 0.0)

  // This is set aside even when nothing is selected, so that a selection doesn't shift the row.
  first_lift = min(full_lift(plan.rows[0], plan, options), spare / F64(plan.rows.size))
  prove if is_straight {
    is_set_aside(first_lift, reach, depth, scale)
      and are_tight(baselines(tight), spare - first_lift, scale)
  } by {
    room_is_set_aside(tight, reach, first_lift, plan, depth, options)
  }

  tight_lines = bands.map(band => band.baseline)
  lines = spread_lines(tight_lines, gaps, spare - first_lift, plan.room.scale)
  prove if is_straight {
    is_widened(lines, 0.0, baselines(tight), spare - first_lift, error_after(3, scale))
  } by {
    prove every i, row in plan.rows { i < row.end }
  }

  for i, line in lines { bands[i].baseline = line }

  spec spread = bands
  spec spread_reach = greatest_of(bottoms(bands))
  top = max((depth - extent(bands)) / 2.0, first_lift)
  for i, edit band in bands {
    invariant every k in i..bands.size { identical(bands[k], spread[k]) }
    invariant if track.arc is none {
      every k in 0..i { bands[k].is_moved(k, tight, lines, gaps, top) }
    }

    band.baseline += top
    band.headroom = band.baseline - band.above
    if i > 0 {
      free = max(lines[i] - lines[i - 1] - gaps[i - 1].under_lift, 0.0)
      band.headroom = min(band.headroom, free * track.slant())
    }
  }

  prove if is_straight { are_banded(bands, plan, depth) } by {
    prove every k in 0..tight.size {
      identical(spread[k].baseline + spread[k].below, lines[k] + tight[k].below)
    }

    moved_bands_fit(bands, tight, lines, gaps, reach, spread, spread_reach, first_lift, plan, depth)
  }

  bands
}

// Moves the rows' baselines apart, as far as `spare` allows.
fn spread_lines(
  take tight: List<F64>,
  gaps: [Gap],
  first_spare: F64,
  scale: ProofOnly<F64>,
) -> List<F64> {
  proved require gaps.size == tight.size - 1
  spec was_tight = old tight
  spec is_straight = are_tight(was_tight, first_spare, scale)
    and first_spare >= 0.0
    and gaps.size <= 10_000_000
    and every gap in gaps { 0.0 <= gap.relaxed <= 1e21 }
  claim result.size == was_tight.size
  claim if is_straight {
    is_widened(result, 0.0, was_tight, first_spare, error_after(3, scale))
  }

  claim never panics

  var lines = tight, spare = first_spare
  prove if is_straight {
    is_widened(lines, spare, was_tight, spare, error_after(0, scale))
  }

  for turn, wish in Wish.all {
    // Each wish adds a little rounding, but no more for many rows than for a few.
    invariant if is_straight {
      is_widened(lines, spare, was_tight, first_spare, error_after(turn, scale))
    }

    growth = List.filled_by(gaps.size, i => {
      if gaps[i].wish == wish { max(gaps[i].relaxed - (lines[i + 1] - lines[i]), 0.0) } else { 0.0 }
    })

    spec was = lines
    spec was_spare = spare
    prove if is_straight { are_positions(was, was_spare, scale) and is_growth(growth) } by {
      widened_is_in_range(was, was_spare, was_tight, first_spare, turn, scale)
      prove every i in 0..gaps.size { 0.0 <= growth[i] <= 1e22 } by {
        growth_is_in_range(gaps[i].relaxed, was[i], was[i + 1], scale)
      }
    }

    spare = widen(edit lines, growth, spare, scale)
    prove if is_straight {
      is_widened(lines, spare, was_tight, first_spare, error_after(turn + 1, scale))
    } by {
      widening_adds_up(lines, spare, was, was_spare, was_tight, first_spare, turn, scale)
    }
  }

  prove if is_straight {
    is_widened(lines, 0.0, was_tight, first_spare, error_after(3, scale))
  } by {
    prove every line in lines { line + 0.0 <= line + spare } by {
      sum_keeps_order(line, 0.0, line, spare)
    }
  }

  lines
}

fn tight_bands(plan: Plan, track: Track, gaps: [Gap]) -> List<Band> {
  proved require gaps.size == plan.rows.size - 1
  spec is_straight = plan.fits() and track.arc is none and are_gaps_of(gaps, plan)
  claim result.size == plan.rows.size
  claim if is_straight { are_tight_bands(result, plan) }
  claim never panics

  var bands = List<Band>()
  for i, row in plan.rows {
    depth = deepest(plan.members(row))
    rise = plan.stacking.rise(depth)
    (above, below) = track.reach(rise, depth - rise)
    baseline = if i == 0 { above } else { max(above, bands[i - 1].baseline + gaps[i - 1].tight) }
    prove if is_straight {
      are_tight_bands(bands + [Band { baseline, above, below }], plan)
    } by {
      next_band_is_tight(Band { baseline, above, below }, bands, gaps, plan)
    }

    bands.push(Band { baseline, above, below })
  }

  bands
}

// The last row isn't always the one that reaches furthest.
fn extent(bands: [Band]) -> F64 {
  claim identical(result, greatest_of(bottoms(bands)))
  claim never panics

  greatest(bands, band => band.baseline + band.below)
}
