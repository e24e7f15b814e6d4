// Decides how far apart the rows are. Each row takes up a band across the box.

part proofs/bands

import ./options { Options }
import ./piece {
  are_ordinary, deepest, deepest_kept, depth_of, depths_are_the_greatest, greatest, kept_depth_of,
}
import ./plan { Plan }
import ./rows { Row, bottom_of, depth_used, has_slack, last_fits, sum_keeps_order }
import ./spacing { Demand, margin }
import ./stacking { OnTop }
import ./track { Track }

pub data Band {
  baseline: F64,  // The line that the row's cards line up on, measured from the top of the box.
  above: F64,     // How far they reach above it.
  below: F64,
  headroom: F64 = 0.0,  // How far one can be lifted without harm.
}

// How far the rows have parted around a hovered card's row. Each progress is from 0 to 1.
pub data Parting {
  row: Size,
  progress: F64,      // Toward the opening that a selection in that row would get.
  resting: F64,       // That row's baseline without a pointer.
  own_progress: F64,  // From there toward where the parting would take it.
}

// What's wanted of the distance from one row's baseline to the next one's.
data RowGap {
  tight: F64,
  clear: F64,  // At this, the rows no longer overlap.
  relaxed: F64,
  under_lift: F64,  // How much of it a card that's lifted from the second row has to leave.
  is_lower_face_down: Bool,  // All of its cards are.
  is_lower_selected: Bool,
  is_upper_selected: Bool,
  is_lower_hovered: Bool,
  is_upper_hovered: Bool,
}

// In the order that they're granted. A hovered card's row wishes for what a selected card's does.
type RowWish =
  | uncover_hovered
  | part_from_hovered
  | uncover_selected
  | part_from_selected
  | uncover_face_up
  | uncover_face_down
  | spread

fn RowGap.between(
  first: Row,
  second: Row,
  hovered: Row?,
  plan: Plan,
  track: Track,
  options: Options,
) -> RowGap {
  proved require first.start < first.end <= second.start < second.end <= plan.pieces.size
  claim if plan.is_straight(track, options) { result.is_between(first, second, plan) } by {
    members_are_ordinary(first, plan)
    members_are_ordinary(second, plan)
    spec lower = plan.members(plan.stacking.between_rows.lower_first(first, second).0)
    line_adds_nothing(track, kept_depth_of(lower))
  }

  claim never panics

  (lower, upper) = plan.stacking.between_rows.lower_first(first, second)
  tight = deepest_kept(plan.members(lower))
  clear = deepest(plan.members(lower))
  RowGap {
    tight: track.row_step(tight),
    clear: track.row_step(clear),
    relaxed: track.row_step(clear * (1.0 + margin) + full_lift(second, plan, options)),
    // There's no sense in lifting a card further under the row before it.
    under_lift: track.row_step(if lower == first { tight } else { clear }),
    is_lower_face_down: plan.members(lower).all(piece => piece.is_face_down),
    is_lower_selected: has_selected(plan, lower),
    is_upper_selected: has_selected(plan, upper),
    is_lower_hovered: hovered == lower,
    is_upper_hovered: hovered == upper,
  }
}

// Returns the distance that a wish wants, or none if the wish isn't about this gap.
fn RowGap.step_for(self, wish: RowWish) -> F64? {
  match wish {
    :uncover_hovered => if @is_lower_hovered { @relaxed } else { none }
    :part_from_hovered => if @is_upper_hovered { @relaxed } else { none }
    :uncover_selected => if @is_lower_selected { @relaxed } else { none }
    :part_from_selected => if @is_upper_selected { @relaxed } else { none }
    :uncover_face_up => if @is_lower_face_down { none } else { @clear }
    :uncover_face_down => if @is_lower_face_down { @clear } else { none }
    :spread => @relaxed
  }
}

// Returns how much of a wish may be granted, since the pointer can cut a parting short.
fn RowWish.progress(self, parting: Parting?) -> F64 {
  if self is :uncover_hovered | :part_from_hovered and parting is some(given) {
    given.progress
  } else {
    1.0
  }
}

fn has_selected(plan: Plan, row: Row) -> Bool { plan.members(row).any(piece => piece.is_selected) }

fn full_lift(row: Row, plan: Plan, options: Options) -> F64 {
  deepest(plan.members(row)) * options.lift
}

fn row_gaps(plan: Plan, track: Track, options: Options, hovered: Row? = none) -> List<RowGap> {
  proved require plan.rows.size > 0
  claim result.size == plan.rows.size - 1
  claim if plan.is_straight(track, options) { are_row_gaps_of(result, plan) }
  claim never panics

  rows = plan.rows
  List.filled_by(
    rows.size - 1,
    i => RowGap.between(rows[i], rows[i + 1], hovered, plan, track, options),
  )
}

pub fn depth_demand(plan: Plan, track: Track, options: Options) -> Demand {
  proved require plan.rows.size > 0
  claim never panics

  gaps = row_gaps(plan, track, options)
  least = extent(tight_bands(plan, track, gaps))
  wishes = full_lift(plan.rows[0], plan, options) + gaps.sum(gap => gap.relaxed - gap.tight)
  Demand { least, most: least + wishes }
}

// Says whether each row is inside the box and clear of its neighbor's regions, even when lifted.
pub spec fn are_banded(bands: [Band], plan: Plan, depth: F64) -> Bool {
  bands.size == plan.rows.size
    and every i, band in bands {
      band.is_inside(row_depth(plan, i), plan.stacking.between_rows, depth, plan.room.scale)
    }
    and every i in 1..bands.size {
      bands[i].is_clear_of(bands[i - 1], kept_between(plan, i), plan.room.scale)
    }
}

pub spec fn Band.is_inside(self, row_depth: F64, on_top: OnTop, depth: F64, scale: F64) -> Bool {
  (above, below) = if on_top is :later { (0.0, row_depth) } else { (row_depth, 0.0) }
  0.0 <= @baseline <= 3.0 * scale
    and 0.0 <= @headroom <= 3.0 * scale
    and 0.0 <= row_depth <= 2.1 * scale
    and above + @headroom <= @baseline + scale * 1e-14
    and @baseline + below <= depth + scale * 5e-13
}

pub spec fn Band.is_clear_of(self, previous: Band, kept: F64, scale: F64) -> Bool {
  0.0 <= kept <= 4.2 * scale and previous.baseline + kept + @headroom <= @baseline + scale * 2e-13
}

pub spec fn row_depth(plan: Plan, number: Int) -> F64 {
  if 0 <= number < plan.rows.size { depth_of(plan.members(plan.rows[number])) } else { 0.0 }
}

// How much has to show of whichever is the lower of this row and the one before it.
pub spec fn kept_between(plan: Plan, number: Int) -> F64 {
  lower = if plan.stacking.between_rows is :later { number - 1 } else { number }
  if 0 <= lower < plan.rows.size { kept_depth_of(plan.members(plan.rows[lower])) } else { 0.0 }
}

pub fn bands_of(
  plan: Plan,
  track: Track,
  depth: F64,
  options: Options,
  parting: Parting? = none,
) -> List<Band> {
  proved require plan.rows.size > 0, if parting is some(hovered) { hovered.row < plan.rows.size }
  spec scale = plan.room.scale
  spec fits_straight = plan.is_straight(track, options) and has_slack(depth, plan.room.depth, scale)
  claim result.size == plan.rows.size
  claim if fits_straight { are_banded(result, plan, depth) }
  claim never panics

  gaps = row_gaps(plan, track, options, hovered: parting.map(given => plan.rows[given.row]))
  tight = tight_bands(plan, track, gaps)

  // This is set aside even when nothing is selected, so that a selection doesn't shift the row.
  spare = max(depth - extent(tight), 0.0)
  first_lift = min(full_lift(plan.rows[0], plan, options), spare / F64(plan.rows.size))
  wanted = spread_bands(tight, gaps, depth - first_lift, plan.stacking.between_rows, parting)
  top = max((depth - extent(wanted)) / 2.0, first_lift)
  var wanted_baselines = wanted.map(band => band.baseline + top)
  if parting is some(Parting { row, resting, own_progress, .. }) {
    wanted_baselines[row] = resting + (wanted_baselines[row] - resting) * own_progress
  }

  baselines = held_baselines(wanted_baselines, tight, gaps, plan, depth)
  bands = List.filled_by(baselines.size, i => band_at(i, baselines, tight, gaps, track))
  prove if fits_straight { are_banded(bands, plan, depth) } by {
    held_bands_fit(bands, baselines, tight, gaps, plan, track, depth)
  }

  bands
}

fn band_at(i: Size, baselines: [F64], tight: [Band], gaps: [RowGap], track: Track) -> Band {
  proved require i < baselines.size, baselines.size == tight.size == gaps.size + 1

  var headroom = baselines[i] - tight[i].above
  if i > 0 {
    free = max(baselines[i] - baselines[i - 1] - gaps[i - 1].under_lift, 0.0)
    headroom = min(headroom, free * track.slant())
  }

  Band { ..tight[i], baseline: baselines[i], headroom }
}

// Rounding builds up over thousands of rows, so this holds each baseline between its limits.
fn held_baselines(
  wanted: [F64],
  tight: [Band],
  gaps: [RowGap],
  plan: Plan,
  depth: F64,
) -> List<F64> {
  proved require wanted.size == tight.size == gaps.size + 1
  spec fits_when_tight = fit_when_tight(tight, gaps, plan, depth)
  claim result.size == tight.size
  claim if fits_when_tight {
    every i in 0..result.size { is_held(i, result, tight, plan, depth) }
  }

  claim never panics

  var baselines = copy wanted
  for i in reverse 0..tight.size {
    invariant if fits_when_tight {
      every k in i..baselines.size { is_held(k, baselines, tight, plan, depth) }
    }

    var latest = depth - tight[i].below
    if i < gaps.size { latest = min(latest, baselines[i + 1] - gaps[i].tight) }
    spec was = baselines
    baselines[i] = max(if wanted[i] < latest { wanted[i] } else { latest }, tight[i].baseline)
    prove if fits_when_tight { is_held(i, baselines, tight, plan, depth) } by {
      next_baseline_is_held(i, baselines, was, latest, wanted[i], tight, gaps, plan, depth)
    }
  }

  baselines
}

// Moves the rows apart, as far as they wish and `room` allows.
fn spread_bands(
  tight: [Band],
  gaps: [RowGap],
  room: F64,
  on_top: OnTop,
  parting: Parting?,
) -> List<Band> {
  proved require gaps.size == tight.size - 1
  claim result.size == tight.size
  claim never panics

  steps = match on_top {
    :later => steps_up_pile(tight, gaps, room, parting)
    :earlier => steps_up_pile(tight.reversed(), gaps.reversed(), room, parting).reversed()
  }

  var bands = copy tight
  for i, step in steps {
    bands[i + 1].baseline = max(bands[i + 1].above, bands[i].baseline + step)
  }

  bands
}

// Returns the distances between rows that are listed from the bottom of the pile to the top.
fn steps_up_pile(bands: [Band], gaps: [RowGap], room: F64, parting: Parting?) -> List<F64> {
  proved require gaps.size == bands.size - 1
  claim result.size == gaps.size
  claim never panics

  limits = bands[1..].map(band => room - band.above - band.below)
  var steps = gaps.map(gap => gap.tight)
  var growth = List.filled(gaps.size, 0.0)
  for wish in RowWish.all {
    if gaps.all(gap => gap.step_for(wish) is none) { continue }

    for i, gap in gaps {
      wanted = gap.step_for(wish) else steps[i]
      growth[i] = max(wanted - steps[i], 0.0) * wish.progress(parting)
    }

    grow(edit steps, growth, limits)
  }

  steps
}

// Adds the same fraction of its `growth` to each step, until a running sum of them meets its limit.
// That stops only the steps in that sum, since shallow rows have room to part beside a deep one.
fn grow(edit steps: [F64], growth: [F64], limits: [F64]) {
  proved require steps.size == growth.size == limits.size
  claim never panics

  var from = 0, before = 0.0
  while from < steps.size {
    decreases steps.size - from

    var to = steps.size, fraction = 1.0, sum = before, wanted = 0.0
    for i in from..steps.size {
      sum += steps[i]
      wanted += growth[i]
      spare = max(limits[i] - sum, 0.0)
      if spare < wanted * fraction { (to, fraction) = (i + 1, spare / wanted) }
    }

    for i in from..to {
      steps[i] += growth[i] * fraction
      before += steps[i]
    }

    from = to
  }
}

fn tight_bands(plan: Plan, track: Track, gaps: [RowGap]) -> List<Band> {
  proved require gaps.size == plan.rows.size - 1
  spec fits_straight = plan.fits() and track.arc is none and are_row_gaps_of(gaps, plan)
  claim result.size == plan.rows.size
  claim if fits_straight { are_tight_bands(result, plan) }
  claim never panics

  var bands = List<Band>()
  for i, row in plan.rows {
    depth = deepest(plan.members(row))
    rise = plan.stacking.rise(depth)
    (above, below) = track.reach(rise, depth - rise)
    baseline = if i == 0 { above } else { max(above, bands[i - 1].baseline + gaps[i - 1].tight) }
    prove if fits_straight {
      are_tight_bands(bands + [Band { baseline, above, below }], plan)
    } by {
      next_band_is_tight(Band { baseline, above, below }, bands, gaps, plan)
    }

    bands.push(Band { baseline, above, below })
  }

  bands
}

// The last row isn't always the one that reaches furthest.
fn extent(bands: [Band]) -> F64 {
  claim never panics

  greatest(bands, band => band.baseline + band.below)
}
