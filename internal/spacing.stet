// Decides how far apart the cards of one row are. They start as tight as their regions allow, and
// the spare room then goes to one wish after another until it runs out.

part proofs/spacing, proofs/widening

import ./options { Options }
import ./piece { Piece, are_ordinary, greatest, next_center, step_showing, tight_step }
import ./plan { Plan }
import ./rows { Room, Row, fit_along, has_slack, last_center, last_fits, sum_keeps_order }
import ./stacking { OnTop, Stacking }
import ./track { Track }

// The space between cards or rows that are fully parted, as a fraction of their size.
pub const margin = 0.05

// Widens each gap between `positions` by its `growth`, or by the same fraction of each if `spare`
// doesn't cover them all. Returns the room that's left.
fn widen(edit positions: [F64], growth: [F64], spare: F64, scale: ProofOnly<F64>) -> F64 {
  require growth.size == positions.size - 1
  claim positions.size == old positions.size
  claim if are_positions(old positions, spare, scale) and is_growth(growth) {
    is_widened(positions, result, old positions, spare, scale * 1e-14)
  }

  // Room is passed on only by a wish that has had all that it wants.
  claim if growth.sum() > spare { result <= 0.0 }
  claim if spare <= 0.0 { identical(positions, old positions) and result == spare }

  total = growth.sum()
  if total <= 0.0 or spare <= 0.0 {
    proof nothing_is_widened(positions, spare, scale)
    return spare
  }

  // Scaling the running sum, and not each gap, keeps rounding from building up along the row.
  fraction = min(spare / total, 1.0)
  var before = 0.0
  for gap, extra in growth {
    invariant identical(before, growth[..gap].sum()) and positions.size == old positions.size

    before += extra
    positions[gap + 1] += before * fraction
  }

  proof shifts_widen(positions, old positions, growth, spare, scale)
  max(spare - total, 0.0)
}

spec fn are_positions(positions: [F64], spare: F64, scale: F64) -> Bool {
  1e-20 <= scale <= 1e20
    and -scale <= spare <= 3.0 * scale
    and every position in positions { 0.0 <= position <= 6.0 * scale }
}

spec fn is_growth(growth: [F64]) -> Bool {
  growth.size <= 10_000_000 and every extra in growth { 0.0 <= extra <= 1e22 }
}

// Says whether no gap has closed, and nothing has moved further than the room that was spent.
spec fn is_widened(now: [F64], spare: F64, was: [F64], was_spare: F64, error: F64) -> Bool {
  now.size == was.size
    and min(was_spare, 0.0) <= spare <= was_spare
    and every i in 0..now.size {
      was[i] <= now[i] and now[i] + spare <= was[i] + was_spare + error
    }
    and every i in 1..now.size { was[i] + now[i - 1] <= now[i] + was[i - 1] + error }
}

// In the order that they're granted, so the last is the first to be squeezed.
pub type CardWish =
  | uncover_selected
  | part_from_selected
  | part_groups
  | spread_face_up
  | spread_face_down

// Two neighbors, and the distances between their centers that might be wanted.
pub data CardGap {
  lower: Piece,
  upper: Piece,
  tight: F64,
  relaxed: F64,
  clear: F64,
  group_gap: F64,
}

pub fn card_gaps(row: Row, plan: Plan, track: Track, options: Options) -> List<CardGap> {
  proved require row.start < row.end <= plan.pieces.size
  claim result.size == row.end - row.start - 1
  claim if plan.is_straight(track, options) {
    are_card_gaps_of(result, plan.members(row), plan.stacking.in_row)
  }

  claim never panics

  members = plan.members(row)
  List.filled_by(members.size - 1, i => {
    (lower, upper) = plan.stacking.in_row.lower_first(members[i], members[i + 1])
    CardGap.between(lower, upper, track, options)
  })
}

fn CardGap.between(lower: Piece, upper: Piece, track: Track, options: Options) -> CardGap {
  claim if track.arc is none
      and lower.is_ordinary()
      and upper.is_ordinary()
      and 0.0 <= options.spread <= 1.0
      and 0.0 <= options.group_gap <= 1.0 {
    result.is_ordinary() and result.tight == step_showing(lower.kept_length, lower, upper)
  }

  tight = step_showing(lower.kept_length, lower, upper) + track.padding()
  CardGap {
    lower,
    upper,
    tight,
    relaxed: max(tight, step_showing(lower.length * options.spread, lower, upper)),
    clear: (lower.length + upper.length) / 2.0 * (track.stretch() + margin)
      + track.overhang(upper.length),
    group_gap: if lower.group == upper.group { 0.0 } else { lower.length * options.group_gap },
  }
}

// Returns the distance that a wish wants, or none if the wish isn't about this gap.
pub fn CardGap.step_for(self, wish: CardWish) -> F64? {
  match wish {
    :uncover_selected => if @lower.is_selected { @clear } else { none }
    :part_from_selected => if @upper.is_selected { @clear } else { none }
    :part_groups => @tight + @group_gap
    :spread_face_up => if @lower.is_face_down { none } else { @relaxed + @group_gap }
    :spread_face_down => if @lower.is_face_down { @relaxed + @group_gap } else { none }
  }
}

// The room that's needed, and enough for every wish whichever card is selected.
pub data Demand { least: F64, most: F64 }

pub fn length_demand(plan: Plan, track: Track, options: Options) -> Demand {
  var least = 0.0, most = 0.0
  for row in plan.rows {
    gaps = card_gaps(row, plan, track, options)
    ends = (plan.pieces[row.start].length + plan.pieces[row.end - 1].length) / 2.0
    opening = 2.0 * greatest(gaps, gap => gap.clear - gap.tight)
    least = max(least, ends + gaps.sum(gap => gap.tight))
    most = max(most, ends + gaps.sum(gap => gap.relaxed + gap.group_gap) + opening)
  }

  Demand { least, most }
}

// Says whether the cards are on a line of this length, and no two are closer than they may be.
pub spec fn are_spaced(
  centers: [F64],
  members: [Piece],
  on_top: OnTop,
  length: F64,
  scale: F64,
) -> Bool {
  centers.size == members.size
    and every i, center in centers { is_within_track(center, members[i].length, length, scale) }
    and every i in 1..centers.size {
      centers[i - 1] + tight_step(members[i - 1], members[i], on_top)
        <= centers[i] + scale * 1.8e-13
    }
}

pub spec fn is_within_track(center: F64, side: F64, length: F64, scale: F64) -> Bool {
  center.abs() <= 2.0 * scale
    and side <= 2.1 * scale
    and center.abs() + side / 2.0 <= length / 2.0 + scale * 5e-13
}

// Returns each card's center, measured from the middle of the track.
pub fn centers(row: Row, plan: Plan, track: Track, options: Options) -> List<F64> {
  proved require row.start < row.end <= plan.pieces.size
  spec fits_straight = plan.is_straight(track, options)
    and fit_along(plan.pieces, row.start, row.end, plan.stacking, plan.room)
  claim result.size == row.end - row.start
  claim if fits_straight {
    are_spaced(result, plan.members(row), plan.stacking.in_row, track.length, plan.room.scale)
  }

  claim never panics

  members = plan.members(row)
  gaps = card_gaps(row, plan, track, options)
  var steps = gaps.map(gap => gap.tight)
  var (positions, reach) = tight_positions(members, steps, plan)
  var spare = track.length - reach
  spec tight = positions
  spec first_spare = spare
  spec scale = plan.room.scale
  prove if fits_straight {
    are_tight(tight, spare, scale) and is_widened(tight, spare, tight, spare, error_after(0, scale))
  } by {
    tight_row_is_in_range(tight, reach, members, track.length, plan.stacking, plan.room)
    widening_starts(tight, spare, scale)
  }

  for granted, wish in CardWish.all {
    // Each wish adds a little rounding, but no more for a long row than for a short one.
    invariant if fits_straight {
      is_widened(positions, spare, tight, first_spare, error_after(granted, scale))
    }

    invariant if fits_straight {
      every step in steps { 0.0 <= step <= 1e22 }
    }

    growth = growth_for(wish, gaps, edit steps)
    spec was = positions
    spec was_spare = spare
    prove if fits_straight { are_positions(was, was_spare, scale) } by {
      widened_is_in_range(was, was_spare, tight, first_spare, granted, scale)
    }

    spare = widen(edit positions, growth, spare, plan.room.scale)
    prove if fits_straight {
      is_widened(positions, spare, tight, first_spare, error_after(granted + 1, scale))
    } by {
      widening_adds_up(positions, spare, was, was_spare, tight, first_spare, granted, scale)
    }
  }

  // A fan would look lopsided at one end of its arc, so there it's the arc that's aligned.
  lead = if track.arc is none { options.align.lead() } else { 0.5 }
  start = spare * lead - track.length / 2.0
  aligned = positions.map(position => start + position)
  prove if fits_straight {
    are_spaced(aligned, members, plan.stacking.in_row, track.length, scale)
  } by {
    aligned_row_is_spaced(
      aligned, positions, spare, lead, tight, reach, members, track.length, plan.stacking,
      plan.room,
    )
  }

  aligned
}

// Returns the centers in a row that starts at 0, and how far the row reaches.
fn tight_positions(members: [Piece], steps: [F64], plan: Plan) -> (List<F64>, F64) {
  proved require steps.size == members.size - 1
  spec fits_when_tight = can_be_tight(members, steps, plan.stacking, plan.room)
  claim result.0.size == members.size
  claim if fits_when_tight {
    is_tight_row(result.0, result.1, members, plan.stacking, plan.room)
  }

  claim never panics

  var positions: List<F64> = [members[0].length / 2.0]

  // Where many cards end at one place, rounding can leave the last of them short of the first.
  var reach = positions[0] + members[0].length / 2.0
  proof first_card_is_tight(members, steps, plan.stacking, plan.room)
  for i, step in steps {
    invariant if fits_when_tight {
      is_tight_row(positions, reach, members, plan.stacking, plan.room)
        and positions[i] <= last_center(members[..i + 1], plan.stacking)
    }

    proof next_card_is_tight(positions, reach, members, steps, plan.stacking, plan.room)
    positions.push(next_center(positions[i], step, members[i + 1]))
    reach = max(reach, positions[i + 1] + members[i + 1].length / 2.0)
  }

  (positions, reach)
}

// Returns how much a wish would add to each step, and raises `steps` to what it wants.
fn growth_for(wish: CardWish, gaps: [CardGap], edit steps: List<F64>) -> List<F64> {
  proved require steps.size == gaps.size
  spec is_ordinary = gaps.size <= 10_000_000
    and every gap in gaps { gap.is_ordinary() }
    and every step in old steps { 0.0 <= step <= 1e22 }
  claim result.size == gaps.size and steps.size == gaps.size
  claim if is_ordinary {
    is_growth(result) and every step in steps { 0.0 <= step <= 1e22 }
  }

  claim never panics

  var growth = List.filled(gaps.size, 0.0)
  for i, gap in gaps {
    if gap.step_for(wish) is some(wanted) and wanted > steps[i] {
      prove if is_ordinary { wanted <= 3e21 }
      growth[i] = wanted - steps[i]
      steps[i] = wanted
    }
  }

  growth
}
