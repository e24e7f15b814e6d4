// Decides how far apart the rows are. Each row takes up a band across the box.

import ./options { Options }
import ./piece { deepest, deepest_kept, greatest }
import ./plan { Plan }
import ./rows { Row }
import ./spacing { Demand, margin, widen }
import ./track { Track }

pub data Band {
  baseline: F64,  // The line that the row's cards line up on, measured from the top of the box.
  above: F64,     // How far they reach above it.
  below: F64,
  headroom: F64 = 0.0,  // How far one can be lifted without harm.
}

// What's wanted of the distance from one row's baseline to the next one's.
data Gap {
  tight: F64,
  relaxed: F64,
  under_lift: F64,  // How much of it a card that's lifted from the second row has to leave.
  wish: Wish,
}

// In the order that they're granted.
type Wish = uncover_selected | part_from_selected | spread

fn Gap.between(first: Row, second: Row, plan: Plan, track: Track, options: Options) -> Gap {
  (lower, upper) = plan.stacking.between_rows.lower_first(first, second)
  tight = deepest_kept(plan.members(lower))
  clear = deepest(plan.members(lower))
  Gap {
    tight: track.row_step(tight),
    relaxed: track.row_step(clear * (1.0 + margin) + full_lift(second, plan, options)),
    // There's no sense in lifting a card further under the row before it.
    under_lift: track.row_step(if lower == first { tight } else { clear }),
    wish: if has_selected(plan, lower) {
      :uncover_selected
    } else if has_selected(plan, upper) {
      :part_from_selected
    } else {
      :spread
    },
  }
}

fn has_selected(plan: Plan, row: Row) -> Bool { plan.members(row).any(piece => piece.is_selected) }

fn full_lift(row: Row, plan: Plan, options: Options) -> F64 {
  deepest(plan.members(row)) * options.lift
}

fn gaps_of(plan: Plan, track: Track, options: Options) -> List<Gap> {
  rows = plan.rows
  List.filled_by(rows.size - 1, i => Gap.between(rows[i], rows[i + 1], plan, track, options))
}

pub fn depth_demand(plan: Plan, track: Track, options: Options) -> Demand {
  gaps = gaps_of(plan, track, options)
  least = extent(tight_bands(plan, track, gaps))
  wishes = full_lift(plan.rows[0], plan, options) + gaps.sum(gap => gap.relaxed - gap.tight)
  Demand { least, most: least + wishes }
}

pub fn bands_of(plan: Plan, track: Track, depth: F64, options: Options) -> List<Band> {
  proved require plan.rows.size > 0
  claim result.size == plan.rows.size
  claim never panics

  gaps = gaps_of(plan, track, options)
  var bands = tight_bands(plan, track, gaps)
  var spare = max(depth - extent(bands), 0.0)

  // This is set aside even when nothing is selected, so that a selection doesn't shift the row.
  first_lift = min(full_lift(plan.rows[0], plan, options), spare / F64(plan.rows.size))
  spare -= first_lift

  var lines = bands.map(band => band.baseline)
  for wish in Wish.all {
    growth = List.filled_by(gaps.size, i => {
      if gaps[i].wish == wish { max(gaps[i].relaxed - (lines[i + 1] - lines[i]), 0.0) } else { 0.0 }
    })

    spare = widen(edit lines, growth, spare, plan.room.scale)
  }

  for i, line in lines { bands[i].baseline = line }
  top = max((depth - extent(bands)) / 2.0, first_lift)
  for i, edit band in bands {
    band.baseline += top
    band.headroom = band.baseline - band.above
    if i > 0 {
      free = max(lines[i] - lines[i - 1] - gaps[i - 1].under_lift, 0.0)
      band.headroom = min(band.headroom, free * track.slant())
    }
  }

  bands
}

fn tight_bands(plan: Plan, track: Track, gaps: [Gap]) -> List<Band> {
  var bands = List<Band>()
  for i, row in plan.rows {
    depth = deepest(plan.members(row))
    rise = plan.stacking.rise(depth)
    (above, below) = track.reach(rise, depth - rise)
    baseline = if i == 0 { above } else { max(above, bands[i - 1].baseline + gaps[i - 1].tight) }
    bands.push(Band { baseline, above, below })
  }

  bands
}

// The last row isn't always the one that reaches furthest.
fn extent(bands: [Band]) -> F64 { greatest(bands, band => band.baseline + band.below) }
