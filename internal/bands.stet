// Decides how far apart the rows are. Each row takes up a band across the box.

import ./piece { deepest, deepest_kept, greatest }
import ./plan { Plan }
import ./spacing { widen }

// The space between rows that have room not to overlap, as a fraction of a row's depth.
const row_margin = 0.08

// The baseline is the line that a row's cards line up on, measured from the top of the box.
pub data Band { baseline: F64, above: F64, below: F64 }

pub fn bands_of(plan: Plan, depth: F64) -> List<Band> {
  var bands = List<Band>(), growth = List<F64>()
  for number, row in plan.rows {
    above = plan.stacking.rise(deepest(plan.members(row)))
    below = deepest(plan.members(row)) - above
    var baseline = above
    if number > 0 {
      (lower, _) = plan.stacking.between_rows.lower_first(plan.rows[number - 1], row)
      previous = bands[number - 1].baseline
      baseline = max(baseline, previous + deepest_kept(plan.members(lower)))
      relaxed = deepest(plan.members(lower)) * (1.0 + row_margin)
      growth.push(max(relaxed - (baseline - previous), 0.0))
    }

    bands.push(Band { baseline, above, below })
  }

  var lines = bands.map(band => band.baseline)
  _ = widen(edit lines, growth, depth - extent(bands))
  for number, line in lines { bands[number].baseline = line }

  top = (depth - extent(bands)) / 2.0
  bands.map(band => Band { ..band, baseline: top + band.baseline })
}

// The last row isn't always the one that reaches furthest.
fn extent(bands: [Band]) -> F64 { greatest(bands, band => band.baseline + band.below) }
