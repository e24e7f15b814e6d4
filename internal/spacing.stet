// Decides how far apart the cards of one row are. They start as tight as their regions allow, and
// the spare room then goes to one wish after another until it runs out.

import ./options { Options }
import ./piece { Piece, step_showing, tight_step }
import ./stacking { OnTop }

// The space between cards or rows that are fully parted, as a fraction of their size.
pub const margin = 0.05

// Widens each gap between `positions` by its `growth`, or by the same fraction of each if `spare`
// doesn't cover them all. Returns the room that's left.
pub fn widen(edit positions: [F64], growth: [F64], spare: F64) -> F64 {
  require growth.size == positions.size - 1

  total = growth.sum()
  if total <= 0.0 or spare <= 0.0 { return spare }

  // Scaling the running sum, and not each gap, keeps rounding from building up along the row.
  fraction = min(spare / total, 1.0)
  var before = 0.0
  for gap, extra in growth {
    before += extra
    positions[gap + 1] += before * fraction
  }

  max(spare - total, 0.0)
}

// In the order that they're granted, so the last is the first to be squeezed.
type Wish = uncover_selected | part_from_selected | part_groups | spread_face_up | spread_face_down

// Returns the distance that a wish wants between two neighbors' centers, or none if it isn't about
// them.
fn Wish.step(self, lower: Piece, upper: Piece, options: Options) -> F64? {
  group_gap = if lower.group == upper.group { 0.0 } else { lower.length * options.group_gap }
  tight = step_showing(lower.kept_length, lower, upper)
  relaxed = max(tight, step_showing(lower.length * options.spread, lower, upper))
  clear = (lower.length + upper.length) / 2.0 * (1.0 + margin)
  match self {
    :uncover_selected => if lower.is_selected { clear } else { none }
    :part_from_selected => if upper.is_selected { clear } else { none }
    :part_groups => tight + group_gap
    :spread_face_up => if lower.is_face_down { none } else { relaxed + group_gap }
    :spread_face_down => if lower.is_face_down { relaxed + group_gap } else { none }
  }
}

// Returns each card's center, measured from the middle of a track that's `length` long.
pub fn centers(row: [Piece], on_top: OnTop, length: F64, options: Options) -> List<F64> {
  require not row.is_empty()

  last = row.size - 1
  var steps = List.filled_by(last, gap => tight_step(row[gap], row[gap + 1], on_top))
  var positions: List<F64> = [row[0].length / 2.0]
  for gap, step in steps { positions.push(positions[gap] + step) }

  var spare = length - (positions[last] + row[last].length / 2.0)
  for wish in Wish.all {
    var growth = List.filled(last, 0.0)
    for gap in 0..last {
      (lower, upper) = on_top.lower_first(row[gap], row[gap + 1])
      if wish.step(lower, upper, options) is some(wanted) and wanted > steps[gap] {
        growth[gap] = wanted - steps[gap]
        steps[gap] = wanted
      }
    }

    spare = widen(edit positions, growth, spare)
  }

  start = spare * options.align.lead() - length / 2.0
  positions.map(position => start + position)
}
