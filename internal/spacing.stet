// Decides how far apart the cards of one row are. They start as tight as their regions allow, and
// the spare room then goes to one wish after another until it runs out.

import ./options { Options }
import ./piece { Piece, greatest, next_center, step_showing }
import ./plan { Plan }
import ./rows { Row }
import ./track { Track }

// The space between cards or rows that are fully parted, as a fraction of their size.
pub const margin = 0.05

// Widens each gap between `positions` by its `growth`, or by the same fraction of each if `spare`
// doesn't cover them all. Returns the room that's left.
pub fn widen(edit positions: [F64], growth: [F64], spare: F64) -> F64 {
  require growth.size == positions.size - 1
  claim positions.size == old positions.size

  total = growth.sum()
  if total <= 0.0 or spare <= 0.0 { return spare }

  // Scaling the running sum, and not each gap, keeps rounding from building up along the row.
  fraction = min(spare / total, 1.0)
  var before = 0.0
  for gap, extra in growth {
    before += extra
    positions[gap + 1] += before * fraction
  }

  max(spare - total, 0.0)
}

// In the order that they're granted, so the last is the first to be squeezed.
type Wish = uncover_selected | part_from_selected | part_groups | spread_face_up | spread_face_down

// Two neighbors, and the distances between their centers that might be wanted.
data Gap { lower: Piece, upper: Piece, tight: F64, relaxed: F64, clear: F64, group_gap: F64 }

fn gaps_in(row: Row, plan: Plan, track: Track, options: Options) -> List<Gap> {
  members = plan.members(row)
  List.filled_by(members.size - 1, i => {
    (lower, upper) = plan.stacking.in_row.lower_first(members[i], members[i + 1])
    tight = step_showing(lower.kept_length, lower, upper) + track.padding()
    Gap {
      lower,
      upper,
      tight,
      relaxed: max(tight, step_showing(lower.length * options.spread, lower, upper)),
      clear: (lower.length + upper.length) / 2.0 * (track.stretch() + margin)
        + track.overhang(upper.length),
      group_gap: if lower.group == upper.group { 0.0 } else { lower.length * options.group_gap },
    }
  })
}

// Returns the distance that a wish wants, or none if the wish isn't about this gap.
fn Gap.step_for(self, wish: Wish) -> F64? {
  match wish {
    :uncover_selected => if @lower.is_selected { @clear } else { none }
    :part_from_selected => if @upper.is_selected { @clear } else { none }
    :part_groups => @tight + @group_gap
    :spread_face_up => if @lower.is_face_down { none } else { @relaxed + @group_gap }
    :spread_face_down => if @lower.is_face_down { @relaxed + @group_gap } else { none }
  }
}

// The room that's needed, and enough for every wish whichever card is selected.
pub data Demand { least: F64, most: F64 }

pub fn length_demand(plan: Plan, track: Track, options: Options) -> Demand {
  var least = 0.0, most = 0.0
  for row in plan.rows {
    gaps = gaps_in(row, plan, track, options)
    ends = (plan.pieces[row.start].length + plan.pieces[row.end - 1].length) / 2.0
    opening = 2.0 * greatest(gaps, gap => gap.clear - gap.tight)
    least = max(least, ends + gaps.sum(gap => gap.tight))
    most = max(most, ends + gaps.sum(gap => gap.relaxed + gap.group_gap) + opening)
  }

  Demand { least, most }
}

// Returns each card's center, measured from the middle of the track.
pub fn centers(row: Row, plan: Plan, track: Track, options: Options) -> List<F64> {
  proved require row.start < row.end <= plan.pieces.size
  claim result.size == row.end - row.start
  claim never panics

  members = plan.members(row)
  gaps = gaps_in(row, plan, track, options)
  var steps = gaps.map(gap => gap.tight)
  var positions: List<F64> = [members[0].length / 2.0]

  // Where many cards end at one place, rounding can leave the last of them short of the first.
  var reach = positions[0] + members[0].length / 2.0
  for i, step in steps {
    positions.push(next_center(positions[i], step, members[i + 1]))
    reach = max(reach, positions[i + 1] + members[i + 1].length / 2.0)
  }

  var spare = track.length - reach
  for wish in Wish.all {
    var growth = List.filled(gaps.size, 0.0)
    for i, gap in gaps {
      if gap.step_for(wish) is some(wanted) and wanted > steps[i] {
        growth[i] = wanted - steps[i]
        steps[i] = wanted
      }
    }

    spare = widen(edit positions, growth, spare)
  }

  // A fan would look lopsided at one end of its arc, so there it's the arc that's aligned.
  lead = if track.arc is none { options.align.lead() } else { 0.5 }
  start = spare * lead - track.length / 2.0
  positions.map(position => start + position)
}
