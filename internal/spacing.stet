// Decides how far apart the cards of one row are. They start as tight as their regions allow, and
// the spare room then goes to one wish after another until it runs out.

import ./options { Options }
import ./piece { Piece, step_showing, tight_step }

// Widens each gap between `positions` by its wish, or by the same fraction of each wish if `spare`
// doesn't cover them all. Returns the room that's left.
pub fn widen(edit positions: [F64], wishes: [F64], spare: F64) -> F64 {
  require wishes.size == positions.size - 1

  total = wishes.sum()
  if total <= 0.0 or spare <= 0.0 { return spare }

  // Scaling the running sum, and not each wish, keeps rounding from building up along the row.
  fraction = min(spare / total, 1.0)
  var before = 0.0
  for gap, wish in wishes {
    before += wish
    positions[gap + 1] += before * fraction
  }

  max(spare - total, 0.0)
}

// Returns each card's center, measured from the middle of a track that's `length` long.
pub fn centers(row: [Piece], length: F64, options: Options) -> List<F64> {
  require not row.is_empty()

  var positions: List<F64> = [row[0].length / 2.0], wishes = List<F64>()
  for i in 1..row.size {
    tight = tight_step(row[i - 1], row[i])
    relaxed = step_showing(row[i - 1].length * options.spread, row[i - 1], row[i])
    positions.push(positions[i - 1] + tight)
    wishes.push(max(relaxed - tight, 0.0))
  }

  last = row.size - 1
  spare = widen(edit positions, wishes, length - (positions[last] + row[last].length / 2.0))
  start = spare * options.align.lead() - length / 2.0
  positions.map(position => start + position)
}
