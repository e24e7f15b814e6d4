// Decides how far apart the rows are. Each row takes up a band across the box.

import ./piece { Piece, deepest, deepest_kept, greatest }
import ./rows { Row }
import ./spacing { widen }

// The space between rows that have room not to overlap, as a fraction of a row's depth.
const row_margin = 0.08

// Returns the line that each row's cards hang from, measured from the top of the box.
pub fn baselines(pieces: [Piece], rows: [Row], depth: F64) -> List<F64> {
  require not rows.is_empty()

  depths = rows.map(row => deepest(pieces[row.start..row.end]))
  var lines: List<F64> = [0.0], growth = List<F64>()
  for gap, row in rows[..rows.size - 1] {
    tight = deepest_kept(pieces[row.start..row.end])
    lines.push(lines[gap] + tight)
    growth.push(depths[gap] * (1.0 + row_margin) - tight)
  }

  _ = widen(edit lines, growth, depth - extent(lines, depths))
  top = (depth - extent(lines, depths)) / 2.0
  lines.map(line => top + line)
}

// The last row isn't always the one that reaches furthest.
fn extent(lines: [F64], depths: [F64]) -> F64 {
  greatest(List.filled_by(lines.size, row => lines[row] + depths[row]), bottom => bottom)
}
