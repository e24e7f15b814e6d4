// What the two searches for rows keep true as they go.

part of rows

spec fn are_linked(breaks: [Break], pieces: [Piece], room: Room) -> Bool {
  1 <= breaks.size <= pieces.size + 1
    and every end in 1..breaks.size { breaks[end].previous < end }
    and every i in 0..breaks.size - 1 { not is_too_large(pieces[i], room) }
}

// Says whether `rows` are the last rows, in reverse, and `end` is where the one before them ends.
spec fn leads_back(rows: [Row], end: Int, breaks: [Break]) -> Bool {
  0 <= end < breaks.size
    and end == (if rows.size == 0 { breaks.size - 1 } else { rows[rows.size - 1].start })
    and every i, row in rows {
      row.end == (if i == 0 { breaks.size - 1 } else { rows[i - 1].start })
        and row.start < row.end < breaks.size
        and row.start == breaks[row.end].previous
    }
}

spec fn is_bounded(cost: Cost, cards: Int) -> Bool { 0 <= cost.split_groups <= cost.rows <= cards }

spec fn has_best_end(
  start: Int,
  end: Int,
  costs: [Cost],
  pieces: [Piece],
  stacking: Stacking,
  room: Room,
) -> Bool {
  0 <= start < end <= pieces.size < costs.size
    and end <= furthest_end(pieces, start, stacking, room)
    and costs[start].rows == costs[end].rows + 1
    and costs[start].split_groups
      == costs[end].split_groups
        + if end < pieces.size and pieces[end - 1].group == pieces[end].group { 1 } else { 0 }
}

pub proof fn runs_are_in_order(rows: [Row], count: Int) {
  require are_runs(rows, count)

  claim every j in 0..rows.size {
    every i in 0..j { rows[i].end <= rows[j].start }
  }

  claim every row in rows { row.end <= cards_in(rows, rows.size) }
}
