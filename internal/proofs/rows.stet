// What the searches for rows keep true as they go.

part of rows

// Says whether each break is reached by a row that fits, and that starts before `done`.
spec fn are_linked(
  breaks: [Break],
  done: Int,
  pieces: [Piece],
  stacking: Stacking,
  room: Room,
) -> Bool {
  1 <= breaks.size <= pieces.size + 1
    and identical(breaks[0].used, 0.0)
    and every end in 1..breaks.size {
      breaks[end].previous < done and is_linked(breaks, end, pieces, stacking, room)
    }
    and every i in 0..breaks.size - 1 { not is_too_large(pieces[i], room) }
}

spec fn is_linked(
  breaks: [Break],
  end: Int,
  pieces: [Piece],
  stacking: Stacking,
  room: Room,
) -> Bool {
  if not 0 < end < breaks.size { return false }

  start = breaks[end].previous
  start < end
    and fit_along(pieces, start, end, stacking, room)
    and bottom_of(pieces[start..end], breaks[start].used, stacking) <= room.depth
    and identical(breaks[end].used, used_with(pieces[start..end], breaks[start].used, stacking))
}

// Says whether no row that starts before `done` reaches a break in less depth than it has.
spec fn are_least(
  breaks: [Break],
  done: Int,
  pieces: [Piece],
  stacking: Stacking,
  room: Room,
) -> Bool {
  done <= breaks.size and every entry in breaks { entry.used >= 0.0 } and every start in 0..done {
    every end in start + 1..pieces.size + 1 {
      has_tried(breaks, start, end, pieces, stacking, room)
    }
  }
}

spec fn has_tried(
  breaks: [Break],
  start: Int,
  end: Int,
  pieces: [Piece],
  stacking: Stacking,
  room: Room,
) -> Bool {
  if not (start < breaks.size and fit_along(pieces, start, end, stacking, room)) { return true }

  if bottom_of(pieces[start..end], breaks[start].used, stacking) <= room.depth {
    end < breaks.size
      and breaks[end].used <= used_with(pieces[start..end], breaks[start].used, stacking)
  }
}

proof fn longer_rows_are_no_shallower(
  pieces: [Piece],
  start: Int,
  end: Int,
  used: F64,
  stacking: Stacking,
  room: Room,
) {
  require 0 <= start < end <= pieces.size

  claim if suit(pieces, stacking, room) and used >= 0.0 {
    used_with(pieces[start..end], used, stacking) >= 0.0 and every further in end..pieces.size + 1 {
      bottom_of(pieces[start..end], used, stacking)
        <= bottom_of(pieces[start..further], used, stacking)
    }
  }

  if suit(pieces, stacking, room) and used >= 0.0 {
    spec short = pieces[start..end]
    depths_are_the_greatest(short)
    sum_keeps_order(used, kept_depth_of(short), used, kept_depth_of(short))
    prove every further in end..pieces.size + 1 {
      bottom_of(short, used, stacking) <= bottom_of(pieces[start..further], used, stacking)
    } by {
      depths_are_the_greatest(pieces[start..further])
      prove depth_of(short) <= depth_of(pieces[start..further])
      prove kept_depth_of(short) <= kept_depth_of(pieces[start..further])
    }
  }
}

pub proof fn one_row_fits_across(members: [Piece], stacking: Stacking, room: Room) {
  require suit(members, stacking, room), every piece in members { not is_too_large(piece, room) }

  claim bottom_of(members, 0.0, stacking) <= room.depth

  depths_are_the_greatest(members)
}

proof fn linked_rows_fit(
  rows: [Row],
  breaks: [Break],
  pieces: [Piece],
  stacking: Stacking,
  room: Room,
) {
  require are_linked(breaks, pieces.size + 1, pieces, stacking, room),
    are_runs(rows, breaks.size - 1)
  require every row in rows { row.start == breaks[row.end].previous }

  claim can_hold(rows, pieces, stacking, room)

  prove every i in 0..rows.size {
    identical(depth_used(rows, i, pieces, stacking), breaks[rows[i].start].used)
  }
}

proof fn no_rows_beat_the_breaks(
  rows: [Row],
  count: Int,
  breaks: [Break],
  pieces: [Piece],
  stacking: Stacking,
  room: Room,
) {
  require suit(pieces, stacking, room),
    can_hold(rows, pieces, stacking, room),
    0 <= count <= rows.size
  require breaks.size > 0,
    identical(breaks[0].used, 0.0),
    are_least(breaks, min(breaks.size, pieces.size), pieces, stacking, room)

  spec end = cards_in(rows, count)
  claim end < breaks.size and breaks[end].used <= depth_used(rows, count, pieces, stacking)

  if count > 0 {
    no_rows_beat_the_breaks(rows, count - 1, breaks, pieces, stacking, room)
    spec row = rows[count - 1]
    less_used_leaves_more(
      pieces[row.start..row.end],
      breaks[row.start].used,
      depth_used(rows, count - 1, pieces, stacking),
      stacking,
    )
  }
}

proof fn less_used_leaves_more(members: [Piece], less: F64, more: F64, stacking: Stacking) {
  require are_ordinary(members), 0.0 <= less <= more

  claim bottom_of(members, less, stacking) <= bottom_of(members, more, stacking)
  claim used_with(members, less, stacking) <= used_with(members, more, stacking)

  depths_are_the_greatest(members)
}

// The cards after the last row have no say in whether the rows fit.
pub proof fn later_cards_are_ignored(
  rows: [Row],
  pieces: [Piece],
  count: Int,
  stacking: Stacking,
  room: Room,
) {
  require 0 <= count <= pieces.size, are_runs(rows, count)

  claim can_hold(rows, pieces[..count], stacking, room) == can_hold(rows, pieces, stacking, room)
  claim every row in rows {
    fit_along(pieces[..count], row.start, row.end, stacking, room)
      == fit_along(pieces, row.start, row.end, stacking, room)
  }

  prove every i in 0..rows.size + 1 {
    identical(depth_used(rows, i, pieces[..count], stacking), depth_used(rows, i, pieces, stacking))
  }
}

// Says whether `rows` are the last rows, in reverse, and `end` is where the one before them ends.
spec fn leads_back(rows: [Row], end: Int, breaks: [Break]) -> Bool {
  0 <= end < breaks.size
    and end == (if rows.size == 0 { breaks.size - 1 } else { rows[rows.size - 1].start })
    and every i, row in rows {
      row.end == (if i == 0 { breaks.size - 1 } else { rows[i - 1].start })
        and row.start < row.end < breaks.size
        and row.start == breaks[row.end].previous
    }
}

spec fn is_bounded(cost: Cost, cards: Int) -> Bool { 0 <= cost.split_groups <= cost.rows <= cards }

spec fn Breaking.are_bounded(self, tails: [Tail]) -> Bool {
  every tail in tails { is_bounded(tail.cost, @pieces.size - tail.start) }
}

// Says whether the rows hold every card, and each is short enough for the room.
spec fn Breaking.is_filled_by(self, rows: [Row]) -> Bool {
  are_runs(rows, @pieces.size)
    and cards_in(rows, rows.size) == @pieces.size
    and every row in rows { fit_along(@pieces, row.start, row.end, @stacking, @room) }
}

// Says whether each of the costs from `first` on is that of some row, with the cards after it.
spec fn Breaking.are_reached(self, costs: [Cost], first: Int) -> Bool {
  0 <= first
    and costs.size == @pieces.size + 1
    and every i in first..costs.size { is_bounded(costs[i], @pieces.size - i) }
    and every start in first..@pieces.size {
      any end in start + 1..@row_ends[start] + 1 {
        costs[start] == costs[end].plus_row(@splits_at(start))
      }
    }
}

// Says whether `can_finish` ignores the depth, and allows only starts from which some row will do.
spec fn Breaking.never_strands(self, least: Cost, can_finish: fn(Size, Cost, F64) -> Bool) -> Bool {
  can_finish(0, least, 0.0) and every start in 0..@pieces.size + 1 {
    every budget: Cost {
      if budget.rows >= -start and budget.split_groups >= -start {
        every used: F64 {
          can_finish(start, budget, used) == can_finish(start, budget, 0.0)
        }
          and if start < @pieces.size and can_finish(start, budget, 0.0) {
            any end in start + 1..@row_ends[start] + 1 {
              can_finish(end, budget.minus_row(@splits_at(start)), 0.0)
            }
          }
      }
    }
  }
}

pub proof fn runs_are_in_order(rows: [Row], count: Int) {
  require are_runs(rows, count)

  claim every j in 0..rows.size {
    every i in 0..j { rows[i].end <= rows[j].start }
  }

  claim every row in rows { row.end <= cards_in(rows, rows.size) }
}

pub proof fn sum_keeps_order(a: F64, b: F64, more_a: F64, more_b: F64) {
  require 0.0 <= a <= more_a, 0.0 <= b <= more_b

  claim a <= a + b <= more_a + more_b

  prove a + b <= more_a + b
}
