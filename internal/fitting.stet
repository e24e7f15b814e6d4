// What it means for rows to fit. The claims on the count of cards are in these terms.

part of rows

// Says whether the rows follow on from each other, from the first of `count` cards.
pub spec fn are_runs(rows: [Row], count: Int) -> Bool {
  every i, row in rows {
    row.start == cards_in(rows, i) and row.start < row.end <= count
  }
}

// The number of cards in the first `count` rows.
pub spec fn cards_in(rows: [Row], count: Int) -> Int {
  if 0 < count <= rows.size { rows[count - 1].end } else { 0 }
}

// Says whether these rows fit in the room, when they're straight and as tight as they can be.
pub spec fn can_hold(rows: [Row], pieces: [Piece], stacking: Stacking, room: Room) -> Bool {
  are_runs(rows, pieces.size) and every i, row in rows {
    fit_along(pieces, row.start, row.end, stacking, room)
      and bottom_of(pieces[row.start..row.end], depth_used(rows, i, pieces, stacking), stacking)
        <= room.depth
  }
}

pub spec fn fit_along(
  pieces: [Piece],
  start: Int,
  end: Int,
  stacking: Stacking,
  room: Room,
) -> Bool {
  0 <= start <= end <= pieces.size
    and every i in start..end { last_fits(pieces[start..i + 1], stacking, room) }
}

// Says whether the last of a row's members is in the room, when the row is as tight as it can be.
pub spec fn last_fits(members: [Piece], stacking: Stacking, room: Room) -> Bool {
  last = members.last() else return true
  not is_too_large(last, room)
    and (members.size == 1 or not last_center(members, stacking) + last.length / 2.0 > room.length)
}

pub spec fn last_center(members: [Piece], stacking: Stacking) -> F64 {
  last = members.last() else return 0.0
  if members.size == 1 { return last.length / 2.0 }

  step = tight_step(members[members.size - 2], last, stacking.in_row)
  next_center(last_center(members[..members.size - 1], stacking), step, last)
}

// How much depth the first `count` rows use up. Later rows may overlap the rest of them.
pub spec fn depth_used(rows: [Row], count: Int, pieces: [Piece], stacking: Stacking) -> F64 {
  if not 0 < count <= rows.size { return 0.0 }

  row = rows[count - 1]
  if not row.start <= row.end <= pieces.size { return 0.0 }
  used_with(pieces[row.start..row.end], depth_used(rows, count - 1, pieces, stacking), stacking)
}

pub spec fn used_with(members: [Piece], used: F64, stacking: Stacking) -> F64 {
  kept = used + kept_depth_of(members)
  if stacking.between_rows is :later { kept } else { max(kept, depth_of(members)) }
}

pub spec fn bottom_of(members: [Piece], used: F64, stacking: Stacking) -> F64 {
  if stacking.between_rows is :later {
    used + depth_of(members)
  } else {
    used_with(members, used, stacking)
  }
}

// What the claims on the search take for granted, and `Piece.of` provides.
pub spec fn suit(pieces: [Piece], stacking: Stacking, room: Room) -> Bool {
  are_ordinary(pieces) and 0.0 <= room.depth <= 1e21 and every piece in pieces {
    stacking.between_rows is :later or piece.kept_depth <= piece.depth
  }
}
