// Decides how many cards fit, and where one row ends and the next begins. It supposes that the rows
// are straight and as tight as their regions allow, which is the least room that they can take.

part fitting, rationing, shallowest, tidiest, proofs/rows

import ./piece {
  Piece, are_ordinary, deepest, deepest_kept, depth_of, depths_after_one_more,
  depths_are_the_greatest, greatest, kept_depth_of, next_center, tight_step, trimmed,
}
import ./stacking { Stacking }

// Proofs measure rounding against `scale`, which is the box's largest coordinate.
pub data Room { length: F64, depth: F64, scale: ProofOnly<F64> }

pub spec fn Room.is_ordinary(self) -> Bool {
  1e-20 <= @scale <= 1e20 and 0.0 <= @length <= 2.1 * @scale and 0.0 <= @depth <= 2.1 * @scale
}

// Says whether the room is the side of the box, and at most a quarter of the tolerance more.
pub spec fn has_slack(side: F64, room: F64, scale: F64) -> Bool {
  0.0 <= side <= room <= 2.1 * scale and room <= side + scale * 2.6e-13
}

// Returns how far apart rounding can put two sums over `count` cards, along a side of the room.
// Choices that are this close are a tie, or a layout would flicker as its box moved.
pub fn tie_margin(side: F64, count: Size) -> F64 { side * F64(count) * 1e-12 }

// The cards in `start..end`.
pub data Row { start: Size, end: Size }

// Returns rows that hold as many of the pieces as any rows can, starting with the first. It's
// inline since otherwise a long hand takes about 7% more instructions.
pub inline fn choose_rows(pieces: [Piece], stacking: Stacking, room: Room) -> List<Row> {
  claim are_runs(result, pieces.size)
  claim if suit(pieces, stacking, room) { can_hold(result, pieces, stacking, room) }
  claim every rows: List<Row> {
    if suit(pieces, stacking, room) and can_hold(rows, pieces, stacking, room) {
      cards_in(rows, rows.size) <= cards_in(result, result.size)
    }
  }

  claim never panics

  if pieces.is_empty() { return [] }

  // One row that holds every card can't be bettered, so most hands need no search.
  if furthest_end(pieces, 0, stacking, room) == pieces.size {
    prove if suit(pieces, stacking, room) {
      bottom_of(pieces[0..pieces.size], 0.0, stacking) <= room.depth
    } by {
      one_row_fits_across(pieces[0..pieces.size], stacking, room)
    }

    return [Row { start: 0, end: pieces.size }]
  }

  // The count comes first, and the rest only chooses among rows that hold that many.
  shallowest = shallowest_rows(pieces, stacking, room, margin: 0.0)
  count = shallowest.last()?.end else return []
  if tidiest_that_fit(pieces[..count], shallowest.size, stacking, room) is some(tidiest) {
    return tidiest
  }

  // Failing that, the rows take the least depth. The exact search lets rounding break its ties, so
  // it's repeated with a margin, which mustn't cost a card.
  steady = shallowest_rows(pieces, stacking, room, tie_margin(room.depth, count))
  if steady.last()?.end == count { steady } else { shallowest }
}

// Returns the tidiest rows that hold all of the pieces, or none if they're too deep for the room.
// `most_rows` are known to be enough.
fn tidiest_that_fit(
  pieces: [Piece],
  most_rows: Size,
  stacking: Stacking,
  room: Room,
) -> List<Row>? {
  proved require pieces.size > 0, every piece in pieces { not is_too_large(piece, room) }
  claim if result is some(rows) {
    can_hold(rows, pieces, stacking, room) and cards_in(rows, rows.size) == pieces.size
  }

  claim never panics

  // Any hand gets the rows that are tidiest by the room's length alone, if they fit its depth too.
  breaking = Breaking(pieces, stacking, room)
  by_length = breaking.tidiest_by_length()
  if fit_across(pieces, by_length, stacking, room) { return by_length }

  // If they don't, only cards of one depth get a choice among all the rows that fit both ways.
  if not have_one_depth(pieces) { return none }
  both_ways = try breaking.tidiest_both_ways(most_rows)
  if fit_across(pieces, both_ways, stacking, room) { both_ways } else { none }
}

fn have_one_depth(pieces: [Piece]) -> Bool {
  every i in 1..pieces.size { pieces[i].depth == pieces[0].depth }
}

// Returns the end of the longest row that begins at `start` and fits in the room by itself.
fn furthest_end(pieces: [Piece], start: Size, stacking: Stacking, room: Room) -> Size {
  proved require start < pieces.size
  claim start <= result <= pieces.size
  claim every i in start..result { not is_too_large(pieces[i], room) }
  claim fit_along(pieces, start, result, stacking, room)
  claim result == pieces.size or not last_fits(pieces[start..result + 1], stacking, room)
  claim result > start or is_too_large(pieces[start], room)

  var center = pieces[start].length / 2.0
  for i in start..pieces.size {
    invariant identical(center, last_center(pieces[start..max(i, start + 1)], stacking))
    invariant fit_along(pieces, start, i, stacking, room)

    piece = pieces[i]
    if i > start {
      center = next_center(center, tight_step(pieces[i - 1], piece, stacking.in_row), piece)
      if center + piece.length / 2.0 > room.length { return i }
    }

    // Rounding could let a card into a row though it's a hair too long for one of its own.
    if is_too_large(piece, room) { return i }
  }

  pieces.size
}

fn is_too_large(piece: Piece, room: Room) -> Bool {
  piece.length > room.length or piece.depth > room.depth
}

// Returns the depth that's used up once a row is added, or none if it would leave the room.
fn depth_after(used: F64, depth: F64, kept_depth: F64, stacking: Stacking, room: Room) -> F64? {
  match stacking.between_rows {
    // The row begins at `used`, and the next one may cover all that it doesn't keep.
    :later => if used + depth <= room.depth { used + kept_depth } else { none }
    // What the row keeps begins at `used`, and the rest of it is tucked under the earlier rows.
    :earlier => {
      bottom = max(used + kept_depth, depth)
      if bottom <= room.depth { bottom } else { none }
    }
  }
}

fn fit_across(pieces: [Piece], rows: [Row], stacking: Stacking, room: Room) -> Bool {
  proved require are_runs(rows, pieces.size)
  claim if result {
    every i, row in rows {
      bottom_of(pieces[row.start..row.end], depth_used(rows, i, pieces, stacking), stacking)
        <= room.depth
    }
  }

  claim never panics

  var used = 0.0
  for at, row in rows {
    invariant identical(used, depth_used(rows, at, pieces, stacking))
    invariant every i in 0..at {
      bottom_of(pieces[rows[i].start..rows[i].end], depth_used(rows, i, pieces, stacking), stacking)
        <= room.depth
    }

    members = pieces[row.start..row.end]
    used =
      depth_after(used, deepest(members), deepest_kept(members), stacking, room) else return false
  }

  true
}
