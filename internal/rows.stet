// Decides how many cards fit, and where one row ends and the next begins. It supposes that the rows
// are straight and as tight as their regions allow, which is the least room that they can take.

part fitting, rationing, proofs/rows

import ./piece {
  Piece, are_ordinary, deepest, deepest_kept, depth_of, depths_after_one_more,
  depths_are_the_greatest, greatest, kept_depth_of, next_center, tight_step, trimmed,
}
import ./stacking { Stacking }

// Proofs measure rounding against `scale`, which is the box's largest coordinate.
pub data Room { length: F64, depth: F64, scale: ProofOnly<F64> }

pub spec fn Room.is_ordinary(self) -> Bool {
  1e-20 <= @scale <= 1e20 and 0.0 <= @length <= 2.1 * @scale and 0.0 <= @depth <= 2.1 * @scale
}

// Says whether the room is the side of the box, and at most a quarter of the tolerance more.
pub spec fn has_slack(side: F64, room: F64, scale: F64) -> Bool {
  0.0 <= side <= room <= 2.1 * scale and room <= side + scale * 2.6e-13
}

// Returns how far apart rounding can put two sums over `count` cards, along a side of the room.
// Choices that are this close are a tie, or a layout would flicker as its box moved.
pub fn tie_margin(side: F64, count: Size) -> F64 { side * F64(count) * 1e-12 }

// The cards in `start..end`.
pub data Row { start: Size, end: Size }

// Returns rows that hold as many of the pieces as any rows can, starting with the first.
pub fn split(pieces: [Piece], stacking: Stacking, room: Room) -> List<Row> {
  claim are_runs(result, pieces.size)
  claim if suit(pieces, stacking, room) { can_hold(result, pieces, stacking, room) }
  claim every rows: List<Row> {
    if suit(pieces, stacking, room) and can_hold(rows, pieces, stacking, room) {
      cards_in(rows, rows.size) <= cards_in(result, result.size)
    }
  }

  claim never panics

  if pieces.is_empty() { return [] }
  if furthest_end(pieces, 0, stacking, room) == pieces.size {
    prove if suit(pieces, stacking, room) {
      bottom_of(pieces[0..pieces.size], 0.0, stacking) <= room.depth
    } by {
      one_row_fits_across(pieces[0..pieces.size], stacking, room)
    }

    return [Row { start: 0, end: pieces.size }]
  }

  shallowest = shallowest_rows(pieces, stacking, room, margin: 0.0)
  count = shallowest.last()?.end else return []
  tidiest = tidiest_rows(pieces[..count], stacking, room)
  if fit_across(pieces, tidiest, stacking, room) { return tidiest }
  if have_one_depth(pieces[..count])
      and rationed_rows(pieces[..count], shallowest.size, stacking, room) is some(rationed)
      and fit_across(pieces, rationed, stacking, room) {
    return rationed
  }

  // The count needs the exact search, but that lets rounding break the ties.
  steady = shallowest_rows(pieces, stacking, room, tie_margin(room.depth, count))
  if steady.last()?.end == count { steady } else { shallowest }
}

// Returns the end of the longest row that begins at `start` and fits in the room by itself.
fn furthest_end(pieces: [Piece], start: Size, stacking: Stacking, room: Room) -> Size {
  proved require start < pieces.size
  claim start <= result <= pieces.size
  claim every i in start..result { not is_too_large(pieces[i], room) }
  claim fit_along(pieces, start, result, stacking, room)
  claim result == pieces.size or not last_fits(pieces[start..result + 1], stacking, room)
  claim result > start or is_too_large(pieces[start], room)

  var center = pieces[start].length / 2.0
  for i in start..pieces.size {
    invariant identical(center, last_center(pieces[start..max(i, start + 1)], stacking))
    invariant fit_along(pieces, start, i, stacking, room)

    piece = pieces[i]
    if i > start {
      center = next_center(center, tight_step(pieces[i - 1], piece, stacking.in_row), piece)
      if center + piece.length / 2.0 > room.length { return i }
    }

    // Rounding could let a card into a row though it's a hair too long for one of its own.
    if is_too_large(piece, room) { return i }
  }

  pieces.size
}

fn is_too_large(piece: Piece, room: Room) -> Bool {
  piece.length > room.length or piece.depth > room.depth
}

// Returns the depth that's used up once a row is added, or none if it would leave the room.
fn depth_after(used: F64, depth: F64, kept_depth: F64, stacking: Stacking, room: Room) -> F64? {
  match stacking.between_rows {
    // The row begins at `used`, and the next one may cover all that it doesn't keep.
    :later => if used + depth <= room.depth { used + kept_depth } else { none }
    // What the row keeps begins at `used`, and the rest of it is tucked under the earlier rows.
    :earlier => {
      bottom = max(used + kept_depth, depth)
      if bottom <= room.depth { bottom } else { none }
    }
  }
}

fn fit_across(pieces: [Piece], rows: [Row], stacking: Stacking, room: Room) -> Bool {
  proved require are_runs(rows, pieces.size)
  claim if result {
    every i, row in rows {
      bottom_of(pieces[row.start..row.end], depth_used(rows, i, pieces, stacking), stacking)
        <= room.depth
    }
  }

  claim never panics

  var used = 0.0
  for at, row in rows {
    invariant identical(used, depth_used(rows, at, pieces, stacking))
    invariant every i in 0..at {
      bottom_of(pieces[rows[i].start..rows[i].end], depth_used(rows, i, pieces, stacking), stacking)
        <= room.depth
    }

    members = pieces[row.start..row.end]
    used =
      depth_after(used, deepest(members), deepest_kept(members), stacking, room) else return false
  }

  true
}

// The best way to lay out the cards before some break: the depth it takes, and its last row's
// start.
data Break { used: F64, previous: Size }

// Filling each row in turn isn't enough, since two deep cards take less room in one row than in
// two. So this finds the least depth that reaches each break, ignoring gains of up to `margin`.
fn shallowest_rows(pieces: [Piece], stacking: Stacking, room: Room, margin: F64) -> List<Row> {
  spec is_exact = suit(pieces, stacking, room) and margin == 0.0
  claim can_hold(result, pieces, stacking, room)
  claim every i in 0..cards_in(result, result.size) { not is_too_large(pieces[i], room) }
  claim every rows: List<Row> {
    if is_exact and can_hold(rows, pieces, stacking, room) {
      cards_in(rows, rows.size) <= cards_in(result, result.size)
    }
  }

  claim never panics

  var breaks: List<Break> = [Break { used: 0.0, previous: 0 }]
  for start in 0..pieces.size {
    invariant are_linked(breaks, start, pieces, stacking, room)
    invariant if is_exact { are_least(breaks, start, pieces, stacking, room) }

    before = breaks.get(start)?.used else break
    var depth = 0.0, kept_depth = 0.0
    for last in start..furthest_end(pieces, start, stacking, room) {
      invariant are_linked(breaks, start + 1, pieces, stacking, room) and last < breaks.size
      invariant identical(before, breaks[start].used)
      invariant identical(depth, depth_of(pieces[start..last]))
        and identical(kept_depth, kept_depth_of(pieces[start..last]))
      invariant if is_exact {
        are_least(breaks, start, pieces, stacking, room) and every end in start + 1..last + 1 {
          has_tried(breaks, start, end, pieces, stacking, room)
        }
      }

      proof depths_after_one_more(pieces, start, last)
      depth = max(depth, pieces[last].depth)
      kept_depth = max(kept_depth, pieces[last].kept_depth)
      proof longer_rows_are_no_shallower(pieces, start, last + 1, before, stacking, room)
      used = depth_after(before, depth, kept_depth, stacking, room) else break
      if last + 1 == breaks.size {
        breaks.push(Break { used, previous: start })
      } else if is_gain(used, breaks[last + 1].used, margin) {
        breaks[last + 1] = Break { used, previous: start }
      }
    }
  }

  var rows = List<Row>(), end = breaks.size - 1
  while end > 0 {
    invariant leads_back(rows, end, breaks)

    rows.push(Row { start: breaks[end].previous, end })
    end = breaks[end].previous
  }

  proof linked_rows_fit(rows.reversed(), breaks, pieces, stacking, room)
  prove every other: List<Row> {
    if is_exact and can_hold(other, pieces, stacking, room) {
      cards_in(other, other.size) < breaks.size
    }
  } by {
    no_rows_beat_the_breaks(other, other.size, breaks, pieces, stacking, room)
  }

  rows.reversed()
}

fn is_gain(used: F64, best: F64, margin: F64) -> Bool {
  claim if margin == 0.0 { result == (used < best) }

  used + margin < best
}

data Cost { rows: Int, split_groups: Int }

Cost is Ordered

// Returns the fewest rows, whatever their depth. Of those it takes the ones that split the fewest
// groups, and then it shares the cards out evenly. Each piece has to fit in the room by itself.
fn tidiest_rows(pieces: [Piece], stacking: Stacking, room: Room) -> List<Row> {
  proved require every piece in pieces { not is_too_large(piece, room) }
  claim are_runs(result, pieces.size) and cards_in(result, result.size) == pieces.size
  claim every row in result { fit_along(pieces, row.start, row.end, stacking, room) }
  claim never panics

  // For each start, the least that the cards from there on can cost.
  var costs = List.filled(pieces.size + 1, Cost { rows: 0, split_groups: 0 })

  // Remembering the end that gave each cost shows that the second loop finds one.
  spec var best_ends = range_list(0, pieces.size)
  for start in reverse 0..pieces.size {
    invariant every i in start..pieces.size + 1 { is_bounded(costs[i], pieces.size - i) }
    invariant every i in start..pieces.size {
      has_best_end(i, best_ends[i], costs, pieces, stacking, room)
    }

    var least = cost_of_break(pieces, costs, start + 1)
    spec var best = start + 1
    for end in start + 2..furthest_end(pieces, start, stacking, room) + 1 {
      invariant start < best <= furthest_end(pieces, start, stacking, room)
      invariant least == cost_of_break(pieces, costs, best)

      spec best = if cost_of_break(pieces, costs, end) < least { end } else { best }
      least = min(least, cost_of_break(pieces, costs, end))
    }

    spec best_ends = best_ends.with_item_at(start, best)

    costs[start] = least
  }

  length_left = lengths_left(pieces)
  var rows = List<Row>(), start = 0
  while start < pieces.size {
    invariant are_runs(rows, pieces.size) and cards_in(rows, rows.size) == start

    var ends = List<Size>()
    spec best = best_ends[start]
    for end in reverse start + 1..furthest_end(pieces, start, stacking, room) + 1 {
      invariant every kept in ends { start < kept <= furthest_end(pieces, start, stacking, room) }
      invariant end > best or ends.size > 0

      if cost_of_break(pieces, costs, end) == costs[start] { ends.push(end) }
    }

    end = evenest_end(ends, start, costs[start].rows, length_left, room)
    rows.push(Row { start, end })
    start = end
  }

  rows
}

// For each start, returns the length that the cards from there on need.
fn lengths_left(pieces: [Piece]) -> List<F64> {
  var left = List.filled(pieces.size + 1, 0.0)
  for i in reverse 0..pieces.size { left[i] = left[i + 1] + pieces[i].kept_length }
  left
}

// Returns the end that gives a row the nearest to an equal share of the length that's left. On a
// tie, it's the first of `ends`, so those of longer rows go first.
fn evenest_end(ends: [Size], start: Size, rows_left: Int, length_left: [F64], room: Room) -> Size {
  proved require ends.size > 0,
    start < length_left.size,
    every end in ends { end < length_left.size }
  claim ends.has(result)
  claim never panics

  even_rest = length_left[start] - length_left[start] / F64(rows_left)
  var end = ends[0]
  for other in ends {
    gain = (length_left[end] - even_rest).abs() - (length_left[other] - even_rest).abs()
    if gain > tie_margin(room.length, length_left.size - 1) { end = other }
  }

  end
}

// Returns the cost of a row that ends at `end`, together with all the rows after it.
fn cost_of_break(pieces: [Piece], costs: [Cost], end: Size) -> Cost {
  proved require 0 < end <= pieces.size < costs.size, is_bounded(costs[end], pieces.size - end)
  claim never panics

  Cost { rows: costs[end].rows + 1, split_groups: costs[end].split_groups + splits_at(pieces, end) }
}

// Returns 1 if a row that ends here splits a group, or else 0.
fn splits_at(pieces: [Piece], end: Size) -> Int {
  if 0 < end < pieces.size and pieces[end - 1].group == pieces[end].group { 1 } else { 0 }
}
