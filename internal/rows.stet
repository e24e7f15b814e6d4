// Decides how many cards fit, and where one row ends and the next begins. It supposes that the rows
// are straight and as tight as their regions allow, which is the least room that they can take.

part proofs/rows

import ./piece { Piece, deepest, deepest_kept, tight_step }
import ./stacking { Stacking }

pub data Room { length: F64, depth: F64 }

// The cards in `start..end`.
pub data Row { start: Size, end: Size }

// Says whether the rows follow on from each other, from the first of `count` cards.
pub spec fn are_runs(rows: [Row], count: Int) -> Bool {
  every i, row in rows {
    row.start == cards_in(rows, i) and row.start < row.end <= count
  }
}

// The number of cards in the first `count` rows.
pub spec fn cards_in(rows: [Row], count: Int) -> Int {
  if 0 < count <= rows.size { rows[count - 1].end } else { 0 }
}

// Returns rows that hold as many of the pieces as any rows can, starting with the first.
pub fn split(pieces: [Piece], stacking: Stacking, room: Room) -> List<Row> {
  claim are_runs(result, pieces.size)
  claim never panics

  if pieces.is_empty() { return [] }
  if furthest_end(pieces, 0, stacking, room) == pieces.size {
    return [Row { start: 0, end: pieces.size }]
  }

  shallowest = shallowest_rows(pieces, stacking, room)
  count = shallowest.last()?.end else return []
  tidiest = tidiest_rows(pieces[..count], stacking, room)
  if fit_across(pieces, tidiest, stacking, room) { tidiest } else { shallowest }
}

// Returns the end of the longest row that begins at `start` and fits in the room by itself.
fn furthest_end(pieces: [Piece], start: Size, stacking: Stacking, room: Room) -> Size {
  proved require start < pieces.size
  claim start <= result <= pieces.size
  claim every i in start..result { not is_too_large(pieces[i], room) }
  claim result > start or is_too_large(pieces[start], room)

  var center = pieces[start].length / 2.0
  for i in start..pieces.size {
    piece = pieces[i]
    if i > start {
      center += tight_step(pieces[i - 1], piece, stacking.in_row)
      if center + piece.length / 2.0 > room.length { return i }
    }

    // Rounding could let a card into a row though it's a hair too long for one of its own.
    if is_too_large(piece, room) { return i }
  }

  pieces.size
}

fn is_too_large(piece: Piece, room: Room) -> Bool {
  piece.length > room.length or piece.depth > room.depth
}

// Returns the depth that's used up once a row is added, or none if it would leave the room.
fn depth_after(used: F64, depth: F64, kept_depth: F64, stacking: Stacking, room: Room) -> F64? {
  match stacking.between_rows {
    // The row begins at `used`, and the next one may cover all that it doesn't keep.
    :later => if used + depth <= room.depth { used + kept_depth } else { none }
    // What the row keeps begins at `used`, and the rest of it is tucked under the earlier rows.
    :earlier => {
      bottom = max(used + kept_depth, depth)
      if bottom <= room.depth { bottom } else { none }
    }
  }
}

fn fit_across(pieces: [Piece], rows: [Row], stacking: Stacking, room: Room) -> Bool {
  proved require are_runs(rows, pieces.size)
  claim never panics

  var used = 0.0
  for row in rows {
    members = pieces[row.start..row.end]
    used =
      depth_after(used, deepest(members), deepest_kept(members), stacking, room) else return false
  }

  true
}

// The best way to lay out the cards before some break: the depth it takes, and its last row's
// start.
data Break { used: F64, previous: Size }

// Filling each row in turn isn't enough, since two deep cards take less room in one row than in
// two. So this finds the least depth that reaches each break.
fn shallowest_rows(pieces: [Piece], stacking: Stacking, room: Room) -> List<Row> {
  claim are_runs(result, pieces.size)
  claim every i in 0..cards_in(result, result.size) { not is_too_large(pieces[i], room) }
  claim never panics

  var breaks: List<Break> = [Break { used: 0.0, previous: 0 }]
  for start in 0..pieces.size {
    invariant are_linked(breaks, pieces, room)

    before = breaks.get(start)?.used else break
    var depth = 0.0, kept_depth = 0.0
    for last in start..furthest_end(pieces, start, stacking, room) {
      invariant are_linked(breaks, pieces, room) and last < breaks.size

      depth = max(depth, pieces[last].depth)
      kept_depth = max(kept_depth, pieces[last].kept_depth)
      used = depth_after(before, depth, kept_depth, stacking, room) else break
      if last + 1 == breaks.size {
        breaks.push(Break { used, previous: start })
      } else if used < breaks[last + 1].used {
        breaks[last + 1] = Break { used, previous: start }
      }
    }
  }

  var rows = List<Row>(), end = breaks.size - 1
  while end > 0 {
    invariant leads_back(rows, end, breaks)

    rows.push(Row { start: breaks[end].previous, end })
    end = breaks[end].previous
  }

  rows.reversed()
}

data Cost { rows: Int, split_groups: Int }

Cost is Ordered

// Returns the fewest rows, whatever their depth. Of those it takes the ones that split the fewest
// groups, and then it shares the cards out evenly. Each piece has to fit in the room by itself.
fn tidiest_rows(pieces: [Piece], stacking: Stacking, room: Room) -> List<Row> {
  proved require every piece in pieces { not is_too_large(piece, room) }
  claim are_runs(result, pieces.size) and cards_in(result, result.size) == pieces.size
  claim never panics

  // For each start, the least that the cards from there on can cost, and the length they need.
  var costs = List.filled(pieces.size + 1, Cost { rows: 0, split_groups: 0 })
  var length_left = List.filled(pieces.size + 1, 0.0)
  spec var best_ends = range_list(0, pieces.size)
  for start in reverse 0..pieces.size {
    invariant best_ends.size == pieces.size
      and costs.size == pieces.size + 1
      and length_left.size == pieces.size + 1
    invariant every i in start..pieces.size + 1 { is_bounded(costs[i], pieces.size - i) }
    invariant every i in start..pieces.size {
      has_best_end(i, best_ends[i], costs, pieces, stacking, room)
    }

    var least = cost_of_break(pieces, costs, start + 1)
    spec var best = start + 1
    for end in start + 2..furthest_end(pieces, start, stacking, room) + 1 {
      invariant start < best <= furthest_end(pieces, start, stacking, room)
      invariant least == cost_of_break(pieces, costs, best)

      spec best = if cost_of_break(pieces, costs, end) < least { end } else { best }
      least = min(least, cost_of_break(pieces, costs, end))
    }

    spec best_ends = best_ends.with_item_at(start, best)

    costs[start] = least
    length_left[start] = length_left[start + 1] + pieces[start].kept_length
  }

  var rows = List<Row>(), start = 0
  while start < pieces.size {
    invariant are_runs(rows, pieces.size) and cards_in(rows, rows.size) == start

    even_rest = length_left[start] - length_left[start] / F64(costs[start].rows)
    var ends = List<Size>()
    spec best = best_ends[start]
    prove has_best_end(start, best, costs, pieces, stacking, room)
    for end in reverse start + 1..furthest_end(pieces, start, stacking, room) + 1 {
      invariant every kept in ends { start < kept <= pieces.size }
      invariant end > best or ends.size > 0

      if cost_of_break(pieces, costs, end) == costs[start] { ends.push(end) }
    }

    // On a tie, the earlier row is the longer.
    end = ends.min_by(end => (length_left[end] - even_rest).abs()) else panic("no end has the cost")
    rows.push(Row { start, end })
    start = end
  }

  rows
}

// Returns the cost of a row that ends at `end`, together with all the rows after it.
fn cost_of_break(pieces: [Piece], costs: [Cost], end: Size) -> Cost {
  proved require 0 < end <= pieces.size < costs.size, is_bounded(costs[end], pieces.size - end)
  claim never panics

  is_split = end < pieces.size and pieces[end - 1].group == pieces[end].group
  Cost {
    rows: costs[end].rows + 1,
    split_groups: costs[end].split_groups + if is_split { 1 } else { 0 },
  }
}
