// Finds the tidiest rows: the fewest, then those that split the fewest groups, and then even ones.

part of rows

data Cost { rows: Int, split_groups: Int }

Cost is Ordered

// Returns the fewest rows, whatever their depth. Of those it takes the ones that split the fewest
// groups, and then it shares the cards out evenly. Each piece has to fit in the room by itself.
fn tidiest_by_length(pieces: [Piece], stacking: Stacking, room: Room) -> List<Row> {
  proved require every piece in pieces { not is_too_large(piece, room) }
  claim are_runs(result, pieces.size) and cards_in(result, result.size) == pieces.size
  claim every row in result { fit_along(pieces, row.start, row.end, stacking, room) }
  claim never panics

  // For each start, the least that the cards from there on can cost.
  var costs = List.filled(pieces.size + 1, Cost { rows: 0, split_groups: 0 })

  // Remembering the end that gave each cost shows that the second loop finds one.
  spec var best_ends = range_list(0, pieces.size)
  for start in reverse 0..pieces.size {
    invariant every i in start..pieces.size + 1 { is_bounded(costs[i], pieces.size - i) }
    invariant every i in start..pieces.size {
      has_best_end(i, best_ends[i], costs, pieces, stacking, room)
    }

    var least = cost_of_break(pieces, costs, start + 1)
    spec var best = start + 1
    for end in start + 2..furthest_end(pieces, start, stacking, room) + 1 {
      invariant start < best <= furthest_end(pieces, start, stacking, room)
      invariant least == cost_of_break(pieces, costs, best)

      spec best = if cost_of_break(pieces, costs, end) < least { end } else { best }
      least = min(least, cost_of_break(pieces, costs, end))
    }

    spec best_ends = best_ends.with_item_at(start, best)

    costs[start] = least
  }

  length_left = lengths_left(pieces)
  var rows = List<Row>(), start = 0
  while start < pieces.size {
    invariant are_runs(rows, pieces.size) and cards_in(rows, rows.size) == start

    var ends = List<Size>()
    spec best = best_ends[start]
    for end in reverse start + 1..furthest_end(pieces, start, stacking, room) + 1 {
      invariant every kept in ends { start < kept <= furthest_end(pieces, start, stacking, room) }
      invariant end > best or ends.size > 0

      if cost_of_break(pieces, costs, end) == costs[start] { ends.push(end) }
    }

    end = evenest_end(ends, start, costs[start].rows, length_left, room)
    rows.push(Row { start, end })
    start = end
  }

  rows
}

// For each start, returns the length that the cards from there on need.
fn lengths_left(pieces: [Piece]) -> List<F64> {
  var left = List.filled(pieces.size + 1, 0.0)
  for i in reverse 0..pieces.size { left[i] = left[i + 1] + pieces[i].kept_length }
  left
}

// Returns the end that gives a row the nearest to an equal share of the length that's left. On a
// tie, it's the first of `ends`, so those of longer rows go first.
fn evenest_end(ends: [Size], start: Size, rows_left: Int, length_left: [F64], room: Room) -> Size {
  proved require ends.size > 0,
    start < length_left.size,
    every end in ends { end < length_left.size }
  claim ends.has(result)
  claim never panics

  even_rest = length_left[start] - length_left[start] / F64(rows_left)
  var end = ends[0]
  for other in ends {
    gain = (length_left[end] - even_rest).abs() - (length_left[other] - even_rest).abs()
    if gain > tie_margin(room.length, length_left.size - 1) { end = other }
  }

  end
}

// Returns the cost of a row that ends at `end`, together with all the rows after it.
fn cost_of_break(pieces: [Piece], costs: [Cost], end: Size) -> Cost {
  proved require 0 < end <= pieces.size < costs.size, is_bounded(costs[end], pieces.size - end)
  claim never panics

  Cost { rows: costs[end].rows + 1, split_groups: costs[end].split_groups + splits_at(pieces, end) }
}

// Returns 1 if a row that ends here splits a group, or else 0.
fn splits_at(pieces: [Piece], end: Size) -> Int {
  if 0 < end < pieces.size and pieces[end - 1].group == pieces[end].group { 1 } else { 0 }
}
