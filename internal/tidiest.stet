// Finds the tidiest rows: the fewest, then those that split the fewest groups, and then even ones.
// A search works out the least `Cost`, and `evenest_rows` chooses among the rows that have it.

part of rows

// Costs are compared by their rows first, as the rule has it.
data Cost { rows: Int, split_groups: Int }

Cost is Ordered

// The cards that fit, with what the searches need to know of each.
type Breaking {
  pieces: [Piece],
  stacking: Stacking,
  room: Room,
  row_ends: List<Size>,    // Of the longest row that begins with each card.
  kept_depths: List<F64>,  // If the cards are of one depth, a row uses up the greatest of these.
}
  claim @pieces.size > 0 and @pieces.size == @row_ends.size == @kept_depths.size
  claim every start, end in @row_ends {
    start < end <= @pieces.size and fit_along(@pieces, start, end, @stacking, @room)
  }

fn Breaking.new(pieces: [Piece], stacking: Stacking, room: Room) -> Breaking {
  proved require pieces.size > 0, every piece in pieces { not is_too_large(piece, room) }
  claim identical(result.pieces, pieces)
    and identical(result.stacking, stacking)
    and identical(result.room, room)
  claim never panics

  // All of the top row shows. Like the others, its depth is trimmed so that sums of them are exact.
  var kept_depths = pieces.map(piece => piece.kept_depth)
  top = if stacking.between_rows is :later { pieces.size - 1 } else { 0 }
  kept_depths[top] = trimmed(pieces[top].depth, room.depth)

  row_ends = List.filled_by(pieces.size, start => furthest_end(pieces, start, stacking, room))
  Breaking { pieces, stacking, room, row_ends, kept_depths }
}

// Returns 1 if a break before the card at `at` splits a group, or else 0.
fn Breaking.splits_at(self, at: Size) -> Int {
  if 0 < at < @pieces.size and @pieces[at - 1].group == @pieces[at].group { 1 } else { 0 }
}

fn Cost.plus_row(self, splits: Int) -> Cost {
  Cost { rows: @rows + 1, split_groups: @split_groups + splits }
}

fn Cost.minus_row(self, splits: Int) -> Cost {
  Cost { rows: @rows - 1, split_groups: @split_groups - splits }
}

// Returns the tidiest rows, whatever their depth.
fn Breaking.tidiest_by_length(self) -> List<Row> {
  claim @is_filled_by(result)
  claim never panics

  costs = @least_costs()
  @evenest_rows(costs[0], (start, budget, _) => costs.get(start) == budget)
    else panic("no rows have the least cost")
}

// For each start, returns the least that the cards from there on can cost, with the break there.
fn Breaking.least_costs(self) -> List<Cost> {
  claim @are_reached(result, 0)
  claim never panics

  var costs = List.filled(@pieces.size + 1, Cost { rows: 0, split_groups: 0 })
  for start in reverse 0..@pieces.size {
    invariant @are_reached(costs, start)

    rest = costs[start + 1..@row_ends[start] + 1].min() else panic("a row has no cards")
    costs[start] = rest.plus_row(@splits_at(start))
  }

  costs
}

// Returns rows that cost `least`, making each as even as it can be so long as the rest can still be
// laid out. `can_finish` says whether they can, given where they start, what they and the break
// there may cost, and the depth that the rows before them use.
fn Breaking.evenest_rows(self, least: Cost, can_finish: fn(Size, Cost, F64) -> Bool) -> List<Row>? {
  proved require least.rows >= 0, least.split_groups >= 0
  spec is_sure = @never_strands(least, can_finish)
  claim if result is some(rows) { @is_filled_by(rows) }
  claim if is_sure { result is not none }
  claim never panics

  length_left = lengths_left(@pieces)
  var rows = List<Row>(), ends = List<Size>(), start = 0, budget = least, used = 0.0
  while start < @pieces.size {
    invariant are_runs(rows, @pieces.size) and cards_in(rows, rows.size) == start
    invariant every row in rows { fit_along(@pieces, row.start, row.end, @stacking, @room) }
    invariant budget.rows >= -start and budget.split_groups >= -start
    invariant if is_sure { can_finish(start, budget, 0.0) }

    left = budget.minus_row(@splits_at(start))
    ends.clear()
    var depth = 0.0
    for end in start + 1..@row_ends[start] + 1 {
      invariant every kept in ends { start < kept <= @row_ends[start] }
      invariant if is_sure {
        every kept in ends { can_finish(kept, left, 0.0) }
          and (ends.size > 0 or every tried in start + 1..end { not can_finish(tried, left, 0.0) })
      }

      depth = max(depth, @kept_depths[end - 1])
      if can_finish(end, left, used + depth) { ends.push(end) }
    }

    if ends.is_empty() { return none }

    end = evenest_end(ends, start, budget.rows, length_left, @room)
    used += greatest(@kept_depths[start..end], kept => kept)
    budget = left
    rows.push(Row { start, end })
    start = end
  }

  rows
}

// For each start, returns the length that the cards from there on need.
fn lengths_left(pieces: [Piece]) -> List<F64> {
  var left = List.filled(pieces.size + 1, 0.0)
  for i in reverse 0..pieces.size { left[i] = left[i + 1] + pieces[i].kept_length }
  left
}

// Returns the end that gives a row the nearest to an equal part of the length that's left. On a
// tie, it's the last of `ends`, which makes the longest row.
fn evenest_end(ends: [Size], start: Size, rows_left: Int, length_left: [F64], room: Room) -> Size {
  proved require ends.size > 0,
    start < length_left.size,
    every end in ends { end < length_left.size }
  claim ends.has(result)
  claim never panics

  even_rest = length_left[start] - length_left[start] / F64(rows_left)
  var end = ends[ends.size - 1]
  for other in reverse ends {
    gain = (length_left[end] - even_rest).abs() - (length_left[other] - even_rest).abs()
    if gain > tie_margin(room.length, length_left.size - 1) { end = other }
  }

  end
}
