// Finds the tidiest rows when the room has the depth for only some choices of them. The cards are
// all of one depth, but they keep different amounts of it, as face-down and face-up ones do.

part of rows

// What a search needs to know of a card. It may start at either end of the hand, and counts cards
// from that end.
data Slot {
  depth: F64,     // A row uses up the greatest of these.
  row_end: Size,  // Of the longest row that begins with this card.
  group_start: Size,
}

// Some rows that hold `count` cards, and can hold any fewer at no greater cost. The break after
// them isn't among their `split_groups`.
data Reach { count: Size, split_groups: Size, used: F64 } where split_groups <= count

// Like `tidiest_by_length`, but chooses only among the rows that fit across the room. `most_rows`
// are known to be enough. It rounds in its own way, so at the last digit `fit_across` may disagree.
fn tidiest_both_ways(
  pieces: [Piece],
  most_rows: Size,
  stacking: Stacking,
  room: Room,
) -> List<Row>? {
  proved require pieces.size > 0
  claim if result is some(rows) {
    are_runs(rows, pieces.size)
      and cards_in(rows, rows.size) == pieces.size
      and every row in rows { fit_along(pieces, row.start, row.end, stacking, room) }
  }

  claim never panics

  // All of the top row shows. Like the others, its depth is trimmed so that sums of them are exact.
  var depths = pieces.map(piece => piece.kept_depth)
  top = if stacking.between_rows is :later { pieces.size - 1 } else { 0 }
  depths[top] = trimmed(pieces[top].depth, room.depth)

  row_ends = List.filled_by(pieces.size, start => furthest_end(pieces, start, stacking, room))
  heads = heads_of(depths, row_ends, most_rows, room)
  tails = tails_after(heads, pieces, depths, row_ends, room)

  // Each row in turn is as even as it can be, so long as some tail can still finish the hand.
  length_left = lengths_left(pieces)
  var rows = List<Row>(), start = 0, used = 0.0
  var splits_left = Int(try tails.last()?.last()?.split_groups)
  while start < pieces.size {
    invariant are_runs(rows, pieces.size) and cards_in(rows, rows.size) == start
    invariant every row in rows { fit_along(pieces, row.start, row.end, stacking, room) }

    rows_left = tails.size - 1 - rows.size
    rests = try tails.get(rows_left - 1)
    var ends = List<Size>(), depth = 0.0
    for end in start + 1..row_ends[start] + 1 {
      invariant every kept in ends { start < kept <= row_ends[start] }

      depth = max(depth, depths[end - 1])
      can_finish = rests.any(
        rest => end + rest.count >= pieces.size
          and splits_at(pieces, end) + rest.split_groups <= splits_left
          and used + depth + rest.used <= room.depth
      )
      if can_finish { ends.push(end) }
    }

    if ends.is_empty() { return none }

    end = evenest_end(ends.reversed(), start, rows_left, length_left, room)
    used += greatest(depths[start..end], kept => kept)
    splits_left -= splits_at(pieces, end)
    rows.push(Row { start, end })
    start = end
  }

  rows
}

// Returns what each number of rows can hold of the hand's start, up to the fewest that hold it all.
// It ignores the groups, since weighing rows, splits and depth all at once would take cubic time.
fn heads_of(depths: [F64], row_ends: [Size], most_rows: Size, room: Room) -> List<List<Reach>> {
  proved require depths.size == row_ends.size, every end in row_ends { end <= depths.size }
  claim never panics

  // For each start, the fewest rows that hold the rest, whatever their depth.
  var rows_from = List<Size>.filled(depths.size + 1, 0)
  for i in reverse 0..depths.size { rows_from[i] = rows_from[row_ends[i]] + 1 }

  slots = List.filled_by(depths.size, i => Slot {
    depth: depths[i],
    row_end: row_ends[i],
    group_start: i,
  })

  reaches_of(
    slots,
    (rows, head) => head.used <= room.depth and rows + rows_from[head.count] <= most_rows,
  )
}

// Returns what each number of rows can hold of the hand's end, keeping only the tails that a head
// can make up to the fewest rows.
fn tails_after(
  heads: [List<Reach>],
  pieces: [Piece],
  depths: [F64],
  row_ends: [Size],
  room: Room,
) -> List<List<Reach>> {
  proved require pieces.size == depths.size == row_ends.size
  claim never panics

  var slots = List<Slot>(), group_start = 0
  for last in reverse 0..pieces.size {
    invariant slots.size == pieces.size - last and group_start <= slots.size
    invariant every i, slot in slots { slot.group_start <= i and slot.row_end <= pieces.size }

    if splits_at(pieces, last + 1) == 0 { group_start = slots.size }
    first = row_ends.partition_point(end => end <= last)
    slots.push(Slot { depth: depths[last], row_end: pieces.size - first, group_start })
  }

  reaches_of(slots, (rows, tail) => {
    // Of the heads that get far enough, the shortest uses the least depth.
    before = heads.get(heads.size - 1 - rows) else return false
    shortest = before.partition_point(head => head.count + tail.count < pieces.size)
    before.get(shortest) is some(head) and head.used + tail.used <= room.depth
  })
}

// For each number of rows from 0, returns the useful reaches that no other beats. It stops when one
// holds every card, or none is left.
fn reaches_of(slots: [Slot], is_useful: fn(Size, Reach) -> Bool) -> List<List<Reach>> {
  proved require are_slots(slots)

  var found = List<List<Reach>>()
  var reaches: List<Reach> = [Reach { count: 0, split_groups: 0, used: 0.0 }]
  while not reaches.is_empty() and reaches.all(reach => reach.count < slots.size) {
    var next = List<Reach>()
    for reach in reaches {
      // Any other break would leave the next row more cards, and save no split.
      group_start = slots[reach.count].group_start
      reach.add_row(group_start, splits: 0, slots, edit next)
      if group_start < reach.count { reach.add_row(reach.count, splits: 1, slots, edit next) }
    }

    found.push(reaches)
    reaches = unbeaten(next.filter(reach => is_useful(found.size, reach)))
  }

  found.push(reaches)
  found
}

// Adds the reaches that have one more row, from `start`. Each goes as far as it can at its depth.
fn Reach.add_row(self, start: Size, splits: Size, slots: [Slot], edit next: List<Reach>) {
  proved require are_slots(slots), start < slots.size, splits <= 1
  proved require every reach in next { reach.count <= slots.size }
  claim every reach in next { reach.count <= slots.size }
  claim never panics

  row_end = slots[start].row_end
  var depth = 0.0
  for last in start..row_end {
    depth = max(depth, slots[last].depth)
    if last >= @count and (last + 1 == row_end or slots[last + 1].depth > depth) {
      next.push(Reach {
        count: last + 1,
        split_groups: @split_groups + splits,
        used: @used + depth,
      })
    }
  }
}

// Drops each reach that's no longer and no cheaper than another, and puts the shortest first.
fn unbeaten(take reaches: List<Reach>) -> List<Reach> {
  claim never panics

  reaches.sort_by(reach => (-reach.count, reach.split_groups, reach.used))
  var kept = List<Reach>(), cheapest = List<Reach>()
  for reach in reaches {
    if cheapest.any(other => other.is_as_cheap_as(reach)) { continue }

    cheapest.retain(other => not reach.is_as_cheap_as(other))
    cheapest.push(reach)
    kept.push(reach)
  }

  kept.reversed()
}

fn Reach.is_as_cheap_as(self, other: Reach) -> Bool {
  @split_groups <= other.split_groups and @used <= other.used
}
