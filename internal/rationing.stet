// Finds the tidiest rows when the room has the depth for only some choices of them. The cards are
// all of one depth, but they keep different amounts of it, as face-down and face-up ones do.
//
// Weighing rows, split groups and depth all at once would take cubic time, so there are two passes.
// The first finds the fewest rows, working from the hand's start. The second works back from its
// end to find the fewest split groups, and drops whatever the first shows to be a dead end.

part of rows

// Rows that hold the cards before `end`, and can hold any fewer in no more depth.
data Head { end: Size, used: F64 }

// Rows that hold the cards from `start` on, and can hold any fewer for no more cost or depth. The
// break before them isn't part of their cost.
data Tail { start: Size, cost: Cost, used: F64 }

// Like `tidiest_by_length`, but chooses only among the rows that fit across the room. `most_rows`
// are known to be enough. It rounds in its own way, so at the last digit `fit_across` may disagree.
fn Breaking.tidiest_both_ways(self, most_rows: Size) -> List<Row>? {
  claim if result is some(rows) { @is_filled_by(rows) }
  claim never panics

  tails = @tails_after(@heads(most_rows))
  whole_hand = try tails.last()?.last()
  @evenest_rows(whole_hand.cost, (start, budget, used) => {
    rests = tails.get(budget.rows) else return false
    splits_left = budget.split_groups - @splits_at(start)
    rests.any(
      rest => rest.start <= start
        and rest.cost.split_groups <= splits_left
        and used + rest.used <= @room.depth
    )
  })
}

// Returns the heads for each number of rows from 0, up to the fewest that hold every card.
fn Breaking.heads(self, most_rows: Size) -> List<List<Head>> {
  claim never panics

  // For each start, the fewest rows that hold the rest, whatever their depth.
  var rows_from = List<Size>.filled(@pieces.size + 1, 0)
  for i in reverse 0..@pieces.size { rows_from[i] = rows_from[@row_ends[i]] + 1 }

  var found = List<List<Head>>()
  var heads: List<Head> = [Head { end: 0, used: 0.0 }]
  while not heads.is_empty() and heads.all(head => head.end < @pieces.size) {
    var longer = List<Head>()
    for head in heads { @add_row_after(head, edit longer) }

    found.push(heads)
    longer.retain(
      head => head.used <= @room.depth and found.size + rows_from[head.end] <= most_rows
    )
    heads = unbeaten_heads(longer)
  }

  found.push(heads)
  found
}

// Adds the heads that have one more row. Each row goes as far as it can at its depth.
fn Breaking.add_row_after(self, head: Head, edit longer: List<Head>) {
  proved require head.end < @pieces.size, every other in longer { other.end <= @pieces.size }
  claim every other in longer { other.end <= @pieces.size }
  claim never panics

  row_end = @row_ends[head.end]
  var depth = 0.0
  for last in head.end..row_end {
    depth = max(depth, @kept_depths[last])
    if last + 1 == row_end or @kept_depths[last + 1] > depth {
      longer.push(Head { end: last + 1, used: head.used + depth })
    }
  }
}

// Drops each head that's no longer and no shallower than another, and puts the shortest first.
fn unbeaten_heads(take heads: List<Head>) -> List<Head> {
  claim never panics

  heads.sort_by(head => (-head.end, head.used))
  var kept = List<Head>()
  for head in heads {
    if kept.last() is some(longer) and longer.used <= head.used { continue }
    kept.push(head)
  }

  kept.reversed()
}

// Returns the tails for each number of rows from 0, up to the fewest that hold every card. It keeps
// only those that a head can make up to the fewest rows.
fn Breaking.tails_after(self, heads: [List<Head>]) -> List<List<Tail>> {
  claim every tails in result { @are_bounded(tails) }
  claim never panics

  group_ends = @group_ends()
  var found = List<List<Tail>>()
  var tails: List<Tail> = [
    Tail { start: @pieces.size, cost: Cost { rows: 0, split_groups: 0 }, used: 0.0 },
  ]
  while not tails.is_empty() and tails.all(tail => tail.start > 0) {
    invariant @are_bounded(tails) and every earlier in found { @are_bounded(earlier) }

    var longer = List<Tail>()
    for tail in tails {
      invariant @are_bounded(longer)

      // The new row ends where its group does, or else where the tail starts. Any other break would
      // leave it more cards, and save no split.
      group_end = group_ends[tail.start - 1]
      @add_row_before(tail, group_end, edit longer)
      if group_end > tail.start { @add_row_before(tail, tail.start, edit longer) }
    }

    found.push(tails)
    longer.retain(tail => has_head(tail, heads, @room))
    tails = unbeaten_tails(longer)
  }

  found.push(tails)
  found
}

// For each card, returns where its group ends.
fn Breaking.group_ends(self) -> List<Size> {
  claim result.size == @pieces.size and every i, end in result { i < end <= @pieces.size }
  claim never panics

  var ends = List<Size>.filled(@pieces.size, @pieces.size)
  for i in reverse 1..@pieces.size {
    ends[i - 1] = if @splits_at(i) == 0 { i } else { ends[i] }
  }

  ends
}

// Adds the tails that have one more row, which ends at `end` and may take over some of the tail's
// cards. Each row goes as far back as it can at its depth.
fn Breaking.add_row_before(self, tail: Tail, end: Size, edit longer: List<Tail>) {
  proved require end <= @pieces.size, is_bounded(tail.cost, @pieces.size - tail.start)
  proved require @are_bounded(longer)
  claim @are_bounded(longer)
  claim never panics

  cost = tail.cost.plus_row(@splits_at(end))
  row_start = @row_ends.partition_point(row_end => row_end < end)
  var depth = 0.0
  for start in reverse row_start..end {
    depth = max(depth, @kept_depths[start])
    if start < tail.start and (start == row_start or @kept_depths[start - 1] > depth) {
      longer.push(Tail { start, cost, used: tail.used + depth })
    }
  }
}

// Says whether the rest of the fewest rows can hold the cards before a tail, in the depth it
// leaves.
fn has_head(tail: Tail, heads: [List<Head>], room: Room) -> Bool {
  proved require tail.cost.rows >= 0

  before = heads.get(heads.size - 1 - tail.cost.rows) else return false

  // Of the heads that get far enough, the shortest uses the least depth.
  shortest = before.partition_point(head => head.end < tail.start)
  before.get(shortest) is some(head) and head.used + tail.used <= room.depth
}

// Drops each tail that's no longer and no cheaper than another, and puts the shortest first. The
// tails all have as many rows.
fn unbeaten_tails(take tails: List<Tail>) -> List<Tail> {
  claim every tail in result {
    any given in old tails { identical(tail, given) }
  }

  claim never panics

  tails.sort_by(tail => (tail.start, tail.cost.split_groups, tail.used))
  var kept = List<Tail>(), cheapest = List<Tail>()
  for tail in tails {
    if cheapest.any(other => other.is_as_cheap_as(tail)) { continue }

    cheapest.retain(other => not tail.is_as_cheap_as(other))
    cheapest.push(tail)
    kept.push(tail)
  }

  kept.reversed()
}

fn Tail.is_as_cheap_as(self, other: Tail) -> Bool {
  @cost.split_groups <= other.cost.split_groups and @used <= other.used
}
