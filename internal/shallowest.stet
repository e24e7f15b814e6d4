// Finds the rows that take the least depth. No others hold more cards, so they settle the count.

part of rows

// The best way to lay out the cards before some break: the depth it takes, and its last row's
// start.
data Break { used: F64, previous: Size }

// Filling one row after another isn't enough, since two deep cards take less room in one row than
// in two. So this finds the least depth that reaches each break, ignoring gains of up to `margin`.
fn shallowest_rows(pieces: [Piece], stacking: Stacking, room: Room, margin: F64) -> List<Row> {
  spec is_exact = suit(pieces, stacking, room) and margin == 0.0
  claim can_hold(result, pieces, stacking, room)
  claim every i in 0..cards_in(result, result.size) { not is_too_large(pieces[i], room) }
  claim every rows: List<Row> {
    if is_exact and can_hold(rows, pieces, stacking, room) {
      cards_in(rows, rows.size) <= cards_in(result, result.size)
    }
  }

  claim never panics

  var breaks: List<Break> = [Break { used: 0.0, previous: 0 }]
  for start in 0..pieces.size {
    invariant are_linked(breaks, start, pieces, stacking, room)
    invariant if is_exact { are_least(breaks, start, pieces, stacking, room) }

    before = breaks.get(start)?.used else break
    var depth = 0.0, kept_depth = 0.0
    for last in start..furthest_end(pieces, start, stacking, room) {
      invariant are_linked(breaks, start + 1, pieces, stacking, room) and last < breaks.size
      invariant identical(before, breaks[start].used)
      invariant identical(depth, depth_of(pieces[start..last]))
        and identical(kept_depth, kept_depth_of(pieces[start..last]))
      invariant if is_exact {
        are_least(breaks, start, pieces, stacking, room) and every end in start + 1..last + 1 {
          has_tried(breaks, start, end, pieces, stacking, room)
        }
      }

      proof depths_after_one_more(pieces, start, last)
      depth = max(depth, pieces[last].depth)
      kept_depth = max(kept_depth, pieces[last].kept_depth)
      proof longer_rows_are_no_shallower(pieces, start, last + 1, before, stacking, room)
      used = depth_after(before, depth, kept_depth, stacking, room) else break
      if last + 1 == breaks.size {
        breaks.push(Break { used, previous: start })
      } else if is_gain(used, breaks[last + 1].used, margin) {
        breaks[last + 1] = Break { used, previous: start }
      }
    }
  }

  var rows = List<Row>(), end = breaks.size - 1
  while end > 0 {
    invariant leads_back(rows, end, breaks)

    rows.push(Row { start: breaks[end].previous, end })
    end = breaks[end].previous
  }

  proof linked_rows_fit(rows.reversed(), breaks, pieces, stacking, room)
  prove every other: List<Row> {
    if is_exact and can_hold(other, pieces, stacking, room) {
      cards_in(other, other.size) < breaks.size
    }
  } by {
    no_rows_beat_the_breaks(other, other.size, breaks, pieces, stacking, room)
  }

  rows.reversed()
}

fn is_gain(used: F64, best: F64, margin: F64) -> Bool {
  claim if margin == 0.0 { result == (used < best) }

  used + margin < best
}
