// Decides how many cards fit, and where one row ends and the next begins. It supposes that the rows
// are straight and as tight as their regions allow, which is the least room that they can take.

import ./piece { Piece, tight_step }

pub data Room { length: F64, depth: F64 }

// The cards in `start..end`.
pub data Row { start: Size, end: Size }

// Returns rows that hold as many of the pieces as any rows can, starting with the first.
pub fn split(pieces: [Piece], room: Room) -> List<Row> {
  if pieces.is_empty() { return [] }
  if furthest_end(pieces, 0, room) == pieces.size { return [Row { start: 0, end: pieces.size }] }
  shallowest_rows(pieces, room)
}

// Returns the end of the longest row that begins at `start` and fits in the room by itself.
fn furthest_end(pieces: [Piece], start: Size, room: Room) -> Size {
  var center = 0.0
  for i in start..pieces.size {
    piece = pieces[i]
    center += if i == start { piece.length / 2.0 } else { tight_step(pieces[i - 1], piece) }
    if center + piece.length / 2.0 > room.length or piece.depth > room.depth { return i }
  }

  pieces.size
}

// Returns where the row after this one can begin, or none if this one would leave the room. The
// rows before it have taken up `used`.
fn depth_after(used: F64, depth: F64, kept_depth: F64, room: Room) -> F64? {
  if used + depth <= room.depth { used + kept_depth } else { none }
}

// The best way to lay out the cards before some break: the depth it takes, and its last row's
// start.
data Break { used: F64, previous: Size }

// Filling each row in turn isn't enough, since two deep cards take less room in one row than in
// two. So this finds the least depth that reaches each break.
fn shallowest_rows(pieces: [Piece], room: Room) -> List<Row> {
  var breaks: List<Break> = [Break { used: 0.0, previous: 0 }]
  for start in 0..pieces.size {
    before = breaks.get(start)?.used else break
    var depth = 0.0, kept_depth = 0.0
    for last in start..furthest_end(pieces, start, room) {
      depth = max(depth, pieces[last].depth)
      kept_depth = max(kept_depth, pieces[last].kept_depth)
      used = depth_after(before, depth, kept_depth, room) else break
      if last + 1 == breaks.size {
        breaks.push(Break { used, previous: start })
      } else if used < breaks[last + 1].used {
        breaks[last + 1] = Break { used, previous: start }
      }
    }
  }

  var rows = List<Row>(), end = breaks.size - 1
  while end > 0 {
    rows.push(Row { start: breaks[end].previous, end })
    end = breaks[end].previous
  }

  rows.reversed()
}
