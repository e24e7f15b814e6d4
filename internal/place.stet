// Turns the cards that fit into positions in the box.

import ./card { Card }
import ./geometry { Frame, Point, Rect }
import ./input { tolerance_in }
import ./layout { Placement }
import ./options { Options }
import ./piece { Piece, tight_step }
import ./spacing

// Places as many cards as fit, starting with the first.
pub fn place(cards: [Card], box: Rect, options: Options) -> List<Placement> {
  pieces = cards.map(card => Piece.of(card, options))
  row = pieces[..count_fitting(pieces, box)]
  depth = row.map(piece => piece.depth).max() else return []

  var placed = List<Placement>()
  for index, along in spacing.centers(row, box.width, options) {
    card = cards[index]
    center = box.center() + Point { x: along, y: (card.height - depth) / 2.0 }
    frame = Frame(center, card.width, card.height, 0.0)
    region = card.region().map(part => frame.part(part))
    placed.push(Placement { frame, region, row: 0, layer: index })
  }

  placed
}

fn count_fitting(pieces: [Piece], box: Rect) -> Size {
  // The rest of the tolerance is for the rounding that's still to come.
  slack = tolerance_in(box) / 4.0
  var center = 0.0
  for i, piece in pieces {
    center += if i == 0 { piece.length / 2.0 } else { tight_step(pieces[i - 1], piece) }
    if center + piece.length / 2.0 > box.width + slack or piece.depth > box.height + slack {
      return i
    }
  }

  pieces.size
}
