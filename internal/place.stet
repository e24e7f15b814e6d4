// Turns the cards that fit into positions in the box.

import ./bands
import ./card { Card }
import ./geometry { Frame, Point, Rect }
import ./input { tolerance_in }
import ./layout { Placement }
import ./options { Options }
import ./piece { Piece }
import ./rows { Room, split }
import ./spacing

// Places as many cards as fit, starting with the first.
pub fn place(cards: [Card], box: Rect, options: Options) -> List<Placement> {
  pieces = cards.map(card => Piece.of(card, options))

  // The rest of the tolerance is for the rounding that's still to come.
  slack = tolerance_in(box) / 4.0
  (length, depth) = options.direction.sides(box.width, box.height)
  rows = split(pieces, Room { length: length + slack, depth: depth + slack })
  if rows.is_empty() { return [] }

  baselines = bands.baselines(pieces, rows, depth)
  var placed = List<Placement>()
  for number, row in rows {
    for along in spacing.centers(pieces[row.start..row.end], length, options) {
      index = placed.size
      card = cards[index]
      center = Point { x: length / 2.0 + along, y: baselines[number] + pieces[index].depth / 2.0 }
      frame = Frame(options.direction.point_in_box(center, box), card.width, card.height, 0.0)
      region = card.region().map(part => frame.part(part))
      placed.push(Placement { frame, region, row: number, layer: index })
    }
  }

  placed
}
