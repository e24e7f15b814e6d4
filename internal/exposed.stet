// What shows of a card.

part of layout

import ./polygon { Polygon }

// Returns the part of a card that no other card covers, as convex pieces that don't overlap.
pub fn Layout.exposed(self, index: Size) -> List<Polygon> {
  require index < @cards.size

  card = @cards[index]
  var pieces: List<Polygon> = [Polygon.of(card.frame)]
  for upper in @draw_order[card.layer + 1..] {
    cover = @cards[upper].frame
    if cover.is_clear_of(card.frame, @tolerance) { continue }

    var rest = List<Polygon>()
    for piece in take pieces { piece.subtract(cover, @tolerance, edit rest) }
    pieces = rest
  }

  pieces
}
