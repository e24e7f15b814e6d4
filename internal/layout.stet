// Cards that have been placed, and what can be asked about them.

import ./geometry { Frame, Point }
import ./polygon { Polygon }

// Where one card goes, in the coordinates that the box was given in.
pub data Placement {
  frame: Frame,    // The whole card: its center, size and angle.
  region: Frame?,  // The part that stays readable. A face-down card has none.
  row: Size,
  layer: Size,  // Its position in the layout's `draw_order`, so 0 is at the bottom.
}

pub type Layout {
  pub readonly cards: List<Placement>,  // In the order that they were given.
  pub readonly draw_order: List<Size>,  // Indexes of `cards`, from the bottom to the top.
  tolerance: F64,
} where is_stacking_order(draw_order, cards)

pub Layout is Equal

// Says whether `order` lists each card exactly once, at the card's layer.
fn is_stacking_order(order: [Size], cards: [Placement]) -> Bool {
  order.size == cards.size
    and every layer, index in order { index < cards.size and cards[index].layer == layer }
    and every index, card in cards { card.layer < order.size and order[card.layer] == index }
}

// The cards' layers have to be the numbers from 0 up, in any order.
pub fn stack(take cards: List<Placement>, tolerance: F64) -> Layout {
  var draw_order = List<Size>.filled(cards.size, 0)
  for index, card in cards { draw_order[card.layer] = index }
  Layout { cards, draw_order, tolerance }
}

// Returns the index of the topmost card at a point, or none if there's no card there.
pub fn Layout.pick(self, point: Point) -> Size? {
  claim (result is none) == every card in @cards { not card.frame.covers(point) }
  claim if result is some(index) {
    index < @cards.size and @cards[index].frame.covers(point) and every card in @cards {
      if card.layer > @cards[index].layer { not card.frame.covers(point) }
    }
  }

  claim never panics

  layer = try @draw_order.find_last_where(index => @cards[index].frame.covers(point))
  @draw_order[layer]
}

// Returns the part of a card that no other card covers, as convex pieces that don't overlap.
pub fn Layout.exposed(self, index: Size) -> List<Polygon> {
  require index < @cards.size

  card = @cards[index]
  var pieces: List<Polygon> = [Polygon.of(card.frame)]
  for upper in @draw_order[card.layer + 1..] {
    cover = @cards[upper].frame
    if cover.is_clear_of(card.frame, @tolerance) { continue }

    var rest = List<Polygon>()
    for piece in take pieces { piece.subtract(cover, @tolerance, edit rest) }
    pieces = rest
  }

  pieces
}
