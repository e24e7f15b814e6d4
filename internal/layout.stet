// Cards that have been placed, and which of them is at a point. Its parts answer other questions.

part answering, exposed, letting_go, turned, proofs/layout

import ./direction { Direction }
import ./geometry { Frame, Point }

// Where one card goes, in the coordinates that the box was given in.
pub data Placement {
  frame: Frame,    // The whole card: its center, size and angle.
  region: Frame?,  // The part that stays readable. A face-down card has none.
  row: Size,
  layer: Size,  // Its position in the layout's `draw_order`, so 0 is at the bottom.
}

pub type Layout {
  pub readonly cards: List<Placement>,  // In the order that they were given.
  pub readonly draw_order: List<Size>,  // Indexes of `cards`, from the bottom to the top.
  pub readonly hovered: Size? = none,   // The card at a pointer that isn't dragging one.
  pub readonly landing: Size? = none,   // The index that a dragged card gets if it's let go.
  direction: Direction,
  tolerance: F64,
  leaning: List<Placement>? = none,  // If the hovered card was straightened, `cards` before that.
} where is_stacking_order(draw_order, cards)
  claim if @leaning is some(cards) {
    is_stacking_order(@draw_order, cards) and @hovered is not none
  }

pub Layout is Equal

// Says whether `order` lists each card exactly once, at the card's layer.
fn is_stacking_order(order: [Size], cards: [Placement]) -> Bool {
  order.size == cards.size
    and every layer, index in order { index < cards.size and cards[index].layer == layer }
    and every index, card in cards { card.layer < order.size and order[card.layer] == index }
}

pub fn stack(take cards: List<Placement>, direction: Direction, tolerance: F64) -> Layout {
  proved require are_layered(cards)
  claim identical(result.cards, old cards) and result.hovered is none and result.landing is none
  claim never panics

  var draw_order = List<Size>.filled(cards.size, 0)
  for index, card in cards {
    invariant every i in 0..index { draw_order[cards[i].layer] == i }

    draw_order[card.layer] = index
  }

  proof pigeonhole_in_range(cards, card => card.layer, 0, cards.size)

  Layout { cards, draw_order, direction, tolerance }
}

// Returns the index of the topmost card at a point, or none if there's no card there.
pub fn Layout.pick(self, point: Point) -> Size? {
  claim (result is none) == every card in @cards { not card.frame.covers(point) }
  claim if result is some(index) {
    index < @cards.size and @cards[index].frame.covers(point) and every card in @cards {
      if card.layer > @cards[index].layer { not card.frame.covers(point) }
    }
  }

  claim never panics

  topmost_at(point, @cards, @draw_order)
}

fn topmost_at(point: Point, cards: [Placement], draw_order: [Size]) -> Size? {
  proved require is_stacking_order(draw_order, cards)
  claim never panics

  layer = try draw_order.find_last_where(index => cards[index].frame.covers(point))
  draw_order[layer]
}
