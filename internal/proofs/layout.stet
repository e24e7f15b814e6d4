// The terms of the claims on a layout.

part of layout

// Says whether the cards' layers are the numbers from 0 up, in any order.
pub spec fn are_layered(cards: [Placement]) -> Bool {
  every j, card in cards {
    card.layer < cards.size and every i in 0..j { cards[i].layer != card.layer }
  }
}

// Says whether any card that's let go anywhere gets the same index as in `other`, except that it
// keeps its own wherever it shows.
pub spec fn lands_as_in(layout: Layout, other: Layout) -> Bool {
  every point: Point {
    if point.x.is_finite() and point.y.is_finite() {
      layout.drop_index(point) == other.drop_index(point) and every dragged: Size {
        layout.move_index(dragged, point)
          == if layout.pick(point) == dragged { dragged } else { other.move_index(dragged, point) }
      }
    }
  }
}

// Says whether a card that's inserted at `index` comes after each earlier row and before each
// later.
pub spec fn is_in_row(index: Int, row: Int, cards: [Placement]) -> Bool {
  every i, card in cards {
    if i < index { card.row <= row } else { card.row >= row }
  }
}

pub spec fn are_rows_in_order(cards: [Placement]) -> Bool {
  every j, card in cards {
    every i in 0..j { cards[i].row <= card.row }
  }
}

spec fn Layout.is_seen_at(self, index: Size, point: Point) -> Bool {
  card = @cards.get(index) else return false
  card.frame.covers(point)
    and every other in @cards { other.layer <= card.layer or not other.frame.covers(point) }
}
