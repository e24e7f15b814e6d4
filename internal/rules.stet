// What every layout has to satisfy. These look only at where the cards ended up, and share nothing
// with the arithmetic that put them there.

import ./card { Card }
import ./direction { Direction }
import ./geometry { Rect }
import ./input { tolerance_in }
import ./layout { Placement, are_rows_in_order }

// Says whether `placed` is a good layout of the first of `cards`.
pub fn are_kept(placed: [Placement], cards: [Card], box: Rect, direction: Direction) -> Bool {
  claim never panics

  tolerance = tolerance_in(box)
  are_first_of(placed, cards)
    and are_in_order(placed, direction)
    and placed.all(card => card.frame.is_inside(box, tolerance))
    and are_uncovered(placed, tolerance)
}

// Says whether every card is inside the box, with no card over its region.
pub spec fn are_in_view(placed: [Placement], box: Rect) -> Bool {
  every lower in placed {
    lower.frame.is_inside(box, tolerance_in(box)) and every upper in placed {
      if upper.layer > lower.layer and lower.region is some(region) {
        region.is_clear_of(upper.frame, tolerance_in(box))
      }
    }
  }
}

// Says whether the cards are the same, except that one may have turned about its center.
pub spec fn are_alike_but_for_angle(a: [Placement], b: [Placement], turned: Size?) -> Bool {
  are_stacked_alike(a, b) and every i, card in a {
    identical(card.frame.center, b[i].frame.center) and (turned == i or identical(card, b[i]))
  }
}

// Says whether each card has the size and the region of the caller's card at the same index.
pub spec fn are_copies_of(placed: [Placement], cards: [Card]) -> Bool {
  placed.size <= cards.size and every i, placement in placed { is_copy_of(placement, cards[i]) }
}

pub spec fn is_copy_of(placement: Placement, card: Card) -> Bool {
  identical(placement.frame.width, card.width)
    and identical(placement.frame.height, card.height)
    and match card.face {
      :up(region) =>
        placement.region is some(frame) and identical(frame, placement.frame.part(region))
      :down => placement.region is none
    }
}

// Says whether the first card is in row 0, and each other is in the same row as the last or the
// next.
pub spec fn are_numbered(placed: [Placement]) -> Bool {
  every i, card in placed {
    if i == 0 { card.row == 0 } else { 0 <= card.row - placed[i - 1].row <= 1 }
  }
}

pub proof fn numbered_rows_are_in_order(placed: [Placement]) {
  require are_numbered(placed)

  claim are_rows_in_order(placed)
}

// Says whether two layouts have as many cards, each in the same row and at the same layer.
pub spec fn are_stacked_alike(a: [Placement], b: [Placement]) -> Bool {
  a.size == b.size and every i, card in a { card.row == b[i].row and card.layer == b[i].layer }
}

fn are_first_of(placed: [Placement], cards: [Card]) -> Bool {
  placed.size <= cards.size
    and every i, placement in placed { is_placement_of(placement, cards[i]) }
}

internal fn is_placement_of(placement: Placement, card: Card) -> Bool {
  placement.frame.width == card.width
    and placement.frame.height == card.height
    and placement.region == card.region().map(region => placement.frame.part(region))
}

fn are_in_order(placed: [Placement], direction: Direction) -> Bool {
  every i in 1..placed.size { follows(placed[i], placed[i - 1], direction) }
}

internal fn follows(next: Placement, previous: Placement, direction: Direction) -> Bool {
  if next.row == previous.row {
    direction.ahead(previous.frame.offset_of(next.frame.center)) > 0.0
  } else {
    next.row - previous.row == 1 and is_further_across(next, previous, direction)
  }
}

// Compares the edges that the two rows line up on, since their cards may be of any depth.
fn is_further_across(next: Placement, previous: Placement, direction: Direction) -> Bool {
  side = if next.layer > previous.layer { -0.5 } else { 0.5 }
  (x, y) = direction.sides(0.0, side * direction.across(next.frame.width, next.frame.height))
  edge = previous.frame.offset_of(next.frame.point_at(x, y))
  direction.across(edge.x, edge.y)
    > side * direction.across(previous.frame.width, previous.frame.height)
}

fn are_uncovered(placed: [Placement], tolerance: F64) -> Bool {
  placed.all(lower => {
    region = lower.region else return true
    placed.all(upper => upper.layer <= lower.layer or region.is_clear_of(upper.frame, tolerance))
  })
}
