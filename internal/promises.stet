// What `arrange` promises of the layout that it returns, which is `shown`. The `resting` layout is
// the one without the pointer, and the `leaning` one is open at it, with no card straightened.

import ./card { Card }
import ./geometry { Point, Rect }
import ./input { is_ordinary }
import ./layout { Layout, is_in_row, lands_as_in }
import ./options { Options }
import ./place { a_card_that_fits_is_shown, is_the_most }
import ./pointer { Pointer }
import ./rules

// The cards are mine, from the first, and their rows are numbered in order.
pub spec fn has_my_cards(shown: Layout, cards: [Card]) -> Bool {
  rules.are_copies_of(shown.cards, cards) and rules.are_numbered(shown.cards)
}

// No choice of straight rows holds more of the cards.
pub spec fn has_the_most_cards(shown: Layout, cards: [Card], box: Rect, options: Options) -> Bool {
  if is_ordinary(cards, box, options) { is_the_most(shown.cards.size, cards, box, options) }
}

// I'm never told that nothing fits, if my first card does.
pub spec fn has_first_card_if_it_fits(
  shown: Layout,
  cards: [Card],
  box: Rect,
  options: Options,
) -> Bool {
  if is_ordinary(cards, box, options) and shown.cards.size == 0 and cards.size > 0 {
    cards[0].width > box.width or cards[0].height > box.height
  }
}

pub proof fn the_most_is_at_least_one(shown: Layout, cards: [Card], box: Rect, options: Options) {
  require has_the_most_cards(shown, cards, box, options)

  claim has_first_card_if_it_fits(shown, cards, box, options)

  if is_ordinary(cards, box, options)
      and cards.size > 0
      and cards[0].width <= box.width
      and cards[0].height <= box.height {
    a_card_that_fits_is_shown(shown.cards.size, cards, box, options)
  }
}

// The cards are in order, inside the box and uncovered, and a turn leaves them so. On an arc, that
// holds only because it's checked.
pub spec fn is_in_order_and_in_view(
  shown: Layout,
  leaning: Layout,
  cards: [Card],
  box: Rect,
  options: Options,
) -> Bool {
  rules.are_kept(leaning.cards, cards, box, options.direction)
    and rules.are_in_view(shown.cards, box)
}

// Without a pointer it's the resting layout, and with one it has the same rows and layers.
pub spec fn pointer_keeps_rows_and_layers(
  shown: Layout,
  resting: Layout,
  pointer: Pointer?,
) -> Bool {
  rules.are_stacked_alike(shown.cards, resting.cards)
    and (pointer is not none or identical(shown, resting))
}

// Hovering never changes what's under the pointer, and a card lands where it was shown. These hold
// because an opening is used only once it has been found to keep the answer.
pub spec fn pointer_keeps_its_answer(shown: Layout, resting: Layout, pointer: Pointer?) -> Bool {
  Pointer { at, dragged } = pointer else return true
  at.x.is_finite() and at.y.is_finite() and match dragged {
    none => shown.hovered == shown.pick(at) == resting.pick(at) and shown.landing is none
    some(:card(index)) => shown.landing == shown.move_index(index, at)
      and shown.landing == resting.move_index(index, at)
      and shown.hovered is none
    some(:new_card) => shown.landing == shown.drop_index(at)
      and shown.landing == resting.drop_index(at)
      and shown.hovered is none
  }
}

// Wherever picking gives a card, letting go uses its row. That's judged before the turn.
pub spec fn lets_go_in_picked_row(leaning: Layout) -> Bool {
  every point: Point {
    if point.x.is_finite() and point.y.is_finite() and leaning.pick(point) is some(index) {
      is_in_row(leaning.drop_index(point), leaning.cards[index].row, leaning.cards)
    }
  }
}

// Straightening changes only the hovered card's angle, and nothing at all unless it's asked for.
pub spec fn straightening_only_turns(shown: Layout, leaning: Layout, options: Options) -> Bool {
  rules.are_alike_but_for_angle(shown.cards, leaning.cards, shown.hovered)
    and if options.straighten == 0.0 or shown.hovered is none { identical(shown, leaning) }
}

// Straightening never changes where a card lands, unless it's let go on itself.
pub spec fn straightening_keeps_landings(shown: Layout, leaning: Layout) -> Bool {
  lands_as_in(shown, leaning)
}
