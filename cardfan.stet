// Overlaps cards along a line or an arc, so that the part of each that identifies it stays visible.
//
// Lengths are in any one unit. As on a screen, y grows downward, and angles are in radians
// clockwise.

pub module

import ./internal/card
import ./internal/direction
import ./internal/geometry
import ./internal/input
import ./internal/layout
import ./internal/opening
import ./internal/options
import ./internal/place { Hand, rules_out_arcs }
import ./internal/pointer as pointing
import ./internal/polygon
import ./internal/promises {
  has_first_card_if_it_fits, has_my_cards, has_the_most_cards, is_in_order_and_in_view,
  lets_go_in_picked_row, pointer_keeps_its_answer, pointer_keeps_rows_and_layers,
  straightening_keeps_landings, straightening_only_turns, the_most_is_at_least_one,
}
import ./internal/rules
import ./internal/stacking
import ./internal/straightening

pub type Point = geometry.Point
pub type Rect = geometry.Rect
pub type Frame = geometry.Frame
pub type Polygon = polygon.Polygon
pub type Card = card.Card
pub type Face = card.Face
pub type Options = options.Options
pub type Direction = direction.Direction
pub type OnTop = stacking.OnTop
pub type Curve = options.Curve
pub type Align = options.Align
pub type Pointer = pointing.Pointer
pub type Dragged = pointing.Dragged
pub type Layout = layout.Layout
pub type Placement = layout.Placement
pub type Problem = input.Problem

// `too_many` says how many cards, from the first, can be shown, and has a layout of just those.
pub type Arrangement = fits(Layout) | too_many(Size, Layout)

// Lays the cards out in the box, in order and with every region uncovered. With a pointer, they
// open around it. It fails only if the input is malformed.
pub fn arrange(
  cards: [Card],
  box: Rect,
  options: Options = Options {},
  pointer: Pointer? = none,
) -> Arrangement fails Problem {
  claim succeeds
    == (input.is_well_formed(cards, box, options) and input.is_good_pointer(pointer, cards.size))

  // Nothing but the check below can panic, and it passes if the options rule out an arc.
  claim never panics except [report_broken_rules]
  claim before report_broken_rules() { not rules_out_arcs(cards, box, options) }

  // The promises below compare these layouts, as internal/promises.stet spells out.
  spec hand = Hand(cards, box, Options { ..options, straighten: 0.0 })
  spec resting = opening.resting_layout(hand)
  spec leaning = opening.lay_out(hand, pointer)
  spec shown = layout_in(result)

  // Which cards are shown, and where.
  claim if succeeds { says_how_many_fit(result, cards) }
  claim if succeeds { has_my_cards(shown, cards) }
  claim if succeeds { is_in_order_and_in_view(shown, leaning, cards, box, options) }
  claim if succeeds { has_the_most_cards(shown, cards, box, options) }
  claim if succeeds { has_first_card_if_it_fits(shown, cards, box, options) } by {
    the_most_is_at_least_one(shown, cards, box, options)
  }

  // The pointer, and letting go.
  claim if succeeds { pointer_keeps_rows_and_layers(shown, resting, pointer) }
  claim if succeeds { pointer_keeps_its_answer(shown, resting, pointer) }
  claim if succeeds { lets_go_in_picked_row(leaning) } by {
    rules.numbered_rows_are_in_order(leaning.cards)
  }

  // Straightening.
  claim if succeeds { straightening_only_turns(shown, leaning, options) }
  claim if succeeds { straightening_keeps_landings(shown, leaning) }

  input.validate(cards, box, options)
  input.validate_pointer(pointer, cards.size)

  // The hand opens without knowing of `straighten`, so that can't move any card.
  opened = opening.lay_out(Hand(cards, box, Options { ..options, straighten: 0.0 }), pointer)
  if not rules.are_kept(opened.cards, cards, box, options.direction) { report_broken_rules() }

  // The check tells which way a row runs by its cards' angles, so a card is turned only after it.
  turned = straightening.straighten(opened, pointer, cards, box, options)
  count = turned.cards.size
  if count == cards.size { :fits(turned) } else { :too_many(count, turned) }
}

fn report_broken_rules() -> never { panic("cardfan made a layout that breaks its rules") }

spec fn layout_in(arrangement: Arrangement) -> Layout {
  match arrangement {
    :fits(shown) | :too_many(_, shown) => shown
  }
}

spec fn says_how_many_fit(arrangement: Arrangement, cards: [Card]) -> Bool {
  match arrangement {
    :fits(shown) => shown.cards.size == cards.size
    :too_many(count, shown) => shown.cards.size == count and count < cards.size
  }
}
