// Overlaps cards along a line or an arc, so that the part of each that identifies it stays visible.
//
// Lengths are in any one unit. As on a screen, y grows downward, and angles are in radians
// clockwise.

pub module

import ./internal/card
import ./internal/direction
import ./internal/geometry
import ./internal/input
import ./internal/layout
import ./internal/opening
import ./internal/options
import ./internal/place { Hand, a_card_that_fits_is_shown, asks_for_lines, is_the_most }
import ./internal/pointer as pointing
import ./internal/polygon
import ./internal/rules
import ./internal/stacking
import ./internal/straightening

pub type Point = geometry.Point
pub type Rect = geometry.Rect
pub type Frame = geometry.Frame
pub type Polygon = polygon.Polygon
pub type Card = card.Card
pub type Face = card.Face
pub type Options = options.Options
pub type Direction = direction.Direction
pub type OnTop = stacking.OnTop
pub type Curve = options.Curve
pub type Align = options.Align
pub type Pointer = pointing.Pointer
pub type Dragged = pointing.Dragged
pub type Layout = layout.Layout
pub type Placement = layout.Placement
pub type Problem = input.Problem

// `too_many` says how many cards, from the first, can be shown, and has a layout of just those.
pub type Arrangement = fits(Layout) | too_many(Size, Layout)

// Lays the cards out in the box, in order and with every region uncovered. With a pointer, they
// open around it. It fails only if the input is malformed.
pub fn arrange(
  cards: [Card],
  box: Rect,
  options: Options = Options {},
  pointer: Pointer? = none,
) -> Arrangement fails Problem {
  claim succeeds
    == (input.is_well_formed(cards, box, options) and input.is_good_pointer(pointer, cards.size))
  claim if succeeds {
    match result {
      :fits(shown) => shown.cards.size == cards.size
      :too_many(count, shown) => shown.cards.size == count and count < cards.size
    }
  }

  // Straightening changes only the hovered card's angle, and nothing at all unless it's asked for.
  spec hand = Hand(cards, box, Options { ..options, straighten: 0.0 })
  claim if succeeds and result is :fits(shown) | :too_many(_, shown) {
    leaning = opening.lay_out(hand, pointer)
    rules.are_alike_but_for_angle(shown.cards, leaning.cards, shown.hovered)
      and if options.straighten == 0.0 or shown.hovered is none { identical(shown, leaning) }
  }

  // Wherever picking gives a card, letting go uses its row. That's judged before the turn.
  claim if succeeds { layout.drops_in_picked_row(opening.lay_out(hand, pointer)) } by {
    rules.numbered_rows_are_in_order(opening.lay_out(hand, pointer).cards)
  }

  // Straightening never changes where a card lands, unless it's let go on itself.
  claim if succeeds and result is :fits(shown) | :too_many(_, shown) {
    layout.lands_as_in(shown, opening.lay_out(hand, pointer))
  }

  // The cards are in order, inside the box and uncovered, and a turn leaves them so. On an arc,
  // that holds only because it's checked.
  claim if succeeds and result is :fits(shown) | :too_many(_, shown) {
    rules.are_kept(opening.lay_out(hand, pointer).cards, cards, box, options.direction)
      and rules.are_in_view(shown.cards, box)
  }

  claim if succeeds and result is :fits(shown) | :too_many(_, shown) {
    rules.are_copies_of(shown.cards, cards) and rules.are_numbered(shown.cards)
  }

  // No choice of straight rows holds more of the cards.
  claim if input.is_ordinary(cards, box, options)
      and succeeds
      and result is :fits(shown) | :too_many(_, shown) {
    is_the_most(shown.cards.size, cards, box, options)
  }

  // So I'm never told that nothing fits, if my first card does.
  claim if input.is_ordinary(cards, box, options) and succeeds and result is :too_many(0, _) {
    cards[0].width > box.width or cards[0].height > box.height
  } by {
    if cards[0].width <= box.width and cards[0].height <= box.height {
      a_card_that_fits_is_shown(0, cards, box, options)
    }
  }

  // Without a pointer it's the resting layout, and with one it has the same rows and layers.
  spec resting = opening.resting_layout(hand)
  claim if succeeds and result is :fits(shown) | :too_many(_, shown) {
    rules.are_stacked_alike(shown.cards, resting.cards)
      and (pointer is not none or identical(shown, resting))
  }

  // Hovering never changes what's under the pointer, and a card lands where it was shown. These
  // hold because an opening is used only once it has been found to keep the answer.
  claim if succeeds
      and result is :fits(shown) | :too_many(_, shown)
      and pointer is some(Pointer { at, dragged }) {
    match dragged {
      none => shown.hovered == shown.pick(at) == resting.pick(at) and shown.landing is none
      some(:card(index)) => shown.landing == shown.move_index(index, at)
        and shown.landing == resting.move_index(index, at)
        and shown.hovered is none
      some(:new_card) => shown.landing == shown.drop_index(at)
        and shown.landing == resting.drop_index(at)
        and shown.hovered is none
    }
  }

  // Nothing but the check below can panic, and it passes if the options rule out an arc.
  claim never panics except [report_broken_rules]
  claim before report_broken_rules() { not asks_for_lines(cards, box, options) }

  input.validate(cards, box, options)
  input.validate_pointer(pointer, cards.size)

  // The hand opens without knowing of `straighten`, so that can't move any card.
  opened = opening.lay_out(Hand(cards, box, Options { ..options, straighten: 0.0 }), pointer)
  if not rules.are_kept(opened.cards, cards, box, options.direction) { report_broken_rules() }

  // The check tells which way a row runs by its cards' angles, so a card is turned only after it.
  shown = straightening.straighten(opened, pointer, cards, box, options)
  if shown.cards.size == cards.size { :fits(shown) } else { :too_many(shown.cards.size, shown) }
}

fn report_broken_rules() -> never { panic("cardfan made a layout that breaks its rules") }
