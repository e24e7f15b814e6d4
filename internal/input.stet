// Refuses input that has no sensible layout.

import math { pi }
import ./card { Card }
import ./geometry { Point, Rect }
import ./options { Options }
import ./pointer { Pointer }

// Lengths are multiplied together, and beyond these the products would overflow or vanish.
const longest = 1e100
const shortest = 1e-100

// How much rounding is allowed for, as a fraction of the largest coordinate.
const precision = 1e-12

// Each number is the index of a card.
pub type Problem = bad_box | bad_option(Text) | bad_size(Size) | bad_region(Size) | too_small(Size)

Problem is Shown {
  fn text(self) -> Text {
    match self {
      :bad_box => "the box has a negative size, or a coordinate that isn't within 1e100 of 0"
      :bad_option(name) => "the option {name} is out of range"
      :bad_size(index) => "card {index} has a side that isn't between 1e-100 and 1e100"
      :bad_region(index) => "card {index} has a region that isn't inside it"
      :too_small(index) => "card {index}'s sliver would be lost to rounding in a box like this"
    }
  }
}

// Returns the distance below which two places in the box count as the same. Without it, rounding
// would turn away cards that fit exactly, such as three of 0.1 in 0.3.
pub fn tolerance_in(box: Rect) -> F64 {
  max(max(box.x.abs(), box.right().abs()), max(box.y.abs(), box.bottom().abs())) * precision
}

// What README.md and NOTES.md say is accepted.
pub spec fn is_well_formed(cards: [Card], box: Rect, options: Options) -> Bool {
  is_good_box(box)
    and are_good_options(options, cards.size)
    and every card in cards { is_good_card(card, options.sliver, largest_coordinate(box)) }
}

// The prover follows rounding only for numbers that are well short of the extremes that are
// accepted.
pub spec fn is_ordinary(cards: [Card], box: Rect, options: Options) -> Bool {
  is_well_formed(cards, box, options)
    and 1e-20 <= largest_coordinate(box) <= 1e20
    and every card in cards { card.width <= 1e20 and card.height <= 1e20 }
}

pub spec fn largest_coordinate(box: Rect) -> F64 {
  max(max(box.x.abs(), (box.x + box.width).abs()), max(box.y.abs(), (box.y + box.height).abs()))
}

pub spec fn is_good_pointer(pointer: Pointer?, count: Int) -> Bool {
  if pointer is some(given) {
    given.at.x.is_finite()
      and given.at.y.is_finite()
      and if given.dragged is some(:card(index)) { index < count }
  }
}

spec fn is_good_box(box: Rect) -> Bool {
  box.width >= 0.0
    and box.x.abs() <= 1e100
    and (box.x + box.width).abs() <= 1e100
    and box.height >= 0.0
    and box.y.abs() <= 1e100
    and (box.y + box.height).abs() <= 1e100
}

spec fn are_good_options(options: Options, count: Int) -> Bool {
  0.0 <= options.spread <= 1.0
    and 0.0 < options.sliver <= 1.0
    and 0.0 <= options.group_gap <= 1.0
    and 0.0 <= options.lift <= 1.0
    and 0.0 <= options.straighten <= 1.0
    and (if options.curve is :arc(sweep) { 0.0 <= sweep <= pi } else { true })
    and (if options.selected is some(index) { index < count } else { true })
}

pub spec fn is_good_card(card: Card, sliver: F64, coordinate: F64) -> Bool {
  1e-100 <= card.width <= 1e100
    and 1e-100 <= card.height <= 1e100
    and not min(card.width, card.height) * sliver < 16.0 * (coordinate * 1e-12)
    and match card.face {
      :up(region) => is_on_side(region.x, region.width, card.width)
        and is_on_side(region.y, region.height, card.height)
      :down => true
    }
}

pub spec fn is_on_side(start: F64, size: F64, side: F64) -> Bool {
  start >= 0.0 and size >= 0.0 and start + size <= side * (1.0 + 4.0 * F64.epsilon())
}

pub fn validate(cards: [Card], box: Rect, options: Options) fails Problem {
  claim succeeds == is_well_formed(cards, box, options)
  claim never panics

  is_in_range = [box.x, box.y, box.right(), box.bottom()].all(edge => edge.abs() <= longest)
  if not (is_in_range and box.width >= 0.0 and box.height >= 0.0) { fail :bad_box }
  if options.out_of_range() is some(name) { fail :bad_option(name) }
  if options.selected is some(index) and index >= cards.size { fail :bad_option("selected") }

  for index, card in cards {
    if not (shortest <= card.width <= longest and shortest <= card.height <= longest) {
      fail :bad_size(index)
    }

    if card.region() is some(region) and not is_on_card(region, card) { fail :bad_region(index) }

    // A sliver is what keeps neighbors in order, so it has to be well above the rounding.
    if min(card.width, card.height) * options.sliver < 16.0 * tolerance_in(box) {
      fail :too_small(index)
    }
  }
}

pub fn validate_pointer(pointer: Pointer?, count: Size) fails Problem {
  claim succeeds == is_good_pointer(pointer, count)
  claim never panics

  given = pointer else return
  if not given.is_finite() { fail :bad_option("pointer") }
  if given.dragged is some(:card(index)) and index >= count { fail :bad_option("dragged") }
}

fn is_on_card(region: Rect, card: Card) -> Bool {
  // A region that's flush with the far edge can pass it by a rounding or two.
  stretch = 1.0 + 4.0 * F64.epsilon()
  region.x >= 0.0
    and region.width >= 0.0
    and region.right() <= card.width * stretch
    and region.y >= 0.0
    and region.height >= 0.0
    and region.bottom() <= card.height * stretch
}
