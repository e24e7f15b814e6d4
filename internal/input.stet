// Refuses input that has no sensible layout.

import ./card { Card }
import ./geometry { Point, Rect }
import ./options { Options }

// Lengths are multiplied together, and beyond these the products would overflow or vanish.
const longest = 1e100
const shortest = 1e-100

// How much rounding is allowed for, as a fraction of the largest coordinate.
const precision = 1e-12

// Each number is the index of a card.
pub type Problem = bad_box | bad_option(Text) | bad_size(Size) | bad_region(Size) | too_small(Size)

Problem is Shown {
  fn text(self) -> Text {
    match self {
      :bad_box => "the box has a negative size, or a coordinate that isn't within 1e100 of 0"
      :bad_option(name) => "the option {name} is out of range"
      :bad_size(index) => "card {index} has a side that isn't between 1e-100 and 1e100"
      :bad_region(index) => "card {index} has a region that isn't inside it"
      :too_small(index) => "card {index}'s sliver would be lost to rounding in a box like this"
    }
  }
}

// Returns the distance below which two places in the box count as the same. Without it, rounding
// would turn away cards that fit exactly, such as three of 0.1 in 0.3.
pub fn tolerance_in(box: Rect) -> F64 {
  max(max(box.x.abs(), box.right().abs()), max(box.y.abs(), box.bottom().abs())) * precision
}

pub fn validate(cards: [Card], box: Rect, options: Options) fails Problem {
  is_in_range = [box.x, box.y, box.right(), box.bottom()].all(edge => edge.abs() <= longest)
  if not (is_in_range and box.width >= 0.0 and box.height >= 0.0) { fail :bad_box }
  if options.out_of_range() is some(name) { fail :bad_option(name) }
  if options.selected is some(index) and index >= cards.size { fail :bad_option("selected") }

  for index, card in cards {
    if not (shortest <= card.width <= longest and shortest <= card.height <= longest) {
      fail :bad_size(index)
    }

    if card.region() is some(region) and not is_on_card(region, card) { fail :bad_region(index) }

    // A sliver is what keeps neighbors in order, so it has to be well above the rounding.
    if min(card.width, card.height) * options.sliver < 16.0 * tolerance_in(box) {
      fail :too_small(index)
    }
  }
}

fn is_on_card(region: Rect, card: Card) -> Bool {
  // A region that's flush with the far edge can pass it by a rounding or two.
  stretch = 1.0 + 4.0 * F64.epsilon()
  region.x >= 0.0
    and region.width >= 0.0
    and region.right() <= card.width * stretch
    and region.y >= 0.0
    and region.height >= 0.0
    and region.bottom() <= card.height * stretch
}
