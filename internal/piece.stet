// Reduces a card to the few lengths that decide how much room it needs.

import ./card { Card }
import ./options { Options }
import ./rows { Room }
import ./stacking { OnTop, Stacking }

pub data Piece {
  length: F64,       // Along the row.
  depth: F64,        // Across the row.
  kept_length: F64,  // How much of its length its neighbor has to leave showing.
  kept_depth: F64,   // How much of its depth the next row has to leave showing.
  is_face_down: Bool,
  is_selected: Bool,
  group: Int,
}

pub fn Piece.of(
  card: Card,
  is_selected: Bool,
  stacking: Stacking,
  room: Room,
  options: Options,
) -> Piece {
  (length, depth) = options.direction.sides(card.width, card.height)
  var kept_length = length * options.sliver, kept_depth = depth * options.sliver
  if card.region() is some(on_card) {
    region = options.direction.region_in_row(on_card, length)
    kept_length = max(kept_length, stacking.in_row.kept(region.x, region.right(), length))
    kept_depth = max(kept_depth, stacking.between_rows.kept(region.y, region.bottom(), depth))
  }

  Piece {
    length,
    depth,
    kept_length: trimmed(kept_length, room.length),
    kept_depth: trimmed(kept_depth, room.depth),
    is_face_down: card.face is :down,
    is_selected,
    group: card.group,
  }
}

// Rounds a length down to the digits that `total` has. Adding up such lengths is then exact, where
// otherwise thousands of equal ones could each round up, and overrun a box that they fit.
fn trimmed(length: F64, total: F64) -> F64 {
  nearest = (total + length) - total
  if nearest <= length { nearest } else { (total + (length - total * F64.epsilon())) - total }
}

pub fn deepest(pieces: [Piece]) -> F64 { greatest(pieces, piece => piece.depth) }
pub fn deepest_kept(pieces: [Piece]) -> F64 { greatest(pieces, piece => piece.kept_depth) }

// Returns the greatest of a length that each item has, or 0 if there are no items.
pub fn greatest<T: Any>(items: [T], length_of: fn(T) -> F64) -> F64 {
  var found = 0.0
  for item in items { found = max(found, length_of(item)) }
  found
}

// Returns the distance between two neighbors' centers that leaves `shown` of the lower one showing.
// It's more if the upper one is so short that it would sit wholly inside the lower one. Keeping
// both edges in order means that a card which clears its neighbor's region clears those beyond it
// too.
pub fn step_showing(shown: F64, lower: Piece, upper: Piece) -> F64 {
  growth = (upper.length - lower.length) / 2.0
  max(shown + growth, growth.abs())
}

// Returns the least distance between two neighbors' centers.
pub fn tight_step(first: Piece, second: Piece, on_top: OnTop) -> F64 {
  (lower, upper) = on_top.lower_first(first, second)
  step_showing(lower.kept_length, lower, upper)
}
