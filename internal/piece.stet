// Reduces a card to the few lengths that decide how much room it needs.

import ./card { Card }
import ./options { Options }

pub data Piece {
  length: F64,       // Along the row.
  depth: F64,        // Across the row.
  kept_length: F64,  // How much of its length its neighbor has to leave showing.
  kept_depth: F64,   // How much of its depth the next row has to leave showing.
  is_face_down: Bool,
  group: Int,
}

pub fn Piece.of(card: Card, options: Options) -> Piece {
  (length, depth) = options.direction.sides(card.width, card.height)
  kept = card.region().map(region => options.direction.region_in_row(region, length))
  Piece {
    length,
    depth,
    kept_length: max(kept?.right() else 0.0, length * options.sliver),
    kept_depth: max(kept?.bottom() else 0.0, depth * options.sliver),
    is_face_down: card.face is :down,
    group: card.group,
  }
}

pub fn deepest(pieces: [Piece]) -> F64 { greatest(pieces, piece => piece.depth) }
pub fn deepest_kept(pieces: [Piece]) -> F64 { greatest(pieces, piece => piece.kept_depth) }

// Returns the greatest of a length that each item has, or 0 if there are no items.
pub fn greatest<T: Any>(items: [T], length_of: fn(T) -> F64) -> F64 {
  var found = 0.0
  for item in items { found = max(found, length_of(item)) }
  found
}

// Returns the distance between two neighbors' centers that leaves `shown` of the lower one showing.
// It's more if the upper one is so short that it would end before the lower one does. Keeping both
// edges in order means that a card which clears its neighbor's region clears all the earlier ones.
pub fn step_showing(shown: F64, lower: Piece, upper: Piece) -> F64 {
  growth = (upper.length - lower.length) / 2.0
  max(shown + growth, growth.abs())
}

pub fn tight_step(lower: Piece, upper: Piece) -> F64 {
  step_showing(lower.kept_length, lower, upper)
}
