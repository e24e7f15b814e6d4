// Reduces a card to the few lengths that decide how much room it needs.

part proofs/piece

import ./card { Card }
import ./input { is_good_card, is_on_side }
import ./options { Options }
import ./rows { Room }
import ./stacking { OnTop, Stacking }

pub data Piece {
  length: F64,       // Along the row.
  depth: F64,        // Across the row.
  kept_length: F64,  // How much of its length its neighbor has to leave showing.
  kept_depth: F64,   // How much of its depth the next row has to leave showing.
  is_face_down: Bool,
  is_selected: Bool,
  group: Int,
}

pub fn Piece.of(
  card: Card,
  is_selected: Bool,
  stacking: Stacking,
  room: Room,
  options: Options,
) -> Piece {
  claim if is_ordinary_card(card, room, options) {
    result.stands_for(card, stacking, room, options)
  } by {
    lengths_are_kept(card, stacking, room, options)
  }

  claim never panics

  (length, depth) = options.direction.sides(card.width, card.height)
  var kept_length = length * options.sliver, kept_depth = depth * options.sliver
  if card.region() is some(on_card) {
    region = options.direction.region_in_row(on_card, length)
    kept_length = max(kept_length, stacking.in_row.kept(region.x, region.right(), length))
    kept_depth = max(kept_depth, stacking.between_rows.kept(region.y, region.bottom(), depth))
  }

  Piece {
    length,
    depth,
    kept_length: trimmed(kept_length, room.length),
    kept_depth: trimmed(kept_depth, room.depth),
    is_face_down: card.face is :down,
    is_selected,
    group: card.group,
  }
}

pub spec fn is_ordinary_card(card: Card, room: Room, options: Options) -> Bool {
  room.is_ordinary()
    and 0.0 < options.sliver <= 1.0
    and is_good_card(card, options.sliver, room.scale)
    and card.width <= 1e20
    and card.height <= 1e20
}

// Says whether the piece has the card's sides, and keeps its region and a sliver that rounding
// can't close.
pub spec fn Piece.stands_for(
  self,
  card: Card,
  stacking: Stacking,
  room: Room,
  options: Options,
) -> Bool {
  direction = options.direction
  (length, depth) = direction.sides(card.width, card.height)
  identical(@length, length)
    and identical(@depth, depth)
    and @is_ordinary()
    and @kept_length >= room.scale * 1.5e-11
    and @kept_depth >= room.scale * 1.5e-11
    and (stacking.between_rows is :later or @kept_depth <= @depth)
    and if card.face is :up(on_card) {
      (x, y) = direction.sides(on_card.x, on_card.y)
      (width, height) = direction.sides(on_card.width, on_card.height)
      is_enough(
        @kept_length,
        needed(x, width, length, direction.is_reversed, stacking.in_row),
        length,
        room.scale,
      )
        and is_enough(
          @kept_depth,
          needed(y, height, depth, false, stacking.between_rows),
          depth,
          room.scale,
        )
    }
}

// How much of a side has to show, for a region that's `size` long from `start`.
pub spec fn needed(start: F64, size: F64, side: F64, is_reversed: Bool, on_top: OnTop) -> F64 {
  from = if is_reversed { side - (start + size) } else { start }
  if on_top is :later { from + size } else { side - from }
}

// A side that's much longer than the box isn't placed, so its rounding doesn't matter.
pub spec fn is_enough(kept: F64, wanted: F64, side: F64, scale: F64) -> Bool {
  if side <= 2.1 * scale { wanted <= kept + scale * 1e-14 }
}

// Rounds a length down to the digits that `total` has. Adding up such lengths is then exact, where
// otherwise thousands of equal ones could each round up, and overrun a box that they fit.
pub fn trimmed(length: F64, total: F64) -> F64 {
  nearest = (total + length) - total
  below = (total + (length - total * F64.epsilon())) - total
  if nearest <= length { nearest } else { min(below, length) }
}

pub fn deepest(pieces: [Piece]) -> F64 {
  claim identical(result, depth_of(pieces))

  greatest(pieces, piece => piece.depth)
}

pub fn deepest_kept(pieces: [Piece]) -> F64 {
  claim identical(result, kept_depth_of(pieces))

  greatest(pieces, piece => piece.kept_depth)
}

pub spec fn depth_of(pieces: [Piece]) -> F64 { greatest_of(pieces.map(piece => piece.depth)) }

pub spec fn kept_depth_of(pieces: [Piece]) -> F64 {
  greatest_of(pieces.map(piece => piece.kept_depth))
}

spec fn greatest_of(lengths: [F64]) -> F64 {
  last = lengths.last() else return 0.0
  max(greatest_of(lengths[..lengths.size - 1]), last)
}

// Says whether the lengths are ones whose rounding the prover can follow.
pub spec fn Piece.is_ordinary(self) -> Bool {
  0.0 < @length <= 1e20
    and 0.0 <= @kept_length <= 2.0 * @length
    and 0.0 < @depth <= 1e20
    and 0.0 <= @kept_depth <= 2.0 * @depth
}

pub spec fn are_ordinary(pieces: [Piece]) -> Bool {
  every piece in pieces { piece.is_ordinary() }
}

// Returns the greatest of a length that each item has, or 0 if there are no items.
pub fn greatest<T: Any>(items: [T], length_of: fn(T) -> F64) -> F64 {
  claim identical(result, greatest_of(items.map(length_of)))

  var found = 0.0
  for item in items { found = max(found, length_of(item)) }

  found
}

// Returns the distance between two neighbors' centers that leaves `shown` of the lower one showing.
// It's more if the upper one is so short that it would sit wholly inside the lower one. Keeping
// both edges in order means that a card which clears its neighbor's region clears those beyond it
// too.
pub fn step_showing(shown: F64, lower: Piece, upper: Piece) -> F64 {
  growth = (upper.length - lower.length) / 2.0
  max(shown + growth, growth.abs())
}

// Returns the least distance between two neighbors' centers.
pub fn tight_step(first: Piece, second: Piece, on_top: OnTop) -> F64 {
  (lower, upper) = on_top.lower_first(first, second)
  step_showing(lower.kept_length, lower, upper)
}

// Returns a card's center, given the one before it. However many cards start at the row's start,
// rounding can't then move one back past it.
pub fn next_center(center: F64, step: F64, piece: Piece) -> F64 {
  // This is in the hottest loop, where `max` would spend a tenth of the time looking for NaNs.
  if center + step < piece.length / 2.0 { piece.length / 2.0 } else { center + step }
}
