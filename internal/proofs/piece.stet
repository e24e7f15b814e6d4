// Lemmas about what a card keeps, and the depth of a row.

part of piece

pub proof fn depths_after_one_more(pieces: [Piece], start: Int, last: Int) {
  require 0 <= start <= last < pieces.size

  spec before = pieces[start..last]
  spec after = pieces[start..last + 1]
  claim identical(depth_of(after), max(depth_of(before), pieces[last].depth))
  claim identical(kept_depth_of(after), max(kept_depth_of(before), pieces[last].kept_depth))
}

pub proof fn depths_are_the_greatest(pieces: [Piece]) {
  require are_ordinary(pieces)

  claim 0.0 <= depth_of(pieces) <= 1e20 and 0.0 <= kept_depth_of(pieces) <= 2e20
  claim every piece in pieces {
    piece.depth <= depth_of(pieces) and piece.kept_depth <= kept_depth_of(pieces)
  }

  claim pieces.size == 0 or any piece in pieces { piece.depth == depth_of(pieces) }
  claim pieces.size == 0 or any piece in pieces { piece.kept_depth == kept_depth_of(pieces) }

  if pieces.size > 0 { depths_are_the_greatest(pieces[..pieces.size - 1]) }
}

proof fn lengths_are_kept(card: Card, stacking: Stacking, room: Room, options: Options) {
  require is_ordinary_card(card, room, options)

  spec direction = options.direction
  spec sides = direction.sides(card.width, card.height)
  claim is_kept_well(sides.0 * options.sliver, sides.0, room.length, room.scale)
  claim is_kept_well(sides.1 * options.sliver, sides.1, room.depth, room.scale)
  claim sides.1 * options.sliver <= sides.1
  claim if card.face is :up(region) {
    start = direction.sides(region.x, region.y)
    size = direction.sides(region.width, region.height)
    along = needed(start.0, size.0, sides.0, direction.is_reversed, stacking.in_row)
    across = needed(start.1, size.1, sides.1, false, stacking.between_rows)
    is_kept_with(along, options.sliver, sides.0, room.length, room.scale)
      and is_kept_with(across, options.sliver, sides.1, room.depth, room.scale)
      and (stacking.between_rows is :later or across <= sides.1)
  }

  spec shorter = min(card.width, card.height)
  sliver_shows(sides.0, shorter, options.sliver, room.scale)
  sliver_shows(sides.1, shorter, options.sliver, room.scale)
  trimming_keeps_enough(sides.0 * options.sliver, sides.0, room.length, room.scale)
  if card.face is :up(region) {
    spec start = direction.sides(region.x, region.y)
    spec size = direction.sides(region.width, region.height)
    region_is_on_side(start.0, size.0, sides.0, direction.is_reversed, stacking.in_row)
    region_is_on_side(start.1, size.1, sides.1, false, stacking.between_rows)
  }
}

spec fn is_kept_well(wanted: F64, side: F64, total: F64, scale: F64) -> Bool {
  kept = trimmed(wanted, total)
  0.0 <= scale * 1.5e-11 <= kept <= wanted <= 2.0 * side and is_enough(kept, wanted, side, scale)
}

spec fn is_kept_with(region: F64, sliver: F64, side: F64, total: F64, scale: F64) -> Bool {
  wanted = max(side * sliver, region)
  region <= wanted and is_kept_well(wanted, side, total, scale)
}

proof fn sliver_shows(side: F64, shorter: F64, sliver: F64, scale: F64) {
  require 1e-100 <= shorter <= side <= 1e20, 0.0 < sliver <= 1.0, 1e-20 <= scale <= 1e20
  require not shorter * sliver < 16.0 * (scale * 1e-12)

  claim scale * 1.59e-11 <= side * sliver <= side <= 2.0 * side and side >= 1e-32
}

proof fn region_is_on_side(start: F64, size: F64, side: F64, is_reversed: Bool, on_top: OnTop) {
  require 1e-32 <= side <= 1e20, is_on_side(start, size, side)

  spec wanted = needed(start, size, side, is_reversed, on_top)
  claim wanted <= 2.0 * side
  claim is_reversed or on_top is :later or wanted <= side

  prove start <= start + size and size <= start + size
}

proof fn trimming_keeps_enough(wanted: F64, side: F64, total: F64, scale: F64) {
  require 1e-20 <= scale <= 1e20, 0.0 <= total <= 2.1 * scale, 0.0 < side <= 1e20
  require scale * 1.59e-11 <= wanted <= 2.0 * side

  claim is_kept_well(wanted, side, total, scale)

  prove (total + wanted) - total >= wanted - (wanted + scale) * 2e-15 + wanted * 1e-15
  prove (total + (wanted - total * F64.epsilon())) - total
    >= wanted - (wanted + scale) * 2e-15 + wanted * 1e-15
}
