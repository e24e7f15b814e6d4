// Why the cards that `place` returns are in order, and as many as can fit.

part of place

import ../plan { are_ordinary_cards, pieces_of }
import ../rules { are_stacked_alike }
import ../rows { Row, can_hold, has_slack, one_row_fits_across, runs_are_in_order }

spec fn are_in_their_rows(placed: [Placement], plan: Plan) -> Bool {
  every index, card in placed { is_in_its_row(card, index, plan) }
}

spec fn is_in_its_row(card: Placement, index: Int, plan: Plan) -> Bool {
  if card.row >= plan.rows.size { return false }

  row = plan.rows[card.row]
  in_lower_rows = if plan.stacking.between_rows is :later {
    row.start
  } else {
    plan.pieces.size - row.end
  }

  lower_in_row = if plan.stacking.in_row is :later {
    index - row.start
  } else {
    row.end - 1 - index
  }

  row.start <= index < row.end and card.layer == in_lower_rows + lower_in_row
}

// Says whether `second`, which comes after `first`, is in a row and at a layer to match.
spec fn is_stacked_after(second: Placement, first: Placement, plan: Plan) -> Bool {
  on_top = if first.row == second.row { plan.stacking.in_row } else { plan.stacking.between_rows }
  first.row <= second.row
    and if on_top is :later { second.layer > first.layer } else { second.layer < first.layer }
}

proof fn rows_give_the_order(placed: [Placement], plan: Plan) {
  require placed.size == plan.pieces.size, are_in_their_rows(placed, plan)

  claim every j in 0..placed.size {
    every i in 0..j { is_stacked_after(placed[j], placed[i], plan) }
  }

  claim are_numbered(placed) and are_layered(placed)

  runs_are_in_order(plan.rows, plan.pieces.size)
}

// Two layouts of a hand have each card in the same row, and at the same layer.
pub proof fn rows_are_the_same(a: [Placement], b: [Placement], hand: Hand) {
  require hand.is_shown_by(a), hand.is_shown_by(b)

  claim are_stacked_alike(a, b)

  runs_are_in_order(hand.plan.rows, hand.plan.pieces.size)
}

proof fn room_is_ordinary(cards: [Card], box: Rect, options: Options) {
  spec room = room_in(box, options)
  spec sides = options.direction.sides(box.width, box.height)
  claim if is_ordinary(cards, box, options) {
    are_ordinary_cards(cards, room, options)
      and has_slack(sides.0, room.length, room.scale)
      and has_slack(sides.1, room.depth, room.scale)
  }

  if is_ordinary(cards, box, options) {
    side_has_slack(box.x, box.width, largest_coordinate(box))
    side_has_slack(box.y, box.height, largest_coordinate(box))
  }
}

proof fn side_has_slack(start: F64, side: F64, scale: F64) {
  require 1e-20 <= scale <= 1e20, side >= 0.0, start.abs() <= scale, (start + side).abs() <= scale

  claim has_slack(side, side + scale * 1e-12 / 4.0, scale)
}

pub proof fn a_card_that_fits_is_shown(count: Int, cards: [Card], box: Rect, options: Options) {
  require is_ordinary(cards, box, options), is_the_most(count, cards, box, options)
  require cards.size > 0, cards[0].width <= box.width, cards[0].height <= box.height

  claim count > 0

  room_is_ordinary(cards, box, options)
  spec on_top = options.on_top else :later
  spec stacking = Stacking { in_row: on_top, between_rows: on_top }
  spec room = room_in(box, options)
  spec pieces = pieces_of(cards, stacking, room, options)
  prove pieces[0].stands_for(cards[0], stacking, room, options)
  one_row_fits_across(pieces[0..1], stacking, room)
  prove is_most(count, cards, stacking, room, options)
  prove can_hold([Row { start: 0, end: 1 }], pieces, stacking, room)
}

// The conditions on the claims aren't empty, since an everyday hand meets them.
pub proof fn a_hand_rules_out_arcs(cards: [Card]) {
  spec face = Card { width: 100.0, height: 140.0, face: :up(Rect { width: 20.0, height: 40.0 }) }

  require cards.size <= 52, every card in cards { identical(card, face) }

  claim rules_out_arcs(cards, Rect { width: 600.0, height: 220.0 }, Options { curve: :line })
}
