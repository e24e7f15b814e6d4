// Turns the cards that fit into positions in the box.

part proofs/place

import ./bands { bands_of }
import ./card { Card }
import ./curve { choose_track }
import ./geometry { Frame, Rect }
import ./input { is_ordinary, largest_coordinate, tolerance_in }
import ./layout { Placement, are_layered }
import ./options { Options }
import ./plan { Plan, are_ordinary_cards, best_plan, is_most, pieces_of }
import ./rows { Room, Row, can_hold, cards_in, has_slack, one_row_fits_across, runs_are_in_order }
import ./rules { are_numbered, are_copies_of }
import ./spacing { centers }
import ./stacking { Stacking }

// Places as many cards as fit, starting with the first.
pub fn place(cards: [Card], box: Rect, options: Options) -> List<Placement> {
  claim are_copies_of(result, cards) and are_numbered(result) and are_layered(result)
  claim if is_ordinary(cards, box, options) { is_the_most(result.size, cards, box, options) }
  claim never panics

  (length, depth) = options.direction.sides(box.width, box.height)

  room = room_in(box, options)
  proof room_is_ordinary(cards, box, options)
  plan = best_plan(cards, room, options)
  if plan.rows.is_empty() { return [] }

  track = choose_track(plan, Room { ..room, length, depth }, options)
  bands = bands_of(plan, track, depth, options)
  var placed = List<Placement>()
  for number, row in plan.rows {
    invariant placed.size == cards_in(plan.rows, number)
    invariant are_copies_of(placed, cards) and are_in_their_rows(placed, plan)

    band = bands[number]
    for at, along in centers(row, plan, track, options) {
      invariant placed.size == row.start + at
      invariant are_copies_of(placed, cards) and are_in_their_rows(placed, plan)

      index = placed.size
      card = cards[index]
      piece = plan.pieces[index]
      lift = if piece.is_selected { min(piece.depth * options.lift, band.headroom) } else { 0.0 }
      drop = piece.depth / 2.0 - plan.stacking.rise(piece.depth) - lift
      (point, turn) = track.pose(along, band.baseline, drop)
      center = options.direction.point_in_box(point, box)
      frame = Frame(center, card.width, card.height, options.direction.angle_in_box(turn))
      region = card.region().map(part => frame.part(part))
      layer = plan.stacking.layer(index, row, plan.pieces.size)
      placed.push(Placement { frame, region, row: number, layer })
    }
  }

  proof rows_give_the_order(placed, plan)
  placed
}

pub fn room_in(box: Rect, options: Options) -> Room {
  (length, depth) = options.direction.sides(box.width, box.height)

  // The rest of the tolerance is for the rounding that's still to come.
  slack = tolerance_in(box) / 4.0
  Room { length: length + slack, depth: depth + slack, scale: proof_only(largest_coordinate(box)) }
}

// Says whether no stacking that's allowed, and no choice of straight rows, holds more cards.
pub spec fn is_the_most(count: Int, cards: [Card], box: Rect, options: Options) -> Bool {
  every stacking: Stacking {
    if stacking.is_allowed(options.on_top) {
      is_most(count, cards, stacking, room_in(box, options), options)
    }
  }
}
