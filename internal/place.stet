// Turns the cards that fit into positions in the box.

part proofs/place

import ./bands { bands_of }
import ./card { Card }
import ./curve { choose_track }
import ./geometry { Frame, Rect }
import ./input { tolerance_in }
import ./layout { Placement, are_layered }
import ./options { Options }
import ./plan { Plan, best_plan }
import ./rows { Room, cards_in, runs_are_in_order }
import ./rules { are_numbered, are_copies_of }
import ./spacing { centers }

// Places as many cards as fit, starting with the first.
pub fn place(cards: [Card], box: Rect, options: Options) -> List<Placement> {
  claim are_copies_of(result, cards) and are_numbered(result) and are_layered(result)
  claim never panics

  (length, depth) = options.direction.sides(box.width, box.height)

  // The rest of the tolerance is for the rounding that's still to come.
  slack = tolerance_in(box) / 4.0
  plan = best_plan(cards, Room { length: length + slack, depth: depth + slack }, options)
  if plan.rows.is_empty() { return [] }

  track = choose_track(plan, Room { length, depth }, options)
  bands = bands_of(plan, track, depth, options)
  var placed = List<Placement>()
  for number, row in plan.rows {
    invariant placed.size == cards_in(plan.rows, number)
    invariant are_copies_of(placed, cards) and are_in_their_rows(placed, plan)

    band = bands[number]
    for at, along in centers(row, plan, track, options) {
      invariant placed.size == row.start + at
      invariant are_copies_of(placed, cards) and are_in_their_rows(placed, plan)

      index = placed.size
      card = cards[index]
      piece = plan.pieces[index]
      lift = if piece.is_selected { min(piece.depth * options.lift, band.headroom) } else { 0.0 }
      drop = piece.depth / 2.0 - plan.stacking.rise(piece.depth) - lift
      (point, turn) = track.pose(along, band.baseline, drop)
      center = options.direction.point_in_box(point, box)
      frame = Frame(center, card.width, card.height, options.direction.angle_in_box(turn))
      region = card.region().map(part => frame.part(part))
      layer = plan.stacking.layer(index, row, plan.pieces.size)
      placed.push(Placement { frame, region, row: number, layer })
    }
  }

  proof rows_give_the_order(placed, plan)
  placed
}
