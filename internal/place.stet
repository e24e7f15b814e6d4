// Turns the cards that fit into positions in the box.

part proofs/place, proofs/straight

import ./bands { Band, are_banded, bands_of }
import ./card { Card }
import ./curve { choose_track }
import ./geometry { Frame, Rect }
import ./input { is_ordinary, largest_coordinate, tolerance_in }
import ./layout { Placement, are_layered }
import ./options { Options }
import ./piece { Piece, are_ordinary, tight_step }
import ./plan { Plan, best_plan, is_most }
import ./rows { Room, cards_in }
import ./rules { are_copies_of, are_kept, are_numbered }
import ./spacing { are_spaced, centers, is_within_track }
import ./stacking { Stacking }
import ./track { Track }

// The cards that fit, with the rows and the curve that were chosen for them.
pub type Hand {
  pub readonly cards: [Card],  // All of the caller's, though only the plan's are shown.
  pub readonly box: Rect,
  pub readonly options: Options,
  pub readonly plan: Plan,
  pub readonly track: Track,
}
  claim @plan.pieces.size <= @cards.size
  claim if rules_out_arcs(@cards, @box, @options) {
    is_straight_plan_for(@plan, @track, @cards, @box, @options)
  }

// Where a hand's cards are on their tracks, and where those are in the box.
pub data Positions {
  centers: List<List<F64>>,  // For each row, measured from the middle of the track.
  lifts: List<F64>,          // How far each card lifts, if its band has the headroom.
  bands: List<Band>,
}

// Takes as many cards as fit, starting with the first.
pub fn Hand.new(cards: [Card], box: Rect, options: Options) -> Hand {
  claim identical(result.cards, cards)
    and identical(result.box, box)
    and identical(result.options, options)
  claim if is_ordinary(cards, box, options) {
    is_the_most(result.plan.pieces.size, cards, box, options)
  }

  claim never panics

  (length, depth) = options.direction.sides(box.width, box.height)
  room = room_in(box, options)
  proof room_is_ordinary(cards, box, options)
  plan = best_plan(cards, room, options)
  track = if plan.rows.is_empty() {
    Track.straight(length)
  } else {
    choose_track(plan, Room { ..room, length, depth }, options)
  }

  Hand { cards, box, options, plan, track }
}

pub spec fn Hand.rules_out_arcs(self) -> Bool { rules_out_arcs(@cards, @box, @options) }

// Returns the side of the box that's across the rows.
pub fn Hand.depth(self) -> F64 { @options.direction.across(@box.width, @box.height) }

// Returns how far a card has lifted at this progress, if it has the headroom.
pub fn Hand.lift_of(self, index: Size, progress: F64) -> F64 {
  proved require index < @plan.pieces.size, 0.0 <= progress <= 1.0
  claim if @rules_out_arcs() { result >= 0.0 }
  claim never panics

  @plan.pieces[index].depth * @options.lift * progress
}

// Returns where the cards are when there's no pointer.
pub fn Hand.at_rest(self) -> Positions {
  claim @allows(result)
  claim never panics

  Positions {
    centers: @plan.rows.map(row => centers(row, @plan, @track, @options)),
    lifts: List.filled_by(@plan.pieces.size, i => if @plan.pieces[i].is_selected {
      @lift_of(i, progress: 1.0)
    } else {
      0.0
    }),
    bands: if @plan.rows.is_empty() { [] } else { bands_of(@plan, @track, @depth(), @options) },
  }
}

// Says whether there's a position for each card, and on a line, whether it's a safe one.
pub spec fn Hand.allows(self, positions: Positions) -> Bool {
  positions.centers.size == positions.bands.size == @plan.rows.size
    and positions.lifts.size == @plan.pieces.size
    and every i, row in @plan.rows { @allows_row(positions.centers[i], @plan.members(row)) }
    and if @rules_out_arcs() {
      are_banded(positions.bands, @plan, @depth()) and every lift in positions.lifts { lift >= 0.0 }
    }
}

pub spec fn Hand.allows_row(self, centers: [F64], members: [Piece]) -> Bool {
  centers.size == members.size
    and if @rules_out_arcs() {
      are_ordinary(members)
        and are_spaced(centers, members, @plan.stacking.in_row, @track.length, @plan.room.scale)
    }
}

// Says whether these are the hand's cards in its rows, and on a line, whether they keep the rules.
pub spec fn Hand.is_shown_by(self, placed: [Placement]) -> Bool {
  placed.size == @plan.pieces.size
    and are_copies_of(placed, @cards)
    and are_numbered(placed)
    and are_in_their_rows(placed, @plan)
    and if @rules_out_arcs() { are_kept(placed, @cards, @box, @options.direction) }
}

pub fn Hand.place(self, positions: Positions) -> List<Placement> {
  proved require @allows(positions)
  claim @is_shown_by(result) and are_layered(result)
  claim never panics

  Hand { cards, box, options, plan, track } = self
  Positions { lifts, bands, .. } = positions
  var placed = List<Placement>()
  spec var alongs: [F64] = []  // Where each card is on its track.
  for number, row in plan.rows {
    invariant placed.size == cards_in(plan.rows, number)
    invariant are_copies_of(placed, cards) and are_in_their_rows(placed, plan)

    band = bands[number]
    row_centers = positions.centers[number]

    for at, along in row_centers {
      invariant placed.size == row.start + at
      invariant alongs.size == placed.size
        and (at == 0 or identical(alongs[placed.size - 1], row_centers[at - 1]))
      invariant if @rules_out_arcs() {
        are_at_their_positions(placed, alongs, lifts, bands, plan, box, options)
      }

      index = placed.size
      card = cards[index]
      piece = plan.pieces[index]
      frame = frame_for(card, piece, along, lifts[index], band, plan, track, box, options)
      region = card.region().map(part => frame.part(part))
      layer = plan.stacking.layer(index, row, plan.pieces.size)

      prove if @rules_out_arcs() and at > 0 {
        alongs[index - 1] + tight_step(plan.pieces[index - 1], piece, plan.stacking.in_row)
          <= along + plan.room.scale * 1.8e-13
      }

      placed.push(Placement { frame, region, row: number, layer })
      spec alongs = alongs + [along]
    }
  }

  proof rows_give_the_order(placed, plan)
  prove if @rules_out_arcs() { are_kept(placed, cards, box, options.direction) } by {
    straight_rows_keep_the_rules(placed, alongs, lifts, bands, plan, cards, box, options)
  }

  placed
}

fn frame_for(
  card: Card,
  piece: Piece,
  along: F64,
  lift: F64,
  band: Band,
  plan: Plan,
  track: Track,
  box: Rect,
  options: Options,
) -> Frame {
  claim identical(result.width, card.width) and identical(result.height, card.height)
  claim if track.arc is none
      and identical(track.middle, axis_along(box, options.direction).length / 2.0) {
    is_at(result, along, lift, piece, band, plan, box, options)
  }

  claim never panics

  drop = piece.depth / 2.0 - plan.stacking.rise(piece.depth) - min(lift, band.headroom)
  (point, turn) = track.pose(along, band.baseline, drop)
  center = options.direction.point_in_box(point, box)
  Frame(center, card.width, card.height, options.direction.angle_in_box(turn))
}

pub fn room_in(box: Rect, options: Options) -> Room {
  (length, depth) = options.direction.sides(box.width, box.height)

  // The rest of the tolerance is for the rounding that's still to come.
  slack = tolerance_in(box) / 4.0
  Room { length: length + slack, depth: depth + slack, scale: proof_only(largest_coordinate(box)) }
}

// Says whether no stacking that's allowed, and no choice of straight rows, holds more cards.
pub spec fn is_the_most(count: Int, cards: [Card], box: Rect, options: Options) -> Bool {
  every stacking: Stacking {
    if stacking.is_allowed(options.on_top) {
      is_most(count, cards, stacking, room_in(box, options), options)
    }
  }
}

// Says whether the options rule out an arc, in a call whose rounding the prover can follow.
pub spec fn rules_out_arcs(cards: [Card], box: Rect, options: Options) -> Bool {
  is_ordinary(cards, box, options) and cards.size <= 10_000_000 and match options.curve {
    :line => true
    :auto => options.direction is :down | :up
    :arc(sweep) => sweep == 0.0
  }
}
