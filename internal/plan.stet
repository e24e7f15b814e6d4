// Chooses the stacking and the rows. Neither depends on which card is selected.

import ./card { Card }
import ./options { Options }
import ./piece { Piece, is_ordinary_card }
import ./rows {
  Room, Row, are_runs, can_hold, cards_in, choose_rows, later_cards_are_ignored, suit,
  runs_are_in_order, tie_margin,
}
import ./stacking { Stacking, allowed }
import ./track { Track }

// It has a piece for each card that fits.
pub type Plan {
  pub readonly stacking: Stacking,
  pub readonly pieces: List<Piece>,
  pub readonly rows: List<Row>,
  pub readonly room: Room,
}
  claim are_runs(@rows, @pieces.size) and cards_in(@rows, @rows.size) == @pieces.size

pub fn Plan.members(self, row: Row) -> [Piece] { @pieces[row.start..row.end] }

// Returns the number of the row that holds a card.
pub fn Plan.row_of(self, index: Size) -> Size {
  proved require index < @pieces.size
  claim result < @rows.size and @rows[result].start <= index < @rows[result].end
  claim never panics

  @rows.find_where(row => index < row.end) else panic("no row holds the card")
}

pub spec fn are_ordinary_cards(cards: [Card], room: Room, options: Options) -> Bool {
  room.is_ordinary() and every card in cards { is_ordinary_card(card, room, options) }
}

// Says whether the plan is of the first of these cards, and its rows fit in the room.
pub spec fn Plan.is_for(self, cards: [Card], room: Room, options: Options) -> Bool {
  identical(@room, room)
    and @pieces.size <= cards.size
    and @fits()
    and every i, piece in @pieces { piece.stands_for(cards[i], @stacking, room, options) }
}

pub spec fn Plan.fits(self) -> Bool {
  @room.is_ordinary()
    and suit(@pieces, @stacking, @room)
    and can_hold(@rows, @pieces, @stacking, @room)
}

// Says whether no straight rows with this stacking can hold more than the first `count` cards.
pub spec fn is_most(
  count: Int,
  cards: [Card],
  stacking: Stacking,
  room: Room,
  options: Options,
) -> Bool {
  every rows: List<Row> {
    if can_hold(rows, pieces_of(cards, stacking, room, options), stacking, room) {
      cards_in(rows, rows.size) <= count
    }
  }
}

pub spec fn pieces_of(cards: [Card], stacking: Stacking, room: Room, options: Options) -> [Piece] {
  range_list(0, cards.size)
    .map(i => Piece.of(cards[i], options.selected == i, stacking, room, options))
}

pub fn Plan.shortest_length(self) -> F64 {
  @pieces.map(piece => piece.length).min() else panic("the plan has no cards")
}

// Returns the plan that shows the most cards, in the fewest rows, with the most room to spare. On
// a tie, it has the more usual stacking.
pub fn best_plan(cards: [Card], room: Room, options: Options) -> Plan {
  claim result.pieces.size <= cards.size
  claim if are_ordinary_cards(cards, room, options) {
    result.is_for(cards, room, options) and every stacking: Stacking {
      if stacking.is_allowed(options.on_top) {
        is_most(result.pieces.size, cards, stacking, room, options)
      }
    }
  }

  claim never panics

  var plans = allowed(options.on_top).map(stacking => plan_for(cards, stacking, room, options))
  var best = 0
  for i in 1..plans.size {
    invariant best < plans.size
    invariant every plan in plans[..i] { plan.pieces.size <= plans[best].pieces.size }

    if plans[i].is_better_than(plans[best]) { best = i }
  }

  plans.swap_remove(best)
}

fn Plan.is_better_than(self, other: Plan) -> Bool {
  claim if @pieces.size != other.pieces.size { result == (@pieces.size > other.pieces.size) }
  claim never panics

  if @pieces.size != other.pieces.size { return @pieces.size > other.pieces.size }
  if @rows.size != other.rows.size { return @rows.size < other.rows.size }

  length_saved = other.kept_length() - @kept_length()
  if length_saved.abs() > tie_margin(@room.length, @pieces.size) { return length_saved > 0.0 }
  other.kept_depth() - @kept_depth() > tie_margin(@room.depth, @pieces.size)
}

fn Plan.kept_length(self) -> F64 { @pieces.sum(piece => piece.kept_length) }
fn Plan.kept_depth(self) -> F64 { @pieces.sum(piece => piece.kept_depth) }

fn plan_for(cards: [Card], stacking: Stacking, room: Room, options: Options) -> Plan {
  claim result.pieces.size <= cards.size
  claim if are_ordinary_cards(cards, room, options) {
    result.is_for(cards, room, options)
      and is_most(result.pieces.size, cards, stacking, room, options)
  }

  claim never panics

  var pieces = List.filled_by(
    cards.size,
    i => Piece.of(cards[i], options.selected == i, stacking, room, options),
  )
  prove identical(pieces[..], pieces_of(cards, stacking, room, options))
  prove if are_ordinary_cards(cards, room, options) {
    every i, piece in pieces { piece.stands_for(cards[i], stacking, room, options) }
  }

  rows = choose_rows(pieces, stacking, room)
  proof later_cards_are_ignored(rows, pieces, cards_in(rows, rows.size), stacking, room)
  pieces.truncate(rows.last()?.end else 0)
  Plan { stacking, pieces, rows, room }
}

// Says whether the cards are to go in straight rows, at a scale where rounding can be followed. The
// limit on their number keeps the sum in `widen` small enough for the prover to divide by.
pub spec fn Plan.is_straight(self, track: Track, options: Options) -> Bool {
  @fits()
    and @pieces.size <= 10_000_000
    and track.is_line_in(@room)
    and 0.0 <= options.spread <= 1.0
    and 0.0 <= options.group_gap <= 1.0
    and 0.0 <= options.lift <= 1.0
}
