// Chooses the stacking and the rows. Neither depends on which card is selected.

import ./card { Card }
import ./options { Options }
import ./piece { Piece }
import ./rows { Room, Row, are_runs, cards_in, runs_are_in_order, split }
import ./stacking { Stacking, allowed }

// It has a piece for each card that fits.
pub type Plan {
  pub readonly stacking: Stacking,
  pub readonly pieces: List<Piece>,
  pub readonly rows: List<Row>,
}
  claim are_runs(@rows, @pieces.size) and cards_in(@rows, @rows.size) == @pieces.size

pub fn Plan.members(self, row: Row) -> [Piece] { @pieces[row.start..row.end] }

pub fn Plan.shortest_length(self) -> F64 {
  @pieces.map(piece => piece.length).min() else panic("the plan has no cards")
}

// Returns the plan that shows the most cards, in the fewest rows, with the most room to spare.
pub fn best_plan(cards: [Card], room: Room, options: Options) -> Plan {
  claim result.pieces.size <= cards.size
  claim never panics

  plans = allowed(options.on_top).map(stacking => plan_for(cards, stacking, room, options))
  plans.min_by(plan => {
    kept_length = plan.pieces.sum(piece => piece.kept_length)
    kept_depth = plan.pieces.sum(piece => piece.kept_depth)
    (-plan.pieces.size, plan.rows.size, kept_length, kept_depth)
  }) else panic("no stacking is allowed")
}

fn plan_for(cards: [Card], stacking: Stacking, room: Room, options: Options) -> Plan {
  claim result.pieces.size <= cards.size
  claim never panics

  var pieces = List.filled_by(
    cards.size,
    i => Piece.of(cards[i], options.selected == i, stacking, room, options),
  )
  rows = split(pieces, stacking, room)
  proof runs_are_in_order(rows, pieces.size)
  pieces.truncate(rows.last()?.end else 0)
  Plan { stacking, pieces, rows }
}
