// Chooses the stacking and the rows. Neither depends on which card is selected.

import ./card { Card }
import ./options { Options }
import ./piece { Piece }
import ./rows { Room, Row, split }
import ./stacking { Stacking, allowed }

// It has a piece for each card that fits.
pub data Plan { stacking: Stacking, pieces: List<Piece>, rows: List<Row> }

pub fn Plan.members(self, row: Row) -> [Piece] { @pieces[row.start..row.end] }

pub fn Plan.shortest_length(self) -> F64 {
  @pieces.map(piece => piece.length).min() else panic("the plan has no cards")
}

// Returns the plan that shows the most cards, in the fewest rows, with the most room to spare.
pub fn best_plan(cards: [Card], room: Room, options: Options) -> Plan {
  plans = allowed(options.on_top).map(stacking => plan_for(cards, stacking, room, options))
  plans.min_by(plan => {
    kept_length = plan.pieces.sum(piece => piece.kept_length)
    kept_depth = plan.pieces.sum(piece => piece.kept_depth)
    (-plan.pieces.size, plan.rows.size, kept_length, kept_depth)
  }) else panic("no stacking is allowed")
}

fn plan_for(cards: [Card], stacking: Stacking, room: Room, options: Options) -> Plan {
  var pieces = List.filled_by(
    cards.size,
    i => Piece.of(cards[i], options.selected == i, stacking, room, options),
  )
  rows = split(pieces, stacking, room)
  pieces.truncate(rows.last()?.end else 0)
  Plan { stacking, pieces, rows }
}
