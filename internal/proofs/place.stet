// Why the cards that `place` returns are in order.

part of place

spec fn are_in_their_rows(placed: [Placement], plan: Plan) -> Bool {
  every index, card in placed { is_in_its_row(card, index, plan) }
}

spec fn is_in_its_row(card: Placement, index: Int, plan: Plan) -> Bool {
  if card.row >= plan.rows.size { return false }

  row = plan.rows[card.row]
  in_lower_rows = if plan.stacking.between_rows is :later {
    row.start
  } else {
    plan.pieces.size - row.end
  }

  lower_in_row = if plan.stacking.in_row is :later {
    index - row.start
  } else {
    row.end - 1 - index
  }

  row.start <= index < row.end and card.layer == in_lower_rows + lower_in_row
}

// Says whether `second`, which comes after `first`, is in a row and at a layer to match.
spec fn is_stacked_after(second: Placement, first: Placement, plan: Plan) -> Bool {
  on_top = if first.row == second.row { plan.stacking.in_row } else { plan.stacking.between_rows }
  first.row <= second.row
    and if on_top is :later { second.layer > first.layer } else { second.layer < first.layer }
}

proof fn rows_give_the_order(placed: [Placement], plan: Plan) {
  require placed.size == plan.pieces.size, are_in_their_rows(placed, plan)

  claim every j in 0..placed.size {
    every i in 0..j { is_stacked_after(placed[j], placed[i], plan) }
  }

  claim are_numbered(placed) and are_layered(placed)

  runs_are_in_order(plan.rows, plan.pieces.size)
}
