// Parts a hovered card's neighbors from it, along its row and across, and lifts it.

import ./bands { Parting, bands_of }
import ./moves { Moves }
import ./place { Hand, Positions }
import ./sliding { Side, Way }
import ./spacing { card_gaps }

pub type Hover {
  index: Size,
  row: Size,
  own: Side,     // The card itself, and those of its row that are under it.
  cover: Side?,  // Those that are over it.
  uncover: F64,  // How far those go, with the room that there is.
  slide: F64,    // How far the card goes the other way, to make up the difference.
}

pub spec fn Hover.is_in(self, hand: Hand) -> Bool {
  @index < hand.plan.pieces.size
    and @row < hand.plan.rows.size
    and @own.is_in(hand)
    and if @cover is some(cover) { cover.is_in(hand) }
}

// Returns none if nothing should move.
pub fn Hover.of(index: Size, resting: Positions, hand: Hand) -> Hover? {
  proved require index < hand.plan.pieces.size, hand.allows(resting)
  claim if result is some(hover) { hover.is_in(hand) }
  claim never panics

  if hand.options.selected == index { return none }

  number = hand.plan.row_of(index)
  row = hand.plan.rows[number]
  centers = resting.centers[number]
  gaps = card_gaps(row, hand.plan, hand.track, hand.options)
  at = index - row.start
  on_top = hand.plan.stacking.in_row
  (under, over) = on_top.lower_first(at - 1, at)  // The gaps on each side.
  (down, up) = on_top.lower_first(Way.back, :ahead)

  own = Side(index, down, resting, hand, opening: gaps.get(under)?.clear else 0.0)
  gap = gaps.get(over)
    else return Hover { index, row: number, own, cover: none, uncover: 0.0, slide: 0.0 }

  cover = Side(if up is :ahead { index + 1 } else { index - 1 }, up, resting, hand)
  wanted = max(gap.clear - (centers[over + 1] - centers[over]), 0.0)
  uncover = min(wanted, cover.room())
  Hover { index, row: number, own, cover, uncover, slide: min(wanted - uncover, own.room()) }
}

// Returns where the cards are when each move has made its progress. The cards that are
// under the hovered one can't change what's picked, so they always go as far as they can.
pub fn Hover.positions(self, moves: Moves, resting: Positions, hand: Hand) -> Positions {
  proved require @is_in(hand), hand.allows(resting)
  claim hand.allows(result)
  claim never panics

  var opened = copy resting
  if @cover is some(cover) {
    cover.push(edit opened, @uncover * moves.progress_of(:part_cards), hand)
  }

  @own.push(edit opened, @slide * moves.progress_of(:slide), hand)
  opened.lifts[@index] = hand.lift_of(@index, moves.progress_of(:lift))
  parting = Parting {
    row: @row,
    progress: moves.progress_of(:part_rows),
    resting: resting.bands[@row].baseline,
    own_progress: moves.progress_of(:shift_own_row),
  }

  opened.bands = bands_of(hand.plan, hand.track, hand.depth(), hand.options, parting)
  opened
}
