// Which of two overlapping cards is on top.

import ./rows { Row }

pub type OnTop = later | earlier

// A row's cards line up on the edge that the other rows leave showing. That's the top edge if later
// rows are on top, and the bottom edge if earlier ones are.
pub data Stacking { in_row: OnTop, between_rows: OnTop }

pub spec fn Stacking.is_allowed(self, on_top: OnTop?) -> Bool {
  if on_top is some(fixed) { @in_row == fixed and @between_rows == fixed }
}

// Returns the stackings that the caller allows, with the most usual one first.
pub fn allowed(on_top: OnTop?) -> List<Stacking> {
  claim every stacking: Stacking { result.has(stacking) == stacking.is_allowed(on_top) }
  claim result.size > 0

  if on_top is some(fixed) { return [Stacking { in_row: fixed, between_rows: fixed }] }
  OnTop.all.flat_map(in_row => OnTop.all.map(between_rows => Stacking { in_row, between_rows }))
}

// Given two neighbors in their own order, returns the lower one and then the upper one.
internal fn OnTop.lower_first<T: Copy>(self, first: T, second: T) -> (T, T) {
  match self {
    :later => (first, second)
    :earlier => (second, first)
  }
}

// Returns how much of a side has to show for the part of it in `from..to` to be seen.
internal fn OnTop.kept(self, from: F64, to: F64, side: F64) -> F64 {
  match self {
    :later => to
    :earlier => side - from
  }
}

// Returns how far a card that's `depth` deep reaches above the line that its row lines up on.
pub fn Stacking.rise(self, depth: F64) -> F64 {
  if @between_rows is :later { 0.0 } else { depth }
}

// Returns the layer of the card at `index`, which is in `row`, among `count` cards.
pub fn Stacking.layer(self, index: Size, row: Row, count: Size) -> Size {
  require row.start <= index < row.end <= count

  in_lower_rows = if @between_rows is :later { row.start } else { count - row.end }
  lower_in_row = if @in_row is :later { index - row.start } else { row.end - 1 - index }
  in_lower_rows + lower_in_row
}
