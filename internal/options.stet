// The caller's preferences. Each gives way to keeping the cards readable and inside the box.

import math { pi }
import ./direction { Direction }
import ./stacking { OnTop }

// `arc` holds the greatest angle between a row's first and last cards, from 0 to pi. `auto` is an
// arc of up to 60 degrees for a horizontal row, and a line for a vertical one.
pub type Curve = auto | line | arc(F64)

pub type Align = start | center | end

// `spread`, `sliver` and `group_gap` are fractions of a card's length, which is its side along the
// row. Its depth is its side across the row.
pub data Options {
  selected: Size? = none,  // The index of the card that the others part around.
  direction: Direction = :right,
  curve: Curve = :auto,
  on_top: OnTop? = none,   // With none, it's whichever suits the regions.
  align: Align = :center,  // Where a row goes when it doesn't fill the box.
  spread: F64 = 0.5,       // How much of each card shows when there's room, from 0 to 1.
  sliver: F64 = 0.03,      // How much always shows, even face down. It's above 0 and at most 1.
  group_gap: F64 = 0.25,   // How much more shows where the group changes, from 0 to 1.
  // How far a selected or hovered card slides out, as a fraction of its depth, from 0 to 1.
  lift: F64 = 0.15,
  straighten: F64 = 0.0,  // The fraction of its angle that the hovered card loses, from 0 to 1.
}

// Returns the name of an option that's out of range, if there is one.
internal fn Options.out_of_range(self) -> Text? {
  if not 0.0 <= @spread <= 1.0 { return "spread" }
  if not 0.0 < @sliver <= 1.0 { return "sliver" }
  if not 0.0 <= @group_gap <= 1.0 { return "group_gap" }
  if not 0.0 <= @lift <= 1.0 { return "lift" }
  if not 0.0 <= @straighten <= 1.0 { return "straighten" }
  if not 0.0 <= @max_sweep() <= pi { return "curve" }
  none
}

internal fn Options.max_sweep(self) -> F64 {
  match @curve {
    :auto => if @direction.is_vertical { 0.0 } else { pi / 3.0 }
    :line => 0.0
    :arc(sweep) => sweep
  }
}

// Returns the fraction of the unused room that goes before the cards.
internal table Align.lead(self) -> F64 {
  :start  => 0.0
  :center => 0.5
  :end    => 1.0
}
