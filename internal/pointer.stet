// What the caller says about the pointer.

import ./geometry { Point }

// `card` holds the index of one of the hand.
pub type Dragged = new_card | card(Size)

// It's in the same coordinates as the box. If nothing is dragged, it hovers.
pub data Pointer { at: Point, dragged: Dragged? = none }

internal fn Pointer.is_finite(self) -> Bool { @at.x.is_finite() and @at.y.is_finite() }
