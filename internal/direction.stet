// Layouts are worked out as if rows ran to the right, with x along a row and y across it, and with
// the box's corner at (0, 0). This converts to and from those coordinates.

import ./geometry { Point, Rect }

// The way that a row runs, from its first card to its last. The cards stay upright. Further rows go
// below a horizontal row, and to the right of a vertical one.
pub table Direction | is_vertical: Bool | is_reversed: Bool {
  right             | false             | false
  left              | false             | true
  down              | true              | false
  up                | true              | true
}

// Returns the sides of a card or a box as its length along a row and its depth across one.
internal fn Direction.sides(self, width: F64, height: F64) -> (F64, F64) {
  if @is_vertical { (height, width) } else { (width, height) }
}

// Converts the region of a card that's `length` long.
internal fn Direction.region_in_row(self, region: Rect, length: F64) -> Rect {
  (x, y) = @sides(region.x, region.y)
  (width, height) = @sides(region.width, region.height)
  Rect { x: if @is_reversed { length - (x + width) } else { x }, y, width, height }
}

internal fn Direction.point_in_box(self, point: Point, box: Rect) -> Point {
  match self {
    :right => Point { x: box.x + point.x, y: box.y + point.y }
    :left => Point { x: box.right() - point.x, y: box.y + point.y }
    :down => Point { x: box.x + point.y, y: box.y + point.x }
    :up => Point { x: box.x + point.y, y: box.bottom() - point.x }
  }
}

// Each of a reversal and a vertical row is a reflection, which turns the other way.
internal fn Direction.angle_in_box(self, angle: F64) -> F64 {
  if @is_vertical == @is_reversed { angle } else { 0.0 - angle }
}

// Returns how far an offset goes in this direction.
internal fn Direction.ahead(self, offset: Point) -> F64 {
  distance = if @is_vertical { offset.y } else { offset.x }
  if @is_reversed { -distance } else { distance }
}

// Returns whichever of the two is measured across a row.
internal fn Direction.across(self, x: F64, y: F64) -> F64 { @sides(x, y).1 }
