// Measures a layout along its rows and across them, from just its cards' centers and angles.

import cardfan { Direction, Placement, Point }
import ./helpers { at }

fn turned(vector: Point, angle: F64) -> Point {
  at(
    vector.x * angle.cos() - vector.y * angle.sin(),
    vector.x * angle.sin() + vector.y * angle.cos(),
  )
}

// The way that a row runs, at a card that's turned by `angle`.
pub fn ahead(direction: Direction, angle: F64) -> Point {
  upright = match direction {
    :right => at(1.0, 0.0)
    :left => at(-1.0, 0.0)
    :down => at(0.0, 1.0)
    :up => at(0.0, -1.0)
  }

  turned(upright, angle)
}

// The way to the next row.
pub fn across(direction: Direction, angle: F64) -> Point {
  turned(if direction is :right | :left { at(0.0, 1.0) } else { at(1.0, 0.0) }, angle)
}

// The middle of the edge that's toward the earlier rows, or else of the one opposite.
pub fn edge_middle(card: Placement, direction: Direction, is_near_edge: Bool) -> Point {
  depth = if direction is :right | :left { card.frame.height } else { card.frame.width }
  card.frame.center
    + across(direction, card.frame.angle) * depth * if is_near_edge { -0.5 } else { 0.5 }
}
