// Measures straight rows across the box, from just their cards' centers.

import cardfan { Direction, Layout, Point }
import ./scenes { Scene }
import ./strips { across, edge_middle, needed, side_along }

// A straight row, measured across the box in the way that the pile rises.
pub data Tier {
  row: Size,
  edge: F64,  // The one that its cards line up on.
  depth: F64,
  least: F64,  // What its regions and slivers need.
  shown: F64,  // It's over `depth` if the row on top of it has parted from it.
  has_selected: Bool,
  is_opened: Bool,     // It has the selected card or the hovered one.
  is_face_down: Bool,  // All of its cards are.
}

// Returns the rows from the bottom of the pile to the top. A lifted card can throw off its row's
// edge, and with it what's shown of that row and of the one under it.
pub fn tiers_of(scene: Scene) -> List<Tier> {
  (options, layout) = (scene.options, scene.layout())
  rows = layout.draw_order.chunks_by(index => layout.cards[index].row)
  inward = up_the_pile(layout, options.direction)
  edges = rows.map(row => edge_of(row[0], layout, options.direction))

  List.filled_by(rows.size, i => {
    cards = rows[i].map(index => scene.cards[index])
    depth = cards.map(card => side_along(card, inward)).max() else panic("empty row")
    Tier {
      row: layout.cards[rows[i][0]].row,
      edge: edges[i],
      depth,
      least: cards.map(card => needed(card, inward, options.sliver)).max() else panic("empty row"),
      shown: if i + 1 < rows.size { edges[i + 1] - edges[i] } else { depth },
      has_selected: rows[i].any(index => options.selected == index),
      is_opened: rows[i].any(index => options.selected == index or layout.hovered == index),
      is_face_down: cards.all(card => card.face is :down),
    }
  })
}

// Returns the `edge` of just one card, which may be lifted.
pub fn edge_of(index: Size, layout: Layout, direction: Direction) -> F64 {
  edge_middle(layout.cards[index], direction, is_first_row_lowest(layout))
    .dot(up_the_pile(layout, direction))
}

fn is_first_row_lowest(layout: Layout) -> Bool { layout.cards[layout.draw_order[0]].row == 0 }

fn up_the_pile(layout: Layout, direction: Direction) -> Point {
  across(direction, 0.0) * if is_first_row_lowest(layout) { 1.0 } else { -1.0 }
}

pub fn Tier.is_covered(self) -> Bool { @shown < @depth - 1e-6 }
pub fn Tier.has_air(self) -> Bool { @shown > @depth + 1e-6 }
pub fn Tier.has_room_to_give(self) -> Bool { @shown > @least + 1e-6 }
