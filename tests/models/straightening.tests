// A slow model of the angles that a straightened card may have, by the rules in README.md and
// NOTES.md. It looks at every pair of cards.

import cardfan { Direction, Frame, Layout, Placement, Point, Rect }
import ../support/scenes { Scene, depth_in, drawn_at, outline }
import ../support/strips { ahead }

fn drawn(card: Placement, part: Rect) -> List<Point> {
  [(0.0, 0.0), (1.0, 0.0), (1.0, 1.0), (0.0, 1.0)].map(
    ((x, y)) => drawn_at(card, part.x + part.width * x, part.y + part.height * y)
  )
}

fn least(values: [F64]) -> F64 { values.min() else F64.infinity() }
fn most(values: [F64]) -> F64 { values.max() else -F64.infinity() }

// The widest gap between part of a card and another card. It's negative if they overlap.
fn gap(lower: Placement, part: Rect, upper: Placement) -> F64 {
  (below, above) = (drawn(lower, part), outline(upper))
  axes = [lower.frame.angle, upper.frame.angle].flat_map(
    angle => Direction.all.map(way => ahead(way, angle))
  )
  most(axes.map(axis => least(above.map(p => p.dot(axis))) - most(below.map(p => p.dot(axis)))))
}

// How far the cards are from covering a card's region, or else its last corner.
fn room_to_show(index: Size, hovered: Size, placed: [Placement], scene: Scene) -> F64 {
  (card, lower) = (scene.cards[index], placed[index])
  uppers = placed.filter(upper => upper.layer > lower.layer)
  var room = F64.infinity()
  if card.face is :up(region) {
    room = least(uppers.map(upper => gap(lower, region, upper)))
    if region.width * region.height > 0.0 { return room }
  }

  if index == hovered { return room }

  share = scene.options.sliver / 2.0
  corners = List.filled_by(4, i => Rect {
    x: card.width * (1.0 - share) * F64(i % 2),
    y: card.height * (1.0 - share) * F64(i / 2),
    width: card.width * share,
    height: card.height * share,
  })

  min(room, most(corners.map(corner => least(uppers.map(upper => gap(lower, corner, upper))))))
}

// How far the layout is from breaking a rule, with its hovered card at this angle.
pub fn margin_at(angle: F64, layout: Layout, scene: Scene) -> F64 {
  index = layout.hovered else panic("no card is hovered")
  pointer = scene.pointer else panic("there's no pointer")
  var placed = copy layout.cards
  was = layout.cards[index].frame
  placed[index].frame = Frame(was.center, was.width, was.height, angle)

  walls = outline(Placement {
    ..placed[index],
    frame: Frame(scene.box.center(), scene.box.width, scene.box.height, 0.0),
  })

  corners = outline(placed[index])
  var room = least(corners.map(corner => depth_in(walls, corner)))
  on_pointer = depth_in(corners, pointer.at)

  // Once a rule is plainly broken the rest don't matter, and it's usually by the nearest cards.
  for i in List.filled_by(placed.size, i => i).sorted_by(i => (i - index).abs()) {
    if min(on_pointer, room) < -1e-6 { break }
    room = min(room, room_to_show(i, index, placed, scene))
  }

  // Cards that only touch break no rule, whichever way they're rounded.
  min(on_pointer, room + 2e-11)
}
