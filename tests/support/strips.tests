// Measures a layout along its rows and across them, from just its cards' centers and angles.

import cardfan { Card, Direction, Layout, Placement, Point }
import ./helpers { at }
import ./scenes { Scene }

fn turned(vector: Point, angle: F64) -> Point {
  at(
    vector.x * angle.cos() - vector.y * angle.sin(),
    vector.x * angle.sin() + vector.y * angle.cos(),
  )
}

// The way that a row runs, at a card that's turned by `angle`.
pub fn ahead(direction: Direction, angle: F64) -> Point {
  upright = match direction {
    :right => at(1.0, 0.0)
    :left => at(-1.0, 0.0)
    :down => at(0.0, 1.0)
    :up => at(0.0, -1.0)
  }

  turned(upright, angle)
}

// The way to the next row.
pub fn across(direction: Direction, angle: F64) -> Point {
  turned(if direction is :right | :left { at(0.0, 1.0) } else { at(1.0, 0.0) }, angle)
}

// The middle of the edge that's toward the earlier rows, or else of the one opposite.
pub fn edge_middle(card: Placement, direction: Direction, is_near_edge: Bool) -> Point {
  depth = if direction is :right | :left { card.frame.height } else { card.frame.width }
  card.frame.center
    + across(direction, card.frame.angle) * depth * if is_near_edge { -0.5 } else { 0.5 }
}

// A card's side in an upright direction.
pub fn side_along(card: Card, toward: Point) -> F64 {
  at(card.width, card.height).dot(toward).abs()
}

// How much of a card has to show, from the edge that `inward` points away from.
pub fn needed(card: Card, inward: Point, sliver: F64) -> F64 {
  side = side_along(card, inward)
  :up(region) = card.face else return side * sliver
  ends = [at(region.x, region.y), at(region.x + region.width, region.y + region.height)].map(
    corner => (corner - at(card.width, card.height) / 2.0).dot(inward) + side / 2.0
  )
  max(max(ends[0], ends[1]), side * sliver)
}

// What a card's neighbor in its row leaves showing of it.
pub data Strip {
  lower: Size,
  upper: Size,
  row: Size,
  length: F64,  // Of the whole lower card.
  shown: F64,   // It's over `length` if the two have parted.
  least: F64,   // What its region or sliver needs, with both edges of the cards in order.
  spread: F64,  // What the options ask for.
  group_gap: F64,
  bend: F64,  // What an arc may add to `least`, since the cards' edges are straight.
}

pub fn strips_of(scene: Scene) -> List<Strip> {
  options = scene.options
  placed = scene.layout().cards
  forward = ahead(options.direction, 0.0)
  radius = radius_of(scene)
  longest = scene.cards[..placed.size].map(card => side_along(card, forward)).max() else 0.0

  var strips = List<Strip>()
  for i in 1..placed.size {
    (first, second) = (placed[i - 1], placed[i])
    if first.row != second.row { continue }

    (lower, upper, inward) = if second.layer > first.layer {
      (i - 1, i, forward)
    } else {
      (i, i - 1, forward * -1.0)
    }

    length = side_along(scene.cards[lower], forward)
    overhang = length - side_along(scene.cards[upper], forward)
    step = match radius {
      some(r) => (second.frame.angle - first.frame.angle).abs() * r
      none => (second.frame.center - first.frame.center).dot(forward)
    }

    is_one_group = scene.cards[lower].group == scene.cards[upper].group
    strips.push(Strip {
      lower,
      upper,
      row: first.row,
      length,
      shown: step + overhang / 2.0,
      least: max(needed(scene.cards[lower], inward, options.sliver), overhang),
      spread: length * options.spread,
      group_gap: if is_one_group { 0.0 } else { length * options.group_gap },
      bend: radius.map(r => longest.powi(3) / (12.0 * r * r)) else 0.0,
    })
  }

  strips
}

// The radius of the circle through the innermost point of any region, or none for straight rows.
fn radius_of(scene: Scene) -> F64? {
  direction = scene.options.direction
  layout = scene.unselected().at_rest().layout()
  first = try layout.cards.min_by(card => card.frame.angle)
  last = try layout.cards.max_by(card => card.frame.angle)
  if first.frame.angle == last.frame.angle { return none }

  inward = across(direction, 0.0)
  forward = ahead(direction, 0.0)
  is_near_edge = lines_up_on_near_edge(scene, layout)
  chord = edge_middle(last, direction, is_near_edge) - edge_middle(first, direction, is_near_edge)
  edge_radius = chord.dot(forward).abs() / (last.frame.angle.sin() - first.frame.angle.sin())
  if not is_near_edge { return edge_radius }

  depths = scene.cards[..layout.cards.size].map(card => needed(card, inward, scene.options.sliver))
  edge_radius - try depths.max()
}

fn lines_up_on_near_edge(scene: Scene, layout: Layout) -> Bool {
  if scene.options.on_top is some(fixed) { return fixed is :later }
  if layout.cards.first_where(card => card.row > 0) is some(second) {
    return second.layer > layout.cards[0].layer
  }

  // A single row goes by which edge the regions are nearer to.
  cards = scene.cards[..layout.cards.size]
  inward = across(scene.options.direction, 0.0)
  cards.sum(card => needed(card, inward, scene.options.sliver))
    <= cards.sum(card => needed(card, inward * -1.0, scene.options.sliver)) + 1e-9
}

// How much of the box's length a straight row leaves unused.
pub fn unused_length(scene: Scene, row: Size) -> F64 {
  forward = ahead(scene.options.direction, 0.0)
  var from = F64.infinity(), to = -F64.infinity()
  for index, card in scene.layout().cards {
    if card.row != row { continue }
    half = side_along(scene.cards[index], forward) / 2.0
    from = min(from, card.frame.center.dot(forward) - half)
    to = max(to, card.frame.center.dot(forward) + half)
  }

  at(scene.box.width, scene.box.height).dot(forward).abs() - (to - from)
}
