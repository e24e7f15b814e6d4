// Random inputs, and geometry to judge the results by that shares nothing with the package's.

import cardfan {
  Align, Card, Curve, Direction, Layout, OnTop, Options, Placement, Point, Pointer, Rect,
}
import math { pi }
import random
import ./helpers { at, shown }

pub data Scene { cards: List<Card>, box: Rect, options: Options, pointer: Pointer? = none }

pub fn Scene.layout(self) -> Layout { shown(@cards, @box, @options, @pointer) }

pub fn Scene.selecting(self, selected: Size?) -> Scene {
  Scene { ..self, options: Options { ..@options, selected } }
}

pub fn Scene.unselected(self) -> Scene { @selecting(none) }

pub fn Scene.straightening(self, straighten: F64) -> Scene {
  Scene { ..self, options: Options { ..@options, straighten } }
}

pub fn Scene.at_rest(self) -> Scene { Scene { ..self, pointer: none } }

pub type Gesture = no_pointer | hover | drag_new | drag_own

// Adds a pointer that's on or near a card. Moves are cut short near edges, so it's often by one.
pub fn Scene.with_pointer(self, gesture: Gesture, seed: u64) -> Scene {
  var rng = random.new(seed ^ 0x5eed)
  placed = @at_rest().layout().cards
  var point = @box.center()
  if not placed.is_empty() {
    card = one_of(edit rng, placed)
    (x, y) = (random_share(edit rng), random_share(edit rng))
    point = drawn_at(card, x * card.frame.width, y * card.frame.height)
  }

  pointer: Pointer? = match gesture {
    :no_pointer => none
    :hover => Pointer { at: point }
    :drag_new => Pointer { at: point, dragged: :new_card }
    :drag_own => Pointer { at: point, dragged: :card(rng.below(@cards.size)) }
  }

  Scene { ..self, pointer }
}

fn random_share(edit rng: random.Rng) -> F64 {
  (low, high) = one_of(edit rng, [(-0.1, 1.1), (0.0, 1.0), (0.0, 0.1), (0.9, 1.0)])
  if rng.below(10) == 0 { F64(rng.below(2)) } else { between(edit rng, low, high) }
}

pub fn between(edit rng: random.Rng, low: F64, high: F64) -> F64 {
  low + (high - low) * rng.float()
}

fn one_of<T: Copy>(edit rng: random.Rng, choices: [T]) -> T { choices[rng.below(choices.size)] }

// A stretch of a card's side, as its start and its length. Most are at one end.
fn random_span(edit rng: random.Rng, side: F64, anchor: Int) -> (F64, F64) {
  length = side * one_of(edit rng, [0.0, 0.1, 0.2, 0.2, 0.3, 0.6, 1.0])
  start = [0.0, 0.0, 1.0, rng.float()][anchor] * (side - length)
  (start, length)
}

fn random_card(edit rng: random.Rng, anchors: (Int, Int)) -> Card {
  width = between(edit rng, 10.0, 150.0)
  height = between(edit rng, 10.0, 150.0)
  (x, region_width) = random_span(edit rng, width, anchors.0)
  (y, region_height) = random_span(edit rng, height, anchors.1)
  Card.face_up(width, height, Rect { x, y, width: region_width, height: region_height })
}

// Half of the scenes have cards of one kind, and the rest are mixed.
pub fn random_scene(seed: u64) -> Scene {
  var rng = random.new(seed)
  anchors = (rng.below(4), rng.below(4))
  usual = random_card(edit rng, anchors)
  is_mixed = rng.below(2) == 0
  var cards = List<Card>(), group = 0
  for _ in 0..rng.below(one_of(edit rng, [4, 12, 30])) + 1 {
    card = if is_mixed { random_card(edit rng, anchors) } else { usual }
    if rng.below(5) == 0 { group += 1 }
    cards.push(Card { ..card, group, face: if rng.below(4) == 0 { :down } else { card.face } })
  }

  box = Rect {
    x: between(edit rng, -500.0, 500.0),
    y: between(edit rng, -500.0, 500.0),
    width: between(edit rng, 100.0, one_of(edit rng, [300.0, 1200.0])),
    height: between(edit rng, 100.0, one_of(edit rng, [300.0, 1200.0])),
  }

  options = Options {
    selected: if rng.below(3) == 0 { none } else { rng.below(cards.size) },
    lift: one_of(edit rng, [0.0, 0.15, 1.0]),
    curve: [Curve.auto, :line, :arc(pi), :arc(rng.float() * pi)][rng.below(4)],
    direction: one_of(edit rng, Direction.all),
    on_top: if rng.below(4) == 0 { one_of(edit rng, OnTop.all) } else { none },
    align: one_of(edit rng, Align.all),
    spread: one_of(edit rng, [0.0, 0.3, 0.5, 1.0]),
    sliver: one_of(edit rng, [0.005, 0.03, 0.2]),
    group_gap: one_of(edit rng, [0.0, 0.25, 1.0]),
  }

  Scene { cards, box, options }
}

// A few kinds of card whose lengths are all small whole numbers, so that ties are common.
pub fn whole_scene(seed: u64) -> Scene {
  var rng = random.new(seed)
  kinds = List.filled_by(1 + rng.below(3), _ => whole_card(edit rng))
  cards = List.filled_by(1 + rng.below(20), _ => {
    card = one_of(edit rng, kinds)
    Card { ..card, face: if rng.below(4) == 0 { :down } else { card.face } }
  })

  box = Rect { width: F64(8 + rng.below(16)), height: F64(8 + rng.below(24)) }
  options = Options { ..random_scene(seed).options, selected: none, sliver: 0.125 }
  Scene { cards, box, options }
}

fn whole_card(edit rng: random.Rng) -> Card {
  (width, height) = (1 + rng.below(8), 1 + rng.below(8))
  (x, y) = (rng.below(width), rng.below(height))
  region = Rect {
    x: F64(x),
    y: F64(y),
    width: F64(1 + rng.below(width - x)),
    height: F64(1 + rng.below(height - y)),
  }

  Card.face_up(F64(width), F64(height), region)
}

pub fn scaled_rect(rect: Rect, x: F64, y: F64) -> Rect {
  Rect { x: rect.x * x, y: rect.y * y, width: rect.width * x, height: rect.height * y }
}

pub fn scaled(card: Card, x: F64, y: F64) -> Card {
  face = match card.face {
    :up(region) => cardfan.Face.up(scaled_rect(region, x, y))
    :down => :down
  }

  Card { ..card, width: card.width * x, height: card.height * y, face }
}

pub type Shape = one_line | lines | one_arc | arcs

fn shape_of(layout: Layout) -> Shape? {
  if layout.cards.size < 2 { return none }
  has_rows = layout.cards.any(card => card.row > 0)
  if layout.cards.any(card => card.frame.angle != 0.0) {
    if has_rows { :arcs } else { :one_arc }
  } else {
    if has_rows { :lines } else { :one_line }
  }
}

// Only about one random scene in thirty has several arcs, so this draws until it gets the shape.
pub fn scene_of(shape: Shape, direction: Direction, seed: u64) -> Scene {
  var rng = random.new(seed)
  for _ in 0..5000 {
    drawn = random_scene(u64(rng.below(1 << 56)))
    scene = Scene { ..drawn, options: Options { ..drawn.options, direction } }
    if shape_of(scene.layout()) == shape { return scene }
  }

  panic("no random scene has that shape")
}

// Where a renderer would draw the point (x, y) of a card, given just its center, size and angle.
pub fn drawn_at(card: Placement, x: F64, y: F64) -> Point {
  frame = card.frame
  dx = x - frame.width / 2.0
  dy = y - frame.height / 2.0
  at(
    frame.center.x + dx * frame.angle.cos() - dy * frame.angle.sin(),
    frame.center.y + dx * frame.angle.sin() + dy * frame.angle.cos(),
  )
}

pub fn outline(card: Placement) -> List<Point> {
  (width, height) = (card.frame.width, card.frame.height)
  [(0.0, 0.0), (width, 0.0), (width, height), (0.0, height)].map(((x, y)) => drawn_at(card, x, y))
}

// How far a point is inside a convex, clockwise polygon. It's negative outside.
pub fn depth_in(polygon: [Point], point: Point) -> F64 {
  var least = F64.infinity()
  for i, from in polygon {
    edge = polygon[(i + 1) % polygon.size] - from
    least = min(least, edge.cross(point - from) / edge.length())
  }

  least
}

// Paints the cards in their draw order, and returns the last one that reached the point.
pub fn painted_at(layout: Layout, point: Point) -> Size? {
  var seen: Size? = none
  for index in layout.draw_order {
    if depth_in(outline(layout.cards[index]), point) > 1e-7 { seen = index }
  }

  seen
}

pub fn shows_at_a_corner(layout: Layout, index: Size) -> Bool {
  card = layout.cards[index]
  [(0.002, 0.002), (0.998, 0.002), (0.002, 0.998), (0.998, 0.998)].any(((x, y)) => {
    painted_at(layout, drawn_at(card, card.frame.width * x, card.frame.height * y)) == index
  })
}
