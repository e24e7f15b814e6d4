// A slow model of how a straight row opens at the pointer, by the rules in README.md and NOTES.md.

import cardfan { Layout, Point, Pointer }
import ../support/helpers { answer_at }
import ../support/scenes { Scene, outline }
import ../support/strips { Strip, ahead, side_along, strips_of }

// Says whether the answer would change if the pointer moved a little along one of these lines. Only
// then can it have cut a move short.
pub fn is_on_brink(scene: Scene, lines: [Point]) -> Bool {
  layout = scene.layout()
  pointer = scene.pointer else panic("there's no pointer")
  lines.any(line => [-0.01, -1e-6, 1e-6, 0.01].any(nudge => {
    answer_at(layout, Pointer { ..pointer, at: pointer.at + line * nudge })
      != answer_at(layout, pointer)
  }))
}

pub fn is_on_any_brink(scene: Scene) -> Bool {
  is_on_brink(scene, List.filled_by(8, i => ahead(:right, F64(i) * 0.4)))
}

pub fn centers_toward(layout: Layout, toward: Point) -> List<F64> {
  layout.cards.map(card => card.frame.center.dot(toward))
}

pub fn are_near(a: [F64], b: [F64]) -> Bool {
  every i in 0..a.size { (a[i] - b[i]).abs() < 1e-6 }
}

// How much of the lower card shows once the neighbors have parted as for a selection.
fn clear_of(strip: Strip, scene: Scene) -> F64 {
  upper = side_along(scene.cards[strip.upper], ahead(scene.options.direction, 0.0))
  strip.length + (strip.length + upper) / 2.0 * 0.05
}

// A row is at level 6 while it has room, and each level down closes one more kind of gap.
fn shown_at(level: F64, strip: Strip, hovered: Size?, scene: Scene) -> F64 {
  clear = clear_of(strip, scene)
  relaxed = max(strip.least, strip.spread) + strip.group_gap
  is_face_down = scene.cards[strip.lower].face is :down
  wishes = [
    if hovered == strip.upper { clear } else { 0.0 },
    if scene.options.selected == strip.lower { clear } else { 0.0 },
    if scene.options.selected == strip.upper { clear } else { 0.0 },
    strip.least + strip.group_gap,
    if is_face_down { 0.0 } else { relaxed },
    if is_face_down { relaxed } else { 0.0 },
  ]

  var shown = strip.least
  for i, wish in wishes {
    wanted = if i == 0 { wish } else { min(wish, strip.shown) }
    shown += max(wanted - shown, 0.0) * (level - F64(i)).clamp(0.0, 1.0)
  }

  shown
}

// The cards of a straight row from `nearest` to one end. `way` is 1 toward the last card, or -1.
data Side { nearest: Size, way: Int, hovered: Size?, strips: List<Strip>, free: F64 }

fn side_of(nearest: Size, way: Int, hovered: Size?, resting: Scene) -> Side {
  cards = resting.layout().cards
  var strips = strips_of(resting).filter(strip => {
    strip.row == cards[nearest].row and min(strip.lower * way, strip.upper * way) >= nearest * way
  })

  if way < 0 { strips.reverse() }
  outward = ahead(resting.options.direction, 0.0) * F64(way)
  wall = resting.box.center().dot(outward)
    + Point { x: resting.box.width, y: resting.box.height }.dot(outward).abs() / 2.0
  reach = outline(cards[nearest + strips.size * way]).map(corner => corner.dot(outward)).max()
  Side { nearest, way, hovered, strips, free: wall - (reach else panic("no corners")) }
}

fn Side.room(self, level: F64, scene: Scene) -> F64 {
  @free + @strips.sum(strip => strip.shown - shown_at(level, strip, @hovered, scene))
}

fn Side.push(self, edit centers: [F64], distance: F64, scene: Scene) {
  var level = 0.0
  for halvings in 0..50 {
    higher = level + 3.0 / (2.0).powi(halvings)
    if @room(higher, scene) >= distance { level = higher }
  }

  var shift = distance
  centers[@nearest] += shift * F64(@way)
  for i, strip in @strips {
    shift += shown_at(level, strip, @hovered, scene) - strip.shown
    centers[@nearest + (i + 1) * @way] += shift * F64(@way)
  }
}

pub fn model_of_hover(hovered: Size, resting: Scene) -> List<F64> {
  var centers = centers_toward(resting.layout(), ahead(resting.options.direction, 0.0))
  if resting.options.selected == hovered { return centers }

  strips = strips_of(resting)
  any_strip = strips.first() else return centers
  up = any_strip.upper - any_strip.lower
  own = side_of(hovered, -up, hovered, resting)
  var slide = 0.0
  if strips.first_where(strip => strip.lower == hovered) is some(strip) {
    cover = side_of(strip.upper, up, none, resting)
    wanted = max(clear_of(strip, resting) - strip.shown, 0.0)
    distance = min(wanted, cover.room(0.0, resting))
    cover.push(edit centers, distance, resting)
    slide = min(wanted - distance, own.room(0.0, resting))
  }

  own.push(edit centers, slide, resting)
  centers
}

pub fn model_of_drag(pointer: Pointer, resting: Scene) -> List<F64> {
  (layout, forward) = (resting.layout(), ahead(resting.options.direction, 0.0))
  var centers = centers_toward(layout, forward)
  next = layout.drop_index(pointer.at)
  goes_back = pointer.dragged is some(:card(index))
    and index < layout.cards.size
    and layout.move_index(index, pointer.at) == index
  is_at_end =
    next == 0 or next == layout.cards.size or layout.cards[next - 1].row != layout.cards[next].row
  if goes_back or is_at_end or not resting.box.holds(pointer.at, 0.0) { return centers }

  (first, second) =
    (side_along(resting.cards[next - 1], forward), side_along(resting.cards[next], forward))
  space = centers[next] - centers[next - 1] - (first + second) / 2.0
  half = max(min(first, second) / 2.0 - space, 0.0) / 2.0
  (before, after) = (side_of(next - 1, -1, none, resting), side_of(next, 1, none, resting))
  for (side, other) in [(before, after), (after, before)] {
    further = max(half - other.room(0.0, resting), 0.0)
    side.push(edit centers, min(half + further, side.room(0.0, resting)), resting)
  }

  centers
}
