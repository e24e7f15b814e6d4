// Cards that have been placed, and what can be asked about them.

import math { pi }
import ./direction { Direction }
import ./geometry { Frame, Point }
import ./pointer { Pointer }
import ./polygon { Polygon }

// Where one card goes, in the coordinates that the box was given in.
pub data Placement {
  frame: Frame,    // The whole card: its center, size and angle.
  region: Frame?,  // The part that stays readable. A face-down card has none.
  row: Size,
  layer: Size,  // Its position in the layout's `draw_order`, so 0 is at the bottom.
}

pub type Layout {
  pub readonly cards: List<Placement>,  // In the order that they were given.
  pub readonly draw_order: List<Size>,  // Indexes of `cards`, from the bottom to the top.
  pub readonly hovered: Size? = none,   // The card at a pointer that isn't dragging one.
  pub readonly landing: Size? = none,   // The index that a dragged card gets if it's let go.
  direction: Direction,
  tolerance: F64,
  unturned: Box<Layout>? = none,  // If the hovered card was straightened, the layout before that.
} where is_stacking_order(draw_order, cards)
  claim if @unturned is some(before) { before.cards.size == @cards.size and @hovered is not none }

pub Layout is Equal

// Says whether `order` lists each card exactly once, at the card's layer.
fn is_stacking_order(order: [Size], cards: [Placement]) -> Bool {
  order.size == cards.size
    and every layer, index in order { index < cards.size and cards[index].layer == layer }
    and every index, card in cards { card.layer < order.size and order[card.layer] == index }
}

// Says whether the cards' layers are the numbers from 0 up, in any order.
pub spec fn are_layered(cards: [Placement]) -> Bool {
  every j, card in cards {
    card.layer < cards.size and every i in 0..j { cards[i].layer != card.layer }
  }
}

pub fn stack(take cards: List<Placement>, direction: Direction, tolerance: F64) -> Layout {
  proved require are_layered(cards)
  claim identical(result.cards, old cards) and result.hovered is none and result.landing is none
  claim never panics

  var draw_order = List<Size>.filled(cards.size, 0)
  for index, card in cards {
    invariant every i in 0..index { draw_order[cards[i].layer] == i }

    draw_order[card.layer] = index
  }

  proof pigeonhole_in_range(cards, card => card.layer, 0, cards.size)

  Layout { cards, draw_order, direction, tolerance }
}

// Returns the index of the topmost card at a point, or none if there's no card there.
pub fn Layout.pick(self, point: Point) -> Size? {
  claim (result is none) == every card in @cards { not card.frame.covers(point) }
  claim if result is some(index) {
    index < @cards.size and @cards[index].frame.covers(point) and every card in @cards {
      if card.layer > @cards[index].layer { not card.frame.covers(point) }
    }
  }

  claim never panics

  layer = try @draw_order.find_last_where(index => @cards[index].frame.covers(point))
  @draw_order[layer]
}

// Returns the part of a card that no other card covers, as convex pieces that don't overlap.
pub fn Layout.exposed(self, index: Size) -> List<Polygon> {
  require index < @cards.size

  card = @cards[index]
  var pieces: List<Polygon> = [Polygon.of(card.frame)]
  for upper in @draw_order[card.layer + 1..] {
    cover = @cards[upper].frame
    if cover.is_clear_of(card.frame, @tolerance) { continue }

    var rest = List<Polygon>()
    for piece in take pieces { piece.subtract(cover, @tolerance, edit rest) }
    pieces = rest
  }

  pieces
}

// Returns the index at which to insert a new card that's dropped at a point, which may be anywhere.
// It goes in the row of the card that's picked there, or else the nearest, after each card whose
// exposed strip the point is more than halfway along. That's judged before any card was
// straightened.
pub fn Layout.drop_index(self, point: Point) -> Size {
  require point.x.is_finite() and point.y.is_finite()
  claim result <= @cards.size
  claim never panics

  @before_turn().index_by_strips(point)
}

fn Layout.index_by_strips(self, point: Point) -> Size {
  claim result <= @cards.size
  claim if are_rows_in_order(@cards) and @pick(point) is some(picked) {
    is_in_row(result, @cards[picked].row, @cards)
  }

  claim never panics

  // A card that's a rounding away counts as nearest too, so it mustn't outrank the picked one.
  nearest = @pick(point) else @nearest_card(point) else return 0
  near = @cards[nearest]
  var before = 0
  for index, card in @cards {
    invariant before <= index
    invariant if are_rows_in_order(@cards) { is_in_row(before, near.row, @cards[..index]) }

    // Far around a wide fan, a card faces back toward the point, and can't say which side it's on.
    can_tell = card.row == near.row and (card.frame.angle - near.frame.angle).abs() < pi / 2.0
    if (if can_tell { @is_past(index, point) } else { index < nearest }) { before += 1 }
  }

  before
}

// Like `drop_index`, for a card that's dragged from this layout. Returns the index at which to
// insert it once it has been removed, which is its own index wherever `pick` gives that card. A
// card past the layout's last didn't fit, and counts as new.
pub fn Layout.move_index(self, dragged: Size, point: Point) -> Size {
  require point.x.is_finite() and point.y.is_finite()
  claim if dragged < @cards.size { result < @cards.size } else { result == @drop_index(point) }
  claim never panics

  // Letting go of a card on any part of it that can be seen leaves the cards in the same order.
  claim if @is_seen_at(dragged, point) { result == dragged }

  // A card can show far outside the strip that `drop_index` goes by, as on a raised edge.
  if @picks(dragged, point) or @before_turn().picks(dragged, point) { return dragged }

  index = @drop_index(point)
  if index > dragged { index - 1 } else { index }
}

// Testing `covers` first spares most drags a search of all the cards.
fn Layout.picks(self, index: Size, point: Point) -> Bool {
  @cards.get(index) is some(card) and card.frame.covers(point) and @pick(point) == index
}

fn Layout.before_turn(self) -> read Layout {
  if @unturned is some(before) { before.value } else { self }
}

// Returns the card that a pointer is on, or if it's dragging one, the index for letting go.
internal fn Layout.answer_at(self, pointer: Pointer) -> Size? {
  proved require pointer.is_finite()
  claim never panics

  match pointer.dragged {
    none => @pick(pointer.at)
    some(:card(index)) => @move_index(index, pointer.at)
    some(:new_card) => @drop_index(pointer.at)
  }
}

// Returns the same cards, with the answer at the pointer filled in.
internal fn Layout.answering(take self, pointer: Pointer) -> Layout {
  proved require pointer.is_finite(), @hovered is none

  answer = @answer_at(pointer)
  if pointer.dragged is none {
    Layout { ..self, hovered: answer }
  } else {
    Layout { ..self, landing: answer }
  }
}

// Returns the layout with its hovered card turned. Letting go still goes by this one.
internal fn Layout.turning(take self, index: Size, card: Placement) -> Layout {
  proved require @hovered == index, index < @cards.size, card.layer == @cards[index].layer
  proved require not @is_turned()
  claim lands_as_in(result, old self)

  var cards = copy @cards
  cards[index] = card

  // allow(slow-guard): it runs once for a layout, and costs less than making one.
  Layout { ..self, cards, unturned: Box.of(self) }
}

internal spec fn Layout.is_turned(self) -> Bool { @unturned is not none }

// Says whether any card that's let go anywhere gets the same index as in `other`, except that it
// keeps its own wherever it shows.
pub spec fn lands_as_in(layout: Layout, other: Layout) -> Bool {
  every point: Point {
    if point.x.is_finite() and point.y.is_finite() {
      layout.drop_index(point) == other.drop_index(point) and every dragged: Size {
        layout.move_index(dragged, point)
          == if layout.pick(point) == dragged { dragged } else { other.move_index(dragged, point) }
      }
    }
  }
}

pub spec fn drops_in_picked_row(layout: Layout) -> Bool {
  every point: Point {
    if point.x.is_finite() and point.y.is_finite() and layout.pick(point) is some(index) {
      is_in_row(layout.drop_index(point), layout.cards[index].row, layout.cards)
    }
  }
}

// Says whether a card that's inserted at `index` comes after each earlier row and before each
// later.
spec fn is_in_row(index: Int, row: Int, cards: [Placement]) -> Bool {
  every i, card in cards {
    if i < index { card.row <= row } else { card.row >= row }
  }
}

pub spec fn are_rows_in_order(cards: [Placement]) -> Bool {
  every j, card in cards {
    every i in 0..j { cards[i].row <= card.row }
  }
}

spec fn Layout.is_seen_at(self, index: Size, point: Point) -> Bool {
  card = @cards.get(index) else return false
  card.frame.covers(point)
    and every other in @cards { other.layer <= card.layer or not other.frame.covers(point) }
}

// Where cards overlap they're equally near, and it's the top one that's seen.
fn Layout.nearest_card(self, point: Point) -> Size? {
  distances = @cards.map(card => card.frame.distance_to(point))
  least = try distances.min()
  try @draw_order.last_where(index => distances[index] <= least + @tolerance)
}

// A card's strip ends at its own edges, or sooner at the edge of a neighbor that's on top of it.
fn Layout.is_past(self, index: Size, point: Point) -> Bool {
  var (from_start, to_end) = @depths_in(index, point)
  if @is_under(index, index - 1) {
    from_start = min(from_start, -@depths_in(index - 1, point).1)
  }

  if @is_under(index, index + 1) { to_end = min(to_end, -@depths_in(index + 1, point).0) }
  from_start > to_end
}

fn Layout.is_under(self, index: Size, neighbor: Int) -> Bool {
  card = @cards[index]
  @cards.get(neighbor) is some(other) and other.row == card.row and other.layer > card.layer
}

// Returns how far a point is past a card's first edge, and how far it's short of its last.
fn Layout.depths_in(self, index: Size, point: Point) -> (F64, F64) {
  frame = @cards[index].frame
  (length, _) = @direction.sides(frame.width, frame.height)
  ahead = @direction.ahead(frame.offset_of(point))
  (length / 2.0 + ahead, length / 2.0 - ahead)
}
