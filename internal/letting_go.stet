// Where a dragged card goes when it's let go.

part of layout

import math { pi }

// Returns the index at which to insert a new card that's dropped at a point, which may be anywhere.
// It goes in the row of the card that's picked there, or else the nearest, after each card whose
// exposed strip the point is more than halfway along. That's judged before any card was
// straightened.
pub fn Layout.drop_index(self, point: Point) -> Size {
  require point.x.is_finite() and point.y.is_finite()
  claim result <= @cards.size
  claim never panics

  @strips().index_at(point)
}

// Like `drop_index`, for a card that's dragged from this layout. Returns the index at which to
// insert it once it has been removed, which is its own index wherever `pick` gives that card. A
// card past the layout's last didn't fit, and counts as new.
pub fn Layout.move_index(self, dragged: Size, point: Point) -> Size {
  require point.x.is_finite() and point.y.is_finite()
  claim if dragged < @cards.size { result < @cards.size } else { result == @drop_index(point) }
  claim never panics

  // Letting go of a card on any part of it that can be seen leaves the cards in the same order.
  claim if @is_seen_at(dragged, point) { result == dragged }

  // A card can show far outside the strip that `drop_index` goes by, as on a raised edge.
  if @picks(dragged, point, @cards) or @picks(dragged, point, @cards_before_turn()) {
    return dragged
  }

  index = @drop_index(point)
  if index > dragged { index - 1 } else { index }
}

// Testing `covers` first spares most drags a search of all the cards.
fn Layout.picks(self, index: Size, point: Point, cards: [Placement]) -> Bool {
  proved require is_stacking_order(@draw_order, cards)

  cards.get(index) is some(card)
    and card.frame.covers(point)
    and topmost_at(point, cards, @draw_order) == index
}

// The cards that letting go goes by. Each has a strip of its row that its neighbors leave showing.
type Strips { cards: [Placement], draw_order: [Size], direction: Direction, tolerance: F64 }
  claim is_stacking_order(@draw_order, @cards)

fn Layout.strips(self) -> Strips {
  Strips {
    cards: @cards_before_turn(),
    draw_order: @draw_order,
    direction: @direction,
    tolerance: @tolerance,
  }
}

fn Strips.index_at(self, point: Point) -> Size {
  claim result <= @cards.size
  claim if are_rows_in_order(@cards) and topmost_at(point, @cards, @draw_order) is some(picked) {
    is_in_row(result, @cards[picked].row, @cards)
  }

  claim never panics

  // A card that's a rounding away counts as nearest too, so it mustn't outrank the picked one.
  nearest = topmost_at(point, @cards, @draw_order) else @nearest_card(point) else return 0
  near = @cards[nearest]
  var before = 0
  for index, card in @cards {
    invariant before <= index
    invariant if are_rows_in_order(@cards) { is_in_row(before, near.row, @cards[..index]) }

    // Far around a wide fan, a card faces back toward the point, and can't say which side it's on.
    can_tell = card.row == near.row and (card.frame.angle - near.frame.angle).abs() < pi / 2.0
    if (if can_tell { @is_past(index, point) } else { index < nearest }) { before += 1 }
  }

  before
}

// Where cards overlap they're equally near, and it's the top one that's seen.
fn Strips.nearest_card(self, point: Point) -> Size? {
  distances = @cards.map(card => card.frame.distance_to(point))
  least = try distances.min()
  try @draw_order.last_where(index => distances[index] <= least + @tolerance)
}

// A card's strip ends at its own edges, or sooner at the edge of a neighbor that's on top of it.
fn Strips.is_past(self, index: Size, point: Point) -> Bool {
  var (from_start, to_end) = @depths_in(index, point)
  if @is_under(index, index - 1) {
    from_start = min(from_start, -@depths_in(index - 1, point).1)
  }

  if @is_under(index, index + 1) { to_end = min(to_end, -@depths_in(index + 1, point).0) }
  from_start > to_end
}

fn Strips.is_under(self, index: Size, neighbor: Int) -> Bool {
  card = @cards[index]
  @cards.get(neighbor) is some(other) and other.row == card.row and other.layer > card.layer
}

// Returns how far a point is past a card's first edge, and how far it's short of its last.
fn Strips.depths_in(self, index: Size, point: Point) -> (F64, F64) {
  frame = @cards[index].frame
  (length, _) = @direction.sides(frame.width, frame.height)
  ahead = @direction.ahead(frame.offset_of(point))
  (length / 2.0 + ahead, length / 2.0 - ahead)
}
