// Searches every choice of rows for cards of one depth. It allows for no rounding, so the lengths
// have to be eighths.

import cardfan { Card, Layout, Point }
import ../support/helpers { at, rows_of }
import ../support/scenes { Scene }
import ../support/strips { across, ahead, needed, side_along }

// The cards that are shown, and the ways in which their pile rises along a row and across the rows.
pub data Pile {
  scene: Scene,
  along: Point,
  across: Point,
  is_later_card_up: Bool,
  is_later_row_up: Bool,
}

pub fn pile_of(scene: Scene, layout: Layout) -> Pile {
  cards = layout.cards
  is_later_card_up = scene.options.on_top != :earlier and every i in 1..cards.size {
    cards[i].row != cards[i - 1].row or cards[i].layer > cards[i - 1].layer
  }

  is_later_row_up = cards[cards.size - 1].layer > cards[0].layer
  Pile {
    scene: Scene { ..scene, cards: scene.cards[..cards.size] },
    along: ahead(scene.options.direction, 0.0) * if is_later_card_up { 1.0 } else { -1.0 },
    across: across(scene.options.direction, 0.0) * if is_later_row_up { 1.0 } else { -1.0 },
    is_later_card_up,
    is_later_row_up,
  }
}

fn Pile.room(self, toward: Point) -> F64 {
  at(@scene.box.width, @scene.box.height).dot(toward).abs()
}

fn Pile.kept(self, card: Card, inward: Point) -> F64 { needed(card, inward, @scene.options.sliver) }

fn Pile.fits_along(self, row: [Card]) -> Bool {
  upward = if @is_later_card_up { copy row } else { row.reversed() }
  var length = side_along(upward[upward.size - 1], @along)
  for i in 1..upward.size {
    overhang = side_along(upward[i - 1], @along) - side_along(upward[i], @along)
    length += max(@kept(upward[i - 1], @along), overhang)
  }

  length <= @room(@along)
}

// How much shows of the row in `start..end`, which is all of it if it's the top one.
fn Pile.depth_of(self, start: Int, end: Int) -> F64 {
  is_top = if @is_later_row_up { end == @scene.cards.size } else { start == 0 }
  if is_top { return side_along(@scene.cards[0], @across) }
  @scene.cards[start..end].map(card => @kept(card, @across)).max() else panic("a row is empty")
}

fn Pile.splits_at(self, end: Int) -> Int {
  if @scene.cards.get(end - 1)?.group == @scene.cards.get(end)?.group { 1 } else { 0 }
}

// A choice of rows is a list of breaks, which starts at 0 and ends at the number of cards.
pub fn breaks_of(layout: Layout) -> List<Int> {
  rows = rows_of(layout)
  List.filled_by(rows.size + 1, i => Int(i)).filter(i => rows.get(i - 1) != rows.get(i))
}

pub fn Pile.depth_for(self, breaks: [Int]) -> F64 {
  List.filled_by(breaks.size - 1, i => @depth_of(breaks[i], breaks[i + 1])).sum()
}

pub fn Pile.choices_that_fit(self) -> List<List<Int>> {
  var choices: List<List<Int>> = [[0]]
  for end in 1..=@scene.cards.size {
    longer = choices
      .filter(breaks => @fits_along(@scene.cards[breaks[breaks.size - 1]..end]))
      .map(breaks => breaks + [end])
    choices.append(longer)
  }

  choices.filter(
    breaks => breaks.last() == @scene.cards.size and @depth_for(breaks) <= @room(@across)
  )
}

// The number of rows, and of breaks that are inside a group.
pub fn Pile.cost(self, breaks: [Int]) -> (Int, Int) {
  (breaks.size - 1, breaks.sum(end => @splits_at(end)))
}

// A long hand has too many choices to list, so this keeps the least depth for each break and cost.
pub fn Pile.least_cost(self) -> (Int, Int)? {
  var depths = List.filled(@scene.cards.size + 1, Map<(Int, Int), F64>())
  depths[0][(0, 0)] = 0.0
  for end in 1..=@scene.cards.size {
    for start in reverse 0..end {
      if not @fits_along(@scene.cards[start..end]) { break }
      row = @depth_of(start, end)
      for (rows, splits), used in copy depths[start] {
        cost = (rows + 1, splits + @splits_at(end))
        if used + row <= (depths[end].get(cost) else @room(@across)) {
          depths[end][cost] = used + row
        }
      }
    }
  }

  depths[@scene.cards.size].keys().min()
}

// For each row, how far it is from an equal share of what's left. On a tie, the longer is better.
pub fn Pile.unevenness(self, breaks: [Int]) -> List<(F64, Int)> {
  kept = @scene.cards.map(card => @kept(card, @along))
  List.filled_by(breaks.size - 1, i => {
    (start, end, rows) = (breaks[i], breaks[i + 1], breaks.size - 1 - i)
    ((kept[start..end].sum() * F64(rows) - kept[start..].sum()).abs(), -end)
  })
}
