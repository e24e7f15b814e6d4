// Breaks 11,000 cards into rows, in boxes that are too low for the fewest rows that their length
// allows. That's where the search for rows has the most to weigh.

import cardfan { Card, Rect }

fn rows_in(height: F64, cards: [Card]) -> Size {
  :fits(layout) =
    cardfan.arrange(cards, Rect { width: 150.0, height }) else panic("the cards don't fit")
  layout.cards[cards.size - 1].row + 1
}

fn main() {
  var cards = List<Card>()
  for pair in 0..500 {
    cards.grow_by(16, Card.face_down(70.0, 100.0, 2 * pair))
    cards.grow_by(6, Card.face_up(70.0, 100.0, Rect { width: 16.0, height: 30.0 }, 2 * pair + 1))
  }

  // With a row for each group, they take the least depth: 500 slivers, 499 regions and a card.
  if rows_in(16_570.0, cards) != 1000 { panic("the lowest box doesn't have a row for each group") }

  rows = [18_000.0, 19_500.0, 21_000.0, 30_000.0].map(height => rows_in(height, cards))
  if any i in 1..rows.size { rows[i] >= rows[i - 1] } {
    panic("a deeper box saves no rows: {rows}")
  }
}
