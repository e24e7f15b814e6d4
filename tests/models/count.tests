// Finds whether cards fit by a search of every stacking and every way to break the rows. It works
// in whole numbers, and pushes each card along until it's out of the way.

// A side of a card or a row, and the part of it in `from..to` that has to be seen.
pub data Span { size: Int, from: Int, to: Int }

fn is_clear(earlier: Span, earlier_at: Int, later: Span, at: Int, is_later_on_top: Bool) -> Bool {
  if is_later_on_top { return at >= earlier_at + earlier.to }
  at + later.from >= earlier_at + earlier.size
}

// Returns the room that the spans take when each is as early as `is_allowed` lets it be.
fn packed(spans: [Span], is_allowed: fn(Span, Int, Span, Int) -> Bool) -> Int {
  var starts = List<Int>(), end = 0
  for span in spans {
    var at = 0
    while any i, start in starts { not is_allowed(spans[i], start, span, at) } { at += 1 }
    starts.push(at)
    end = max(end, at + span.size)
  }

  end
}

fn row_length(cards: [Span], is_later_on_top: Bool) -> Int {
  packed(cards, (earlier, earlier_at, later, at) => {
    is_in_order = at >= earlier_at and at + later.size >= earlier_at + earlier.size
    is_in_order and is_clear(earlier, earlier_at, later, at, is_later_on_top)
  })
}

// The cards of a row line up at the top if later rows are on top, and otherwise at the bottom.
fn row_span(cards: [Span], is_later_on_top: Bool) -> Span {
  size = cards.map(card => card.size).max() else panic("empty row")
  var span = Span { size, from: size, to: 0 }
  for card in cards {
    top = if is_later_on_top { 0 } else { size - card.size }
    span = Span { size, from: min(span.from, top + card.from), to: max(span.to, top + card.to) }
  }

  span
}

pub fn can_show(widths: [Span], heights: [Span], width: Int, height: Int) -> Bool {
  for choice in 0..2 << widths.size {
    is_later_card_on_top = (choice & 1) == 0
    is_later_row_on_top = (choice & 2) == 0
    var rows = List<Span>(), start = 0, longest = 0
    for end in 1..=widths.size {
      if end < widths.size and (choice & (2 << end)) == 0 { continue }
      longest = max(longest, row_length(widths[start..end], is_later_card_on_top))
      rows.push(row_span(heights[start..end], is_later_row_on_top))
      start = end
    }

    depth = packed(rows, (a, a_at, b, b_at) => is_clear(a, a_at, b, b_at, is_later_row_on_top))
    if longest <= width and depth <= height { return true }
  }

  false
}
