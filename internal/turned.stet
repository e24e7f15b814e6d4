// A layout whose hovered card has been straightened. Picking and the exposed shapes go by `cards`,
// as they're drawn. Letting go goes by the cards before the turn, so the layout keeps those too.

part of layout

// Returns the layout with its hovered card turned.
internal fn Layout.turning(take self, index: Size, card: Placement) -> Layout {
  proved require @hovered == index, index < @cards.size, card.layer == @cards[index].layer
  proved require not @is_turned()
  claim lands_as_in(result, old self)

  // Keeping just the one card would cost letting go a test at every card that it looks at.
  leaning = take @cards
  var cards = copy leaning
  cards[index] = card

  // allow(slow-guard): it runs once for a layout, and costs less than making one.
  Layout { ..self, cards, leaning }
}

internal spec fn Layout.is_turned(self) -> Bool { @leaning is not none }

fn Layout.cards_before_turn(self) -> [Placement] {
  if @leaning is some(cards) { cards[..] } else { @cards[..] }
}
