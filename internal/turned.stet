// A layout whose hovered card has been straightened.

part of layout

// Returns the layout with its hovered card turned. Letting go still goes by this one.
internal fn Layout.turning(take self, index: Size, card: Placement) -> Layout {
  proved require @hovered == index, index < @cards.size, card.layer == @cards[index].layer
  proved require not @is_turned()
  claim lands_as_in(result, old self)

  var cards = copy @cards
  cards[index] = card

  // allow(slow-guard): it runs once for a layout, and costs less than making one.
  Layout { ..self, cards, unturned: Box.of(self) }
}

internal spec fn Layout.is_turned(self) -> Bool { @unturned is not none }

fn Layout.before_turn(self) -> read Layout {
  if @unturned is some(before) { before.value } else { self }
}
