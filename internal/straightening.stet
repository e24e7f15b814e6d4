// Turns the hovered card toward upright, once the hand has opened. Nothing moves to make room for
// it, so it stops short where it would break a rule.

import ./card { Card }
import ./geometry { Frame, Point, Rect }
import ./input { tolerance_in }
import ./layout { Layout, Placement }
import ./moves { furthest_share }
import ./options { Options }
import ./pointer { Pointer }

pub fn straighten(
  take layout: Layout,
  pointer: Pointer?,
  cards: [Card],
  box: Rect,
  options: Options,
) -> Layout {
  given = pointer else return layout
  index = layout.hovered else return layout
  whole = layout.cards[index].frame.angle * options.straighten
  if whole == 0.0 { return layout }

  turn = Turn { index, card: cards[index], placed: layout.cards, pointer: given.at, box }
  share = furthest_share(0.0, share => turn.allows(turn.losing(whole * share)))
  if share == 0.0 { return layout }

  turned = turn.losing(whole * share)
  layout.replacing(index, turned)
}

type Turn { index: Size, card: Card, placed: [Placement], pointer: Point, box: Rect }

// Returns where the card is when it has lost this much of its angle.
fn Turn.losing(self, angle: F64) -> Placement {
  was = @placed[@index]
  frame = Frame(was.frame.center, was.frame.width, was.frame.height, was.frame.angle - angle)
  Placement { ..was, frame, region: @card.region().map(part => frame.part(part)) }
}

// The other cards stay as they are, so only the rules that involve this one have to be checked.
fn Turn.allows(self, turned: Placement) -> Bool {
  tolerance = tolerance_in(@box)
  turned.frame.covers(@pointer)
    and turned.frame.is_inside(@box, tolerance)
    and @placed.all(other => {
      spares_region(turned, other, tolerance) and spares_region(other, turned, tolerance)
    })
}

fn spares_region(upper: Placement, lower: Placement, tolerance: F64) -> Bool {
  region = lower.region else return true
  upper.layer <= lower.layer or region.is_clear_of(upper.frame, tolerance)
}
