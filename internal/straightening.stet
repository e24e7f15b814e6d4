// Turns the hovered card toward upright, once the hand has opened. Nothing moves to make room for
// it, so it ends at the furthest angle that breaks no rule.

import ./card { Card }
import ./geometry { Frame, Point, Rect }
import ./input { tolerance_in }
import ./layout { Layout, Placement, lands_as_in }
import ./moves { furthest_progress }
import ./options { Options }
import ./pointer { Pointer }
import ./rules { are_alike_but_for_angle, are_copies_of, are_in_view }

// The search tries angles that divide the lean into this many steps, so it can overlook a run of
// allowed ones that's narrower than a step. README.md promises a hundredth.
const steps = 128

pub fn straighten(
  take layout: Layout,
  pointer: Pointer?,
  cards: [Card],
  box: Rect,
  options: Options,
) -> Layout {
  spec leaning = old layout
  proved require are_copies_of(layout.cards, cards), not layout.is_turned()
  proved require if layout.hovered is some(index) {
    pointer is some(given) and layout.pick(given.at) == index
  }

  claim if options.straighten == 0.0 or leaning.hovered is none { identical(result, leaning) }
  claim are_alike_but_for_angle(result.cards, leaning.cards, leaning.hovered)
  claim are_copies_of(result.cards, cards)
  claim if are_in_view(leaning.cards, box) { are_in_view(result.cards, box) }
  claim lands_as_in(result, leaning)
  claim result.hovered == leaning.hovered and result.landing == leaning.landing
  claim if leaning.hovered is some(index) and pointer is some(given) {
    result.pick(given.at) == index
  }

  claim never panics

  given = pointer else return layout
  index = layout.hovered else return layout
  angle = layout.cards[index].frame.angle
  if options.straighten == 0.0 or angle == 0.0 { return layout }

  whole = angle * options.straighten
  turn = Turn(index, cards[index], layout.cards, given.at, box, options.sliver)
  progress =
    furthest_of_turn(options.straighten, progress => turn.allows(turn.losing(whole * progress)))
  turned = turn.losing(whole * progress)
  if turned.frame.angle == angle { return layout }

  // The search only proposes an angle. The claims above rest on this check of it, so they hold
  // however the search is changed, and it needs no proof.
  if not turn.allows(turned) { return layout }
  layout.turning(index, turned)
}

// Like `furthest_progress`, for a turn that loses the fraction `asked` of the lean. A rule that's
// broken on the way can be kept again further on, so this steps back from the far end. The steps
// are the same angles whatever is asked, or the card could flicker as that's animated.
fn furthest_of_turn(asked: F64, can_end: fn(F64) -> Bool) -> F64 {
  if can_end(1.0) { return 1.0 }

  var allowed = 0.0, blocked = 1.0
  for step in reverse 1..steps {
    progress = F64(step) / F64(steps) / asked
    if not 0.0 < progress < 1.0 { continue }
    if can_end(progress) {
      allowed = progress
      break
    }

    blocked = progress
  }

  furthest_progress(allowed, progress => progress < blocked and can_end(progress))
}

type Turn {
  index: Size,
  card: Card,
  placed: [Placement],
  pointer: Point,
  box: Rect,
  sliver: F64,
  at_risk: List<List<Frame>>,  // For each card that it could hide, the corners that the rest spare.
}
  claim @index < @placed.size

fn Turn.new(
  index: Size,
  card: Card,
  placed: [Placement],
  pointer: Point,
  box: Rect,
  sliver: F64,
) -> Turn {
  proved require index < placed.size

  own = placed[index]
  reach = own.frame.width.hypot(own.frame.height) / 2.0
  var turn = Turn { index, card, placed, pointer, box, sliver, at_risk: [] }
  for other in placed {
    if other.layer < own.layer
        and not shows_by_region(other)
        and other.frame.distance_to(own.frame.center) <= reach {
      turn.at_risk.push(turn.open_corners(other))
    }
  }

  turn
}

// Returns where the card is when it has lost this much of its angle.
fn Turn.losing(self, angle: F64) -> Placement {
  was = @placed[@index]
  frame = Frame(was.frame.center, was.frame.width, was.frame.height, was.frame.angle - angle)
  Placement { ..was, frame, region: @card.region().map(part => frame.part(part)) }
}

// The other cards stay as they are, so only the rules that involve this one have to be checked.
fn Turn.allows(self, turned: Placement) -> Bool {
  tolerance = tolerance_in(@box)
  turned.frame.covers(@pointer)
    and turned.frame.is_inside(@box, tolerance)
    and @placed.all(other => {
      spares_region(turned, other, tolerance) and spares_region(other, turned, tolerance)
    })
    and @at_risk.all(corners => corners.any(corner => corner.is_clear_of(turned.frame, tolerance)))
}

fn spares_region(upper: Placement, lower: Placement, tolerance: F64) -> Bool {
  region = lower.region else return true
  upper.layer <= lower.layer or region.is_clear_of(upper.frame, tolerance)
}

// A card with no region to keep uncovered has to show at a corner.
fn shows_by_region(card: Placement) -> Bool {
  card.region is some(region) and region.width > 0.0 and region.height > 0.0
}

// Returns a card's corners that nothing covers, unless it's the card that turns. They're only half
// a sliver each way, since on an arc a sliver narrows toward the pivot.
fn Turn.open_corners(self, card: Placement) -> List<Frame> {
  (width, height) = (card.frame.width * @sliver / 2.0, card.frame.height * @sliver / 2.0)
  (right, bottom) = (card.frame.width - width, card.frame.height - height)
  tolerance = tolerance_in(@box)
  [(0.0, 0.0), (right, 0.0), (right, bottom), (0.0, bottom)]
    .map(((x, y)) => card.frame.part(Rect { x, y, width, height }))
    .filter(corner => every i, upper in @placed {
      upper.layer <= card.layer or i == @index or corner.is_clear_of(upper.frame, tolerance)
    })
}
