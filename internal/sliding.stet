// Slides the cards of one row away from an opening. They keep their spacing until they reach the
// end of the track, and then give up their wishes in the opposite order to how they got them.

part proofs/sliding

import ./piece { Piece, tight_step }
import ./place { Hand, Positions }
import ./spacing { CardGap, CardWish, card_gaps }

pub type Way = back | ahead

// The cards of a row that an opening pushes one way. They and their gaps are listed from the
// nearest.
pub type Side {
  row: Size,
  way: Way,
  count: Size,
  free: F64,               // The room beyond the furthest card.
  slack: List<List<F64>>,  // What each gap can give up, for each wish in the order of closing.
  widening: F64,           // What the nearest gap is to gain before any of them close.
}
  claim @count > 0 and every gaps in @slack { gaps.size == @count - 1 }

pub spec fn Side.is_in(self, hand: Hand) -> Bool {
  @row < hand.plan.rows.size and @count <= hand.plan.rows[@row].end - hand.plan.rows[@row].start
}

// Returns the side that starts with the card at `index`. The step from that card to the next is to
// be at least `opening`, which is the last thing to close.
pub fn Side.new(index: Size, way: Way, resting: Positions, hand: Hand, opening: F64 = 0.0) -> Side {
  proved require index < hand.plan.pieces.size, hand.allows(resting)
  claim result.is_in(hand)
  claim never panics

  number = hand.plan.row_of(index)
  row = hand.plan.rows[number]
  nearest = index - row.start
  centers = resting.centers[number]
  members = hand.plan.members(row)
  all_gaps = card_gaps(row, hand.plan, hand.track, hand.options)
  all_steps = List.filled_by(all_gaps.size, i => centers[i + 1] - centers[i])
  (gaps, steps, last) = match way {
    :back => (all_gaps[..nearest].reversed(), all_steps[..nearest].reversed(), 0)
    :ahead => (copy all_gaps[nearest..], copy all_steps[nearest..], members.size - 1)
  }

  outward = if way is :back { -centers[last] } else { centers[last] }
  free = max(hand.track.length / 2.0 - (outward + members[last].length / 2.0), 0.0)
  widening = if steps.first() is some(step) { max(opening - step, 0.0) } else { 0.0 }
  Side {
    row: number,
    way,
    count: gaps.size + 1,
    free,
    slack: slack_in(gaps, steps, opening),
    widening,
  }
}

// Splits each step into what the opening adds to it, and then what each wish added.
fn slack_in(gaps: [CardGap], steps: [F64], opening: F64) -> List<List<F64>> {
  proved require steps.size == gaps.size
  claim every growth in result { growth.size == gaps.size }
  claim never panics

  var granted = gaps.map(gap => gap.tight)
  if not gaps.is_empty() { granted[0] = max(granted[0], opening) }

  var slack: List<List<F64>> = [List.filled_by(gaps.size, i => granted[i] - gaps[i].tight)]
  for wish in CardWish.all {
    var growth = List.filled(gaps.size, 0.0)
    for i, gap in gaps {
      if gap.step_for(wish) is some(wanted) {
        growth[i] = max(min(wanted, steps[i]) - granted[i], 0.0)
        granted[i] += growth[i]
      }
    }

    slack.push(growth)
  }

  slack.reversed()
}

// Returns how far the nearest card can go.
pub fn Side.room(self) -> F64 { max(@free + @slack.sum(gaps => gaps.sum()) - @widening, 0.0) }

// Returns how far each card goes when the nearest goes `distance`.
fn Side.shifts(self, distance: F64) -> List<F64> {
  claim result.size == @count
  claim never panics

  var shifts = List.filled_by(@count, i => if i == 0 { distance } else { distance + @widening })
  var excess = distance + @widening - @free
  for gaps in @slack {
    total = gaps.sum()
    if excess <= 0.0 or total <= 0.0 { continue }

    fraction = min(excess / total, 1.0)
    var closed = 0.0
    for i, slack in gaps {
      closed += slack
      shifts[i + 1] -= closed * fraction
    }

    excess -= total
  }

  shifts
}

// Moves the nearest card by `distance`, and the others out of its way.
pub fn Side.push(self, edit positions: Positions, distance: F64, hand: Hand) {
  proved require @is_in(hand), hand.allows(positions)
  claim hand.allows(positions)
  claim never panics

  members = hand.plan.members(hand.plan.rows[@row])
  edit centers = positions.centers[@row]
  for i, shift in reverse @shifts(distance) {
    // The furthest card goes first, so the row is safe after each one has moved.
    invariant hand.allows_row(centers, members)

    match @way {
      :back => move_back(edit centers, @count - 1 - i, shift, members, hand)
      :ahead => move_ahead(edit centers, centers.size - @count + i, shift, members, hand)
    }
  }
}

// Rounding builds up along a long row, so these two hold a card between its limits.
fn move_back(edit centers: [F64], at: Size, shift: F64, members: [Piece], hand: Hand) {
  proved require at < centers.size, hand.allows_row(centers, members)
  claim hand.allows_row(centers, members)
  claim never panics

  var earliest = members[at].length / 2.0 - hand.track.length / 2.0
  if at > 0 {
    earliest = max(earliest, centers[at - 1] + least_step(members[at - 1], members[at], hand))
  }

  wanted = centers[at] - shift
  held = if wanted > earliest { wanted } else { earliest }
  if held < centers[at] {
    prove if hand.rules_out_arcs() { has_room_at(held, centers, at, members, hand) } by {
      held_back_has_room(held, centers, at, members, hand)
    }

    centers[at] = held
  }
}

fn move_ahead(edit centers: [F64], at: Size, shift: F64, members: [Piece], hand: Hand) {
  proved require at < centers.size, hand.allows_row(centers, members)
  claim hand.allows_row(centers, members)
  claim never panics

  var latest = hand.track.length / 2.0 - members[at].length / 2.0
  if at + 1 < centers.size {
    latest = min(latest, centers[at + 1] - least_step(members[at], members[at + 1], hand))
  }

  wanted = centers[at] + shift
  held = if wanted < latest { wanted } else { latest }
  if held > centers[at] {
    prove if hand.rules_out_arcs() { has_room_at(held, centers, at, members, hand) } by {
      held_ahead_has_room(held, centers, at, members, hand)
    }

    centers[at] = held
  }
}

fn least_step(first: Piece, second: Piece, hand: Hand) -> F64 {
  claim if hand.track.arc is none {
    identical(result, tight_step(first, second, hand.plan.stacking.in_row) + 0.0)
  }

  tight_step(first, second, hand.plan.stacking.in_row) + hand.track.padding()
}
