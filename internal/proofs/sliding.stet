// Why a card that's held between its limits leaves a straight row safe.

part of sliding

import ../spacing { is_within_track }

// Says whether a card of a straight row could have its center here, with the others as they are.
spec fn has_room_at(center: F64, centers: [F64], at: Int, members: [Piece], hand: Hand) -> Bool {
  scale = hand.plan.room.scale
  0 <= at < centers.size == members.size
    and is_within_track(center, members[at].length, hand.track.length, scale)
    and (at == 0 or is_spaced(centers[at - 1], step_to(at, members, hand), center, scale))
    and (at + 1 == centers.size
      or is_spaced(center, step_to(at + 1, members, hand), centers[at + 1], scale))
}

spec fn step_to(at: Int, members: [Piece], hand: Hand) -> F64 {
  if not 0 < at < members.size { return 0.0 }
  tight_step(members[at - 1], members[at], hand.plan.stacking.in_row)
}

spec fn is_spaced(first: F64, step: F64, second: F64, scale: F64) -> Bool {
  first + step <= second + scale * 1.8e-13
}

spec fn is_ordinary_length(length: F64, scale: F64) -> Bool {
  1e-20 <= scale <= 1e20 and 0.0 <= length <= 2.1 * scale
}

proof fn card_has_room(centers: [F64], at: Int, members: [Piece], hand: Hand) {
  require 0 <= at < centers.size, hand.allows_row(centers, members), hand.rules_out_arcs()

  claim has_room_at(centers[at], centers, at, members, hand)
  claim is_ordinary_length(hand.track.length, hand.plan.room.scale) and members[at].length > 0.0
}

proof fn held_back_has_room(held: F64, centers: [F64], at: Int, members: [Piece], hand: Hand) {
  require 0 <= at < centers.size, hand.allows_row(centers, members), hand.rules_out_arcs()
  require members[at].length / 2.0 - hand.track.length / 2.0 <= held < centers[at]
  require at == 0 or centers[at - 1] + step_to(at, members, hand) <= held

  claim has_room_at(held, centers, at, members, hand)

  spec scale = hand.plan.room.scale
  card_has_room(centers, at, members, hand)
  stays_within_track(held, centers[at], members[at].length, hand.track.length, scale)
  if at > 0 {
    exact_is_spaced(centers[at - 1], step_to(at, members, hand), held, scale)
  }

  if at + 1 < centers.size {
    wider_is_spaced(
      held,
      centers[at],
      step_to(at + 1, members, hand),
      centers[at + 1],
      centers[at + 1],
      scale,
    )
  }
}

proof fn held_ahead_has_room(held: F64, centers: [F64], at: Int, members: [Piece], hand: Hand) {
  require 0 <= at < centers.size, hand.allows_row(centers, members), hand.rules_out_arcs()
  require centers[at] < held <= hand.track.length / 2.0 - members[at].length / 2.0
  require at + 1 == centers.size or held <= centers[at + 1] - step_to(at + 1, members, hand)

  claim has_room_at(held, centers, at, members, hand)

  spec scale = hand.plan.room.scale
  card_has_room(centers, at, members, hand)
  stays_within_track(held, centers[at], members[at].length, hand.track.length, scale)
  if at > 0 {
    wider_is_spaced(
      centers[at - 1],
      centers[at - 1],
      step_to(at, members, hand),
      centers[at],
      held,
      scale,
    )
  }

  if at + 1 < centers.size {
    card_has_room(centers, at + 1, members, hand)
    step_back_is_spaced(held, step_to(at + 1, members, hand), centers[at + 1], scale)
  }
}

proof fn stays_within_track(held: F64, center: F64, side: F64, length: F64, scale: F64) {
  require is_ordinary_length(length, scale),
    side > 0.0,
    is_within_track(center, side, length, scale)
  require side / 2.0 - length / 2.0 <= held <= center or center <= held <= length / 2.0 - side / 2.0

  claim is_within_track(held, side, length, scale)
}

proof fn exact_is_spaced(first: F64, step: F64, second: F64, scale: F64) {
  require 1e-20 <= scale <= 1e20, second.abs() <= 2.0 * scale, first + step <= second

  claim is_spaced(first, step, second, scale)
}

proof fn wider_is_spaced(earlier: F64, first: F64, step: F64, second: F64, later: F64, scale: F64) {
  require 1e-20 <= scale <= 1e20, is_spaced(first, step, second, scale), step >= 0.0
  require -2.0 * scale <= earlier <= first <= 2.0 * scale
  require -2.0 * scale <= second <= later <= 2.0 * scale

  claim is_spaced(earlier, step, later, scale)

  prove earlier + step <= first + step
  prove second + scale * 1.8e-13 <= later + scale * 1.8e-13
}

proof fn step_back_is_spaced(first: F64, step: F64, second: F64, scale: F64) {
  require 1e-20 <= scale <= 1e20, first.abs() <= 2.0 * scale, second.abs() <= 2.0 * scale
  require step >= 0.0, first <= second - step

  claim is_spaced(first, step, second, scale)
}
