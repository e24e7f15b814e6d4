// Why a straight row stays in the box, with its cards far enough apart.

part of spacing

spec fn CardGap.is_ordinary(self) -> Bool {
  0.0 <= @tight <= 1e21
    and 0.0 <= @relaxed <= 1e21
    and 0.0 <= @clear <= 1e21
    and 0.0 <= @group_gap <= 1e21
}

spec fn are_card_gaps_of(gaps: [CardGap], members: [Piece], on_top: OnTop) -> Bool {
  gaps.size == members.size - 1 and every i, gap in gaps {
    gap.is_ordinary() and gap.tight == tight_step(members[i], members[i + 1], on_top)
  }
}

spec fn can_be_tight(members: [Piece], steps: [F64], stacking: Stacking, room: Room) -> Bool {
  steps.size == members.size - 1
    and room.is_ordinary()
    and are_ordinary(members)
    and every i in 0..members.size { last_fits(members[..i + 1], stacking, room) }
    and every i, step in steps {
      0.0 <= step == tight_step(members[i], members[i + 1], stacking.in_row)
    }
}

// It's about as many of the members as there are positions.
spec fn is_tight_row(
  positions: [F64],
  reach: F64,
  members: [Piece],
  stacking: Stacking,
  room: Room,
) -> Bool {
  0 < positions.size <= members.size
    and 0.0 <= reach <= room.length + room.scale * 2e-15
    and every i, position in positions {
      is_within_reach(position, members[i].length, reach, room.scale)
    }
    and every i in 1..positions.size {
      positions[i - 1] + tight_step(members[i - 1], members[i], stacking.in_row) <= positions[i]
    }
}

spec fn is_within_reach(position: F64, side: F64, reach: F64, scale: F64) -> Bool {
  0.0 < side <= 2.1 * scale and 0.0 <= side / 2.0 <= position <= position + side / 2.0 <= reach
}

proof fn first_card_is_tight(members: [Piece], steps: [F64], stacking: Stacking, room: Room) {
  require members.size > 0

  spec half = members[0].length / 2.0
  claim if can_be_tight(members, steps, stacking, room) {
    is_tight_row([half], half + half, members, stacking, room)
      and half <= last_center(members[..1], stacking)
  }
}

proof fn halves_fit(side: F64, room: F64, scale: F64) {
  require 1e-20 <= scale <= 1e20, 0.0 < side <= room <= 2.1 * scale

  claim 0.0 <= side / 2.0 <= side / 2.0 + side / 2.0 <= room + scale * 2e-15
  claim room <= room + scale * 2e-15
}

proof fn next_card_is_tight(
  positions: [F64],
  reach: F64,
  members: [Piece],
  steps: [F64],
  stacking: Stacking,
  room: Room,
) {
  require 0 < positions.size < members.size, steps.size == members.size - 1

  spec i = positions.size - 1
  spec next = next_center(positions[i], steps[i], members[i + 1])
  spec is_tight = can_be_tight(members, steps, stacking, room)
    and is_tight_row(positions, reach, members, stacking, room)
    and positions[i] <= last_center(members[..i + 1], stacking)
  claim if is_tight {
    is_tight_row(
      positions + [next],
      max(reach, next + members[i + 1].length / 2.0),
      members,
      stacking,
      room,
    ) and next <= last_center(members[..i + 2], stacking)
  }

  if is_tight {
    spec step = tight_step(members[i], members[i + 1], stacking.in_row)
    spec planned = last_center(members[..i + 1], stacking)
    prove last_fits(members[..i + 2], stacking, room)
    prove identical(
      last_center(members[..i + 2], stacking),
      next_center(planned, step, members[i + 1]),
    )
    prove is_within_reach(positions[i], members[i].length, reach, room.scale)
    next_is_no_further(
      positions[i],
      planned,
      steps[i],
      step,
      members[i + 1].length,
      room.length,
      room.scale,
    )
    prove is_within_reach(
      next,
      members[i + 1].length,
      max(reach, next + members[i + 1].length / 2.0),
      room.scale,
    )
    prove every k in 0..positions.size {
      is_within_reach(
        positions[k],
        members[k].length,
        max(reach, next + members[i + 1].length / 2.0),
        room.scale,
      )
    }
  }
}

proof fn next_is_no_further(
  center: F64,
  planned: F64,
  step: F64,
  planned_step: F64,
  side: F64,
  room: F64,
  scale: F64,
) {
  spec next = if center + step < side / 2.0 { side / 2.0 } else { center + step }
  spec planned_next = if planned + planned_step < side / 2.0 {
    side / 2.0
  } else {
    planned + planned_step
  }

  require 1e-20 <= scale <= 1e20, 0.0 < side <= room <= 2.1 * scale
  require 0.0 <= center <= planned,
    0.0 <= step == planned_step,
    not planned_next + side / 2.0 > room

  claim next <= planned_next and center + planned_step <= next
  claim 0.0 <= side / 2.0 <= next <= next + side / 2.0 <= room <= room + scale * 2e-15

  halves_fit(side, room, scale)
  sum_keeps_order(center, step, planned, planned_step)
  sum_keeps_order(next, side / 2.0, planned_next, side / 2.0)
}

proof fn tight_row_is_in_range(
  tight: [F64],
  reach: F64,
  members: [Piece],
  length: F64,
  stacking: Stacking,
  room: Room,
) {
  require room.is_ordinary(),
    has_slack(length, room.length, room.scale),
    is_tight_row(tight, reach, members, stacking, room)

  claim are_tight(tight, length - reach, room.scale)

  reach_is_in_range(reach, length, room.length, room.scale)
}

proof fn reach_is_in_range(reach: F64, length: F64, room: F64, scale: F64) {
  require 1e-20 <= scale <= 1e20,
    has_slack(length, room, scale),
    0.0 <= reach <= room + scale * 2e-15

  claim reach <= 2.2 * scale and -scale * 1e-12 <= length - reach <= 2.2 * scale
  claim -scale * 2.7e-13 <= length - reach
}

proof fn aligned_row_is_spaced(
  aligned: [F64],
  positions: [F64],
  spare: F64,
  lead: F64,
  tight: [F64],
  reach: F64,
  members: [Piece],
  length: F64,
  stacking: Stacking,
  room: Room,
) {
  spec scale = room.scale
  spec start = spare * lead - length / 2.0

  require room.is_ordinary(),
    has_slack(length, room.length, scale),
    are_ordinary(members),
    0.0 <= lead <= 1.0
  require is_tight_row(tight, reach, members, stacking, room), tight.size == members.size
  require is_widened(positions, spare, tight, length - reach, error_after(5, scale))
  require aligned.size == positions.size,
    every i, center in aligned { identical(center, start + positions[i]) }

  claim are_spaced(aligned, members, stacking.in_row, length, scale)

  spec error = error_after(5, scale)
  tight_row_is_in_range(tight, reach, members, length, stacking, room)
  reach_is_in_range(reach, length, room.length, scale)
  widened_is_in_range(positions, spare, tight, length - reach, 5, scale)
  lead_is_part_of_spare(spare, lead, length, scale)
  prove every i, center in aligned {
    is_within_track(center, members[i].length, length, scale)
  } by {
    prove is_within_reach(tight[i], members[i].length, reach, scale)
    card_is_within_track(
      positions[i],
      tight[i],
      members[i].length,
      reach,
      spare,
      spare * lead,
      length,
      error,
      scale,
    )
  }

  prove every i in 1..aligned.size {
    aligned[i - 1] + tight_step(members[i - 1], members[i], stacking.in_row)
      <= aligned[i] + scale * 1.8e-13
  } by {
    spec step = tight_step(members[i - 1], members[i], stacking.in_row)
    prove step >= 0.0
    step_is_kept(positions[i - 1], positions[i], tight[i - 1], tight[i], step, start, error, scale)
  }
}

spec fn is_part_of_spare(part: F64, spare: F64, scale: F64) -> Bool {
  part.abs() <= 3.0 * scale and -scale * 2.7e-13 <= part and part <= spare + scale * 2.8e-13
}

proof fn lead_is_part_of_spare(spare: F64, lead: F64, length: F64, scale: F64) {
  require 1e-20 <= scale <= 1e20,
    -scale * 2.7e-13 <= spare <= 2.2 * scale,
    0.0 <= lead <= 1.0,
    0.0 <= length <= 2.1 * scale

  claim is_part_of_spare(spare * lead, spare, scale)
    and (spare * lead - length / 2.0).abs() <= 5.0 * scale

  if spare >= 0.0 {
    product_keeps_order(spare, spare, lead)
  } else {
    prove spare * 1.0 <= spare * lead <= 0.0
  }
}

proof fn card_is_within_track(
  position: F64,
  tight: F64,
  side: F64,
  reach: F64,
  spare: F64,
  part: F64,
  length: F64,
  error: F64,
  scale: F64,
) {
  require 1e-20 <= scale <= 1e20,
    0.0 <= length <= 2.1 * scale,
    0.0 <= reach <= 2.2 * scale,
    0.0 <= error <= scale * 1.6e-13
  require is_within_reach(tight, side, reach, scale),
    is_part_of_spare(part, spare, scale),
    spare.abs() <= 3.0 * scale
  require tight <= position <= 6.0 * scale, position + spare <= tight + (length - reach) + error

  spec center = part - length / 2.0 + position
  claim is_within_track(center, side, length, scale)

  prove (length - reach).abs() <= 3.0 * scale
  prove position + spare + side / 2.0 <= length + scale * 1.8e-13
  prove center.abs() <= 11.0 * scale
  prove center + side / 2.0 <= length / 2.0 + scale * 4.9e-13
  prove side / 2.0 - center <= length / 2.0 + scale * 4.9e-13
}

proof fn step_is_kept(
  a: F64,
  b: F64,
  tight_a: F64,
  tight_b: F64,
  step: F64,
  start: F64,
  error: F64,
  scale: F64,
) {
  require 1e-20 <= scale <= 1e20, start.abs() <= 5.0 * scale, 0.0 <= error <= scale * 1.6e-13
  require 0.0 <= a <= 6.0 * scale,
    0.0 <= b <= 6.0 * scale,
    0.0 <= tight_a <= 2.2 * scale,
    0.0 <= tight_b <= 2.2 * scale
  require step >= 0.0, tight_a + step <= tight_b, tight_b + a <= b + tight_a + error

  claim start + a + step <= start + b + scale * 1.8e-13

  prove step <= tight_a + step
  prove step <= 2.2 * scale
  prove a + step <= b + scale * 1.7e-13
}
