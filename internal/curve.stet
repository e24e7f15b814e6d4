// Chooses the curvature: the strongest that leaves the cards most of their spare room. It doesn't
// depend on which card is selected, so a fan keeps its shape as the pointer moves over it.

import ./bands { depth_demand }
import ./options { Options }
import ./piece { greatest }
import ./plan { Plan }
import ./rows { Room }
import ./spacing { Demand, length_demand }
import ./track { Limits, Track }

// A row with fewer cards than this gets only part of the sweep, or each would be turned too far.
const full_hand = 11.0

// The fraction of a straight row's spare room that an arc has to leave.
const room_to_keep = 2.0 / 3.0

// Each try is this much of the one before, until the sweep is so slight that a line looks better.
const flattening = 0.9
const least_sweep = 0.05

// Rows that slant more than this at their ends would be far apart in the middle.
const least_slant = 0.5

pub fn choose_track(plan: Plan, room: Room, options: Options) -> Track {
  proved require plan.rows.size > 0
  claim if options.max_sweep() == 0.0 { identical(result, Track.straight(room.length)) }
  claim never panics

  straight = Track.straight(room.length)
  most_cards = greatest(plan.rows, row => F64(row.end - row.start))
  if most_cards < 2.0 { return straight }

  straight_length = length_demand(plan, straight, options)
  straight_depth = depth_demand(plan, straight, options)
  limits = Limits {
    length: room.length,
    sweep: options.max_sweep(),
    lift: options.lift,
    lead: options.align.lead(),
  }

  span = min(straight_length.most, room.length) - plan.shortest_length()
  var sweep = limits.sweep * min((most_cards + 1.0) / (full_hand + 1.0), 1.0)
  while sweep >= least_sweep {
    invariant limits.sweep != 0.0 or not sweep >= least_sweep

    // The length that the cards want depends on the radius, so that's settled first.
    longest_arc = Track.bent(span / sweep, F64.infinity(), plan, limits)
    length = length_demand(plan, longest_arc, options)
    track = Track.bent(span / sweep, length.most, plan, limits)
    is_good = is_met(length, track.length, room.length - straight_length.least)
      and (plan.rows.size == 1 or track.slant() >= least_slant)
      and is_met(depth_demand(plan, track, options), room.depth, room.depth - straight_depth.least)
    if is_good { return track }
    sweep *= flattening
  }

  straight
}

fn is_met(demand: Demand, available: F64, spare_if_straight: F64) -> Bool {
  useful_spare = max(min(demand.most - demand.least, spare_if_straight), 0.0)
  available - demand.least >= useful_spare * room_to_keep
}
