// The line or arc that every row follows. Cards are spaced along it as if it were straight, and it
// says how much more room its bend calls for.
//
// On an arc, each card points away from a pivot below the row. Distances along it are measured on
// the circle through the lowest point of any region, since that's where regions are closest.

import math { pi }
import ./geometry { Point }
import ./piece { deepest, deepest_kept, greatest }
import ./plan { Plan }
import ./rows { Room, has_slack }

pub data Track {
  length: F64,
  middle: F64,  // Where its midpoint is, from the start of the box.
  arc: Arc? = none,
}

// The radii are distances from the pivot.
pub type Arc {
  radius: F64,  // Of the circle that lengths are measured on.
  baseline_radius: F64,
  inner_radius: F64,  // No card is nearer than this.
  longest: F64,       // The length of the longest card.
  tilt: F64,          // No card is turned further than this.
}

pub fn Track.straight(length: F64) -> Track { Track { length, middle: length / 2.0 } }

// Says whether it's a line as long as the box, which the room is a little longer than.
pub spec fn Track.is_line_in(self, room: Room) -> Bool {
  @arc is none and identical(@middle, @length / 2.0) and has_slack(@length, room.length, room.scale)
}

// What the caller's box and options allow an arc.
pub data Limits { length: F64, sweep: F64, lift: F64, lead: F64 }

// Returns an arc of about this radius, as near to `wanted` long as the limits allow.
pub fn Track.bent(radius: F64, wanted: F64, plan: Plan, limits: Limits) -> Track {
  longest = greatest(plan.pieces, piece => piece.length)
  shortest = plan.shortest_length()
  depth = deepest(plan.pieces)
  rise = plan.stacking.rise(depth)
  below_baseline = if rise > 0.0 { 0.0 } else { deepest_kept(plan.pieces) }
  below_regions = depth - rise - below_baseline

  // `padding` relies on the cards being at least this far from the pivot.
  inner_radius = max(radius - below_regions, 0.75 * longest)
  guide_radius = inner_radius + below_regions
  outer_radius = inner_radius + depth * (1.0 + limits.lift)

  // The point furthest to the side is the top corner of a lifted card at the track's end. Seen from
  // the pivot, it's at an angle of at most (length - inset) / (2 * guide_radius).
  corner_radius = outer_radius.hypot(longest / 2.0)
  inset = shortest * (1.0 - guide_radius / outer_radius)
  var length = min(wanted, limits.sweep * guide_radius + shortest)
  if limits.length < 2.0 * corner_radius {
    length = min(length, 2.0 * guide_radius * (limits.length / 2.0 / corner_radius).asin() + inset)
  }

  half_span = corner_radius * min((length - inset) / (2.0 * guide_radius), pi / 2.0).sin()
  arc = Arc {
    radius: guide_radius,
    baseline_radius: guide_radius + below_baseline,
    inner_radius,
    longest,
    tilt: (length - shortest) / (2.0 * guide_radius),
  }

  Track { length, middle: half_span + (limits.length - 2.0 * half_span) * limits.lead, arc }
}

// Returns what has to be added to the least step between two cards. Their edges are straight, so
// the angles that they take up are arc sines and arc tangents, and this bounds the cubic terms.
pub fn Track.padding(self) -> F64 {
  arc = @arc else return 0.0
  arc.longest * (arc.longest / arc.radius).powi(2) / 12.0
}

// Returns how many times further apart two cards have to be for even their inner corners to part.
pub fn Track.stretch(self) -> F64 {
  arc = @arc else return 1.0
  arc.radius / arc.inner_radius
}

// Returns how much further a longer card that lies beyond one of this length can reach back than
// that one does. Their edges are only in order at the radius that lengths are measured on.
pub fn Track.overhang(self, length: F64) -> F64 {
  arc = @arc else return 0.0
  (arc.longest - length) / 2.0 * (@stretch() - 1.0)
}

// Returns the step that leaves `space` between two cards of these lengths, at their corners that
// are `drop` below the baseline.
pub fn Track.step_leaving(self, space: F64, first: F64, second: F64, drop: F64) -> F64 {
  arc = @arc else return (first + second) / 2.0 + space
  radius = arc.baseline_radius - drop
  between = 2.0 * (space / 2.0 / radius.hypot(min(first, second) / 2.0)).asin()
  ((first / 2.0).atan2(radius) + between + (second / 2.0).atan2(radius)) * arc.radius
}

// Returns the least fraction of the distance between two rows that really lies between their cards.
// Rows are stacked straight down, so toward the ends of an arc they're closer together.
pub fn Track.slant(self) -> F64 {
  arc = @arc else return 1.0
  (arc.tilt + (arc.longest / 2.0).atan2(arc.inner_radius)).cos()
}

// Returns the distance between two rows that leaves `clearance` between them everywhere.
pub fn Track.row_step(self, clearance: F64) -> F64 { (clearance + @bulge()) / @slant() }

// A card's top corners are further from the pivot than the middle of its top edge, by at most this.
fn Track.bulge(self) -> F64 {
  arc = @arc else return 0.0
  arc.longest * (arc.longest / arc.inner_radius) / 8.0
}

// Given how far a row's cards reach above and below its baseline, returns how far they may reach
// above and below the baseline's midpoint.
pub fn Track.reach(self, above: F64, below: F64) -> (F64, F64) {
  arc = @arc else return (above, below)
  droop = arc.sag(below, arc.tilt) + arc.longest / 2.0 * arc.tilt.sin()
  (above + @bulge(), below + droop)
}

// Returns how much lower a point that's `drop` below the baseline gets, when it's turned by
// `angle`. It's written with a sine since 1 - cos(angle) loses its digits on a gentle arc.
fn Arc.sag(self, drop: F64, angle: F64) -> F64 {
  2.0 * (@baseline_radius - drop) * (angle / 2.0).sin().powi(2)
}

// Returns the center and the angle of a card that's `along` from the track's midpoint, and `drop`
// below a baseline.
pub fn Track.pose(self, along: F64, baseline: F64, drop: F64) -> (Point, F64) {
  arc = @arc else return (Point { x: @middle + along, y: baseline + drop }, 0.0)
  angle = along / arc.radius
  x = @middle + (arc.baseline_radius - drop) * angle.sin()
  (Point { x, y: baseline + drop + arc.sag(drop, angle) }, angle)
}
