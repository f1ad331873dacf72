// A boat's hull, and which way it points as its bow follows a leg.
import vectors { vec2 }
import ./course { Direction, Leg, Point, angle_between, turned }

// `heading` is a unit vector from the stern to the bow.
pub data Hull { length: F64, bow: Point, heading: Direction }

pub fn Hull.middle(self) -> Point { @bow - @heading * (@length / 2.0) }
pub fn Hull.stern(self) -> Point { @bow - @heading * @length }

// Moves the bow a short way along a leg, while its track turns from `set_off` to `travel`.
pub fn Hull.sail(edit self, leg: Leg, bow: Point, set_off: Point, travel: Point) {
  claim identical(@bow, bow) and identical(@length, old @length)
  claim if leg.shape is :drift { identical(@heading, old @heading) }

  if not leg.is_drift() {
    pivoted = @pivoted_to(bow)
    steered = if @is_backing_along(set_off) { @held_astern(pivoted, travel) } else { pivoted }
    @heading = @skidded(steered, leg, set_off, travel) else steered
  }

  @bow = bow
}

// The hull pivots about its middle, which doesn't slip sideways. So in a steady turn the stern
// follows the bow's track, and a boat whose course doubles back goes astern.
fn Hull.pivoted_to(self, bow: Point) -> Point { course.direction_of(bow - @middle()) else @heading }

// Going astern magnifies any angle to the track, so the least one would spin the hull around. It
// keeps its heading instead, while its track is within 1 degree of dead astern.
const astern_limit = 1.0.to_radians() + course.rounding

fn Hull.past_astern_limit(self, travel: Point) -> F64 {
  max(angle_between(-@heading, travel).abs() - astern_limit, 0.0)
}

fn Hull.is_backing_along(self, travel: Point) -> Bool {
  @heading.dot(travel) < 0.0 and @past_astern_limit(travel) == 0.0
}

// If the track bends past the limit partway through a half step, the hull has held back a pivot of
// about 0.04 degrees by then. Taking that up at once would be a jump, which could carry the stern
// over land unseen. Dropping it would change the heights of boats that back and then bend away,
// since going astern magnifies it. So it's taken up this many times as fast as the track bends.
const catch_up = 50.0

// Returns the heading of a hull that's backing, which only pivots once its track is past the limit.
fn Hull.held_astern(self, pivoted: Point, travel: Point) -> Point {
  most = catch_up * @past_astern_limit(travel)
  turned(@heading, angle_between(@heading, pivoted).clamp(-most, most))
}

// A hull going ahead points within 60 degrees of the way that its bow moves. This is the cosine.
const least_alignment = 0.5

// In a turn of less than about half its length in radius, pivoting would leave a hull backing, so
// its stern skids outward instead. Returns its heading then, or none if `steered` keeps up.
fn Hull.skidded(self, steered: Point, leg: Leg, set_off: Point, travel: Point) -> Point? {
  if steered.dot(travel) >= least_alignment { return none }

  // A hull that's still swinging around after a reversal may lag more, but can't fall back again.
  least = min(@heading.dot(set_off), least_alignment)
  if least <= 0.0 { return none }

  // This can be over half a turn, so the heading alone couldn't tell which side the hull lags on.
  lag = angle_between(set_off, steered) - leg.turn_between(set_off, travel)
  if lag.abs() <= least.acos() { return none }
  travel.rotate(vec2(least, (1.0 - least * least).sqrt().copysign(lag)))
}
