// A boat's timed course, and the smooth path that its bow takes through the waypoints.
//
// An ordinary spline would bend each leg toward the waypoints that come after it, so that the
// future would show in the wake. Here a leg's shape depends only on its own end and on the
// waypoints before that.
import json { Json }
import vectors { Vec2, vec2 }

// A place in meters, or a direction. x runs east, and y runs north.
pub type Point = Vec2<F64>

// These ranges have room for map grid coordinates and for Unix times.
pub type Coordinate = F64 where -1e8 <= it <= 1e8, "must be within 100,000 km of 0"
pub type Seconds = F64 where -1e10 <= it <= 1e10, "must be within 10 billion seconds of 0"

pub data Waypoint is Json { time: Seconds, x: Coordinate, y: Coordinate }

pub fn Waypoint.place(self) -> Point { vec2(@x, @y) }

// The path between two waypoints, with the unit directions in which it starts and ends. Those are
// zero if the boat waits in one place.
pub data Leg { from: Waypoint, to: Waypoint, leaving: Point, arriving: Point }

pub fn Leg.chord(self) -> Point { @to.place() - @from.place() }
pub fn Leg.duration(self) -> F64 { @to.time - @from.time }
pub fn Leg.is_wait(self) -> Bool { @chord().length() == 0.0 }

// Returns where the bow is at a time within the leg, on a cubic Hermite curve.
pub fn Leg.place_at(self, time: F64) -> Point {
  done = (time - @from.time) / @duration()
  left = 1.0 - done
  bulge = (@leaving * left - @arriving * done) * (@chord().length() * done * left)
  @from.place() + @chord() * (done * done * (3.0 - 2.0 * done)) + bulge
}

// Returns a distance that the bow wouldn't exceed if it kept its top speed for the whole leg.
pub fn Leg.length_bound(self) -> F64 {
  length = @chord().length()
  (length + (@chord() * 3.0 - (@leaving + @arriving) * length).length()) / 2.0
}

// A boat that has to turn more than this, in degrees, reverses in place of swinging around.
const sharpest_turn = 120.0

fn angle_between(from: Point, to: Point) -> F64 { from.cross(to).atan2(from.dot(to)) }

fn straight_leg(from: Waypoint, to: Waypoint) -> Leg {
  direction = (to.place() - from.place()).normalize_or_zero()
  Leg { from, to, leaving: direction, arriving: direction }
}

// Returns the leg that carries on smoothly from this one.
fn Leg.followed_by(self, to: Waypoint) -> Leg {
  next = straight_leg(@to, to)
  bend = angle_between(@arriving, next.leaving)
  if @is_wait() or next.is_wait() or bend.abs() > sharpest_turn.to_radians() { return next }

  // In a steady turn, the boat ends up pointing past the chord. The heading that it starts with
  // gives one estimate of how far, and the circle through the last three waypoints gives another.
  // Taking the smaller one lets it straighten out after a turn without weaving.
  share = next.chord().length() / (@chord().length() + next.chord().length())
  on_circle = angle_between(@chord(), next.chord()) * share
  past_chord = on_circle.clamp(min(bend, 0.0), max(bend, 0.0))
  arriving = next.arriving.rotate(vec2(past_chord.cos(), past_chord.sin()))
  Leg { ..next, leaving: @arriving, arriving }
}

// Returns the legs between waypoints whose times rise.
pub fn legs(waypoints: [Waypoint]) -> List<Leg> {
  var all = List<Leg>()
  for index in 1..waypoints.size {
    to = waypoints[index]
    all.push(match all.last() {
      some(previous) => previous.followed_by(to)
      none => straight_leg(waypoints[index - 1], to)
    })
  }

  all
}
