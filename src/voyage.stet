// Sails a boat's hull along its course, in short steps. Its wake is shed from this walk, and the
// search for land follows it too, so the two agree on where the hull was at every moment.
part voyage_lemmas

import math { tau }
import vectors { vec2 }
import ./course { Leg, Point, is_at }
import ./hull { Hull }
import ./scene { Boat, Course }
import ./waves { Band }

// `travel` is the way that the bow is moving along the leg that it's on.
pub data Pose { time: F64, hull: Hull, travel: Point }

pub inline fn Pose.sail_to(edit self, leg: Leg, time: F64) {
  travel = leg.direction_at(time)
  @hull.sail(leg, leg.place_at(time), @travel, travel)
  (@time, @travel) = (time, travel)
}

// Steps have to be short enough that even the shortest waves of two neighbors are less than a cycle
// apart. Otherwise they would add up where the real waves cancel.
fn steps_for_cycles(leg: Leg, band: Band) -> F64 {
  leg.duration() / band.shortest_period() + leg.length_bound() * band.highest / tau
}

// Right on the track, a train has passed within two of its shortest periods, so trains have to
// overlap there too. That takes more steps for a slow boat, such as one of 30 m at under 4 m/s.
const least_steps_per_period = 4.0

fn steps_for_track(leg: Leg, band: Band) -> F64 {
  least_steps_per_period * leg.duration() / band.shortest_period()
}

pub fn is_slow(leg: Leg, band: Band) -> Bool {
  steps_for_track(leg, band) > steps_for_cycles(leg, band)
}

fn step_count(leg: Leg, band: Band) -> Int {
  if leg.is_drift() { return 0 }
  max(steps_for_cycles(leg, band), steps_for_track(leg, band)).ceil().to_int()
    else panic("a scene's ranges keep this small enough")
}

// Returns the middle and the end of one of a leg's steps.
fn times_of_step(leg: Leg, step: Int, count: Int) -> (F64, F64) {
  proved require leg.from.time < leg.to.time and 0 <= step < count

  // The middle is within the leg's own times, give or take a tenth of a millisecond for rounding.
  claim leg.from.time <= result.0 <= leg.to.time + 1e-4

  proof step_is_during(leg.from.time, leg.to.time, F64(step), F64(count))
  (
    leg.from.time + leg.duration() * (F64(step) + 0.5) / F64(count),
    leg.from.time + leg.duration() * F64(step + 1) / F64(count),
  )
}

// `extra_share` is the share of this leg's steps that it only takes for being slow.
pub data Step { start: Pose, midway: Pose, end: Pose, extra_share: F64 }

// Sails from a leg's start to its end, or up to now. A drift has no steps, and is one advance.
fn Pose.follow<E>(
  edit self,
  leg: Leg,
  band: Band,
  now: F64,
  on_advance: fn(Leg, Pose, Pose) fails E,
  on_step: fn(Leg, Step) fails E,
) {
  proved require leg.from.time < leg.to.time
  claim identical(@hull.length, old @hull.length)
  claim if succeeds { identical(@hull.bow, leg.place_at(min(now, leg.to.time))) }

  // A drift turns no hull.
  claim if leg.shape is :drift { identical(@hull.heading, old @hull.heading) }

  @travel = leg.direction_at(leg.from.time)
  count = step_count(leg, band)
  extra_share = 1.0 - steps_for_cycles(leg, band).ceil() / F64(count)
  for step in 0..count {
    invariant identical(@hull.length, old @hull.length)

    (middle_time, end_time) = times_of_step(leg, step, count)
    if middle_time > now { break }

    // A step that's under way is sailed in halves too, or the hull would jump as it ended.
    start = self
    @advance(leg, middle_time, on_advance)
    if end_time > now { break }

    midway = self
    @advance(leg, end_time, on_advance)
    on_step(leg, Step { start, midway, end: self, extra_share })
  }

  @advance(leg, min(now, leg.to.time), on_advance)
}

inline fn Pose.advance<E>(edit self, leg: Leg, time: F64, on_advance: fn(Leg, Pose, Pose) fails E) {
  before = self
  @sail_to(leg, time)
  on_advance(leg, before, self)
}

// Returns which way a boat points if its course begins with a wait, until it moves.
fn resting_heading(boat: Boat) -> Point {
  bearing = boat.heading else return vec2(1.0, 0.0)
  vec2(bearing.to_radians().sin(), bearing.to_radians().cos())
}

// How far a boat has got. `first_move` is its first leg that isn't a drift, once that has begun.
pub data Voyage { pose: Pose, first_move: Leg? }

// Sails a boat up to now. `on_advance` gets the poses before and after each half step, and those of
// whatever is left of a leg after its last one. `on_step` gets each step that's finished.
pub fn sail<E>(
  boat: Boat,
  now: F64,
  on_advance: fn(Leg, Pose, Pose) fails E,
  on_step: fn(Leg, Step) fails E,
) -> Voyage {
  start = boat.course[0]
  resting = Hull { length: boat.length, bow: start.place(), heading: resting_heading(boat) }
  var pose = Pose { time: start.time, hull: resting, travel: Point.zero() }, first_move: Leg? = none
  band = Band.of_hull(boat.length)
  legs = course.legs(boat.course, boat.length)
  proof legs_are_ordered(boat.course, legs)
  for index, leg in legs {
    invariant has_sailed(legs, index, now, pose.hull.bow)
    invariant identical(pose.hull.length, boat.length)

    // The hull turns to its first move at once, about its bow.
    if first_move is none and not leg.is_drift() and leg.from.time <= now {
      first_move = leg
      pose.hull.heading = leg.leaving
    }

    if leg.from.time >= now { break }
    pose.follow(leg, band, now, on_advance, on_step)
  }

  Voyage { pose, first_move }
}
