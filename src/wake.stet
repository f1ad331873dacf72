// Sails a boat along its course, and collects the wave trains that it sheds.
part wake_lemmas

import math { tau }
import vectors { vec2 }
import ./course { Direction, Leg, Point, is_at }
import ./hull { Hull }
import ./scene { Boat, Course }
import ./waves { Band, Train }

// Where a boat is now, and all that it has shed so far, oldest first.
pub data Wake {
  name: Text,
  hull: Hull,
  band: Band,
  trains: List<Train> = [],
  slow_start: F64? = none,  // When it first moved, if it set off slowly.
  extra_trains: F64 = 0.0,  // How many of the trains it shed only for being slow.
}

// This many take 320 MB. A 30 m boat sheds them in about ten days at 5 m/s. A slow boat's extra
// trains don't count, so it may have up to four times as many.
const max_trains = 10_000_000.0

pub data TooLong { boat: Text }

// The cross-section that a hull pushes through the water, as a share of its length squared. It's
// chosen so that a 30 m boat at 5 m/s makes waves of about 0.3 m, a length or two from its track.
const section_ratio = 1.0 / 400.0

// Eddies fill part of the hollow behind a hull, so the stern's waves are lower than the bow's.
const stern_share = 0.6

// Steps have to be short enough that even the shortest waves of two neighbors are less than a cycle
// apart. Otherwise they would add up where the real waves cancel.
fn steps_for_cycles(leg: Leg, band: Band) -> F64 {
  leg.duration() / band.shortest_period() + leg.length_bound() * band.highest / tau
}

// Right on the track, a train has passed within two of its shortest periods, so trains have to
// overlap there too. That takes more steps for a slow boat, such as one of 30 m at under 4 m/s.
const least_steps_per_period = 4.0

fn steps_for_track(leg: Leg, band: Band) -> F64 {
  least_steps_per_period * leg.duration() / band.shortest_period()
}

fn is_slow(leg: Leg, band: Band) -> Bool {
  steps_for_track(leg, band) > steps_for_cycles(leg, band)
}

pub fn step_count(leg: Leg, band: Band) -> Int {
  if leg.is_drift() { return 0 }
  max(steps_for_cycles(leg, band), steps_for_track(leg, band)).ceil().to_int()
    else panic("a scene's ranges keep this small enough")
}

// Returns the middle and the end of one of a leg's steps.
pub fn times_of_step(leg: Leg, step: Int, count: Int) -> (F64, F64) {
  (
    leg.from.time + leg.duration() * (F64(step) + 0.5) / F64(count),
    leg.from.time + leg.duration() * F64(step + 1) / F64(count),
  )
}

// In each step, the bow heaps up the water that it displaces and the stern leaves a hollow.
fn Wake.follow(edit self, leg: Leg, now: F64) {
  proved require leg.from.time < leg.to.time
  claim identical(@hull.length, old @hull.length)
  claim if succeeds { identical(@hull.bow, leg.place_at(min(now, leg.to.time))) }
  claim adds_along(leg, @hull.length, now, old @trains, @trains)

  // A drift turns no hull and makes no wave.
  claim if leg.shape is :drift {
    identical(@hull.heading, old @hull.heading) and identical(@trains, old @trains)
  }

  count = step_count(leg, @band)
  extra_per_step = 2.0 * (1.0 - steps_for_cycles(leg, @band).ceil() / F64(count))
  var sailed_to = leg.from.time
  for step in 0..count {
    invariant identical(@hull.length, old @hull.length)
    invariant adds_along(leg, @hull.length, now, old @trains, @trains)

    (born, step_end) = times_of_step(leg, step, count)
    if born > now { break }

    // A step that's under way is sailed in halves too, or the hull would jump as it ended.
    start = @hull.bow
    @hull.sail(leg, sailed_to, born)
    sailed_to = born
    if step_end > now { break }
    if F64(@trains.size) - @extra_trains >= max_trains { fail TooLong { boat: @name } }

    midway = @hull
    @hull.sail(leg, born, step_end)
    sailed_to = step_end
    headway = (@hull.bow - start).length() * leg.direction_at(born).dot(midway.heading)
    volume = headway * section_ratio * midway.length.powi(2)
    at_bow = Train { born, origin: midway.bow, volume }
    at_stern = Train { born, origin: midway.stern(), volume: -stern_share * volume }
    proof step_is_during(leg.from.time, leg.to.time, F64(step), F64(count))
    prove is_shed_on(leg, @hull.length, at_bow, at_stern)
    proof one_more_pair(leg, @hull.length, now, old @trains, @trains, at_bow, at_stern)
    @trains.push(at_bow)
    @trains.push(at_stern)
    @extra_trains += extra_per_step
  }

  @hull.sail(leg, sailed_to, min(now, leg.to.time))
}

// The time is within the leg's own, give or take a tenth of a millisecond for rounding.
spec fn is_during(leg: Leg, time: F64) -> Bool { leg.from.time <= time <= leg.to.time + 1e-4 }

// One train is shed from where the bow was on this leg at the time, and the other from no more than
// about a boat's length away along each axis. That this is just where the stern was is only tested.
spec fn is_shed_on(leg: Leg, length: F64, at_bow: Train, at_stern: Train) -> Bool {
  leg.shape is not :drift
    and is_during(leg, at_bow.born)
    and identical(at_bow.origin, leg.place_at(at_bow.born))
    and identical(at_stern.born, at_bow.born)
    and any heading: Direction { identical(at_stern.origin, at_bow.origin - heading * length) }
}

spec fn are_shed_along(legs: [Leg], length: F64, trains: [Train]) -> Bool {
  trains.size % 2 == 0 and every pair in 0..trains.size / 2 {
    any leg in legs {
      is_shed_on(leg, length, trains[2 * pair], trains[2 * pair + 1])
    }
  }
}

// Returns which way a boat points if its course begins with a wait, until it moves.
pub fn resting_heading(boat: Boat) -> Point {
  bearing = boat.heading else return vec2(1.0, 0.0)
  vec2(bearing.to_radians().sin(), bearing.to_radians().cos())
}

pub fn shed(boat: Boat, now: F64) -> Wake {
  claim if succeeds {
    result.name == boat.name
      and identical(result.hull.length, boat.length)
      and identical(result.band, Band.of_hull(boat.length))
  }

  // No train is shed later than now.
  claim if succeeds {
    every train in result.trains { not (train.born > now) }
  }

  // Nothing asks where a leg goes after now, or which way.
  claim before Leg.place_at(_, time) { not (time > now) }
  claim before Leg.direction_at(_, time) { not (time > now) }

  // Trains come in pairs, and each pair is shed from where the boat was at the time, which
  // wasn't on a drift.
  claim if succeeds {
    are_shed_along(course.legs(boat.course, boat.length), boat.length, result.trains)
  }

  // The boat is drawn where it is on the leg that it's sailing, and at each waypoint on time.
  claim if succeeds {
    every leg in course.legs(boat.course, boat.length) {
      if leg.from.time < now < leg.to.time { identical(result.hull.bow, leg.place_at(now)) }
    }
  }

  claim if succeeds {
    every waypoint in boat.course {
      if waypoint.time == now { is_at(result.hull.bow, waypoint) }
    }
  }

  // It stays at the last one.
  claim if succeeds and boat.course.last() is some(last) and last.time < now {
    is_at(result.hull.bow, last)
  }

  legs = course.legs(boat.course, boat.length)
  proof legs_are_ordered(boat.course, legs)

  // A boat that hasn't moved yet points along its first move, if that has begun.
  first_move = legs.first_where(leg => leg.from.time <= now and not leg.is_drift())
  heading = first_move?.leaving else resting_heading(boat)
  hull = Hull { length: boat.length, bow: boat.course[0].place(), heading }
  var wake = Wake { name: boat.name, hull, band: Band.of_hull(boat.length) }
  if first_move is some(leg) and is_slow(leg, wake.band) { wake.slow_start = leg.from.time }
  for index, leg in legs {
    invariant has_sailed(legs, index, now, wake.hull.bow)
    invariant identical(wake.hull.length, boat.length)
    invariant are_shed_along(legs, boat.length, wake.trains)
    invariant every train in wake.trains { not (train.born > now) }

    if leg.from.time >= now { break }
    spec earlier = wake.trains
    wake.follow(leg, now)
    proof one_more_leg(legs, leg, boat.length, now, earlier, wake.trains)
  }

  prove every leg in legs {
    if leg.from.time < now <= leg.to.time {
      identical(wake.hull.bow, leg.place_at(min(now, leg.to.time)))
    }
  }

  wake
}

// Returns the trains that haven't faded away by this time.
pub fn Wake.live_trains(self, now: F64) -> [Train] {
  @trains[@trains.partition_point(train => now - train.born >= @band.lifetime)..]
}
