// The wave trains that a boat sheds as it sails.
part wake_lemmas

import ./course { Direction, Leg, is_at }
import ./hull { Hull }
import ./scene { Boat }
import ./voyage { Pose, Step }
import ./waves { Band, Train }

// Where a boat is now, how it set off, and all that it has shed so far, oldest first.
pub data Wake { name: Text, hull: Hull, first_move: Leg?, band: Band, trains: List<Train> }

// This many take 320 MB. A 30 m boat sheds them in about ten days at 5 m/s. On a slow leg, a
// share of each train is waived, so a slow boat may have up to four times as many.
const max_trains = 10_000_000.0

pub data TooLong { boat: Text }

// The cross-section that a hull pushes through the water, as a share of its length squared. It's
// chosen so that a 30 m boat at 5 m/s makes waves of about 0.3 m, a length or two from its track.
const section_ratio = 1.0 / 400.0

// Eddies fill part of the hollow behind a hull, so the stern's waves are lower than the bow's.
const stern_share = 0.6

// In each step, the bow heaps up the water that it displaces and the stern leaves a hollow.
fn trains_of(step: Step) -> (Train, Train) {
  claim every leg: Leg {
    if is_on(leg, step.midway) { is_shed_on(leg, step.midway.hull.length, result.0, result.1) }
  }

  (born, midway) = (step.midway.time, step.midway.hull)
  distance = (step.end.hull.bow - step.start.hull.bow).length()
  headway = distance * step.midway.travel.dot(midway.heading)
  volume = headway * section_ratio * midway.length.powi(2)
  (
    Train { born, origin: midway.bow, volume },
    Train { born, origin: midway.stern(), volume: -stern_share * volume },
  )
}

// The time is within the leg's own, give or take a tenth of a millisecond for rounding.
spec fn is_during(leg: Leg, time: F64) -> Bool { leg.from.time <= time <= leg.to.time + 1e-4 }

// The bow is where it should be on this leg at the time, and the leg isn't a drift.
spec fn is_on(leg: Leg, pose: Pose) -> Bool {
  leg.shape is not :drift
    and is_during(leg, pose.time)
    and identical(pose.hull.bow, leg.place_at(pose.time))
}

// One train is shed from where the bow was on this leg at the time, and the other from no more than
// about a boat's length away along each axis. That this is just where the stern was is only tested.
spec fn is_shed_on(leg: Leg, length: F64, at_bow: Train, at_stern: Train) -> Bool {
  leg.shape is not :drift
    and is_during(leg, at_bow.born)
    and identical(at_bow.origin, leg.place_at(at_bow.born))
    and identical(at_stern.born, at_bow.born)
    and any heading: Direction { identical(at_stern.origin, at_bow.origin - heading * length) }
}

spec fn are_shed_along(legs: [Leg], length: F64, trains: [Train]) -> Bool {
  trains.size % 2 == 0 and every pair in 0..trains.size / 2 {
    any leg in legs {
      is_shed_on(leg, length, trains[2 * pair], trains[2 * pair + 1])
    }
  }
}

pub fn shed(boat: Boat, now: F64) -> Wake {
  claim if succeeds {
    result.name == boat.name
      and identical(result.hull.length, boat.length)
      and identical(result.band, Band.of_hull(boat.length))
  }

  // No train is shed later than now.
  claim if succeeds {
    every train in result.trains { not (train.born > now) }
  }

  // Nothing asks where a leg goes after now, or which way.
  claim before Leg.place_at(_, time) { not (time > now) }
  claim before Leg.direction_at(_, time) { not (time > now) }

  // Trains come in pairs, and each pair is shed from where the boat was at the time, which
  // wasn't on a drift.
  claim if succeeds {
    are_shed_along(course.legs(boat.course, boat.length), boat.length, result.trains)
  }

  // The boat is drawn where it is on the leg that it's sailing, and at each waypoint on time.
  claim if succeeds {
    every leg in course.legs(boat.course, boat.length) {
      if leg.from.time < now < leg.to.time { identical(result.hull.bow, leg.place_at(now)) }
    }
  }

  claim if succeeds {
    every waypoint in boat.course {
      if waypoint.time == now { is_at(result.hull.bow, waypoint) }
    }
  }

  // It stays at the last one.
  claim if succeeds and boat.course.last() is some(last) and last.time < now {
    is_at(result.hull.bow, last)
  }

  spec legs = course.legs(boat.course, boat.length)
  var trains = List<Train>(), waived = 0.0
  sailed = voyage.sail(boat, now, on_advance: (_, _, _) => {}, on_step: (leg, step) => {
    invariant are_shed_along(legs, boat.length, trains)
    invariant every train in trains { not (train.born > now) }

    if F64(trains.size) - waived >= max_trains { fail TooLong { boat: boat.name } }
    (at_bow, at_stern) = trains_of(step)
    prove is_on(leg, step.midway)
    prove is_shed_on(leg, boat.length, at_bow, at_stern)
    proof one_more_pair(legs, leg, boat.length, trains, at_bow, at_stern)
    trains.push(at_bow)
    trains.push(at_stern)
    waived += 2.0 * step.extra_share
  })

  Wake {
    name: boat.name,
    hull: sailed.pose.hull,
    first_move: sailed.first_move,
    band: Band.of_hull(boat.length),
    trains,
  }
}

// Returns the trains that haven't faded away by this time.
pub fn Wake.live_trains(self, now: F64) -> [Train] {
  @trains[@trains.partition_point(train => now - train.born >= @band.lifetime)..]
}
