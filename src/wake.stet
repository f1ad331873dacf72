// Sails a boat along its course, and collects the wave trains that it sheds.
import math { tau }
import vectors { vec2 }
import ./course { Leg, Point }
import ./scene { Boat }
import ./waves { Band, Train }

// `heading` is a unit vector from the stern to the bow.
pub data Hull { length: F64, bow: Point, heading: Point }

// Where a boat is now, and all that it has shed so far, oldest first.
pub data Wake { name: Text, hull: Hull, band: Band, trains: List<Train> }

// This many take 320 MB. A 30 m boat sheds them in about ten days at 5 m/s.
const max_trains = 10_000_000

pub data TooLong { boat: Text }

// The cross-section that a hull pushes through the water, as a share of its length squared. It's
// chosen so that a 30 m boat at 5 m/s makes waves of about 0.3 m, a length or two from its track.
const section_ratio = 1.0 / 400.0

// Eddies fill part of the hollow behind a hull, so the stern's waves are lower than the bow's.
const stern_share = 0.6

pub fn Hull.middle(self) -> Point { @bow - @heading * (@length / 2.0) }
pub fn Hull.stern(self) -> Point { @bow - @heading * @length }

// The hull pivots about its middle, which never slips sideways. So in a steady turn the stern
// follows the bow's track, and a boat whose course doubles back goes astern.
fn Hull.move_to(edit self, bow: Point) {
  @heading = (bow - @middle()).normalize() else @heading
  @bow = bow
}

// Steps have to be short enough that even the shortest waves of two neighbors are less than a cycle
// apart. Otherwise they would add up where the real waves cancel.
fn step_count(leg: Leg, band: Band) -> Int {
  if leg.is_wait() { return 0 }
  cycles = leg.duration() / band.shortest_period() + leg.length_bound() * band.highest / tau
  cycles.ceil().to_int() else panic("a scene's ranges keep this small enough")
}

// In each step, the bow heaps up the water that it displaces and the stern leaves a hollow.
fn Wake.follow(edit self, leg: Leg, now: F64) {
  count = step_count(leg, @band)
  for step in 0..count {
    born = leg.from.time + leg.duration() * (F64(step) + 0.5) / F64(count)
    step_end = leg.from.time + leg.duration() * F64(step + 1) / F64(count)
    if born > now or step_end > now { break }
    if @trains.size >= max_trains { fail TooLong { boat: @name } }

    start = @hull.bow
    @hull.move_to(leg.place_at(born))
    midway = @hull
    @hull.move_to(leg.place_at(step_end))
    volume = (@hull.bow - start).dot(midway.heading) * section_ratio * midway.length.powi(2)
    @trains.push(Train { born, origin: midway.bow, volume })
    @trains.push(Train { born, origin: midway.stern(), volume: -stern_share * volume })
  }

  @hull.move_to(leg.place_at(min(now, leg.to.time)))
}

pub fn shed(boat: Boat, now: F64) -> Wake {
  // No train is shed later than now.
  claim if succeeds {
    every train in result.trains { not (train.born > now) }
  }

  legs = course.legs(boat.course, boat.length)

  // A boat that hasn't moved yet points along its first move, if that has begun, or else east.
  first_move = legs.first_where(leg => leg.from.time <= now and not leg.is_wait())
  heading = first_move?.leaving else vec2(1.0, 0.0)
  hull = Hull { length: boat.length, bow: boat.course[0].place(), heading }
  var wake = Wake { name: boat.name, hull, band: Band.of_hull(boat.length), trains: [] }
  for leg in legs {
    if leg.from.time >= now { break }
    wake.follow(leg, now)
  }

  wake
}

// Returns the trains that haven't faded away by this time.
pub fn Wake.live_trains(self, now: F64) -> [Train] {
  @trains[@trains.partition_point(train => now - train.born >= @band.lifetime)..]
}
