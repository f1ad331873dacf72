// Sails a boat along its course, and collects the wave trains that it sheds.
import math { tau }
import vectors { vec2 }
import ./course { Leg, Point }
import ./scene { Boat }
import ./waves { Band, Train }

// `heading` is a unit vector from the stern to the bow.
pub data Hull { length: F64, bow: Point, heading: Point }

// Where a boat is now, and all that it has shed so far, oldest first.
pub data Wake { name: Text, hull: Hull, band: Band, trains: List<Train> }

// This many take 320 MB. A 30 m boat sheds them in about ten days at 5 m/s.
const max_trains = 10_000_000

pub data TooLong { boat: Text }

// The cross-section that a hull pushes through the water, as a share of its length squared. It's
// chosen so that a 30 m boat at 5 m/s makes waves of about 0.3 m, a length or two from its track.
const section_ratio = 1.0 / 400.0

// Eddies fill part of the hollow behind a hull, so the stern's waves are lower than the bow's.
const stern_share = 0.6

pub fn Hull.middle(self) -> Point { @bow - @heading * (@length / 2.0) }
pub fn Hull.stern(self) -> Point { @bow - @heading * @length }

// A hull going ahead points within 60 degrees of the way that its bow moves. This is the cosine.
const least_alignment = 0.5

// Moves the bow along a leg, from where it is at one time to where it is at another.
//
// The hull pivots about its middle, which doesn't slip sideways. So in a steady turn the stern
// follows the bow's track, and a boat whose course doubles back goes astern. But in a turn of less
// than about half its length in radius, that would leave it backing too, so there it skids around.
fn Hull.sail(edit self, leg: Leg, from: F64, to: F64) {
  (bow, travel, before) = (leg.place_at(to), leg.direction_at(to), @heading)
  @heading = (bow - @middle()).normalize() else @heading
  @bow = bow
  if @heading.dot(travel) >= least_alignment { return }

  // A hull that's still swinging around after a reversal may lag more, but can't fall back again.
  least = min(before.dot(leg.direction_at(from)), least_alignment)
  if least > 0.0 and @heading.dot(travel) < least {
    sideways = (1.0 - least * least).sqrt().copysign(travel.cross(@heading))
    @heading = travel.rotate(vec2(least, sideways))
  }
}

// Steps have to be short enough that even the shortest waves of two neighbors are less than a cycle
// apart. Otherwise they would add up where the real waves cancel.
fn step_count(leg: Leg, band: Band) -> Int {
  if leg.is_wait() { return 0 }
  cycles = leg.duration() / band.shortest_period() + leg.length_bound() * band.highest / tau
  cycles.ceil().to_int() else panic("a scene's ranges keep this small enough")
}

// In each step, the bow heaps up the water that it displaces and the stern leaves a hollow.
fn Wake.follow(edit self, leg: Leg, now: F64) {
  count = step_count(leg, @band)
  var step_start = leg.from.time
  for step in 0..count {
    born = leg.from.time + leg.duration() * (F64(step) + 0.5) / F64(count)
    step_end = leg.from.time + leg.duration() * F64(step + 1) / F64(count)
    if born > now or step_end > now { break }
    if @trains.size >= max_trains { fail TooLong { boat: @name } }

    start = @hull.bow
    @hull.sail(leg, step_start, born)
    midway = @hull
    @hull.sail(leg, born, step_end)
    step_start = step_end
    headway = (@hull.bow - start).length() * leg.direction_at(born).dot(midway.heading)
    volume = headway * section_ratio * midway.length.powi(2)
    @trains.push(Train { born, origin: midway.bow, volume })
    @trains.push(Train { born, origin: midway.stern(), volume: -stern_share * volume })
  }

  @hull.sail(leg, step_start, min(now, leg.to.time))
}

pub fn shed(boat: Boat, now: F64) -> Wake {
  // No train is shed later than now.
  claim if succeeds {
    every train in result.trains { not (train.born > now) }
  }

  legs = course.legs(boat.course, boat.length)

  // A boat that hasn't moved yet points along its first move, if that has begun, or else east.
  first_move = legs.first_where(leg => leg.from.time <= now and not leg.is_wait())
  heading = first_move?.leaving else vec2(1.0, 0.0)
  hull = Hull { length: boat.length, bow: boat.course[0].place(), heading }
  var wake = Wake { name: boat.name, hull, band: Band.of_hull(boat.length), trains: [] }
  for leg in legs {
    if leg.from.time >= now { break }
    wake.follow(leg, now)
  }

  wake
}

// Returns the trains that haven't faded away by this time.
pub fn Wake.live_trains(self, now: F64) -> [Train] {
  @trains[@trains.partition_point(train => now - train.born >= @band.lifetime)..]
}
