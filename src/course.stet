// A boat's timed course, and the smooth path that its bow takes through the waypoints.
//
// An ordinary spline would bend each leg toward the waypoints that come after it, so that the
// future would show in the wake. Here a leg's shape depends only on its own end and on the
// waypoints before that.
part course_lemmas

import json { Json }
import math { tau }
import vectors { Vec2, vec2 }

// A place in meters, or a direction. x runs east, and y runs north.
pub type Point = Vec2<F64>

// These ranges have room for map grid coordinates and for Unix times.
pub type Coordinate = F64 where -1e8 <= it <= 1e8, "must be within 100,000 km of 0"
pub type Seconds = F64 where -1e10 <= it <= 1e10, "must be within 10 billion seconds of 0"

pub data Waypoint is Json { time: Seconds, x: Coordinate, y: Coordinate }

pub fn Waypoint.place(self) -> Point { vec2(@x, @y) }

// A unit vector, give or take its rounding, or else zero. Proofs can't follow sines and cosines, so
// this range and a Swing's are checked as each leg is made.
pub type Direction = Point where it.x.abs() <= 1.001 and it.y.abs() <= 1.001

// An arc that turns by `angle` radians to the left, and then a straight run of `run` meters.
pub data Swing { radius: F64, angle: F64, run: F64 }
  where 0.0 < radius <= 1e9 and angle.abs() <= tau and 0.0 <= run <= 1e9

// A sweep is one cubic Hermite curve from end to end, which suits a straight line or a steady bend.
// A swing gets its turning done at the start, so it stays near a line of any length.
// A drift is a steady slide along the line, and a wait is a drift that goes nowhere.
pub type Shape = sweep | swing(Swing) | drift

// The path between two waypoints, with the unit directions in which it starts and ends. Those are
// zero in a drift.
pub data Leg { from: Waypoint, to: Waypoint, leaving: Direction, arriving: Direction, shape: Shape }

// A move of fewer meters than this is a wait. The square of a much shorter one would underflow, and
// its direction wouldn't be a unit vector.
const least_move = 1e-100

// Returns the unit vector along an offset, or none if that's too short to have a direction.
pub fn direction_of(offset: Point) -> Point? {
  if offset.length() < least_move { none } else { offset.normalize() }
}

pub fn Leg.chord(self) -> Point { @to.place() - @from.place() }
pub fn Leg.duration(self) -> F64 { @to.time - @from.time }
pub fn Leg.is_drift(self) -> Bool { @shape is :drift }

// A number is rounded as it's read, so a leg that was written just on a limit can land on either
// side of it. These are the least and the most that its length or its duration may have been.
data Span { least: F64, most: F64 }

fn Span.around(value: F64, doubt: F64) -> Span {
  Span { least: value - doubt, most: value + doubt }
}

// The share of its size that a coordinate or a time may be off by, with room for the arithmetic.
const precision = 1e-15

fn meters_between(from: Waypoint, to: Waypoint) -> Span {
  spec meters = meters_of(from, to)
  claim 0.0 <= meters <= 1e9
  claim meters - 1e-6 <= result.least <= meters <= result.most <= meters + 1e-6

  doubt = precision * (from.x.abs() + from.y.abs() + to.x.abs() + to.y.abs())
  Span.around((to.place() - from.place()).length(), doubt)
}

fn seconds_between(from: Waypoint, to: Waypoint) -> Span {
  spec seconds = to.time - from.time
  claim seconds - 3e-5 <= result.least <= seconds <= result.most <= seconds + 3e-5

  Span.around(to.time - from.time, precision * (from.time.abs() + to.time.abs()))
}

// A drift is shorter than a tenth of the boat's length, and slower than this many meters a second.
const drift_speed = 0.2

fn drifts_between(from: Waypoint, to: Waypoint, boat_length: F64) -> Bool {
  meters = meters_between(from, to).most
  proof longer_goes_farther(0.2, seconds_between(from, to).least, to.time - from.time)
  (to.place() - from.place()).length() < least_move
    or (meters < boat_length / 10.0 and meters < drift_speed * seconds_between(from, to).least)
}

// No leg may be faster than this along its straight line, in meters a second.
pub const top_speed = 50.0

pub fn is_too_fast(from: Waypoint, to: Waypoint) -> Bool {
  spec meters = meters_of(from, to)
  spec seconds = to.time - from.time
  claim if result { meters > 50.0 * seconds } else { meters <= 50.0 * seconds + 0.002 }

  proof longer_goes_farther(50.0, seconds, seconds_between(from, to).most)
  meters_between(from, to).least > top_speed * seconds_between(from, to).most
}

fn Swing.length(self) -> F64 { @radius * @angle.abs() + @run }

pub fn angle_between(from: Point, to: Point) -> F64 { from.cross(to).atan2(from.dot(to)) }

pub fn turned(direction: Point, angle: F64) -> Point {
  direction.rotate(vec2(angle.cos(), angle.sin()))
}

// Returns how far an offset goes along a unit direction, and how far to its left.
pub inline fn in_axes_of(direction: Point, offset: Point) -> Point {
  vec2(direction.dot(offset), direction.cross(offset))
}

// A micrometer is allowed for rounding.
pub spec fn is_at(place: Point, waypoint: Waypoint) -> Bool {
  (place.x - waypoint.x).abs() <= 1e-6 and (place.y - waypoint.y).abs() <= 1e-6
}

// Returns where the bow is at a time within the leg.
pub fn Leg.place_at(self, time: F64) -> Point {
  // The bow reaches the waypoint on time.
  spec is_due = @from.time < @to.time and time == @to.time
  claim if is_due { is_at(result, @to) }

  done = (time - @from.time) / @duration()
  left = 1.0 - done
  prove if is_due { done == 1.0 and left == 0.0 }
  match @shape {
    :sweep => {
      prove @chord().length() <= 1e9
      bulge = (@leaving * left - @arriving * done) * (@chord().length() * done * left)
      prove if is_due { bulge.x.abs() <= 1e-9 and bulge.y.abs() <= 1e-9 }
      prove if is_due { done * done * (3.0 - 2.0 * done) == 1.0 }
      proof {
        whole_chord_arrives(@from.x, @to.x, done * done * (3.0 - 2.0 * done), bulge.x)
        whole_chord_arrives(@from.y, @to.y, done * done * (3.0 - 2.0 * done), bulge.y)
      }

      @from.place() + @chord() * (done * done * (3.0 - 2.0 * done)) + bulge
    }
    :swing(swing) => {
      prove 0.0 <= swing.length() <= 1e10
      to_go = left * swing.length()
      prove if is_due { to_go == 0.0 }
      prove if is_due { @arriving.x * to_go == 0.0 and @arriving.y * to_go == 0.0 }
      if to_go <= swing.run { return @to.place() - @arriving * to_go }
      half_angle = done * swing.length() / swing.radius / 2.0
      across_arc = turned(@leaving, half_angle.copysign(swing.angle))
      @from.place() + across_arc * (2.0 * swing.radius * half_angle.sin())
    }
    :drift => {
      proof {
        whole_chord_arrives(@from.x, @to.x, done, 0.0)
        whole_chord_arrives(@from.y, @to.y, done, 0.0)
      }

      @from.place() + @chord() * done
    }
  }
}

// Returns the unit direction in which the bow is moving, or zero in a drift.
pub fn Leg.direction_at(self, time: F64) -> Point {
  done = (time - @from.time) / @duration()
  left = 1.0 - done
  match @shape {
    :sweep => {
      ends = @leaving * (left * (left - 2.0 * done)) + @arriving * (done * (done - 2.0 * left))
      (@chord() * (6.0 * done * left) + ends * @chord().length()).normalize_or_zero()
    }
    :swing(swing) => {
      if left * swing.length() <= swing.run { return @arriving }
      turned(@leaving, (done * swing.length() / swing.radius).copysign(swing.angle))
    }
    :drift => vec2(0.0, 0.0)
  }
}

// Returns how many radians to the left the track turns, from one of this leg's directions to
// another. It never points straight back along the chord, so a turn of half a circle keeps its
// sign.
pub fn Leg.turn_between(self, from: Point, to: Point) -> F64 {
  angle_between(@chord(), to) - angle_between(@chord(), from)
}

// A sweep can turn one way and then back. Returns the most radians by which its direction can go
// beyond those at the two ends of a stretch that takes this long.
pub fn Leg.overshoot_bound(self, seconds: F64) -> F64 {
  if @shape is not :sweep { return 0.0 }
  along = @chord().normalize_or_zero()
  bend = (@leaving - along).length() + (@arriving - along).length()

  // Over the share that's done, the direction's second derivative is under 16 times the bend.
  2.0 * bend * (seconds / @duration()).powi(2)
}

// Returns a distance that the bow wouldn't exceed if it kept its top speed for the whole leg.
pub fn Leg.length_bound(self) -> F64 {
  length = @chord().length()
  match @shape {
    :sweep => (length + (@chord() * 3.0 - (@leaving + @arriving) * length).length()) / 2.0
    :swing(swing) => swing.length()
    :drift => length
  }
}

// A boat reverses where one chord turns from the last by more than this, in degrees.
const sharpest_turn = 120.0

// An angle of less than this many radians is only the rounding of the waypoints' coordinates.
pub const rounding = 1e-6

// A sweep that started more degrees than this from its chord would bend too abruptly.
const sharpest_sweep = 60.0

fn straight_leg(from: Waypoint, to: Waypoint, boat_length: F64) -> Leg {
  claim drifts_if_it_should(result, boat_length)

  if drifts_between(from, to, boat_length) {
    return Leg { from, to, leaving: vec2(0.0, 0.0), arriving: vec2(0.0, 0.0), shape: :drift }
  }

  direction = (to.place() - from.place()).normalize_or_zero()
  Leg { from, to, leaving: direction, arriving: direction, shape: :sweep }
}

// Reshapes a straight leg to start in another direction, and to stay within `room` of its chord.
fn Leg.as_swing(self, leaving: Point, room: F64) -> Leg {
  length = @chord().length()
  bend = angle_between(leaving, @leaving)
  (sine, cosine) = (bend.abs().sin(), bend.cos())

  // The arc goes radius × (1 - cosine) from the chord. A gentle turn needn't take all the room, and
  // with a radius of at most a quarter of the chord, the boat ends at most 30 degrees past it.
  radius = min(0.9 * room / max(1.0 - cosine, 0.5), length / 4.0)

  // The run is the tangent from the arc to the leg's end. Here x is along the chord.
  center_to_end = vec2(length - radius * sine, -radius * cosine)
  run = (center_to_end.length_squared() - radius * radius).sqrt()
  past_chord = (center_to_end.y.atan2(center_to_end.x) + radius.atan2(run)).copysign(bend)
  swing = Swing { radius, angle: bend + past_chord, run }
  Leg { ..self, leaving, arriving: turned(@arriving, past_chord), shape: :swing(swing) }
}

// Reshapes the straight leg `next` to carry on smoothly from this one, the last that moved.
fn Leg.followed_by(self, next: Leg, boat_length: F64) -> Leg {
  claim identical(result.from, next.from) and identical(result.to, next.to)
  claim if moves(next) { moves(result) }
  claim if sets_off_straight(next) { carries_on(self, result) }

  turn = angle_between(@chord(), next.chord())
  if turn.abs() > sharpest_turn.to_radians() + rounding { return next }

  // The boat may have arrived pointing past its chord, so it has more or less than `turn` to do.
  bend = angle_between(@arriving, next.leaving)

  // This is how far the bow may stray from the chord. A drift counts as a chord of no length.
  length = next.chord().length()
  has_waited = next.from.time > @to.time
  room = if has_waited {
    boat_length
  } else {
    max(boat_length, min(@chord().length(), length) / 10.0)
  }

  // A sweep strays by less than 0.15 sin(bend) + 0.1 sin(past_chord) of its chord's length, so long
  // as past_chord is the smaller angle.
  spare = room / length - 0.15 * bend.abs().sin()

  // A course of round numbers can fall just on either limit, where rounding mustn't decide.
  if spare < rounding or bend.abs() > sharpest_sweep.to_radians() + rounding {
    return next.as_swing(@arriving, room)
  }

  // In a steady turn, the boat ends up pointing past the chord. The heading that it starts with
  // gives one estimate of how far, and the circle through the last three waypoints gives another.
  // Taking the smaller one lets it straighten out after a turn without weaving. Like a swing, it
  // ends at most 30 degrees past.
  share = length / (@chord().length() + length)
  on_circle = turn * share
  most = min(spare / 0.1, 0.5).asin()
  past_chord = on_circle.clamp(min(bend, 0.0), max(bend, 0.0)).clamp(-most, most)
  Leg { ..next, leaving: @arriving, arriving: turned(next.arriving, past_chord) }
}

// The angle between two directions, in radians, whichever way it turns.
spec fn angle_apart(a: Point, b: Point) -> F64 { a.cross(b).atan2(a.dot(b)).abs() }

spec fn meters_of(from: Waypoint, to: Waypoint) -> F64 {
  vec2(to.x - from.x, to.y - from.y).length()
}

spec fn line_of(leg: Leg) -> Point { vec2(leg.to.x - leg.from.x, leg.to.y - leg.from.y) }
spec fn moves(leg: Leg) -> Bool { leg.shape is not :drift }

// A leg is a drift if it's under both limits by more than rounding can explain. One that's on or
// over either isn't, unless it goes nowhere.
spec fn drifts_if_it_should(leg: Leg, boat_length: F64) -> Bool {
  (meters, seconds) = (line_of(leg).length(), leg.to.time - leg.from.time)
  if moves(leg) {
    not (meters + 1e-6 < boat_length / 10.0 and meters + 1e-5 < 0.2 * seconds)
  } else {
    meters < 1e-100 or (meters < boat_length / 10.0 and meters < 0.2 * seconds)
  }
}

spec fn sets_off_straight(leg: Leg) -> Bool {
  along = if moves(leg) { line_of(leg).normalize_or_zero() } else { vec2(0.0, 0.0) }
  leg.shape is not :swing(_) and identical(leg.leaving, along) and identical(leg.arriving, along)
}

// Where the lines turn by over 120 degrees, and a millionth of a radian for rounding, the boat
// reverses straight down the new one. Anywhere else it sets off the way that it arrived.
spec fn carries_on(before: Leg, after: Leg) -> Bool {
  if angle_apart(line_of(before), line_of(after)) > 120.0.to_radians() + 1e-6 {
    sets_off_straight(after)
  } else {
    identical(after.leaving, before.arriving)
  }
}

// `earlier` has the legs before this one. Any drifts among them are passed over.
spec fn sets_off_well(earlier: [Leg], leg: Leg) -> Bool {
  if moves(leg) and last_move_in(earlier) is some(before) {
    carries_on(before, leg)
  } else {
    sets_off_straight(leg)
  }
}

spec fn last_move_in(all: [Leg]) -> Leg? {
  last = all.last() else return none
  if moves(last) { last } else { last_move_in(all[..all.size - 1]) }
}

// Returns the legs between waypoints whose times rise.
pub fn legs(waypoints: [Waypoint], boat_length: F64) -> List<Leg> {
  // The legs join the waypoints in order, and leave none out.
  claim result.size == max(waypoints.size - 1, 0)
  claim every index, leg in result {
    identical(leg.from, waypoints[index]) and identical(leg.to, waypoints[index + 1])
  }

  claim every leg in result { drifts_if_it_should(leg, boat_length) }

  // Each leg that moves carries on from the last one that did, whatever drifts come between.
  claim every index, leg in result { sets_off_well(result[..index], leg) }

  var all = List<Leg>(), last_move: Leg? = none
  for index in 1..waypoints.size {
    invariant identical(last_move, last_move_in(all))

    var leg = straight_leg(waypoints[index - 1], waypoints[index], boat_length)
    if not leg.is_drift() {
      if last_move is some(previous) { leg = previous.followed_by(leg, boat_length) }
      last_move = leg
    }

    prove sets_off_well(all, leg)
    all.push(leg)
  }

  all
}

// A course that's cut short has the same legs as far as it goes.
pub proof fn later_waypoints_bend_nothing(start: [Waypoint], whole: [Waypoint], boat_length: F64) {
  require 1 <= start.size <= whole.size
  require every index in 0..start.size { identical(start[index], whole[index]) }

  claim if legs(start, boat_length) returns short and legs(whole, boat_length) returns long {
    identical(short, long[..short.size])
  }

  runs_agree(start, whole, boat_length)
}
