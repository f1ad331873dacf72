// What the illustrator writes in a scene file. The types refuse anything that can't be drawn, and
// `parse` refuses what she can't have meant.
import json { Json }
import unicode
import vectors { vec2 }
import ./course { Coordinate, Point, Seconds, Waypoint, is_too_fast, top_speed }

pub type Name = Text where is_name(it), "must be a line of text that isn't blank"
pub type BoatLength = F64 where 0.1 <= it <= 1000.0, "must be 0.1 to 1000 meters"
pub type Azimuth = F64 where 0.0 <= it <= 360.0, "must be 0 to 360 degrees"
pub type Elevation = F64 where 0.0 < it <= 90.0, "must be above 0 and at most 90 degrees"
pub type ViewWidth = F64 where 0.1 <= it <= 1e8, "must be 0.1 meters to 100,000 km"

pub type Course = List<Waypoint>
  where it.size >= 2 and times_rise(it), "needs two or more waypoints, each later than the last"

pub type Fleet = List<Boat> where names_differ(it)

// `heading` is the compass bearing that it points along, if its course begins with a wait.
pub data Boat is Json { name: Name, length: BoatLength, course: Course, heading: Azimuth? = none }

pub data Mooring is Json { name: Name, x: Coordinate, y: Coordinate }

// The azimuth is the compass bearing toward the sun, and the elevation is above the horizon.
pub data Sun is Json { azimuth: Azimuth, elevation: Elevation = 35.0 }

// The middle of the picture, and how many meters it shows from west to east.
pub data View is Json { x: Coordinate, y: Coordinate, width: ViewWidth }

pub data Scene { sun: Sun, boats: Fleet, moorings: List<Mooring> = [], view: View? }

// A scene as it's written. Its boats aren't a Fleet yet, since that couldn't say which name
// repeats.
data Draft is Json { sun: Sun, boats: List<Boat>, moorings: List<Mooring> = [], view: View? }

// XML has no way to write the characters U+FFFE and U+FFFF.
fn is_name(text: Str) -> Bool {
  not text.is_blank()
    and text.char_list()
      .all(c => c >= ' ' and not c.is_unsafe_to_print() and Int(c) is not 0xfffe | 0xffff)
}

fn times_rise(waypoints: [Waypoint]) -> Bool {
  every index in 1..waypoints.size { waypoints[index - 1].time < waypoints[index].time }
}

fn names_differ(boats: [Boat]) -> Bool {
  every later in 0..boats.size {
    every earlier in 0..later { boats[earlier].name != boats[later].name }
  }
}

pub fn Mooring.place(self) -> Point { vec2(@x, @y) }

// A mistake that lies between fields, each of which is in its range.
pub data Mistake { message: Text }

// Rounds a speed that's over the limit, but never so far that it seems to be on it.
fn shown_speed(speed: F64) -> F64 {
  for places in 1..=15 {
    if speed.round_to(places) > top_speed { return speed.round_to(places) }
  }

  speed
}

fn check_speeds(boat: Boat) {
  claim if succeeds { has_fair_speeds(boat) }

  for index in 1..boat.course.size {
    (from, to) = (boat.course[index - 1], boat.course[index])
    if is_too_fast(from, to) {
      speed = shown_speed((to.place() - from.place()).length() / (to.time - from.time))
      leg = "{speed} m/s from {from.time} s to {to.time} s"
      fail Mistake { message: "\"{boat.name}\" goes at {leg}, and the limit is {top_speed} m/s" }
    }
  }
}

// Names are the same if they differ only by spaces at their ends.
fn check_names(names: [Text], owners: Str) {
  claim succeeds == are_told_apart(names)

  var seen = Set<Text>()
  for name in names {
    trimmed = unicode.trim(name)
    if not seen.add(trimmed) {
      fail Mistake { message: "two {owners} are named \"{trimmed}\"" }
    }
  }
}

// No leg is faster than 50 m/s, with 2 mm allowed for the rounding of its times and places.
spec fn has_fair_speeds(boat: Boat) -> Bool {
  every index in 1..boat.course.size {
    (from, to) = (boat.course[index - 1], boat.course[index])
    vec2(to.x - from.x, to.y - from.y).length() <= 50.0 * (to.time - from.time) + 0.002
  }
}

spec fn are_told_apart(names: [Text]) -> Bool {
  every later in 0..names.size {
    every earlier in 0..later { unicode.trim(names[earlier]) != unicode.trim(names[later]) }
  }
}

// It has no impossible speed and no repeated name.
pub spec fn is_sound(given: Scene) -> Bool {
  are_told_apart(given.boats.map(boat => boat.name))
    and are_told_apart(given.moorings.map(mooring => mooring.name))
    and every boat in given.boats { has_fair_speeds(boat) }
}

// A misspelled field is an error, so that it can't be ignored without a word.
pub fn parse(source: [u8]) -> Scene {
  claim if succeeds { is_sound(result) }

  Draft { sun, boats, moorings, view } =
    json.decode_strict<Draft>(source, accepts_non_finite: false)
  check_names(boats.map(boat => boat.name), "boats")
  check_names(moorings.map(mooring => mooring.name), "moorings")
  for boat in boats { check_speeds(boat) }

  Scene { sun, boats, moorings, view }
}

// Returns when the last boat reaches the end of its course, or 0 if there are no boats.
pub fn Scene.end_time(self) -> Seconds {
  ends = @boats.map(boat => boat.course[boat.course.size - 1].time)

  // Adding 0 turns -0 into 0. The two tie, so the boats' order would otherwise choose between them.
  (ends.max() else 0.0) + 0.0
}
