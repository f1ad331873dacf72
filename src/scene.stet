// What the illustrator writes in a scene file. The types refuse anything that can't be drawn, and
// `parse` refuses what she can't have meant.
import json { Json }
import unicode
import vectors { vec2 }
import ./course { Coordinate, Point, Seconds, Waypoint, is_too_fast, top_speed }
import ./land { Piece }
import ./segment { hair }

pub type Name = Text where is_name(it), "must be a line of text that isn't blank"
pub type BoatLength = F64 where 0.1 <= it <= 1000.0, "must be 0.1 to 1000 meters"
pub type Azimuth = F64 where 0.0 <= it <= 360.0, "must be 0 to 360 degrees"
pub type Elevation = F64 where 0.0 < it <= 90.0, "must be above 0 and at most 90 degrees"
pub type ViewWidth = F64 where 0.1 <= it <= 1e8, "must be 0.1 meters to 100,000 km"

pub type Course = List<Waypoint>
  where it.size >= 2 and times_rise(it), "needs two or more waypoints, each later than the last"

pub type Fleet = List<Boat> where names_differ(it)
pub type Land = List<Piece> where pieces_differ(it)

// `heading` is the compass bearing that it points along, if its course begins with a wait.
pub data Boat is Json { name: Name, length: BoatLength, course: Course, heading: Azimuth? = none }

pub data Mooring is Json { name: Name, x: Coordinate, y: Coordinate }

// The azimuth is the compass bearing toward the sun, and the elevation is above the horizon.
pub data Sun is Json { azimuth: Azimuth, elevation: Elevation = 35.0 }

// The middle of the picture, and how many meters it shows from west to east.
pub data View is Json { x: Coordinate, y: Coordinate, width: ViewWidth }

pub data Scene {
  sun: Sun,
  boats: Fleet,
  moorings: List<Mooring> = [],
  land: Land = [],
  view: View?,
}

// A scene as it's written. Its lists aren't a Fleet and a Land yet, since those couldn't say which
// name repeats.
data Draft is Json {
  sun: Sun,
  boats: List<Boat>,
  moorings: List<Mooring> = [],
  land: List<Piece> = [],
  view: View?,
}

// XML has no way to write the characters U+FFFE and U+FFFF.
fn is_name(text: Str) -> Bool {
  not text.is_blank()
    and text.char_list()
      .all(c => c >= ' ' and not c.is_unsafe_to_print() and Int(c) is not 0xfffe | 0xffff)
}

fn times_rise(waypoints: [Waypoint]) -> Bool {
  every index in 1..waypoints.size { waypoints[index - 1].time < waypoints[index].time }
}

fn names_differ(boats: [Boat]) -> Bool {
  every later in 0..boats.size {
    every earlier in 0..later { boats[earlier].name != boats[later].name }
  }
}

fn pieces_differ(pieces: [Piece]) -> Bool {
  every later in 0..pieces.size {
    every earlier in 0..later { pieces[earlier].name != pieces[later].name }
  }
}

pub fn Mooring.place(self) -> Point { vec2(@x, @y) }

// A mistake that lies between fields, each of which is in its range.
pub data Mistake { message: Text }

// Rounds a speed that's over the limit, but never so far that it seems to be on it.
fn shown_speed(speed: F64) -> F64 {
  for places in 1..=15 {
    if speed.round_to(places) > top_speed { return speed.round_to(places) }
  }

  speed
}

fn check_speeds(boat: Boat) {
  claim if succeeds { has_fair_speeds(boat) }

  for index in 1..boat.course.size {
    (from, to) = (boat.course[index - 1], boat.course[index])
    if is_too_fast(from, to) {
      speed = shown_speed((to.place() - from.place()).length() / (to.time - from.time))
      leg = "{speed} m/s from {from.time} s to {to.time} s"
      fail Mistake { message: "\"{boat.name}\" goes at {leg}, and the limit is {top_speed} m/s" }
    }
  }
}

// Names are the same if they differ only by spaces at their ends.
fn check_names(names: [Text], owners: Str) {
  claim succeeds == are_told_apart(names)

  var seen = Set<Text>()
  for name in names {
    trimmed = unicode.trim(name)
    if not seen.add(trimmed) {
      fail Mistake { message: "two {owners} are named \"{trimmed}\"" }
    }
  }
}

// A mooring has to be at least this many meters from land.
const mooring_room = 0.1

fn check_piece(piece: Piece, moorings: [Mooring]) {
  claim succeeds == is_fair_land(piece, moorings)

  named = "the land \"{piece.name}\""
  if not (0.0 <= piece.reflect <= 1.0) {
    fail Mistake { message: "{named} has a reflect of {piece.reflect}, which must be 0 to 1" }
  }

  if not piece.has_three_corners() {
    fail Mistake { message: "the outline of {named} has fewer than three different corners" }
  }

  if piece.meets_itself() {
    fail Mistake { message: "the outline of {named} crosses or touches itself" }
  }

  sides = piece.sides()
  for mooring in moorings {
    if land.is_within(sides, mooring.place(), mooring_room - hair) {
      place = "on {named}, or less than {mooring_room} m from it"
      fail Mistake { message: "the mooring \"{mooring.name}\" is {place}" }
    }
  }
}

// A micrometer is allowed for the rounding of a mooring that's written just 0.1 m off.
spec fn is_fair_land(piece: Piece, moorings: [Mooring]) -> Bool {
  0.0 <= piece.reflect <= 1.0
    and piece.has_three_corners()
    and not piece.meets_itself()
    and every mooring in moorings {
      not land.is_within(piece.sides(), mooring.place(), 0.1 - 1e-6)
    }
}

// No leg is faster than 50 m/s, with 2 mm allowed for the rounding of its times and places.
spec fn has_fair_speeds(boat: Boat) -> Bool {
  every index in 1..boat.course.size {
    (from, to) = (boat.course[index - 1], boat.course[index])
    vec2(to.x - from.x, to.y - from.y).length() <= 50.0 * (to.time - from.time) + 0.002
  }
}

spec fn are_told_apart(names: [Text]) -> Bool {
  every later in 0..names.size {
    every earlier in 0..later { unicode.trim(names[earlier]) != unicode.trim(names[later]) }
  }
}

// It has no impossible speed, no repeated name, no mistake in its land and no mooring ashore.
pub spec fn is_sound(given: Scene) -> Bool {
  are_told_apart(given.boats.map(boat => boat.name))
    and are_told_apart(given.moorings.map(mooring => mooring.name))
    and are_told_apart(given.land.map(piece => piece.name))
    and every boat in given.boats { has_fair_speeds(boat) }
    and every piece in given.land { is_fair_land(piece, given.moorings) }
}

// A misspelled field is an error, so that it can't be ignored without a word.
pub fn parse(source: [u8]) -> Scene {
  claim if succeeds { is_sound(result) }

  Draft { sun, boats, moorings, land: pieces, view } =
    json.decode_strict<Draft>(source, accepts_non_finite: false)
  check_names(boats.map(boat => boat.name), "boats")
  check_names(moorings.map(mooring => mooring.name), "moorings")
  check_names(pieces.map(piece => piece.name), "pieces of land")
  for boat in boats { check_speeds(boat) }
  for piece in pieces { check_piece(piece, moorings) }

  Scene { sun, boats, moorings, land: pieces, view }
}

// Returns when the last boat reaches the end of its course, or 0 if there are no boats.
pub fn Scene.end_time(self) -> Seconds {
  ends = @boats.map(boat => boat.course[boat.course.size - 1].time)

  // Adding 0 turns -0 into 0. The two tie, so the boats' order would otherwise choose between them.
  (ends.max() else 0.0) + 0.0
}
