// The kinds of generated input that tests share.
import vectors { vec2 }
import ./course { Point, Waypoint }
import ./helpers { piece }
import ./land { Corner, Piece }
import ./scene { Boat }

// A way to lay a scene on the map and the clock, which rounds its numbers and should change nothing
// else.
pub data Siting { angle: Angle, origin: Origin, has_unix_times: Bool }

// Whole degrees are what people choose, and whole radians line up with nothing.
pub type Angle = degrees(Degrees) | radians(u8)
pub type Degrees = Int where -180 <= it <= 180

pub table Origin | x: F64    | y: F64 {
  zero           | 0.0       | 0.0
  map_grid       | 500_000.0 | 5_000_000.0
  inexact        | 500_000.1 | 5_000_000.1
}

pub fn Siting.place(self, x: F64, y: F64) -> Point {
  radians = match @angle {
    :degrees(degrees) => F64(degrees).to_radians()
    :radians(whole) => F64(whole)
  }

  vec2(@origin.x, @origin.y) + vec2(x, y).rotate(vec2(radians.cos(), radians.sin()))
}

pub fn Siting.time(self, given: F64) -> F64 {
  if @has_unix_times { given + 1.8e9 } else { given }
}

pub fn Siting.boat(self, given: Boat) -> Boat {
  course = given.course.map(waypoint => {
    place = @place(waypoint.x, waypoint.y)
    Waypoint { time: @time(waypoint.time), x: place.x, y: place.y }
  })

  Boat { ..given, course }
}

pub fn Siting.piece(self, given: Piece) -> Piece {
  places = given.outline.map(corner => @place(corner.x, corner.y))
  Piece { ..given, outline: places.map(place => Corner { x: place.x, y: place.y }) }
}

// On so small a grid, sides often cross, meet, lie along each other and line up with a source.
pub type Step = Int where -4 <= it <= 4
pub data Triangle { corners: [(Step, Step); 3], tenths: u8 }
pub type Triangles = List<Triangle> where it.size <= 6

pub fn pieces_of(triangles: [Triangle]) -> List<Piece> {
  triangles
    .map(given => {
      corners = given.corners.map(((x, y)) => (10 * Int(x), 10 * Int(y)))
      piece("a", corners, F64((given.tenths % 11 + 5) % 11) / 10.0)
    })
    .filter(given => given.has_three_corners() and not given.meets_itself())
}

// Every generated course is a list of strides. The types below draw them at different scales.
pub data Stride { seconds: F64, offset: Point }

pub fn course_of(
  strides: [Stride],
  start: Waypoint = Waypoint { time: 0.0, x: 0.0, y: 0.0 },
) -> List<Waypoint> {
  var waypoints: List<Waypoint> = [start], last = start
  for stride in strides {
    place = last.place() + stride.offset
    last = Waypoint { time: last.time + stride.seconds, x: place.x, y: place.y }
    waypoints.push(last)
  }

  waypoints
}

// A stride that turns by some degrees to the left of the one before it, or of east.
pub data Turn { degrees: F64, meters: F64, seconds: F64 }

pub fn strides_of(turns: [Turn]) -> List<Stride> {
  var strides = List<Stride>(), radians = 0.0
  for turn in turns {
    radians += turn.degrees.to_radians()
    offset = vec2(radians.cos(), radians.sin()) * turn.meters
    strides.push(Stride { seconds: turn.seconds, offset })
  }

  strides
}

// A hop goes anywhere on a grid, at any speed. Each test gives the ticks and the grid their sizes.
pub data Hop { ticks: u8, east: i8, north: i8 }

pub fn Hop.offset(self) -> Point { vec2(F64(@east), F64(@north)) }

// A move is a leg that a person might give a 30 m boat. It turns from the last one that moved.
pub data Move { turn: Degrees, run: Run, pace: Pace }
pub type Moves = List<Move> where 1 <= it.size <= 6

pub table Run | boat_lengths: F64 {
  wait        | 0.0
  nudge       | 0.02
  short       | 0.4
  fair        | 2.0
  long        | 7.0
  longer      | 13.0
  longest     | 40.0
}

pub table Pace | speed: F64 {
  slow         | 2.0
  steady       | 5.0
  fast         | 12.0
}

pub fn boat_making(moves: [Move]) -> Boat {
  turns = moves.map(move => {
    meters = 30.0 * move.run.boat_lengths
    degrees = if move.run is :wait { 0.0 } else { F64(move.turn) }
    Turn { degrees, meters, seconds: 0.1 + meters / move.pace.speed }
  })

  Boat { name: "a", length: 30.0, course: course_of(strides_of(turns)) }
}

// A jink is a leg of a tight maneuver. It's from a thousandth to a third of the boat's length, so
// it may be sailed in a single step.
pub data Jink { turn: Degrees, size: u8, is_slow: Bool }
pub type Jinks = List<Jink> where 1 <= it.size <= 4

// A 100 m boat that runs a little way east to the origin, and then jinks.
pub fn jinking(jinks: [Jink]) -> Boat {
  var turns: List<Turn> = [Turn { degrees: 0.0, meters: 3.0, seconds: 1.0 }]
  for jink in jinks {
    meters = [2.0, 0.1, 0.7, 3.3, 8.0, 33.0][Int(jink.size) % 6]
    speed = if jink.is_slow { 3.0 } else { 20.0 }
    turns.push(Turn { degrees: F64(jink.turn), meters, seconds: meters / speed })
  }

  start = Waypoint { time: 0.0, x: -3.0, y: 0.0 }
  Boat { name: "a", length: 100.0, course: course_of(strides_of(turns), start) }
}

// Returns a waypoint's time, or one that's some way along the leg from it.
pub fn moment_in(given: Boat, waypoint: u8, eighths: u8) -> F64 {
  leg = Int(waypoint) % (given.course.size - 1)
  (from, to) = (given.course[leg].time, given.course[leg + 1].time)
  from + (to - from) * F64(eighths % 8) / 8.0
}

// Part of a name, which repeats one printable ASCII character, or a wide one from outside it.
pub data Letters { letter: u8, count: u8, ends_word: Bool }
pub type Wording = List<Letters> where it.size <= 6

// Each part has up to `longest` letters.
pub fn spelled(parts: [Letters], longest: Int) -> Text {
  var name = ""
  for run in parts {
    letter = if run.letter < 200 { "{Char(32 + run.letter % 95)}" } else { "⛵" }
    name.add(letter.repeat(1 + Int(run.count) % longest) + if run.ends_word { " " } else { "" })
  }

  name
}
