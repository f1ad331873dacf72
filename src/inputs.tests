// The kinds of generated input that tests share.
import vectors { vec2 }
import ./course { Point, Waypoint }
import ./helpers { piece }
import ./land { Corner, Piece }
import ./scene { Boat }

// A way to lay a scene on the map and the clock, which rounds its numbers and should change nothing
// else.
pub data Siting { angle: Angle, origin: Origin, has_unix_times: Bool }

// Whole degrees are what people choose, and whole radians line up with nothing.
pub type Angle = degrees(Degrees) | radians(u8)
pub type Degrees = Int where -180 <= it <= 180

pub table Origin | x: F64    | y: F64 {
  zero           | 0.0       | 0.0
  map_grid       | 500_000.0 | 5_000_000.0
  inexact        | 500_000.1 | 5_000_000.1
}

pub fn Siting.place(self, x: F64, y: F64) -> Point {
  radians = match @angle {
    :degrees(degrees) => F64(degrees).to_radians()
    :radians(whole) => F64(whole)
  }

  vec2(@origin.x, @origin.y) + vec2(x, y).rotate(vec2(radians.cos(), radians.sin()))
}

pub fn Siting.time(self, given: F64) -> F64 {
  if @has_unix_times { given + 1.8e9 } else { given }
}

pub fn Siting.boat(self, given: Boat) -> Boat {
  course = given.course.map(waypoint => {
    place = @place(waypoint.x, waypoint.y)
    Waypoint { time: @time(waypoint.time), x: place.x, y: place.y }
  })

  Boat { ..given, course }
}

pub fn Siting.piece(self, given: Piece) -> Piece {
  places = given.outline.map(corner => @place(corner.x, corner.y))
  Piece { ..given, outline: places.map(place => Corner { x: place.x, y: place.y }) }
}

// On so small a grid, sides often cross, meet, lie along each other and line up with a source.
pub type Step = Int where -4 <= it <= 4
pub data Triangle { corners: [(Step, Step); 3], tenths: u8 }
pub type Triangles = List<Triangle> where it.size <= 6

pub fn pieces_of(triangles: [Triangle]) -> List<Piece> {
  triangles
    .map(given => {
      corners = given.corners.map(((x, y)) => (10 * Int(x), 10 * Int(y)))
      piece("a", corners, F64((given.tenths % 11 + 5) % 11) / 10.0)
    })
    .filter(given => given.has_three_corners() and not given.meets_itself())
}
