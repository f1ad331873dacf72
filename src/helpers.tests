// Boats, land and studies for tests that give their own numbers. inputs.tests has the generated
// ones.
import ./course { Point, Waypoint }
import ./land { Corner, Piece }
import ./scene { Boat, Scene, Sun }
import ./snapshot { Snapshot }
import ./study { Study }
import ./wake { Wake, shed }
import ./waves { Train }

// Each waypoint is a time, an x and a y.
pub fn boat(name: Str, length: F64, waypoints: [(F64, F64, F64)]) -> Boat {
  Boat { name, length, course: waypoints.map(((time, x, y)) => Waypoint { time, x, y }) }
}

// Runs east, and then turns right by 63 and 117 degrees on legs of about 2 m, from 100 s to 102 s
// divided by `pace`.
pub fn hooking_barge(length: F64, pace: F64) -> Boat {
  given = boat("a", length, [(0, -200, 0), (100, 0, 0), (101, 1, -2), (102, -1, -2)])
  Boat { ..given, course: given.course.map(at => Waypoint { ..at, time: at.time / pace }) }
}

// Runs east, turns, waits from 20 s to 30 s, and then runs north.
pub fn turning_boat() -> Boat {
  boat("a", 20.0, [(0, 0, 0), (10, 40, 0), (20, 70, 25), (30, 70, 25), (40, 70, 65)])
}

pub fn piece(name: Str, corners: [(Int, Int)], reflect: F64 = 0.0) -> Piece {
  Piece { name, reflect, outline: corners.map(((x, y)) => Corner { x: F64(x), y: F64(y) }) }
}

// An upright rectangle between two opposite corners.
pub fn block(name: Str, from: (Int, Int), to: (Int, Int), reflect: F64 = 0.0) -> Piece {
  piece(name, [from, (to.0, from.1), to, (from.0, to.1)], reflect)
}

pub fn study_of(boats: [Boat], now: F64, land: [Piece] = []) -> Study {
  Study.of(Snapshot.of(Scene { sun: Sun { azimuth: 300.0 }, boats, land, view: none }, now))
}

// Returns the trains that the bow sheds on the way to each waypoint after the first.
pub fn bow_trains_by_leg(given: Boat) -> List<List<Train>> {
  at_bow = shed(given, 1e10).trains.chunks(2).map(pair => pair[0])
  List.filled_by(given.course.size - 1, leg => {
    at_bow.filter(train => given.course[leg].time < train.born < given.course[leg + 1].time)
  })
}

// The plain version of the water's level, which adds up every train and skips nothing.
pub fn plain_level(wake: Wake, place: Point, time: F64) -> F64 {
  var total = 0.0
  for train in wake.trains {
    rings = wake.band.rings(train.volume, F32(time - train.born))
    total += F64(rings.wave_at(F32((place - train.origin).length_squared())).level())
  }

  total
}
