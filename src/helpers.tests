import ./course { Point, Waypoint }
import ./scene { Boat, Scene, Sun }
import ./snapshot { Snapshot }
import ./study { Study }
import ./wake { Wake }

// Each waypoint is a time, an x and a y.
pub fn boat(name: Str, length: F64, waypoints: [(Int, Int, Int)]) -> Boat {
  course = waypoints.map(((time, x, y)) => Waypoint { time: F64(time), x: F64(x), y: F64(y) })
  Boat { name, length, course }
}

pub fn study_of(boats: [Boat], now: F64) -> Study {
  Study.of(Snapshot.of(Scene { sun: Sun { azimuth: 300.0 }, boats, view: none }, now))
}

// The plain version of the water's level, which adds up every train and skips nothing.
pub fn plain_level(wake: Wake, place: Point, time: F64) -> F64 {
  var total = 0.0
  for train in wake.trains {
    rings = wake.band.rings(train.volume, F32(time - train.born))
    total += F64(rings.wave_at(F32((place - train.origin).length_squared())).level())
  }

  total
}
