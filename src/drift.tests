// A drift counts as a wait, which turns no hull and makes no wave.
import vectors { vec2 }
import ./course { Point, Waypoint }
import ./helpers { boat, study_of, turning_boat }
import ./inputs { Degrees, Moves, Siting, boat_making }
import ./scene { Boat }
import ./wake { shed }

test "a boat that waits sheds nothing, and keeps its heading" {
  expect shed(turning_boat(), 29.0) == shed(turning_boat(), 20.0)
  expect shed(boat("a", 5.0, [(0, 3, 3), (1_000_000_000, 3, 3)]), 1e9).trains.is_empty()
}

// A leg that's under a tenth of a boat's length and under 0.2 m/s, by these thousandths of each.
data Drift { bearing: Degrees, size: Thousandths, speed: Thousandths }
type Thousandths = Int where 1 <= it <= 999
type Drifts = List<Drift> where 1 <= it.size <= 3

fn Drift.meters(self, length: F64) -> F64 { length / 10.0 * F64(@size) / 1000.0 }

fn Drift.seconds(self, length: F64) -> F64 { @meters(length) / (0.2 * F64(@speed) / 1000.0) }

fn Drift.offset(self, length: F64) -> Point {
  angle = F64(@bearing).to_radians()
  vec2(angle.cos(), angle.sin()) * @meters(length)
}

// Puts a leg in at a waypoint, and moves the rest of the course along to follow it.
fn with_leg(given: Boat, at: Int, seconds: F64, offset: Point) -> Boat {
  rest = given.course[at..].map(waypoint => {
    Waypoint { time: waypoint.time + seconds, x: waypoint.x + offset.x, y: waypoint.y + offset.y }
  })

  Boat { ..given, course: given.course[..=at] + rest }
}

test "drifts anywhere in a course leave the same wake as waits, moved along by as much" (
  moves: Moves,
  drifts: Drifts,
  waypoint: u8,
) {
  var waiting = boat_making(moves), drifting = waiting, moved = vec2(0.0, 0.0)
  at = Int(waypoint) % waiting.course.size
  for drift in drifts {
    waiting = with_leg(waiting, at, drift.seconds(30.0), vec2(0.0, 0.0))
    drifting = with_leg(drifting, at, drift.seconds(30.0), drift.offset(30.0))
    moved = moved + drift.offset(30.0)
  }

  (expected, trains) = (shed(waiting, 1e9).trains, shed(drifting, 1e9).trains)
  expect trains.size == expected.size
  for index, train in expected {
    shift = if train.born > waiting.course[at].time { moved } else { vec2(0.0, 0.0) }
    expect trains[index].born == train.born
    expect (trains[index].origin - shift - train.origin).length() < 1e-3
    expect trains[index].volume.is_near(train.volume, 1e-4)
  }
}

test "in a drift, a boat of any size slides steadily, keeps its heading and sheds nothing" (
  moves: Moves,
  drift: Drift,
  size: u8,
  waypoint: u8,
) {
  length = [5.0, 30.0, 1000.0][Int(size) % 3]
  at = Int(waypoint) % (moves.size + 1)
  sailing = Boat { ..boat_making(moves), length }
  given = with_leg(sailing, at, drift.seconds(length), drift.offset(length))
  (from, to) = (given.course[at], given.course[at + 1])

  // At the waypoint itself, rounding may leave the last step of the leg before still under way.
  before = study_of([given], from.time + 1e-6).wakes[0]
  expect (before.hull.heading - study_of([given], from.time).wakes[0].hull.heading).length() < 1e-3
  for quarter in 1..=4 {
    share = F64(quarter) / 4.0
    now = min(from.time + (to.time - from.time) * share, to.time)
    during = study_of([given], now).wakes[0]
    expect (during.hull.bow - from.place().mix(to.place(), share)).length() < 1e-6
    expect during.hull.heading == before.hull.heading
    expect during.trains.all(train => train.born < from.time)
  }
}

test "a leg that's on or over either limit of a drift is sailed, wherever and whenever it is" (
  siting: Siting,
) {
  // Each is a boat's length, and a leg's meters and seconds.
  (length, meters, seconds) = each(
    (30.0, 3.0, 100.0),
    (7.0, 0.7, 60.0),
    (30.0, 0.6, 3.0),
    (30.0, 0.02, 0.1),
    (30.0, 0.01, 0.002),
    (30.0, 40.0, 900.0),
  )
  given = boat("a", length, [(0.1, 200.1, 0), (0.1 + seconds, 200.1 + meters, 0)])
  expect not shed(siting.boat(given), 1e10).trains.is_empty()
}
