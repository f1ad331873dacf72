// Where a boat goes: its track between the waypoints, and how it lies before it moves.
import ./course { Waypoint }
import ./helpers { boat, bow_trains_by_leg, study_of, turning_boat }
import ./inputs { Move, Moves, Run, boat_making, moment_in }
import ./scene { Azimuth }
import ./wake { shed }

test "the bow is at each waypoint at its time, and stays at the last" {
  for waypoint in turning_boat().course {
    expect shed(turning_boat(), waypoint.time).hull.bow == waypoint.place()
  }

  expect shed(turning_boat(), 999.0).hull.bow == vec2(70.0, 65.0)
}

fn distance_from_line(place: Point, from: Point, to: Point) -> F64 {
  share = (place - from).dot(to - from) / (to - from).length_squared()
  (place - from.mix(to, share.clamp(0.0, 1.0))).length()
}

fn expect_near_its_lines(given: Boat) {
  places = given.course.map(waypoint => waypoint.place())
  var line_before = 0.0
  for leg, trains in bow_trains_by_leg(given) {
    line = (places[leg + 1] - places[leg]).length()
    limit = max(given.length, min(line, line_before) / 10.0)
    expect trains.is_empty() == (line == 0.0)
    for train in trains {
      expect distance_from_line(train.origin, places[leg], places[leg + 1]) <= limit
    }

    line_before = line
  }
}

test "the bow stays near the lines between its waypoints" (moves: Moves) {
  expect_near_its_lines(boat_making(moves))
}

test "the bow stays near its lines after one turn, whatever their lengths" {
  expect_near_its_lines(boat_making([
    Move { turn: 0, run: each(Run.short, :longer), pace: :fast },
    Move { turn: each(10, 28, 45, 60, 90, 120), run: each(Run.all), pace: :fast },
  ]))
}

test "waypoints up to 30 degrees apart on a circle give a round wake, for a boat of any length" {
  (length, radius) = each((2.0, 100.0), (9.0, 400.0), (30.0, 100.0), (1000.0, 100.0))
  apart = each(30.0, -30.0, 12.0).to_radians()
  waypoints = List.filled_by(7, index => {
    angle = apart * F64(index)
    Waypoint { time: 10.0 * F64(index), x: radius * angle.cos(), y: radius * angle.sin() }
  })

  // It takes two legs to learn of the turn.
  for trains in bow_trains_by_leg(Boat { name: "a", length, course: waypoints })[2..] {
    for train in trains {
      expect train.origin.length().is_near(radius, radius / 1000.0)
    }
  }
}

test "a move too small to square doesn't stretch the hull, or make the boat jump on its next leg" {
  // At the second of these times, the move is too fast to be a drift.
  time = each(1.0, 1e-200)
  waypoints = [
    Waypoint { time: 0.0, x: 0.0, y: 0.0 },
    Waypoint { time, x: each(1e-200, 2.7e-162, 1e-161, 1e-99), y: 0.0 },
    Waypoint { time: 41.0, x: 0.0, y: 200.0 },
  ]
  given = Boat { name: "a", length: 30.0, course: waypoints }
  expect shed(given, 0.0).hull.heading.length().is_near(1.0, 1e-9)
  trains = bow_trains_by_leg(given)[1]
  for step in 1..trains.size {
    expect (trains[step].origin - trains[step - 1].origin).length() < 1.0
  }
}

test "a boat that begins with a wait or a drift points along its heading until it moves" {
  (heading, expected) = each<(Azimuth?, Point)>(
    (0.0, vec2(0.0, 1.0)),
    (90.0, vec2(1.0, 0.0)),
    (210.0, vec2(-0.5, -(0.75.sqrt()))),
    (none, vec2(1.0, 0.0)),
  )
  barge = Boat { ..boat("a", 30.0, [(0, 0, 0), (20, each(0, 1), 0), (40, -80, 0)]), heading }
  for now in [0.0, 10.0, 20.0] {
    expect (study_of([barge], now).wakes[0].hull.heading - expected).length() < 1e-9
  }

  expect study_of([barge], 20.1).wakes[0].hull.heading == vec2(-1.0, 0.0)
}

test "a heading changes no wave, and no hull that has moved" (
  moves: Moves,
  bearing: u8,
  waypoint: u8,
  eighths: u8,
) {
  given = boat_making(moves)
  now = moment_in(given, waypoint, eighths)
  plain = shed(given, now)
  headed = shed(Boat { ..given, heading: F64(bearing) }, now)
  expect headed.trains == plain.trains
  if moves[0].run is not :wait or not plain.trains.is_empty() { expect headed == plain }
}
