import math { tau }
import vectors { vec2 }
import ./course { Point, Waypoint }
import ./helpers { boat, hooking_barge, plain_level, study_of }
import ./inputs { Degrees, Jink, Jinks, Move, Moves, Run, Siting, boat_making, jinking, moment_in }
import ./scene { Azimuth }

// A 30 m boat that has run east at 5 m/s, and whose bow is at the origin at time 0.
fn steady_wake() -> Wake { shed(boat("a", 30.0, [(-180, -900, 0), (0, 0, 0)]), 0.0) }

fn turning_boat() -> Boat {
  boat("a", 20.0, [(0, 0, 0), (10, 40, 0), (20, 70, 25), (30, 70, 25), (40, 70, 65)])
}

// Returns the largest level along one wavelength, at this distance astern and angle off the track.
fn largest_level(wake: Wake, astern: F64, degrees: F64) -> F64 {
  levels = List.filled_by(16, step => {
    place = vec2(-astern - F64(step), astern * degrees.to_radians().tan())
    plain_level(wake, place, 0.0).abs()
  })

  levels.max() else 0.0
}

test "the waves astern keep pace with the boat, so they're 2π v² / g long" {
  wake = steady_wake()
  levels = List.filled_by(400, step => plain_level(wake, vec2(-60.0 - F64(step) / 4.0, 0.0), 0.0))
  var crossings = List<F64>()
  for step in 1..levels.size {
    if levels[step - 1] < 0.0 and levels[step] >= 0.0 { crossings.push(F64(step) / 4.0) }
  }

  expect ((crossings[5] - crossings[0]) / 5.0).is_near(tau * 5.0 * 5.0 / 9.81, 0.15)
}

test "a straight wake is highest just inside Kelvin's angle of 19.5 degrees, and calm outside it" {
  wake = steady_wake()
  highest = List.filled_by(30, n => F64(n)).max_by(degrees => largest_level(wake, 200.0, degrees))
  expect highest is some(degrees) and 14.0 <= degrees <= 19.5
  expect largest_level(wake, 200.0, each(26.0, 40.0, 70.0))
    < largest_level(wake, 200.0, 17.0) / 20.0
}

test "the water ahead of a boat is calm" {
  expect plain_level(steady_wake(), vec2(each(30.0, 60.0, 200.0), each(0.0, 30.0)), 0.0).abs()
    < 0.005
}

test "a wake so far is the start of the whole wake" (tenths: u16) {
  now = F64(tenths % 450) / 10.0
  so_far = shed(turning_boat(), now).trains
  whole = shed(turning_boat(), 100.0).trains
  expect so_far == whole[..so_far.size]
  expect so_far.all(train => train.born <= now)
  expect whole[so_far.size..].all(train => train.born > now - 0.2)
}

test "the bow is at each waypoint at its time, and stays at the last" {
  for waypoint in turning_boat().course {
    expect shed(turning_boat(), waypoint.time).hull.bow == waypoint.place()
  }

  expect shed(turning_boat(), 999.0).hull.bow == vec2(70.0, 65.0)
}

test "a boat that waits sheds nothing, and keeps its heading" {
  expect shed(turning_boat(), 29.0) == shed(turning_boat(), 20.0)
  expect shed(boat("a", 5.0, [(0, 3, 3), (1_000_000_000, 3, 3)]), 1e9).trains.is_empty()
}

test "a boat that doubles back goes astern, and its stern heaps up the water" {
  wake = shed(boat("a", 20.0, [(0, 0, 0), (10, 30, 0), (20, 0, 0)]), 20.0)
  expect wake.hull.heading == vec2(1.0, 0.0)
  expect wake.trains.last() is some(at_stern) and at_stern.volume > 0.0
}

test "only trains within their lifetime are live" {
  wake = steady_wake()
  expect wake.live_trains(50.0)
    == wake.trains.filter(train => train.born > 50.0 - wake.band.lifetime)
}

// Returns the trains that the bow sheds on the way to each waypoint after the first.
fn bow_trains_by_leg(given: Boat) -> List<List<Train>> {
  at_bow = shed(given, 1e10).trains.chunks(2).map(pair => pair[0])
  List.filled_by(given.course.size - 1, leg => {
    at_bow.filter(train => given.course[leg].time < train.born < given.course[leg + 1].time)
  })
}

fn distance_from_line(place: Point, from: Point, to: Point) -> F64 {
  share = (place - from).dot(to - from) / (to - from).length_squared()
  (place - from.mix(to, share.clamp(0.0, 1.0))).length()
}

fn expect_near_its_lines(given: Boat) {
  places = given.course.map(waypoint => waypoint.place())
  var line_before = 0.0
  for leg, trains in bow_trains_by_leg(given) {
    line = (places[leg + 1] - places[leg]).length()
    limit = max(given.length, min(line, line_before) / 10.0)
    expect trains.is_empty() == (line == 0.0)
    for train in trains {
      expect distance_from_line(train.origin, places[leg], places[leg + 1]) <= limit
    }

    line_before = line
  }
}

test "the bow stays near the lines between its waypoints" (moves: Moves) {
  expect_near_its_lines(boat_making(moves))
}

test "the bow stays near its lines after one turn, whatever their lengths" {
  expect_near_its_lines(boat_making([
    Move { turn: 0, run: each(Run.short, :longer), pace: :fast },
    Move { turn: each(10, 28, 45, 60, 90, 120), run: each(Run.all), pace: :fast },
  ]))
}

test "waypoints up to 30 degrees apart on a circle give a round wake, for a boat of any length" {
  (length, radius) = each((2.0, 100.0), (9.0, 400.0), (30.0, 100.0), (1000.0, 100.0))
  apart = each(30.0, -30.0, 12.0).to_radians()
  waypoints = List.filled_by(7, index => {
    angle = apart * F64(index)
    Waypoint { time: 10.0 * F64(index), x: radius * angle.cos(), y: radius * angle.sin() }
  })

  // It takes two legs to learn of the turn.
  for trains in bow_trains_by_leg(Boat { name: "a", length, course: waypoints })[2..] {
    for train in trains {
      expect train.origin.length().is_near(radius, radius / 1000.0)
    }
  }
}

test "a boat goes bow first around two right angles, and leaves one trail of foam" {
  dogleg = boat("a", 30.0, [(0, 0, 0), (40, 200, 0), (80, 200, 200), (120, 400, 200)])
  pairs = shed(dogleg, 120.0).trains.chunks(2).list()
  for step in 1..pairs.size {
    // Foam comes from hollows, and a fresh patch is 4 m across.
    hollow = pairs[step][1]
    expect hollow.volume < 0.0
    expect (hollow.origin - pairs[step - 1][1].origin).length() < 2.0
  }

  expect shed(dogleg, 80.0).hull.heading.y > 15.0.to_radians().cos()
}

// Returns whether the course turns by over 120 degrees onto each leg, as measured on a chart.
fn reversals(moves: [Move]) -> List<Bool> {
  List.filled_by(moves.size, leg => {
    has_moved = moves[..leg].any(move => move.run is not :wait)
    has_moved and moves[leg].run is not :wait and moves[leg].turn.abs() > 120
  })
}

// A bow that's moving ahead heaps up the water. Once it does, only a reversal may stop that.
fn expect_astern_only_after_reversals(moves: [Move]) {
  var may_be_astern = false
  for leg, trains in bow_trains_by_leg(boat_making(moves)) {
    if reversals(moves)[leg] { may_be_astern = true }
    for train in trains {
      if train.volume > 0.0 { may_be_astern = false }
      expect train.volume > 0.0 or may_be_astern
    }
  }
}

fn expect_corners_only_at_reversals(moves: [Move]) {
  given = boat_making(moves)
  var arriving: Point? = none
  for leg, move in moves {
    if move.run is :wait { continue }
    (from, to) = (given.course[leg], given.course[leg + 1])
    instant = (to.time - from.time) * 1e-6
    leaving = shed(given, from.time + instant).hull.bow - from.place()
    if arriving is some(before) and not reversals(moves)[leg] {
      expect before.cross(leaving).atan2(before.dot(leaving)).abs() < 0.01
    }

    arriving = to.place() - shed(given, to.time - instant).hull.bow
  }
}

test "a boat goes astern only from a turn of over 120 degrees" (moves: Moves) {
  expect_astern_only_after_reversals(moves)
}

test "a boat that's swinging around after a reversal doesn't back again at a small, sharp turn" {
  expect_astern_only_after_reversals([
    Move { turn: 0, run: :nudge, pace: :fast },
    Move { turn: 7, run: :long, pace: :slow },
    Move { turn: 10, run: :longer, pace: :fast },
    Move { turn: -180, run: :fair, pace: :fast },
    Move { turn: 91, run: :nudge, pace: :fast },
  ])
}

test "the track has a corner only at a turn of over 120 degrees" (moves: Moves) {
  expect_corners_only_at_reversals(moves)
}

test "turns of up to 120 degrees are taken smoothly and bow first, however close together" {
  run = each(Run.nudge, :short, :fair, :long)
  turns = each([90, -90, 90], [120, 120, 120], [120, -120, 120], [55, -120, 0])
  waits = each(false, true)
  var moves: List<Move> = [Move { turn: 0, run: :short, pace: :fast }]
  for turn in turns {
    if waits { moves.push(Move { turn: 0, run: :wait, pace: :fast }) }
    moves.push(Move { turn, run, pace: :fast })
  }

  expect_astern_only_after_reversals(moves)
  expect_corners_only_at_reversals(moves)
}

test "a turn of just over 120 degrees is a reversal, even out of a bend or a wait" {
  before = Move { turn: each(0, 25), run: each(Run.wait, :long), pace: :fast }
  moves = [Move { ..before, run: :long }, before, Move { turn: 121, run: :fair, pace: :fast }]
  expect bow_trains_by_leg(boat_making(moves))[2][0].volume < 0.0
}

test "a move too small to square doesn't stretch the hull, or make the boat jump on its next leg" {
  // At the second of these times, the move is too fast to be a drift.
  time = each(1.0, 1e-200)
  waypoints = [
    Waypoint { time: 0.0, x: 0.0, y: 0.0 },
    Waypoint { time, x: each(1e-200, 2.7e-162, 1e-161, 1e-99), y: 0.0 },
    Waypoint { time: 41.0, x: 0.0, y: 200.0 },
  ]
  given = Boat { name: "a", length: 30.0, course: waypoints }
  expect shed(given, 0.0).hull.heading.length().is_near(1.0, 1e-9)
  trains = bow_trains_by_leg(given)[1]
  for step in 1..trains.size {
    expect (trains[step].origin - trains[step - 1].origin).length() < 1.0
  }
}

test "on any course, a snapshot's wake is all of the whole wake so far, and no more" (
  moves: Moves,
  waypoint: u8,
  eighths: u8,
) {
  given = boat_making(moves)
  now = moment_in(given, waypoint, eighths)
  so_far = study_of([given], now).wakes[0].trains
  whole = shed(given, 1e9).trains
  expect so_far == whole[..so_far.size]
  expect so_far.all(train => train.born <= now)

  // The step that's under way isn't shed until it ends.
  expect whole[so_far.size..].all(train => train.born > now - 0.5)
}

test "trains are in order of birth, and the stern's is one boat length from the bow's" (
  moves: Moves,
) {
  trains = shed(boat_making(moves), 1e9).trains
  expect trains.map(train => train.born).is_sorted()
  for pair in trains.chunks(2) {
    expect (pair[0].origin - pair[1].origin).length().is_near(30.0, 1e-6)
  }
}

test "a hull doesn't swing toward the end of a leg before it has sailed any of it" (moves: Moves) {
  given = boat_making(moves)

  // A boat that has only waited so far turns to its first move at once.
  for leg in 1..moves.size {
    if moves[..leg].all(move => move.run is :wait) { continue }
    (from, to) = (given.course[leg].time, given.course[leg + 1].time)
    turn = shed(given, from + (to - from) * 1e-6).hull.heading - shed(given, from).hull.heading
    expect turn.length() < 1e-3
  }
}

test "the waves astern have the right length for any boat, speed and bearing" {
  (length, speed) = each((2.0, 1.2), (9.0, 3.0), (30.0, 4.0), (300.0, 15.0))
  bearing = each(37.0, 200.0).to_radians()
  astern = vec2(-bearing.cos(), -bearing.sin())
  wavelength = tau * speed * speed / 9.81
  run = 40.0 * length
  waypoints = [
    Waypoint { time: -run / speed, x: astern.x * run, y: astern.y * run },
    Waypoint { time: 0.0, x: 0.0, y: 0.0 },
  ]
  wake = shed(Boat { name: "a", length, course: waypoints }, 0.0)

  // There are 50 samples to a wave, so the fifth wave after any other is 250 samples on.
  levels = List.filled_by(350, step => {
    plain_level(wake, astern * (2.0 * length + wavelength * F64(step) / 50.0), 0.0)
  })

  crossings =
    List.filled_by(349, step => step).filter(step => levels[step] < 0.0 and levels[step + 1] >= 0.0)
  expect (crossings[5] - crossings[0] - 250).abs() <= 3
}

test "a bow that jumps to a hair from its hull's middle keeps its heading" {
  // The last leg takes the least time that a float can tell, so it's sailed in one step.
  waypoints = [
    Waypoint { time: 999_999_990.0, x: -40.0, y: 0.0 },
    Waypoint { time: 1e9, x: 0.0, y: 0.0 },
    Waypoint { time: 1e9 + 1e-7, x: -15.0, y: each(0.0, 2.7e-162) },
  ]
  wake = shed(Boat { name: "a", length: 30.0, course: waypoints }, 2e9)
  expect wake.hull.heading == vec2(1.0, 0.0)
}

test "a boat that doubles straight back goes astern all the way, on any bearing and any map" {
  (east, north) = each((250.0, 0.0), (200.0, 150.0), (-70.0, 240.0))
  (x, y) = each((0.0, 0.0), (500_000.0, 5_000_000.0))
  skiff = boat("a", 9.0, [(0, x, y), (80, x + east, y + north), (160, x, y)])
  outward = vec2(east, north) * (1.0 / 250.0)
  for now in 80..=160 by 5 {
    expect (shed(skiff, F64(now)).hull.heading - outward).length() < 1e-5
  }
}

fn expect_same_wake(given: Boat, siting: Siting) {
  trains = shed(given, 1e10).trains
  placed = shed(siting.boat(given), 1e10).trains
  expect placed.size == trains.size

  // No step of the bow heaps up more than this.
  full_volume = given.length.powi(3) / 10_000.0
  for index, train in trains {
    expect placed[index].born.is_near(siting.time(train.born), 1e-5)
    expect (placed[index].origin - siting.place(train.origin.x, train.origin.y)).length()
      < given.length / 100.0
    expect placed[index].volume.is_near(train.volume, full_volume / 100.0)
  }
}

test "a turn that's just between a sweep and a swing is the same on any bearing" {
  // One turn is of 60 degrees, and the other leaves a sweep no room to spare.
  (length, first, x, y) = each((30.0, 200.0, 100.0, 100.0 * 3.0.sqrt()), (9.0, 80.0, 80.0, 60.0))
  waypoints = [
    Waypoint { time: 0.0, x: 0.0, y: 0.0 },
    Waypoint { time: 40.0, x: first, y: 0.0 },
    Waypoint { time: 80.0, x: first + x, y },
  ]
  for bearing in -180..180 by 20 {
    expect_same_wake(
      Boat { name: "a", length, course: waypoints },
      Siting { angle: :degrees(bearing), origin: :map_grid, has_unix_times: false },
    )
  }
}

// People choose round angles, and those are where the rules for a turn change.
fn with_round_turns(moves: [Move]) -> List<Move> {
  moves.map(move => Move { ..move, turn: (move.turn * 30).floor_mod(360) - 180 })
}

test "a wake is the same wherever its course lies, whichever way it faces and whenever it starts" (
  moves: Moves,
  siting: Siting,
) {
  expect_same_wake(boat_making(moves), siting)
  expect_same_wake(boat_making(with_round_turns(moves)), siting)
}

// A leg that's under a tenth of a boat's length and under 0.2 m/s, by these thousandths of each.
data Drift { bearing: Degrees, size: Thousandths, speed: Thousandths }
type Thousandths = Int where 1 <= it <= 999
type Drifts = List<Drift> where 1 <= it.size <= 3

fn Drift.meters(self, length: F64) -> F64 { length / 10.0 * F64(@size) / 1000.0 }
fn Drift.seconds(self, length: F64) -> F64 { @meters(length) / (0.2 * F64(@speed) / 1000.0) }

fn Drift.offset(self, length: F64) -> Point {
  angle = F64(@bearing).to_radians()
  vec2(angle.cos(), angle.sin()) * @meters(length)
}

// Puts a leg in at a waypoint, and moves the rest of the course along to follow it.
fn with_leg(given: Boat, at: Int, seconds: F64, offset: Point) -> Boat {
  rest = given.course[at..].map(waypoint => {
    Waypoint { time: waypoint.time + seconds, x: waypoint.x + offset.x, y: waypoint.y + offset.y }
  })

  Boat { ..given, course: given.course[..=at] + rest }
}

test "drifts anywhere in a course leave the same wake as waits, moved along by as much" (
  moves: Moves,
  drifts: Drifts,
  waypoint: u8,
) {
  var waiting = boat_making(moves), drifting = waiting, moved = vec2(0.0, 0.0)
  at = Int(waypoint) % waiting.course.size
  for drift in drifts {
    waiting = with_leg(waiting, at, drift.seconds(30.0), vec2(0.0, 0.0))
    drifting = with_leg(drifting, at, drift.seconds(30.0), drift.offset(30.0))
    moved = moved + drift.offset(30.0)
  }

  (expected, trains) = (shed(waiting, 1e9).trains, shed(drifting, 1e9).trains)
  expect trains.size == expected.size
  for index, train in expected {
    shift = if train.born > waiting.course[at].time { moved } else { vec2(0.0, 0.0) }
    expect trains[index].born == train.born
    expect (trains[index].origin - shift - train.origin).length() < 1e-3
    expect trains[index].volume.is_near(train.volume, 1e-4)
  }
}

test "in a drift, a boat of any size slides steadily, keeps its heading and sheds nothing" (
  moves: Moves,
  drift: Drift,
  size: u8,
  waypoint: u8,
) {
  length = [5.0, 30.0, 1000.0][Int(size) % 3]
  at = Int(waypoint) % (moves.size + 1)
  sailing = Boat { ..boat_making(moves), length }
  given = with_leg(sailing, at, drift.seconds(length), drift.offset(length))
  (from, to) = (given.course[at], given.course[at + 1])

  // At the waypoint itself, rounding may leave the last step of the leg before still under way.
  before = study_of([given], from.time + 1e-6).wakes[0]
  expect (before.hull.heading - study_of([given], from.time).wakes[0].hull.heading).length() < 1e-3
  for quarter in 1..=4 {
    share = F64(quarter) / 4.0
    now = min(from.time + (to.time - from.time) * share, to.time)
    during = study_of([given], now).wakes[0]
    expect (during.hull.bow - from.place().mix(to.place(), share)).length() < 1e-6
    expect during.hull.heading == before.hull.heading
    expect during.trains.all(train => train.born < from.time)
  }
}

test "a leg that's on or over either limit of a drift is sailed, wherever and whenever it is" (
  siting: Siting,
) {
  // Each is a boat's length, and a leg's meters and seconds.
  (length, meters, seconds) = each(
    (30.0, 3.0, 100.0),
    (7.0, 0.7, 60.0),
    (30.0, 0.6, 3.0),
    (30.0, 0.02, 0.1),
    (30.0, 0.01, 0.002),
    (30.0, 40.0, 900.0),
  )
  given = boat("a", length, [(0.1, 200.1, 0), (0.1 + seconds, 200.1 + meters, 0)])
  expect not shed(siting.boat(given), 1e10).trains.is_empty()
}

// Runs out for 40 lengths and comes back as far, by this many degrees off dead astern.
fn out_and_back(length: F64, degrees: F64, siting: Siting) -> Boat {
  (run, angle) = (40.0 * length, degrees.to_radians())
  seconds = 20.0 * length.sqrt()
  back = (2.0 * seconds, -angle.cos() * run, angle.sin() * run)
  siting.boat(boat("a", length, [(0, -run, 0), (seconds, 0, 0), back]))
}

type WithinADegree = Int where -1000 <= it <= 1000  // In thousandths of a degree.

test "a hull stays astern all the way down any track within 1 degree of dead astern" (
  off: WithinADegree,
  siting: Siting,
  size: u8,
) {
  length = [0.1, 9.0, 20.0, 300.0][Int(size) % 4]
  for degrees in [F64(off) / 1000.0, 1.0, -1.0] {
    given = out_and_back(length, degrees, siting)
    outward = (given.course[1].place() - given.course[0].place()).normalize_or_zero()
    expect (shed(given, 1e10).hull.heading - outward).length() < 1e-6
    expect bow_trains_by_leg(given)[1].all(train => train.volume < 0.0)
  }
}

test "at any greater angle, it swings around within three lengths" (
  past: u16,
  is_left: Bool,
  siting: Siting,
) {
  degrees = 1.001 + F64(past % 58_000) / 1000.0
  given = out_and_back(20.0, if is_left { degrees } else { -degrees }, siting)
  for train in bow_trains_by_leg(given)[1] {
    expect train.volume > 0.0 or (train.origin - given.course[1].place()).length() < 60.0
  }
}

test "a hull backs past any number of waypoints, and swings around once its track bends away" {
  wavering: List<(F64, F64, F64)> = [
    (0, 0, 0),
    (80, 400, 0),
    (100, 300, 0),
    (120, 200, 1),
    (140, 100, 1),
    (160, 0, 1),
  ]
  ferry = boat("a", 20.0, wavering + [(200, -200, 10)])
  expect shed(ferry, 160.0).hull.heading == vec2(1.0, 0.0)
  expect shed(ferry, 200.0).hull.heading.x < -0.99
}

test "README.md's way around brings a boat back bow first" {
  length = each(5.0, 20.0, 60.0)
  ferry = boat("a", length, [(0, 0, 0), (80, 320, 0), (90, 350, 30), (100, 320, 60), (180, 0, 0)])
  expect bow_trains_by_leg(ferry).all(trains => trains.all(train => train.volume > 0.0))

  // A leg may end up to 30 degrees past its line.
  homeward = vec2(-320.0, -60.0).normalize_or_zero()
  expect shed(ferry, 180.0).hull.heading.dot(homeward) >= 30.0.to_radians().cos()
}

test "a boat that begins with a wait or a drift points along its heading until it moves" {
  (heading, expected) = each<(Azimuth?, Point)>(
    (0.0, vec2(0.0, 1.0)),
    (90.0, vec2(1.0, 0.0)),
    (210.0, vec2(-0.5, -(0.75.sqrt()))),
    (none, vec2(1.0, 0.0)),
  )
  barge = Boat { ..boat("a", 30.0, [(0, 0, 0), (20, each(0, 1), 0), (40, -80, 0)]), heading }
  for now in [0.0, 10.0, 20.0] {
    expect (study_of([barge], now).wakes[0].hull.heading - expected).length() < 1e-9
  }

  expect study_of([barge], 20.1).wakes[0].hull.heading == vec2(-1.0, 0.0)
}

test "a heading changes no wave, and no hull that has moved" (
  moves: Moves,
  bearing: u8,
  waypoint: u8,
  eighths: u8,
) {
  given = boat_making(moves)
  now = moment_in(given, waypoint, eighths)
  plain = shed(given, now)
  headed = shed(Boat { ..given, heading: F64(bearing) }, now)
  expect headed.trains == plain.trains
  if moves[0].run is not :wait or not plain.trains.is_empty() { expect headed == plain }
}

test "in a short, sharp turn a hull swings smoothly around, with its stern to the north" {
  (length, last_bearing) = each((60.0, 237.0), (150.0, 235.0))
  pace = each(1.0, 2.0, 4.0)
  bearings = List.filled_by(101, step => {
    heading = shed(hooking_barge(length, pace), (100.0 + F64(step) / 50.0) / pace).hull.heading
    180.0 + (-heading.x).atan2(-heading.y).to_degrees()
  })

  expect bearings[0].is_near(90.0, 0.1) and bearings[100].is_near(last_bearing, 1.0)
  for step in 1..=100 { expect -0.01 < bearings[step] - bearings[step - 1] < 10.0 }
}

// A hull turns no faster than its track does, or than its bow can pivot it about its middle. One
// that leaves dead astern may also catch up by a thousandth of a radian, as its track bends.
fn expect_no_jump(given: Boat) {
  var before = shed(given, 0.0).hull
  for leg in course.legs(given.course, given.length) {
    var travel = leg.leaving
    for step in 1..=200 {
      time = min(leg.from.time + leg.duration() * F64(step) / 200.0, leg.to.time)
      hull = shed(given, time).hull
      pivot = 2.2 * (hull.bow - before.bow).length() / given.length
      turn = (leg.direction_at(time) - travel).length()
      catching_up = if hull.heading.dot(travel) < 0.0 { min(50.0 * turn, 0.001) } else { 0.0 }
      expect (hull.heading - before.heading).length() <= turn + pivot + catching_up + 1e-4
      (before, travel) = (hull, leg.direction_at(time))
    }
  }
}

test "a hull never jumps, however tightly it maneuvers" (jinks: Jinks) {
  expect_no_jump(jinking(jinks))
}

test "nor does it jump as its track bends into dead astern, or out of it" (jinks: Jinks, off: i8) {
  reversal = Jink { turn: 180 - Int(off).abs() / 4, size: 2, is_slow: false }
  expect_no_jump(jinking([reversal][..] + jinks))
}
