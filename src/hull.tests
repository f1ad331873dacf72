// How a hull steers through turns, reversals and skids.
import ./course { Waypoint }
import ./helpers { boat, bow_trains_by_leg, hooking_barge }
import ./inputs { Jink, Jinks, Move, Moves, Run, Siting, boat_making, jinking }
import ./scene { Boat }
import ./wake { shed }

test "a boat goes bow first around two right angles, and leaves one trail of foam" {
  dogleg = boat("a", 30.0, [(0, 0, 0), (40, 200, 0), (80, 200, 200), (120, 400, 200)])
  pairs = shed(dogleg, 120.0).trains.chunks(2).list()
  for step in 1..pairs.size {
    // Foam comes from hollows, and a fresh patch is 4 m across.
    hollow = pairs[step][1]
    expect hollow.volume < 0.0
    expect (hollow.origin - pairs[step - 1][1].origin).length() < 2.0
  }

  expect shed(dogleg, 80.0).hull.heading.y > 15.0.to_radians().cos()
}

test "README.md's way around brings a boat back bow first" {
  length = each(5.0, 20.0, 60.0)
  ferry = boat("a", length, [(0, 0, 0), (80, 320, 0), (90, 350, 30), (100, 320, 60), (180, 0, 0)])
  expect bow_trains_by_leg(ferry).all(trains => trains.all(train => train.volume > 0.0))

  // A leg may end up to 30 degrees past its line.
  homeward = vec2(-320.0, -60.0).normalize_or_zero()
  expect shed(ferry, 180.0).hull.heading.dot(homeward) >= 30.0.to_radians().cos()
}

// Returns whether the course turns by over 120 degrees onto each leg, as measured on a chart.
fn reversals(moves: [Move]) -> List<Bool> {
  List.filled_by(moves.size, leg => {
    has_moved = moves[..leg].any(move => move.run is not :wait)
    has_moved and moves[leg].run is not :wait and moves[leg].turn.abs() > 120
  })
}

// A bow that's moving ahead heaps up the water. Once it does, only a reversal may stop that.
fn expect_astern_only_after_reversals(moves: [Move]) {
  var may_be_astern = false
  for leg, trains in bow_trains_by_leg(boat_making(moves)) {
    if reversals(moves)[leg] { may_be_astern = true }
    for train in trains {
      if train.volume > 0.0 { may_be_astern = false }
      expect train.volume > 0.0 or may_be_astern
    }
  }
}

fn expect_corners_only_at_reversals(moves: [Move]) {
  given = boat_making(moves)
  var arriving: Point? = none
  for leg, move in moves {
    if move.run is :wait { continue }
    (from, to) = (given.course[leg], given.course[leg + 1])
    instant = (to.time - from.time) * 1e-6
    leaving = shed(given, from.time + instant).hull.bow - from.place()
    if arriving is some(before) and not reversals(moves)[leg] {
      expect before.cross(leaving).atan2(before.dot(leaving)).abs() < 0.01
    }

    arriving = to.place() - shed(given, to.time - instant).hull.bow
  }
}

test "a boat goes astern only from a turn of over 120 degrees" (moves: Moves) {
  expect_astern_only_after_reversals(moves)
}

test "a boat that's swinging around after a reversal doesn't back again at a small, sharp turn" {
  expect_astern_only_after_reversals([
    Move { turn: 0, run: :nudge, pace: :fast },
    Move { turn: 7, run: :long, pace: :slow },
    Move { turn: 10, run: :longer, pace: :fast },
    Move { turn: -180, run: :fair, pace: :fast },
    Move { turn: 91, run: :nudge, pace: :fast },
  ])
}

test "the track has a corner only at a turn of over 120 degrees" (moves: Moves) {
  expect_corners_only_at_reversals(moves)
}

test "turns of up to 120 degrees are taken smoothly and bow first, however close together" {
  run = each(Run.nudge, :short, :fair, :long)
  turns = each([90, -90, 90], [120, 120, 120], [120, -120, 120], [55, -120, 0])
  waits = each(false, true)
  var moves: List<Move> = [Move { turn: 0, run: :short, pace: :fast }]
  for turn in turns {
    if waits { moves.push(Move { turn: 0, run: :wait, pace: :fast }) }
    moves.push(Move { turn, run, pace: :fast })
  }

  expect_astern_only_after_reversals(moves)
  expect_corners_only_at_reversals(moves)
}

test "a turn of just over 120 degrees is a reversal, even out of a bend or a wait" {
  before = Move { turn: each(0, 25), run: each(Run.wait, :long), pace: :fast }
  moves = [Move { ..before, run: :long }, before, Move { turn: 121, run: :fair, pace: :fast }]
  expect bow_trains_by_leg(boat_making(moves))[2][0].volume < 0.0
}

test "a boat that doubles back goes astern, and its stern heaps up the water" {
  wake = shed(boat("a", 20.0, [(0, 0, 0), (10, 30, 0), (20, 0, 0)]), 20.0)
  expect wake.hull.heading == vec2(1.0, 0.0)
  expect wake.trains.last() is some(at_stern) and at_stern.volume > 0.0
}

test "a boat that doubles straight back goes astern all the way, on any bearing and any map" {
  (east, north) = each((250.0, 0.0), (200.0, 150.0), (-70.0, 240.0))
  (x, y) = each((0.0, 0.0), (500_000.0, 5_000_000.0))
  skiff = boat("a", 9.0, [(0, x, y), (80, x + east, y + north), (160, x, y)])
  outward = vec2(east, north) * (1.0 / 250.0)
  for now in 80..=160 by 5 {
    expect (shed(skiff, F64(now)).hull.heading - outward).length() < 1e-5
  }
}

// Runs out for 40 lengths and comes back as far, by this many degrees off dead astern.
fn out_and_back(length: F64, degrees: F64, siting: Siting) -> Boat {
  (run, angle) = (40.0 * length, degrees.to_radians())
  seconds = 20.0 * length.sqrt()
  back = (2.0 * seconds, -angle.cos() * run, angle.sin() * run)
  siting.boat(boat("a", length, [(0, -run, 0), (seconds, 0, 0), back]))
}

type WithinADegree = Int where -1000 <= it <= 1000  // In thousandths of a degree.

test "a hull stays astern all the way down any track within 1 degree of dead astern" (
  off: WithinADegree,
  siting: Siting,
  size: u8,
) {
  length = [0.1, 9.0, 20.0, 300.0][Int(size) % 4]
  for degrees in [F64(off) / 1000.0, 1.0, -1.0] {
    given = out_and_back(length, degrees, siting)
    outward = (given.course[1].place() - given.course[0].place()).normalize_or_zero()
    expect (shed(given, 1e10).hull.heading - outward).length() < 1e-6
    expect bow_trains_by_leg(given)[1].all(train => train.volume < 0.0)
  }
}

test "at any greater angle, it swings around within three lengths" (
  past: u16,
  is_left: Bool,
  siting: Siting,
) {
  degrees = 1.001 + F64(past % 58_000) / 1000.0
  given = out_and_back(20.0, if is_left { degrees } else { -degrees }, siting)
  for train in bow_trains_by_leg(given)[1] {
    expect train.volume > 0.0 or (train.origin - given.course[1].place()).length() < 60.0
  }
}

test "a hull backs past any number of waypoints, and swings around once its track bends away" {
  wavering: List<(F64, F64, F64)> = [
    (0, 0, 0),
    (80, 400, 0),
    (100, 300, 0),
    (120, 200, 1),
    (140, 100, 1),
    (160, 0, 1),
  ]
  ferry = boat("a", 20.0, wavering + [(200, -200, 10)])
  expect shed(ferry, 160.0).hull.heading == vec2(1.0, 0.0)
  expect shed(ferry, 200.0).hull.heading.x < -0.99
}

test "a hull doesn't swing toward the end of a leg before it has sailed any of it" (moves: Moves) {
  given = boat_making(moves)

  // A boat that has only waited so far turns to its first move at once.
  for leg in 1..moves.size {
    if moves[..leg].all(move => move.run is :wait) { continue }
    (from, to) = (given.course[leg].time, given.course[leg + 1].time)
    turn = shed(given, from + (to - from) * 1e-6).hull.heading - shed(given, from).hull.heading
    expect turn.length() < 1e-3
  }
}

test "a bow that jumps to a hair from its hull's middle keeps its heading" {
  // The last leg takes the least time that a float can tell, so it's sailed in one step.
  waypoints = [
    Waypoint { time: 999_999_990.0, x: -40.0, y: 0.0 },
    Waypoint { time: 1e9, x: 0.0, y: 0.0 },
    Waypoint { time: 1e9 + 1e-7, x: -15.0, y: each(0.0, 2.7e-162) },
  ]
  wake = shed(Boat { name: "a", length: 30.0, course: waypoints }, 2e9)
  expect wake.hull.heading == vec2(1.0, 0.0)
}

test "in a short, sharp turn a hull swings smoothly around, with its stern to the north" {
  (length, last_bearing) = each((60.0, 237.0), (150.0, 235.0))
  pace = each(1.0, 2.0, 4.0)
  bearings = List.filled_by(101, step => {
    heading = shed(hooking_barge(length, pace), (100.0 + F64(step) / 50.0) / pace).hull.heading
    180.0 + (-heading.x).atan2(-heading.y).to_degrees()
  })

  expect bearings[0].is_near(90.0, 0.1) and bearings[100].is_near(last_bearing, 1.0)
  for step in 1..=100 { expect -0.01 < bearings[step] - bearings[step - 1] < 10.0 }
}

// A hull turns no faster than its track does, or than its bow can pivot it about its middle. One
// that leaves dead astern may also catch up by a thousandth of a radian, as its track bends.
fn expect_no_jump(given: Boat) {
  var before = shed(given, 0.0).hull
  for leg in course.legs(given.course, given.length) {
    var travel = leg.leaving
    for step in 1..=200 {
      time = min(leg.from.time + leg.duration() * F64(step) / 200.0, leg.to.time)
      hull = shed(given, time).hull
      pivot = 2.2 * (hull.bow - before.bow).length() / given.length
      turn = (leg.direction_at(time) - travel).length()
      catching_up = if hull.heading.dot(travel) < 0.0 { min(50.0 * turn, 0.001) } else { 0.0 }
      expect (hull.heading - before.heading).length() <= turn + pivot + catching_up + 1e-4
      (before, travel) = (hull, leg.direction_at(time))
    }
  }
}

test "a hull never jumps, however tightly it maneuvers" (jinks: Jinks) {
  expect_no_jump(jinking(jinks))
}

test "nor does it jump as its track bends into dead astern, or out of it" (jinks: Jinks, off: i8) {
  reversal = Jink { turn: 180 - Int(off).abs() / 4, size: 2, is_slow: false }
  expect_no_jump(jinking([reversal][..] + jinks))
}
