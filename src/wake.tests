// The pattern that a boat's trains add up to, and when and where they're shed.
import math { tau }
import vectors { vec2 }
import ./course { Waypoint }
import ./helpers { boat, plain_level, study_of, turning_boat }
import ./inputs { Move, Moves, Siting, boat_making, moment_in }

// A 30 m boat that has run east at 5 m/s, and whose bow is at the origin at time 0.
fn steady_wake() -> Wake { shed(boat("a", 30.0, [(-180, -900, 0), (0, 0, 0)]), 0.0) }

// Returns the largest level along one wavelength, at this distance astern and angle off the track.
fn largest_level(wake: Wake, astern: F64, degrees: F64) -> F64 {
  levels = List.filled_by(16, step => {
    place = vec2(-astern - F64(step), astern * degrees.to_radians().tan())
    plain_level(wake, place, 0.0).abs()
  })

  levels.max() else 0.0
}

test "the waves astern keep pace with the boat, so they're 2π v² / g long" {
  wake = steady_wake()
  levels = List.filled_by(400, step => plain_level(wake, vec2(-60.0 - F64(step) / 4.0, 0.0), 0.0))
  var crossings = List<F64>()
  for step in 1..levels.size {
    if levels[step - 1] < 0.0 and levels[step] >= 0.0 { crossings.push(F64(step) / 4.0) }
  }

  expect ((crossings[5] - crossings[0]) / 5.0).is_near(tau * 5.0 * 5.0 / 9.81, 0.15)
}

test "the waves astern have the right length for any boat, speed and bearing" {
  (length, speed) = each((2.0, 1.2), (9.0, 3.0), (30.0, 4.0), (300.0, 15.0))
  bearing = each(37.0, 200.0).to_radians()
  astern = vec2(-bearing.cos(), -bearing.sin())
  wavelength = tau * speed * speed / 9.81
  run = 40.0 * length
  waypoints = [
    Waypoint { time: -run / speed, x: astern.x * run, y: astern.y * run },
    Waypoint { time: 0.0, x: 0.0, y: 0.0 },
  ]
  wake = shed(Boat { name: "a", length, course: waypoints }, 0.0)

  // There are 50 samples to a wave, so the fifth wave after any other is 250 samples on.
  levels = List.filled_by(350, step => {
    plain_level(wake, astern * (2.0 * length + wavelength * F64(step) / 50.0), 0.0)
  })

  crossings =
    List.filled_by(349, step => step).filter(step => levels[step] < 0.0 and levels[step + 1] >= 0.0)
  expect (crossings[5] - crossings[0] - 250).abs() <= 3
}

test "a straight wake is highest just inside Kelvin's angle of 19.5 degrees, and calm outside it" {
  wake = steady_wake()
  highest = List.filled_by(30, n => F64(n)).max_by(degrees => largest_level(wake, 200.0, degrees))
  expect highest is some(degrees) and 14.0 <= degrees <= 19.5
  expect largest_level(wake, 200.0, each(26.0, 40.0, 70.0))
    < largest_level(wake, 200.0, 17.0) / 20.0
}

test "the water ahead of a boat is calm" {
  expect plain_level(steady_wake(), vec2(each(30.0, 60.0, 200.0), each(0.0, 30.0)), 0.0).abs()
    < 0.005
}

test "only trains within their lifetime are live" {
  wake = steady_wake()
  expect wake.live_trains(50.0)
    == wake.trains.filter(train => train.born > 50.0 - wake.band.lifetime)
}

test "a wake so far is the start of the whole wake" (tenths: u16) {
  now = F64(tenths % 450) / 10.0
  so_far = shed(turning_boat(), now).trains
  whole = shed(turning_boat(), 100.0).trains
  expect so_far == whole[..so_far.size]
  expect so_far.all(train => train.born <= now)
  expect whole[so_far.size..].all(train => train.born > now - 0.2)
}

test "on any course, a snapshot's wake is all of the whole wake so far, and no more" (
  moves: Moves,
  waypoint: u8,
  eighths: u8,
) {
  given = boat_making(moves)
  now = moment_in(given, waypoint, eighths)
  so_far = study_of([given], now).wakes[0].trains
  whole = shed(given, 1e9).trains
  expect so_far == whole[..so_far.size]
  expect so_far.all(train => train.born <= now)

  // The step that's under way isn't shed until it ends.
  expect whole[so_far.size..].all(train => train.born > now - 0.5)
}

test "trains are in order of birth, and the stern's is one boat length from the bow's" (
  moves: Moves,
) {
  trains = shed(boat_making(moves), 1e9).trains
  expect trains.map(train => train.born).is_sorted()
  for pair in trains.chunks(2) {
    expect (pair[0].origin - pair[1].origin).length().is_near(30.0, 1e-6)
  }
}

fn expect_same_wake(given: Boat, siting: Siting) {
  trains = shed(given, 1e10).trains
  placed = shed(siting.boat(given), 1e10).trains
  expect placed.size == trains.size

  // No step of the bow heaps up more than this.
  full_volume = given.length.powi(3) / 10_000.0
  for index, train in trains {
    expect placed[index].born.is_near(siting.time(train.born), 1e-5)
    expect (placed[index].origin - siting.place(train.origin.x, train.origin.y)).length()
      < given.length / 100.0
    expect placed[index].volume.is_near(train.volume, full_volume / 100.0)
  }
}

test "a turn that's just between a sweep and a swing is the same on any bearing" {
  // One turn is of 60 degrees, and the other leaves a sweep no room to spare.
  (length, first, x, y) = each((30.0, 200.0, 100.0, 100.0 * 3.0.sqrt()), (9.0, 80.0, 80.0, 60.0))
  waypoints = [
    Waypoint { time: 0.0, x: 0.0, y: 0.0 },
    Waypoint { time: 40.0, x: first, y: 0.0 },
    Waypoint { time: 80.0, x: first + x, y },
  ]
  for bearing in -180..180 by 20 {
    expect_same_wake(
      Boat { name: "a", length, course: waypoints },
      Siting { angle: :degrees(bearing), origin: :map_grid, has_unix_times: false },
    )
  }
}

// People choose round angles, and those are where the rules for a turn change.
fn with_round_turns(moves: [Move]) -> List<Move> {
  moves.map(move => Move { ..move, turn: (move.turn * 30).floor_mod(360) - 180 })
}

test "a wake is the same wherever its course lies, whichever way it faces and whenever it starts" (
  moves: Moves,
  siting: Siting,
) {
  expect_same_wake(boat_making(moves), siting)
  expect_same_wake(boat_making(with_round_turns(moves)), siting)
}
