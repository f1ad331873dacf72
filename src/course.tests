import ./inputs { Hop, Stride, Turn, course_of, strides_of }

const boat_length = 5.0

// The ticks are seconds, and the grid is of meters.
fn hopping(hops: [Hop]) -> List<Waypoint> {
  course_of(hops.map(hop => Stride { seconds: 1.0 + F64(hop.ticks), offset: hop.offset() }))
}

fn Leg.time_after(self, tenths: Int) -> F64 { @from.time + @duration() * F64(tenths) / 10.0 }
fn Leg.place_after(self, tenths: Int) -> Point { @place_at(@time_after(tenths)) }

test "a boat is at each waypoint at its time" (hops: List<Hop>) {
  waypoints = hopping(hops)
  expect legs(waypoints, boat_length).size == hops.size
  for index, leg in legs(waypoints, boat_length) {
    for waypoint in waypoints[index..index + 2] {
      expect leg.place_at(waypoint.time) == waypoint.place()
    }
  }
}

test "later waypoints don't bend earlier legs" (hops: List<Hop>, later: List<Hop>) {
  expect legs(hopping(hops + later), boat_length)[..hops.size] == legs(hopping(hops), boat_length)
}

test "the bow is never faster than the leg's bound" (hops: List<Hop>) {
  for leg in legs(hopping(hops), boat_length) {
    for tenth in 0..10 {
      distance = (leg.place_after(tenth + 1) - leg.place_after(tenth)).length()
      share = (leg.time_after(tenth + 1) - leg.time_after(tenth)) / leg.duration()
      expect distance <= leg.length_bound() * share + 1e-9
    }
  }
}

test "a leg's direction never overshoots by more than its bound" (hops: List<Hop>) {
  for leg in legs(hopping(hops), boat_length).filter(leg => not leg.is_drift()) {
    angles = List.filled_by(11, tenths => {
      leg.turn_between(leg.leaving, leg.direction_at(leg.time_after(tenths)))
    })

    for tenths in [2, 5, 10] {
      bound = leg.overshoot_bound(leg.duration() * F64(tenths) / 10.0) + 1e-9
      for first in 0..=10 - tenths {
        (a, b) = (angles[first], angles[first + tenths])
        expect angles[first..first + tenths].all(at => min(a, b) - bound <= at <= max(a, b) + bound)
      }
    }
  }
}

test "a leg has no jump or corner along its way" (hops: List<Hop>) {
  for leg in legs(hopping(hops), boat_length).filter(leg => not leg.is_drift()) {
    places = List.filled_by(1001, step => {
      leg.place_at(leg.from.time + leg.duration() * F64(step) / 1000.0)
    })

    // No curve is tighter than this radius.
    tightest = min(boat_length / 3.0, leg.chord().length() / 6.0)
    for step in 2..places.size {
      (before, after) = (places[step - 1] - places[step - 2], places[step] - places[step - 1])
      expect (after - before).length() <= before.length_squared() / tightest
    }
  }
}

test "a leg's direction is the way that the bow is moving" (hops: List<Hop>) {
  for leg in legs(hopping(hops), boat_length) {
    for tenth in 0..10 {
      time = leg.time_after(tenth)
      step = leg.place_at(time + leg.duration() * 1e-6) - leg.place_at(time)
      expect (step.normalize_or_zero() - leg.direction_at(time)).length() < 1e-3
    }
  }
}

test "waypoints on a circle give a circle, and the boat then runs straight" {
  var waypoints = List.filled_by(7, index => {
    angle = (30.0 * F64(index)).to_radians()
    Waypoint { time: 10.0 * F64(index), x: 100.0 * angle.cos(), y: 100.0 * angle.sin() }
  })

  waypoints.push(Waypoint { time: 160.0, x: -100.0, y: -500.0 })
  all = legs(waypoints, boat_length)
  for tenth in 0..10 {
    // It takes two legs to learn of the turn.
    for leg in all[2..6] { expect leg.place_after(tenth).length().is_near(100.0, 0.1) }
    expect all[6].place_after(tenth).x.is_near(-100.0, 1e-6)
  }
}

test "a boat that waits stays put, and one that reverses doesn't overshoot" {
  all = legs(
    hopping([
      Hop { ticks: 9, east: 50, north: 0 },
      Hop { ticks: 9, east: -50, north: 0 },
      Hop { ticks: 9, east: 0, north: 0 },
    ]),
    boat_length,
  )
  for tenth in 0..10 {
    expect all[1].place_after(tenth).x <= 50.0
    expect all[2].place_after(tenth) == vec2(0.0, 0.0)
  }
}

// A leg of 1 mm to 1,000 km, which turns from the last by any tenth of a degree. A short one is a
// drift unless it's brisk.
data Reach { turn: Tenths, magnitude: Magnitude, waits_first: Bool, is_brisk: Bool }
type Tenths = Int where -1800 <= it <= 1800
type Magnitude = Int where -30 <= it <= 60
type Reaches = List<Reach> where 2 <= it.size <= 8

// Returns a boat's length and its legs, for a course on a map grid with Unix times.
fn legs_of(reaches: [Reach], size: u8, start: i32) -> (F64, List<Leg>) {
  var turns = List<Turn>()
  for reach in reaches {
    if reach.waits_first { turns.push(Turn { degrees: 0.0, meters: 0.0, seconds: 7.0 }) }
    meters = 10.0.pow(F64(reach.magnitude) / 10.0)
    seconds = if reach.is_brisk { meters } else { 1e5 }
    turns.push(Turn { degrees: F64(reach.turn) / 10.0, meters, seconds })
  }

  first = Waypoint { time: F64(start), x: F64(start) / 32.0, y: F64(start) / -64.0 }
  length = [0.1, 2.0, 30.0, 1000.0][Int(size) % 4]
  (length, legs(course_of(strides_of(turns), first), length))
}

test "a boat of any size keeps near lines of any length, anywhere on the map" (
  reaches: Reaches,
  size: u8,
  start: i32,
) {
  (length, all) = legs_of(reaches, size, start)
  var line_before = 0.0
  for leg in all {
    (from, to) = (leg.from.place(), leg.to.place())
    line = (to - from).length()
    limit = max(length, min(line, line_before) / 10.0)
    line_before = if leg.is_drift() { 0.0 } else { line }

    // A swing does its straying in the first moments of a long leg, so the times crowd there.
    for step in 0..=200 {
      place = leg.place_at(leg.from.time + leg.duration() * (F64(step) / 200.0).powi(5))
      share = if line == 0.0 { 0.0 } else { (place - from).dot(to - from) / (line * line) }
      expect (place - from.mix(to, share.clamp(0.0, 1.0))).length() <= limit
    }
  }
}

// The claims on `legs` are about these two directions, so this ties them to the track.
test "a leg starts at its waypoint, and really leaves and arrives the way that it says" (
  reaches: Reaches,
  size: u8,
  start: i32,
) {
  for leg in legs_of(reaches, size, start).1 {
    expect (leg.place_at(leg.from.time) - leg.from.place()).length() <= 1e-6
    expect (leg.direction_at(leg.from.time) - leg.leaving).length() <= 1e-6
    expect (leg.direction_at(leg.to.time) - leg.arriving).length() <= 1e-6
    expect leg.arriving.length().is_near(if leg.is_drift() { 0.0 } else { 1.0 }, 1e-9)
  }
}

test "a swing's arc meets its run without a jump or a corner" (reaches: Reaches, size: u8) {
  for leg in legs_of(reaches, size, 0).1 {
    :swing(swing) = leg.shape else continue
    center =
      leg.from.place() + vec2(-leg.leaving.y, leg.leaving.x) * swing.radius.copysign(swing.angle)
    arc_end = center + turned(leg.from.place() - center, swing.angle)
    expect (arc_end + leg.arriving * swing.run - leg.to.place()).length() <= 1e-6
    expect (turned(leg.leaving, swing.angle) - leg.arriving).length() <= 1e-6
  }
}
