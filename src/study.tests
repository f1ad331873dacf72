import ./course { Waypoint }
import ./frame { Frame }
import ./helpers { study_of }
import ./inputs { Hop, Stride, course_of }
import ./scene { Boat, Mooring }
import ./surface
import ./sheet
import ./picture

// Hops are in sixteenths of a boat's length, and in quarters of sqrt(length / g) seconds, so that
// boats of every size shed few enough trains.
type Hops = List<Hop> where 1 <= it.size <= 4

test "any course can be studied and drawn" (hops: Hops, size: u8, start: i32, elapsed: u8) {
  length = [0.1, 7.0, 30.0, 1000.0][Int(size) % 4]
  tick = (length / 9.81).sqrt() / 4.0
  origin = F64(start) / 32.0
  strides = hops.map(hop => Stride {
    seconds: (F64(hop.ticks) + 0.01) * tick,
    offset: hop.offset() * (length / 16.0),
  })

  waypoints = course_of(strides, Waypoint { time: F64(start), x: origin, y: -origin })
  now = F64(start) + F64(elapsed) * tick
  var taken = study_of([Boat { name: "a", length, course: waypoints }], now).snapshot
  taken.moorings.push(Mooring { name: "At the start", x: origin, y: -origin })
  result = Study.of(taken)
  view = Frame.of(result, 9, 6)
  expect result.wakes[0].hull.heading.length().is_near(1.0, 1e-9)
  expect surface.slopes_of_row(result.wakes, now, view, 3).east.all(slope => slope.is_finite())
  drawn = sheet.render(result, result, picture.paint(result, view))
  expect not drawn.contains(" NaN") and not drawn.contains("\"NaN")
}
