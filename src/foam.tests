import shading { black }
import ./course { Waypoint }
import ./helpers { boat }
import ./scene { Boat }
import ./wake { shed }

// Returns how bright the foam alone is in each pixel, row by row.
fn foam_in(wake: Wake, now: F64, frame: Frame) -> List<List<F64>> {
  List.filled_by(frame.height, row => {
    var colors = List.filled(frame.width, black)
    paint(edit colors, wake, Shore {}, now, frame, row)
    colors.map(color => F64(color.g).sqrt())
  })
}

// Returns how strongly a picture's edges line up with a grid of this many directions, at any angle.
// That's near 0 if edges run every way alike, and 1 if they all follow the grid.
fn alignment(rows: [List<F64>], directions: Int) -> F64 {
  var sum = vec2(0.0, 0.0), total = 0.0
  for y in 1..rows.size - 1 {
    for x in 1..rows[y].size - 1 {
      // These are Scharr's weights, which favor no direction themselves.
      var slope = vec2(0.0, 0.0)
      for (offset, weight) in [(-1, 3.0), (0, 10.0), (1, 3.0)] {
        east = rows[y + offset][x + 1] - rows[y + offset][x - 1]
        south = rows[y + 1][x + offset] - rows[y - 1][x + offset]
        slope += vec2(east, south) * weight
      }

      angle = F64(directions) * slope.y.atan2(slope.x)
      sum += vec2(angle.cos(), angle.sin()) * slope.length_squared()
      total += slope.length_squared()
    }
  }

  sum.length() / total
}

test "close behind a boat, the foam isn't made of squares" {
  wake = shed(boat("Belle", 30.0, [(0, 0, 0), (40, 200, 0)]), 40.0)
  frame = Frame { center: vec2(150.0, 0.0), pixel: 80.0 / 900.0, width: 450, height: 100 }
  expect alignment(foam_in(wake, 40.0, frame), 4) < 0.1
}

type PixelsPerBoat = Int where 200 <= it <= 400

test "foam shows no grid at any angle, for any boat, place and close view" (
  size: u8,
  east: i32,
  north: i32,
  zoom: PixelsPerBoat,
) {
  length = [0.1, 7.0, 30.0, 1000.0][Int(size) % 4]
  end = vec2(F64(east), F64(north)) * (1.0 / 32.0)
  now = 12.0 * (length / 9.81).sqrt()
  course = [
    Waypoint { time: 0.0, x: end.x - 6.0 * length, y: end.y },
    Waypoint { time: now, x: end.x, y: end.y },
  ]
  frame = Frame {
    center: end - vec2(3.0 * length, 0.0),
    pixel: length / F64(zoom),
    width: 4 * zoom,
    height: zoom / 5,
  }

  rows = foam_in(shed(Boat { name: "a", length, course }, now), now, frame)
  for directions in [4, 6] { expect alignment(rows, directions) < 0.1 }
}
