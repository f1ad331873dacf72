import shading { black }
import vectors { vec2 }
import ./helpers { boat }
import ./wake { shed }

// Returns how bright the foam alone is in each pixel, row by row.
fn foam_in(wake: Wake, now: F64, frame: Frame) -> List<List<F64>> {
  List.filled_by(frame.height, row => {
    var colors = List.filled(frame.width, black)
    paint(edit colors, wake, now, frame, row)
    colors.map(color => F64(color.g).sqrt())
  })
}

// Returns how strongly a picture's edges line up with a grid of this many directions, at any angle.
// That's near 0 if edges run every way alike, and 1 if they all follow the grid.
fn alignment(rows: [List<F64>], directions: Int) -> F64 {
  var sum = vec2(0.0, 0.0), total = 0.0
  for y in 1..rows.size - 1 {
    for x in 1..rows[y].size - 1 {
      // These are Scharr's weights, which favor no direction themselves.
      var slope = vec2(0.0, 0.0)
      for (offset, weight) in [(-1, 3.0), (0, 10.0), (1, 3.0)] {
        east = rows[y + offset][x + 1] - rows[y + offset][x - 1]
        south = rows[y + 1][x + offset] - rows[y - 1][x + offset]
        slope += vec2(east, south) * weight
      }

      angle = F64(directions) * slope.y.atan2(slope.x)
      sum += vec2(angle.cos(), angle.sin()) * slope.length_squared()
      total += slope.length_squared()
    }
  }

  sum.length() / total
}

test "close behind a boat, the foam isn't made of squares" {
  wake = shed(boat("Belle", 30.0, [(0, 0, 0), (40, 200, 0)]), 40.0)
  frame = Frame { center: vec2(150.0, 0.0), pixel: 80.0 / 900.0, width: 450, height: 100 }
  expect alignment(foam_in(wake, 40.0, frame), 4) < 0.1
}
