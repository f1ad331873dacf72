import vectors { vec2 }
import ./helpers { block, boat, plain_level }
import ./wake { shed }

fn turning(name: Str, east: F64) -> Wake {
  shed(boat(name, 30.0, [(0, east, 0), (20, east + 100.0, 0), (40, east + 190.0, 40)]), 40.0)
}

fn frame_at(x: F64, y: F64, pixel: F64) -> Frame {
  Frame { center: vec2(x, y), pixel, width: 37, height: 1 }
}

test "the slopes are those of the water whose level the moorings record" {
  wake = turning("a", 0)

  // The pixels are so small that no wave is faded out.
  frame = frame_at(each(60.0, 100.0), each(-20.0, 25.0), 0.02)
  slopes = slopes_of_row([wake], 40.0, frame, 0)
  var error = 0.0, steepness = 0.0
  for column in 0..frame.width {
    place = frame.place_of(column, 0)
    rises = [vec2(0.05, 0.0), vec2(0.0, 0.05)].map(step => {
      (plain_level(wake, place + step, 40.0) - plain_level(wake, place - step, 40.0)) / 0.1
    })

    expected = vec2(rises[0], rises[1])
    error += (vec2(F64(slopes.east[column]), F64(slopes.north[column])) - expected).length()
    steepness += expected.length()
  }

  expect error < steepness / 100.0
}

test "no train is skipped where it has a slope" (x: i8, y: i8) {
  wake = turning("a", 0)
  frame = frame_at(F64(x) * 4.0, F64(y) * 4.0, 8.0)
  var east = List.filled(frame.width, F32(0)), north = List.filled(frame.width, F32(0))
  for train in wake.trains {
    offset = (frame.place_of(0, 0) - train.origin).to_f32()
    rings = wake.band.rings(train.volume, F32(40.0 - train.born))
    add_rings(edit east, edit north, rings, offset.x, offset.y, 8.0)
  }

  slopes = slopes_of_row([wake], 40.0, frame, 0)
  for column in 0..frame.width {
    expect slopes.east[column].is_near(east[column], 1e-6)
    expect slopes.north[column].is_near(north[column], 1e-6)
  }
}

test "the wakes of two boats add up" {
  frame = frame_at(90.0, 10.0, 1.0)
  first = slopes_of_row([turning("a", 0)], 40.0, frame, 0)
  second = slopes_of_row([turning("b", 17)], 40.0, frame, 0)
  both = slopes_of_row([turning("a", 0), turning("b", 17)], 40.0, frame, 0)
  for column in 0..frame.width {
    expect both.east[column].is_near(first.east[column] + second.east[column], 1e-5)
  }
}

test "beside a quay, a wake is crossed by its mirror image's, times the reflect" {
  frame = Frame { center: vec2(60.0, -10.0), pixel: 2.0, width: 37, height: 14 }
  passing = [0.0, -40.0].map(y => shed(boat("a", 30.0, [(0, 0, y), (30, 150, y)]), 30.0))
  shore = Shore.of([block("Quay", (-900, -90), (900, -20), 0.8)])
  for row, slopes in slopes_among_land(passing[..1], shore, 30.0, frame) {
    direct = slopes_of_row(passing[..1], 30.0, frame, row)
    echo = slopes_of_row(passing[1..], 30.0, frame, row)
    wet = F32(Int(frame.place_of(0, row).y > -20.0))
    for at in 0..frame.width {
      expect slopes.east[at].is_near(wet * (direct.east[at] + 0.8 * echo.east[at]), 1e-5)
      expect slopes.north[at].is_near(wet * (direct.north[at] + 0.8 * echo.north[at]), 1e-5)
    }
  }
}
