import ./course { Point }
import ./helpers { boat, study_of }
import ./scene { Mooring }

// Returns the pixel at a place, in a picture with 1 m pixels.
fn pixel_at(study: Study, x: F64, y: F64) -> List<u8> {
  frame = Frame { center: Point { x, y }, pixel: 1.0, width: 501, height: 1 }
  copy paint(study, frame).bytes[750..753]
}

fn is_warm(pixel: [u8]) -> Bool { pixel[0] > pixel[2] }

// A 30 m boat that runs north to the origin.
fn northbound(now: F64) -> Study { study_of([boat("a", 30.0, [(0, 0, -100), (20, 0, 0)])], now) }

const calm: [u8] = [0x21, 0x62, 0x6f]

test "a hull lies behind its bow, once it has set out" {
  expect is_warm(pixel_at(northbound(20.0), 0.0, each(-4.0, -27.0)))
  expect not is_warm(pixel_at(northbound(20.0), each(-8.0, 8.0), -15.0))
  expect not is_warm(pixel_at(northbound(20.0), 0.0, 4.0))
  expect is_warm(pixel_at(northbound(0.0), 0.0, -104.0))
  expect pixel_at(northbound(-1.0), 0.0, -104.0) == calm
}

test "foam trails behind a boat, and the water is calm again long after" {
  // Foam comes in flecks, which are whiter than sunlit water.
  expect [-32.0, -34.0, -36.0, -38.0, -40.0].any(y => pixel_at(northbound(20.0), 0.0, y)[0] > 0xb0)
  expect pixel_at(northbound(500.0), 0.0, -34.0) == calm
}

test "a mooring has a buoy" {
  var study = study_of([], 0.0)
  study.snapshot.moorings.push(Mooring { name: "Dock", x: 7.0, y: 9.0 })
  expect pixel_at(study, 7.0, 9.0) == [0xff, 0x8a, 0x2a]
  expect pixel_at(study, 7.0, -9.0) == calm
}
