import ./course { Point }
import ./helpers { block, boat, piece, study_of }
import ./inputs { Siting }
import ./scene { Mooring }

// Returns the pixel at a place, in a picture with 1 m pixels.
fn pixel_at(study: Study, x: F64, y: F64) -> List<u8> {
  frame = Frame { center: Point { x, y }, pixel: 1.0, width: 501, height: 1 }
  copy paint(study, frame).bytes[750..753]
}

fn is_warm(pixel: [u8]) -> Bool { pixel[0] > pixel[2] }

// A 30 m boat that runs north to the origin.
fn northbound(now: F64) -> Study { study_of([boat("a", 30.0, [(0, 0, -100), (20, 0, 0)])], now) }

const calm: [u8] = [0x21, 0x62, 0x6f]

test "a hull lies behind its bow, once it has set out" {
  expect is_warm(pixel_at(northbound(20.0), 0.0, each(-4.0, -27.0)))
  expect not is_warm(pixel_at(northbound(20.0), each(-8.0, 8.0), -15.0))
  expect not is_warm(pixel_at(northbound(20.0), 0.0, 4.0))
  expect is_warm(pixel_at(northbound(0.0), 0.0, -104.0))
  expect pixel_at(northbound(-1.0), 0.0, -104.0) == calm
}

test "foam trails behind a boat, and the water is calm again long after" {
  // Foam comes in flecks, which are whiter than sunlit water.
  expect [-32.0, -34.0, -36.0, -38.0, -40.0].any(y => pixel_at(northbound(20.0), 0.0, y)[0] > 0xb0)
  expect pixel_at(northbound(500.0), 0.0, -34.0) == calm
}

test "a mooring has a buoy" {
  var study = study_of([], 0.0)
  study.snapshot.moorings.push(Mooring { name: "Dock", x: 7.0, y: 9.0 })
  expect pixel_at(study, 7.0, 9.0) == [0xff, 0x8a, 0x2a]
  expect pixel_at(study, 7.0, -9.0) == calm
}

const on_land: [u8] = [0xb0, 0xa8, 0x68]

test "land is one color, with no seam where pieces touch or overlap" {
  west = piece("West", [(-20, -20), (7, -20), (-6, 20), (-20, 20)])
  east = piece("East", [(7, -20), (20, -20), (20, 20), (-6, 20)])
  study = study_of([], 0.0, [west, east, block("Inner", (-3, -3), (9, 9))])
  frame = Frame { center: Point { x: 0.1, y: 0.2 }, pixel: 1.0, width: 30, height: 30 }
  expect paint(study, frame).bytes.chunks(3).all(pixel => pixel == on_land)
  expect pixel_at(study, each(-21.0, 21.0), 0.0) == calm
}

test "a shoreline is smooth, whichever way it runs" {
  study = study_of([], 0.0, [block("Bank", (0, 0), (50, 50))])
  offsets = [-0.5, -0.25, 0.0, 0.25, 0.5]
  for reds in [
    offsets.map(x => pixel_at(study, x, 9.0)[0]),
    offsets.map(y => pixel_at(study, 9.0, y)[0]),
  ] {
    expect (reds[0], reds[4]) == (calm[0], on_land[0])
    for step in 1..5 { expect 25 < Int(reds[step]) - Int(reds[step - 1]) < 45 }
  }
}

test "land is under hulls and buoys, and doesn't widen the view" {
  boats = [boat("a", 30.0, [(0, 0, -100), (20, 0, 0)])]
  var study = study_of(boats, 20.0, [block("Quay", (1, -900), (900, 900))])
  expect Frame.of(study, 60, 40) == Frame.of(northbound(20.0), 60, 40)
  expect pixel_at(study, 2.0, -15.0) == pixel_at(northbound(20.0), 2.0, -15.0)
  study.snapshot.moorings.push(Mooring { name: "Dock", x: 0.8, y: 9.0 })
  expect pixel_at(study, 1.6, 9.0) == [0xff, 0x8a, 0x2a]
}

test "water that's shut off looks as if there were no boat, and so does the land" (siting: Siting) {
  // Foam spreads farther than this barrier, whose pieces only just touch.
  barrier = [
    block("West", (-900, 5), (-20, 6), 1.0),
    piece("Middle", [(-20, 5), (10, 6), (-20, 6)], 0.5),
    piece("East", [(10, 5), (900, 5), (900, 7), (10, 7)]),
    block("Beyond", (-900, 20), (900, 30), 1.0),
  ].map(given => siting.piece(given))
  (passing, now) = (siting.boat(boat("a", 30.0, [(0, -40, 0), (16, 40, 0)])), siting.time(16.0))
  frame = Frame { center: siting.place(0.0, 0.0), pixel: 2.0, width: 31, height: 31 }
  busy = paint(study_of([passing], now, barrier), frame).bytes
  still = paint(study_of([], now, barrier), frame).bytes
  north = siting.place(0.0, 1.0) - frame.center
  for at in 0..31 * 31 {
    if (frame.place_of(at % 31, at / 31) - frame.center).dot(north) >= 6.0 {
      expect busy[3 * at..3 * at + 3] == still[3 * at..3 * at + 3]
    }
  }

  expect busy != still
}

test "a beach that's out of the way changes no pixel" {
  boats = [boat("a", 30.0, [(0, 0, -100), (20, 0, 0)])]
  frame = Frame.of(northbound(20.0), 30, 40)
  expect paint(study_of(boats, 20.0, [block("a", (200, -900), (900, 900))]), frame)
    == paint(northbound(20.0), frame)
}
