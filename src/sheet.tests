import ./helpers { boat, study_of }
import ./inputs { Wording, spelled }
import ./frame { Pixels }
import ./reading { lettering_in }
import ./scene { Mooring }

test "names in view are labeled, and can't break the markup" {
  var study = study_of([boat("Tom & <Jerry>", 30.0, [(0, 0, 0), (2, 10, 0)])], 2.0)
  study.snapshot.moorings = [
    Mooring { name: "Edge", x: 49.0, y: 0.0 },
    Mooring { name: "Elsewhere", x: 0.0, y: 51.0 },
  ]
  frame = Frame { center: Point { x: 0.0, y: 0.0 }, pixel: 10.0, width: 10, height: 10 }
  sheet = render(study, study, picture.paint(study, frame))
  expect sheet.contains(
    `x="914.0" y="738.0" text-anchor="start" fill="#ffd166">Tom &amp; &lt;Jerry&gt;<`
  )
  expect sheet.contains(`text-anchor="end" fill="#ffffff">Edge<`)
  expect not sheet.contains("Elsewhere")
  expect sheet.contains("h150.0v-6") and sheet.contains(">10 m, at 2 s<")
}

test "a westbound boat's name is ahead of it, and not over its hull" {
  study = study_of([boat("Ark", 30.0, [(0, 10, 0), (2, 0, 0)])], 2.0)
  frame = Frame { center: Point { x: 0.0, y: 0.0 }, pixel: 10.0, width: 10, height: 10 }
  expect labels(study, Key.of(study), frame)[0]
    .text()
    .contains(`x="736.0" y="738.0" text-anchor="end"`)
}

test "a name that can fit in the picture shows whole, wherever its place is" (
  wording: Wording,
  across: u8,
  down: u8,
  preferred: Side,
  is_low: Bool,
) {
  name = "A" + spelled(wording.first_items(3), 89)
  height: Pixels = if is_low { 22 } else { 1000 }
  frame = Frame { center: Point { x: 0.0, y: 0.0 }, pixel: 1.0, width: 1500, height }
  place = Point {
    x: 1500.0 * (F64(across) / 255.0 - 0.5),
    y: F64(height) * (F64(down) / 255.0 - 0.5),
  }

  written = label(name, place, preferred, "#ffffff", frame) else panic("the place is in view")
  [row] = lettering_in(written.text()) else panic("a name is one row")
  expect row.words == name

  // Letters reach about 16 above their baseline, and 4 below it.
  expect 16.0 <= row.y <= F64(height) - 4.0
  if row.width() <= 1500.0 { expect 0.0 <= row.left() and row.right() <= 1500.0 }
}
