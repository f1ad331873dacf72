import ./helpers { boat, study_of }
import ./scene { Mooring }

test "names in view are labeled, and can't break the markup" {
  var study = study_of([boat("Tom & <Jerry>", 30.0, [(0, 0, 0), (2, 10, 0)])], 2.0)
  study.snapshot.moorings = [
    Mooring { name: "Edge", x: 49.0, y: 0.0 },
    Mooring { name: "Elsewhere", x: 0.0, y: 51.0 },
  ]
  frame = Frame { center: Point { x: 0.0, y: 0.0 }, pixel: 10.0, width: 10, height: 10 }
  sheet = render(study, study, picture.paint(study, frame))
  expect sheet.contains(
    `x="914.0" y="738.0" text-anchor="start" fill="#ffd166">Tom &amp; &lt;Jerry&gt;<`
  )
  expect sheet.contains(`text-anchor="end" fill="#ffffff">Edge<`)
  expect not sheet.contains("Elsewhere")
  expect sheet.contains("h150.0v-6") and sheet.contains(">10 m, at 2 s<")
}

test "a westbound boat's name is ahead of it, and not over its hull" {
  study = study_of([boat("Ark", 30.0, [(0, 10, 0), (2, 0, 0)])], 2.0)
  frame = Frame { center: Point { x: 0.0, y: 0.0 }, pixel: 10.0, width: 10, height: 10 }
  expect labels(study, Key.of(study), frame)[0]
    .text()
    .contains(`x="736.0" y="738.0" text-anchor="end"`)
}
