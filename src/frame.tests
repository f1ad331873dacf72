import ./helpers { boat, study_of }
import ./scene { Mooring, View }

test "north is up, and east is to the right" {
  frame = Frame { center: vec2(100.0, 200.0), pixel: 2.0, width: 10, height: 6 }
  expect frame.place_of(0, 0) == vec2(91.0, 205.0)
  expect frame.position_of(vec2(91.0, 205.0)) == vec2(0.5, 0.5)
  expect frame.columns_near(vec2(101.0, 0.0), 2.0) == (4, 7)
  expect frame.rows_near(vec2(0.0, 1e8), 2.0) == (0, 0)
}

test "a scene's own view is used as it is" {
  var study = study_of([], 0.0)
  study.snapshot.view = View { x: 5.0, y: 7.0, width: 300.0 }
  expect Frame.of(study, 600, 100)
    == Frame { center: vec2(5.0, 7.0), pixel: 0.5, width: 600, height: 100 }
}

test "otherwise every hull and mooring is in the picture" (
  x: i16,
  y: i16,
  width: Pixels,
  height: Pixels,
) {
  var study = study_of([boat("a", 30.0, [(0, 0, 0), (10, 30, 40)])], 10.0)
  study.snapshot.moorings.push(Mooring { name: "Dock", x: F64(x), y: F64(y) })
  frame = Frame.of(study, width, height)
  for place in [vec2(F64(x), F64(y)), vec2(30.0, 40.0), study.wakes[0].hull.stern()] {
    position = frame.position_of(place)
    expect 0.0 < position.x < F64(width) and 0.0 < position.y < F64(height)
  }
}

test "an empty river has a frame too" { expect Frame.of(study_of([], 0.0), 60, 40).pixel == 1.5 }
