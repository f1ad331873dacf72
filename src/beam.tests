import ./helpers { block, piece }
import ./inputs { Siting, Step, Triangles, pieces_of }
import ./land

fn Beam.columns(self, frame: Frame, row: Int) -> List<Int> {
  var columns = List<Int>(), lit = List<Stretch>()
  @each_run(frame, row, 0, frame.width, edit lit, (from, to) => {
    for column in from..to { columns.push(column) }
  })

  columns
}

test "a direct beam has just the pixels that a clear line leads to, even along sides and corners" (
  triangles: Triangles,
  x: Step,
  y: Step,
) {
  (pieces, origin) = (pieces_of(triangles), vec2(F64(x), F64(y)) * 10.0)
  shore = Shore.of(pieces.filter(given => not land.is_within(given.sides(), origin, 0.01)))
  frame = Frame { center: vec2(0.0, 0.0), pixel: 5.0, width: 21, height: 21 }
  beam = Beam.direct(shore, origin, 1000.0)
  for row in 0..frame.height {
    expect beam.columns(frame, row) == List
      .filled_by(21, n => n)
      .filter(column => shore.is_clear(origin, frame.place_of(column, row)))
  }
}

// Each pixel is reached by the routes that a mooring there would be, in the same order. Within
// `blur` meters of an echo's edge, it may have that echo or not.
fn expect_same_routes(shore: Shore, origin: Point, frame: Frame, reach: F64, blur: F64 = 0.0) {
  beams = all_from(shore, origin, reach)
  for row in 0..frame.height {
    var found = List.filled(frame.width, List<Route>())
    for each_beam in beams {
      for column in each_beam.columns(frame, row) { found[column].push(each_beam.route) }
    }

    for column, routes in found {
      place = frame.place_of(column, row)
      drawn = routes.filter(route => (place - route.source).length() < reach)
      expected =
        shore.routes(origin, place).filter(route => (place - route.source).length() < reach)
      on_edge = (drawn + expected).filter(route => {
        drawn.has(route) != expected.has(route) and is_on_edge(route, shore, origin, place, blur)
      })

      expect drawn.filter(route => not on_edge.has(route))
        == expected.filter(route => not on_edge.has(route))
    }
  }
}

fn is_on_edge(route: Route, shore: Shore, origin: Point, place: Point, blur: F64) -> Bool {
  around = [vec2(blur, blur), vec2(blur, -blur), vec2(-blur, blur), vec2(-blur, -blur)]
  route.source != origin
    and 0 < around.count(step => shore.routes(origin, place + step).has(route)) < 4
}

test "the beams give each pixel the routes that a mooring there has, among any land" (
  triangles: Triangles,
  x: Step,
  y: Step,
  siting: Siting,
  is_young: Bool,
) {
  // The two turn an echo at places a standoff apart, so the pixels are kept off the land's grid.
  origin = siting.place(10.0 * F64(x) + 2.0.sqrt(), 10.0 * F64(y) + 3.0.sqrt())
  frame = Frame { center: siting.place(0.31, 0.17), pixel: 50.0.sqrt(), width: 15, height: 15 }
  pieces = pieces_of(triangles).map(given => siting.piece(given))
  shore = Shore.of(pieces.filter(given => not land.is_within(given.sides(), origin, 0.01)))
  expect_same_routes(shore, origin, frame, if is_young { 40.0 } else { 1000.0 }, 2.0 * standoff)
}

test "pixels that are straight out from where two walls meet get one echo, by the larger reflect" {
  (first, second) = each((0.3, 0.8), (0.8, 0.3), (0.5, 0.5))
  frame = Frame { center: vec2(0.0, 0.0), pixel: 1.0, width: 9, height: 9 }
  east = [block("a", (9, -50), (20, 0), first), block("b", (9, 0), (20, 50), second)]
  north = [block("a", (-50, 9), (0, 20), first), block("b", (0, 9), (50, 20), second)]
  expect_same_routes(Shore.of(each(east, north)), vec2(0.0, 0.0), frame, 1000.0)
}

test "an echo's edge is in the right place far off, even if it was shed just beside the quay" {
  shore = Shore.of([block("Quay", (-50, -9), (0, 0), 0.5)])
  frame = Frame { center: vec2(100.0, 100.0), pixel: 0.01, width: 8, height: 1 }
  expect_same_routes(shore, vec2(-0.01, 0.01), frame, 1000.0)
}

test "only a pixel that's within the standoff of a side goes without its echo" {
  shore = Shore.of([block("Quay", (-50, -9), (50, 0), 0.5)])
  beams = all_from(shore, vec2(3.0, 2.0), 1000.0)
  (y, count) = each((-0.00008, 0), (0.00008, 1), (0.00012, 2))
  frame = Frame { center: vec2(0.0, y), pixel: 1.0, width: 1, height: 1 }
  expect beams.count(each_beam => not each_beam.columns(frame, 0).is_empty()) == count
}

test "the picture and a mooring agree on an echo that only just gets out of a corner" {
  pieces = [
    piece("a", [(0, 0), (40, 10), (0, 40)], 0.5),
    piece("b", [(0, 0), (10, 40), (10, 0)], 0.5),
  ]
  frame = Frame { center: vec2(0.31, 0.17), pixel: 50.0.sqrt(), width: 15, height: 15 }
  expect_same_routes(Shore.of(pieces), vec2(10.0 + 2.0.sqrt(), 30.0 + 3.0.sqrt()), frame, 1000.0)
}
