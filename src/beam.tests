import ./helpers { piece }
import ./land { Piece }

// On so small a grid, sides often cross, meet, lie along each other and line up with the source.
type Step = Int where -4 <= it <= 4
data Triangle { corners: [(Step, Step); 3], tenths: u8 }
type Triangles = List<Triangle> where it.size <= 6

fn pieces_of(triangles: [Triangle]) -> List<Piece> {
  triangles
    .map(given => {
      corners = given.corners.map(((x, y)) => (10 * Int(x), 10 * Int(y)))
      piece("a", corners, F64((given.tenths % 11 + 5) % 11) / 10.0)
    })
    .filter(given => given.has_three_corners() and not given.meets_itself())
}

fn Beam.columns(self, frame: Frame, row: Int) -> List<Int> {
  var columns = List<Int>(), lit = List<Stretch>()
  @each_run(frame, row, 0, frame.width, edit lit, (from, to) => {
    for column in from..to { columns.push(column) }
  })

  columns
}

test "a direct beam has just the pixels that a clear line leads to, even along sides and corners" (
  triangles: Triangles,
  x: Step,
  y: Step,
) {
  (pieces, origin) = (pieces_of(triangles), vec2(F64(x), F64(y)) * 10.0)
  shore = Shore.of(pieces.filter(given => not land.is_within(given.sides(), origin, 0.01)))
  frame = Frame { center: vec2(0.0, 0.0), pixel: 5.0, width: 21, height: 21 }
  beam = Beam.direct(shore, origin, 1000.0)
  for row in 0..frame.height {
    expect beam.columns(frame, row) == List
      .filled_by(21, n => n)
      .filter(column => shore.is_clear(origin, frame.place_of(column, row)))
  }
}
