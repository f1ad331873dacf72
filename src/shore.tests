import ./helpers { block, piece }
import ./inputs { Siting, Step, Triangles, pieces_of }
import ./land { Corner }

test "a way that only grazes a corner or a side isn't clear, on any map" (siting: Siting) {
  grazed = each(piece("a", [(50, 0), (60, 9), (40, 9)]), block("a", (40, 0), (60, 9)))
  shore = Shore.of([siting.piece(grazed)])
  expect not shore.is_clear(siting.place(0.0, 0.0), siting.place(90.0, 0.0))
  expect shore.is_clear(siting.place(0.0, -0.001), siting.place(90.0, -0.001))
  expect shore.is_clear(siting.place(0.0, 0.0), siting.place(39.0, 0.0))
}

// Returns the share of each route between two places, the direct one first.
fn shares(pieces: [Piece], siting: Siting, from: (Int, Int), to: (Int, Int)) -> List<F64> {
  Shore.of(pieces.map(given => siting.piece(given)))
    .routes(siting.place(F64(from.0), F64(from.1)), siting.place(F64(to.0), F64(to.1)))
    .map(route => route.share)
}

test "an echo comes from the mirror image, if it bounces on the side itself" (siting: Siting) {
  quay = block("Quay", (0, -9), (20, 0), 0.7)
  routes = Shore.of([siting.piece(quay)]).routes(siting.place(-5.0, 10.0), siting.place(25.0, 20.0))
  expect routes.size == 2 and (routes[1].source - siting.place(-5.0, -10.0)).length() < 1e-6
  expect shares([quay], siting, (-10, 10), (each(10, 50), 10)) == [1.0, 0.7]
  expect shares([quay], siting, (-10, 10), (each(9, 51), 10)) == [1.0]
}

test "land on the way there or onward stops an echo, and an echo doesn't bounce again" (
  siting: Siting,
) {
  quay = block("Quay", (-90, -9), (90, 0), 0.7)
  x = each(-6, 4)
  expect shares([quay, block("Rock", (x, 4), (x + 2, 6))], siting, (-10, 10), (10, 10)) == [1.0]
  expect shares([quay, block("Wall", (-90, 20), (90, 30), 0.5)], siting, (-10, 10), (10, 10))
    == [1.0, 0.7, 0.5]
}

test "where sides meet or lie along each other, a train bounces once, by the larger reflect" (
  siting: Siting,
) {
  (west, east) = each((0.3, 0.8), (0.8, 0.3), (0.5, 0.5), (0.0, 0.6))
  pieces = [block("West", (-50, -9), (each(0, 20), 0), west), block("East", (0, -5), (50, 0), east)]
  expect shares(pieces, siting, (-10, 10), (10, 10)) == [1.0, max(west, east)]
  expect shares(pieces, siting, (0, 10), (0, 30)) == [1.0, max(west, east)]
  expect shares(pieces, siting, (30, 10), (40, 10)) == [1.0, east]

  with_corner = piece("Wall", [(-50, 0), (0, 0), (50, 0), (0, -9)], east)
  expect shares([with_corner], siting, (-10, 10), (10, 10)) == [1.0, east]
}

test "a train bounces once in the corner of a bay" (siting: Siting) {
  bay = piece("Bay", [(-50, 0), (0, 0), (40, 30), (40, -9), (-50, -9)], 0.6)
  expect shares([bay], siting, (0, 10), (0, 20)).size == 3  // The third is off the slanting side.
}

test "a quay that's a hair off its bank's line gives one echo all along" (x: i8, siting: Siting) {
  (west, east) = each((0.002, -0.002), (-0.0003, 0.0003), (-0.00005, -0.00005))
  outline = [(-200.0, west), (200.0, east), (0.0, -9.0)].map(at => Corner { x: at.0, y: at.1 })
  pieces = [
    block("Bank", (-300, -50), (300, 0), 0.3),
    Piece { name: "Quay", reflect: 0.9, outline },
  ]
  out = west + (east - west) * (F64(x) + 200.0) / 400.0

  // Just on the limit, rounding decides.
  if out.abs().is_near(1e-4, 1e-7) { return }
  expect shares(pieces, siting, (Int(x), 10), (Int(x), 20))
    == [1.0, if out < -1e-4 { 0.3 } else { 0.9 }]
}

test "no echo slips under a point of land that only just touches a wall" (siting: Siting) {
  pieces = [
    block("Wall", (-90, -9), (90, 0), 1.0),
    piece("Point", [(0, 0), (1, 90), (-1, 90)], 1.0),
  ]
  expect shares(pieces, siting, (-10, each(1, 10)), (10, each(1, 10))).is_empty()
}

// Returns how far along the line from a to b it meets the one from c to d, and how far along that.
fn meeting(a: Point, b: Point, c: Point, d: Point) -> (F64, F64) {
  across = (b - a).cross(d - c)
  ((c - a).cross(d - c) / across, (c - a).cross(b - a) / across)
}

// The plain version of the routes, from the outlines as they're written. It's only for places that
// aren't in line with any corner.
fn plain_routes(pieces: [Piece], origin: Point, place: Point) -> List<Route> {
  sides = pieces.flat_map(given => {
    corners = given.outline.map(corner => Point { x: corner.x, y: corner.y })
    List.filled_by(corners.size, n => (corners[n], corners[(n + 1) % corners.size], given.reflect))
  })

  var ways: List<(Route, List<Point>)> = [
    (Route { way: :direct, source: origin, share: 1.0 }, [origin, place]),
  ]
  for (a, b, reflect) in sides.sorted_by(side => -side.2) {
    foot = a.mix(b, (origin - a).dot(b - a) / (b - a).length_squared())
    image = foot * 2.0 - origin
    (on_side, on_way) = meeting(a, b, image, place)
    has_bounced = ways.any(((route, _)) => (route.source - image).length() < 1e-6)
    if reflect > 0.0 and 0.0 <= on_side <= 1.0 and 0.0 < on_way < 1.0 and not has_bounced {
      ways.push(
        (Route { way: :echo, source: image, share: reflect }, [origin, a.mix(b, on_side), place])
      )
    }
  }

  ways
    .filter(((_, stops)) => {
      every leg in 1..stops.size {
        sides.all(((a, b, _)) => {
          (on_side, on_way) = meeting(a, b, stops[leg - 1], stops[leg])
          not (0.0 <= on_side <= 1.0 and 1e-9 < on_way < 1.0 - 1e-9)
        })
      }
    })
    .map(((route, _)) => route)
}

fn off_grid(at: (Step, Step), east: F64, north: F64) -> Point {
  Point { x: 10.0 * F64(at.0) + east.sqrt(), y: 10.0 * F64(at.1) + north.sqrt() }
}

test "the routes agree with the plain version, among any land" (
  triangles: Triangles,
  from: (Step, Step),
  to: (Step, Step),
  siting: Siting,
) {
  (origin, place) = (off_grid(from, 2.0, 3.0), off_grid(to, 29.0, 53.0))
  pieces = pieces_of(triangles)
    .filter(given => not [origin, place].any(at => land.is_within(given.sides(), at, 0.01)))
  routes = Shore.of(pieces.map(given => siting.piece(given)))
    .routes(siting.place(origin.x, origin.y), siting.place(place.x, place.y))
  expected = plain_routes(pieces, origin, place)
  expect routes.size == expected.size
  for plain in expected {
    source = siting.place(plain.source.x, plain.source.y)
    expect routes.any(
      route => (route.way, route.share) == (plain.way, plain.share)
        and (route.source - source).length() < 1e-5
    )
  }
}

test "nothing gets into a pool whose walls only touch at their corners, whatever else is about" (
  triangles: Triangles,
  from: (Step, Step),
  to: (Step, Step),
  siting: Siting,
) {
  walls = [
    block("North", (-5, 5), (5, 6), 1.0),
    block("South", (-5, -6), (5, -5), 1.0),
    block("East", (5, -5), (6, 5), 0.5),
    block("West", (-6, -5), (-5, 5)),
  ]
  if from != (0, 0) {
    outside = (10 * from.0, 10 * from.1)
    inside = (Int(to.0), Int(to.1))
    expect shares(pieces_of(triangles) + walls, siting, outside, inside).is_empty()
    expect shares(pieces_of(triangles) + walls, siting, inside, outside).is_empty()
  }
}
