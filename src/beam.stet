// Which water a train reaches, a whole row of the picture at a time. It gives what `Shore.routes`
// does for each place by itself, which would take far too long for every pixel.
import vectors { vec2 }
import ./course { Point, in_axes_of }
import ./frame { Frame }
import ./mirror { Mirror, standoff }
import ./segment { Segment, hair }
import ./shore { Route, Shore }
import ./stretch { Stretch }

// The water that a train reaches by one route. Its rays spread from `apex`, keep to the left of
// each of `bounds`, and are stopped by `blockers`. Those are all measured from the apex.
pub data Beam { route: Route, apex: Point, bounds: List<Segment> = [], blockers: List<Segment> }

// Returns the sides that a ray from a place could strike first, as measured from that place.
fn sides_facing(sides: [Segment], place: Point) -> List<Segment> {
  sides.filter_map(side => {
    moved = Segment { from: side.from - place, to: side.to - place }
    if moved.from.cross(moved.to) < 0.0 { moved } else { none }
  })
}

// Returns the stretch of the line at this y that a side hides from (0, 0).
inline fn shadow_at(side: Segment, y: F64) -> Stretch? {
  (flip, height) = (vec2(1.0, 1.0.copysign(y)), y.abs())
  (a, b) = (side.from.times(flip), side.to.times(flip))
  (low, high) = if a.y <= b.y { (a, b) } else { (b, a) }
  if low.y > height or high.y < 0.0 or (high.y == 0.0 and height > 0.0) { return none }

  // A side that's level with the source anywhere hides the line all the way to the west or east.
  near = if low.y <= 0.0 {
    F64.infinity().copysign(low.cross(high))
  } else {
    low.x * height / low.y
  }

  far = if low.y < high.y and high.y >= height {
    low.x + (high.x - low.x) * (height - low.y) / (high.y - low.y)
  } else {
    high.x * height / high.y
  }

  Stretch.between(near, far).widened(hair)
}

fn Beam.among(sides: [Segment], origin: Point) -> Beam {
  Beam { route: Route.direct(origin), apex: origin, blockers: sides_facing(sides, origin) }
}

// Returns the beam that goes straight from a place. It's right for this many meters.
pub fn Beam.direct(shore: Shore, origin: Point, reach: F64) -> Beam {
  Beam.among(shore.sides_near(origin, reach), origin)
}

// Returns the part of a side that's on the left of a line.
fn part_left_of(bound: Segment, side: Segment) -> Segment? {
  (first, last) = (bound.leftness(side.from), bound.leftness(side.to))
  if first <= 0.0 and last <= 0.0 { return none }
  if first >= 0.0 and last >= 0.0 { return side }
  crossing = side.from.mix(side.to, first / (first - last))
  if first < 0.0 { Segment { ..side, from: crossing } } else { Segment { ..side, to: crossing } }
}

// Adds an echo's beam for each stretch of a mirror that this direct beam falls on.
fn Beam.add_echoes(self, edit echoes: List<Beam>, mirror: Mirror, sides: [Segment]) {
  // The rays turn just in front of the side, and go on from the very place that they got to.
  source = mirror.local(@apex)
  height = source.y - standoff
  if height <= 0.0 { return }

  // They're the rays that were heading for the mirror itself.
  (start, end) = (mirror.stretch.start - source.x, mirror.stretch.end - source.x)
  var lit: List<Stretch> = [
    Stretch { start: start * height / source.y, end: end * height / source.y },
  ]
  for side in @blockers {
    turned = Segment {
      from: in_axes_of(mirror.along, side.from),
      to: in_axes_of(mirror.along, side.to),
    }

    if shadow_at(turned, -height) is some(shadow) { stretch.cut(edit lit, shadow) }
    if lit.is_empty() { return }
  }

  route = Route.echo(@apex, mirror)
  apex = mirror.place_of(vec2(source.x, standoff - height))
  facing = sides_facing(sides, apex)
  for window in lit {
    first = vec2(window.start, height).rotate(mirror.along)
    last = vec2(window.end, height).rotate(mirror.along)
    front = Segment { from: first, to: first + mirror.along }
    left = Segment { from: first, to: Point.zero() }
    right = Segment { from: Point.zero(), to: last }
    blockers = facing.filter_map(
      side => part_left_of(front, try part_left_of(right, try part_left_of(left, side)))
    )
    echoes.push(Beam { route, apex, bounds: [left, right, front], blockers })
  }
}

// Returns the direct beam from a place and all of its echoes. They're right for this many meters.
pub fn all_from(shore: Shore, origin: Point, reach: F64) -> List<Beam> {
  near = shore.sides_near(origin, reach)
  direct = Beam.among(near, origin)
  var beams: List<Beam> = [direct]
  for mirror in shore.mirrors {
    if mirror.line().distance_to(origin) <= reach { direct.add_echoes(edit beams, mirror, near) }
  }

  beams
}

// Returns the stretch of the line at this y that's on the left of each bound.
fn Beam.stretch_at(self, y: F64) -> Stretch? {
  var within = Stretch { start: -F64.infinity(), end: F64.infinity() }
  for bound in @bounds {
    (rise, leftness) = (bound.offset().y, bound.leftness(vec2(0.0, y)))
    if rise > 0.0 {
      within.end = min(within.end, leftness / rise)
    } else if rise < 0.0 {
      within.start = max(within.start, leftness / rise)
    } else if leftness < 0.0 {
      return none
    }
  }

  if within.is_empty() { none } else { within }
}

// Passes on each run of a row's columns whose middles are in the beam, out of those from `first` up
// to `end`. `lit` is only room to work in.
pub fn Beam.each_run(
  self,
  frame: Frame,
  row: Int,
  first: Int,
  end: Int,
  edit lit: List<Stretch>,
  visit: fn(Int, Int),
) {
  start = frame.place_of(0, row) - @apex
  within = @stretch_at(start.y) else return
  west = max(within.start, start.x + (F64(first) - 0.5) * frame.pixel)
  east = min(within.end, start.x + (F64(end) - 0.5) * frame.pixel)
  if west >= east { return }

  lit.clear()
  lit.push(Stretch { start: west, end: east })
  for side in @blockers {
    if shadow_at(side, start.y) is some(shadow) { stretch.cut(edit lit, shadow) }
    if lit.is_empty() { return }
  }

  for part in lit {
    from = ((part.start - start.x) / frame.pixel).ceil().to_int_clamped(first, end)
    to = ((part.end - start.x) / frame.pixel).ceil().to_int_clamped(first, end)
    if from < to { visit(from, to) }
  }
}
