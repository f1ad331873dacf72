// Which water a train reaches, a whole row of the picture at a time. It gives what `Shore.routes`
// does for each place by itself, which would take far too long for every pixel.
import vectors { vec2 }
import ./course { Point }
import ./frame { Frame }
import ./segment { Segment, hair }
import ./shore { Route, Shore }
import ./stretch { Stretch }

// The water that a train reaches by one route. Its rays spread from `apex`, and are stopped by
// `blockers`, which are measured from there.
pub data Beam { route: Route, apex: Point, blockers: List<Segment> }

// Returns the sides that a ray from a place could strike first, as measured from that place.
fn sides_facing(sides: [Segment], place: Point) -> List<Segment> {
  sides.filter_map(side => {
    moved = Segment { from: side.from - place, to: side.to - place }
    if moved.from.cross(moved.to) < 0.0 { moved } else { none }
  })
}

// Returns the stretch of the line at this y that a side hides from (0, 0).
inline fn shadow_at(side: Segment, y: F64) -> Stretch? {
  (flip, height) = (vec2(1.0, 1.0.copysign(y)), y.abs())
  (a, b) = (side.from.times(flip), side.to.times(flip))
  (low, high) = if a.y <= b.y { (a, b) } else { (b, a) }
  if low.y > height or high.y < 0.0 or (high.y == 0.0 and height > 0.0) { return none }

  // A side that's level with the source anywhere hides the line all the way to the west or east.
  near = if low.y <= 0.0 {
    F64.infinity().copysign(low.cross(high))
  } else {
    low.x * height / low.y
  }

  far = if low.y < high.y and high.y >= height {
    low.x + (high.x - low.x) * (height - low.y) / (high.y - low.y)
  } else {
    high.x * height / high.y
  }

  Stretch.between(near, far).widened(hair)
}

fn cut_shadows(edit lit: List<Stretch>, blockers: [Segment], y: F64) {
  for side in blockers {
    if lit.is_empty() { return }
    if shadow_at(side, y) is some(shadow) { stretch.cut(edit lit, shadow) }
  }
}

// Returns the beam that goes straight from a place. It's right for this many meters.
pub fn Beam.direct(shore: Shore, origin: Point, reach: F64) -> Beam {
  near = shore.sides.filter(side => side.distance_to(origin) <= reach)
  Beam {
    route: Route { source: origin, share: 1.0 },
    apex: origin,
    blockers: sides_facing(near, origin),
  }
}

// Passes on each run of a row's columns whose middles are in the beam, out of those from `first` up
// to `end`. `lit` is only room to work in.
pub fn Beam.each_run(
  self,
  frame: Frame,
  row: Int,
  first: Int,
  end: Int,
  edit lit: List<Stretch>,
  visit: fn(Int, Int),
) {
  start = frame.place_of(0, row) - @apex
  lit.clear()
  lit.push(Stretch {
    start: start.x + (F64(first) - 0.5) * frame.pixel,
    end: start.x + (F64(end) - 0.5) * frame.pixel,
  })

  cut_shadows(edit lit, @blockers, start.y)
  for part in lit {
    from = ((part.start - start.x) / frame.pixel).ceil().to_int_clamped(first, end)
    to = ((part.end - start.x) / frame.pixel).ceil().to_int_clamped(first, end)
    if from < to { visit(from, to) }
  }
}
