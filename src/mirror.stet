// The parts of the land's sides that send waves back. No two of them lie along each other.
import vectors { vec2 }
import ./course { Point, in_axes_of }
import ./land { Piece }
import ./segment { Segment, hair }
import ./stretch { Stretch }

// Sides that are within this many meters lie along each other. So an echo's way is judged as if it
// turned this far out from its side, where no side that lies along that one is in the way.
pub const standoff = 1e-4

// Sides that cross at a greater angle than this sine's don't lie along each other, even there.
const least_crossing = 0.01

// `stretch` is measured from `origin` in the unit direction `along`, with the water on its left.
pub data Mirror { origin: Point, along: Point, stretch: Stretch, reflect: F64 }

// Returns how far a place is along the mirror's line, and how far out from it.
pub fn Mirror.local(self, place: Point) -> Point { in_axes_of(@along, place - @origin) }

pub fn Mirror.place_of(self, local: Point) -> Point { @origin + local.rotate(@along) }

pub fn Mirror.line(self) -> Segment {
  Segment { from: @place_of(vec2(@stretch.start, 0.0)), to: @place_of(vec2(@stretch.end, 0.0)) }
}

pub fn Mirror.image_of(self, place: Point) -> Point {
  place - @along.perpendicular() * (2.0 * @local(place).y)
}

// Returns where a wave turns on its way between two places, if it can bounce off this mirror.
pub fn Mirror.bounce(self, from: Point, to: Point) -> Point? {
  (source, target) = (@local(from), @local(to))
  if source.y <= standoff + hair or target.y <= 0.0 { return none }
  at = source.x + (target.x - source.x) * (source.y / (source.y + target.y))
  if not (@stretch.start <= at < @stretch.end) { return none }
  @place_of(vec2(at, 0.0).mix(source, (standoff + hair) / source.y))
}

// A bounce just on a corner is on the side, however it's rounded.
fn Mirror.of(side: Segment, reflect: F64) -> Mirror {
  stretch = Stretch { start: 0.0, end: side.offset().length() }.widened(hair)
  Mirror { origin: side.to, along: (side.from - side.to).normalize_or_zero(), stretch, reflect }
}

// Returns the stretch of this mirror's line that the other lies along.
fn Mirror.shared_with(self, other: Mirror) -> Stretch? {
  if @along.dot(other.along) <= 0.0 or @along.cross(other.along).abs() > least_crossing {
    return none
  }

  (first, last) = (@local(other.line().from), @local(other.line().to))
  if min(first.y, last.y) > standoff or max(first.y, last.y) < -standoff { return none }

  // It may come near for only part of its length.
  ends = [first, last].map(end => {
    if end.y.abs() <= standoff { return end.x }
    first.mix(last, (standoff.copysign(end.y) - first.y) / (last.y - first.y)).x
  })

  Stretch.between(ends[0], ends[1])
}

// Where sides meet or lie along each other, only the one with the larger `reflect` is kept.
pub fn mirrors_of(pieces: [Piece]) -> List<Mirror> {
  // Ties are settled by place, so it doesn't matter where an outline starts.
  ranked = pieces
    .filter(piece => piece.reflect > 0.0)
    .flat_map(piece => piece.sides().map(side => Mirror.of(side, piece.reflect)))
    .sorted_by(side => (-side.reflect, side.origin.x, side.origin.y, side.along.x, side.along.y))

  var mirrors = List<Mirror>()
  for rank, whole in ranked {
    var parts: List<Stretch> = [whole.stretch]
    for stronger in ranked[..rank] {
      if whole.shared_with(stronger) is some(gap) { stretch.cut(edit parts, gap) }
    }

    for part in parts { mirrors.push(Mirror { ..whole, stretch: part }) }
  }

  mirrors
}
