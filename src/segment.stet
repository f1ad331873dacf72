// A straight line with two ends, such as a side of the land, a hull or a wave's way over the water.
import ./course { Point }

// Lines that come within this many meters of each other touch. Otherwise the rounding of a slanting
// line or of a map grid's coordinates could open a gap between two that were written to meet.
pub const hair = 1e-6

pub data Segment { from: Point, to: Point }

pub fn Segment.offset(self) -> Point { @to - @from }

// This is positive for a place on the left of the line, and negative for one on its right.
pub fn Segment.leftness(self, place: Point) -> F64 { @offset().cross(place - @from) }

pub fn Segment.distance_to(self, place: Point) -> F64 {
  (offset, toward) = (@offset(), place - @from)
  along = offset.dot(toward)
  if along <= 0.0 { return toward.length() }
  if along >= offset.length_squared() { return (place - @to).length() }
  offset.cross(toward).abs() / offset.length()
}

// Returns whether the upright boxes around the two are more than this far apart.
fn Segment.is_boxed_off(self, other: Segment, margin: F64) -> Bool {
  before = other.from.min(other.to) - @from.max(@to)
  after = @from.min(@to) - other.from.max(other.to)
  before.x > margin or before.y > margin or after.x > margin or after.y > margin
}

fn Segment.separates(self, other: Segment) -> Bool {
  (@leftness(other.from) < 0.0) != (@leftness(other.to) < 0.0)
}

// Returns the distance between their nearest points.
pub fn Segment.gap_to(self, other: Segment) -> F64 {
  // For two parts of one straight line, it's only rounding that says which side an end is on.
  if not @is_boxed_off(other, 0.0) and @separates(other) and other.separates(self) { return 0.0 }
  min(
    min(@distance_to(other.from), @distance_to(other.to)),
    min(other.distance_to(@from), other.distance_to(@to)),
  )
}

pub fn Segment.touches(self, other: Segment) -> Bool {
  not @is_boxed_off(other, hair) and @gap_to(other) <= hair
}

// Returns the x at which the line is at this y, if one end is above that and the other isn't.
pub fn Segment.crossing(self, y: F64) -> F64? {
  if (@from.y > y) == (@to.y > y) { return none }
  @from.x + (@to.x - @from.x) * ((y - @from.y) / (@to.y - @from.y))
}
