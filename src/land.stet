// A piece of land, and the shape that its outline gives it.
import json { Json }
import vectors { vec2 }
import ./course { Coordinate, Point }
import ./scene { Name }
import ./segment { Segment, hair }

pub data Corner is Json { x: Coordinate, y: Coordinate }

// The outline and `reflect` are checked by `scene.parse`, since a type couldn't name the piece.
pub data Piece is Json { name: Name, reflect: F64 = 0.0, outline: List<Corner> }

fn are_one(a: Point, b: Point) -> Bool { (a - b).length() <= hair }

// Returns the corners in order, without any that only repeats the one before it around the outline.
fn Piece.corners(self) -> List<Point> {
  var corners = List<Point>()
  for corner in @outline {
    place = vec2(corner.x, corner.y)
    if not (corners.last() is some(last) and are_one(last, place)) { corners.push(place) }
  }

  while corners.size > 1 and are_one(corners[0], corners[corners.size - 1]) { _ = corners.pop() }

  corners
}

// Returns the sides counterclockwise, so that each has the land on its left.
pub fn Piece.sides(self) -> List<Segment> {
  var corners = @corners(), area = 0.0
  for index in 2..corners.size {
    area += (corners[index - 1] - corners[0]).cross(corners[index] - corners[0])
  }

  if area < 0.0 { corners.reverse() }
  List.filled_by(corners.size, index => {
    Segment { from: corners[index], to: corners[(index + 1) % corners.size] }
  })
}

pub fn Piece.has_three_corners(self) -> Bool {
  corners = @corners()
  corners.size >= 3
    and corners.any(corner => not are_one(corner, corners[0]) and not are_one(corner, corners[1]))
}

// Returns whether the outline crosses itself, touches itself or doubles back along a side.
pub fn Piece.meets_itself(self) -> Bool {
  sides = @sides()
  for index, side in sides {
    // Neighbors share a corner, so it's the far end of each that mustn't touch the other.
    next = sides[(index + 1) % sides.size]
    if side.distance_to(next.to) <= hair or next.distance_to(side.from) <= hair { return true }
    for later in index + 2..min(sides.size, sides.size + index - 1) {
      if side.touches(sides[later]) { return true }
    }
  }

  false
}

// Returns whether a place is inside these sides, which are one piece's. On a side, it may be
// either.
pub fn encloses(sides: [Segment], place: Point) -> Bool {
  sides.count(side => side.crossing(place.y) is some(x) and x > place.x) % 2 == 1
}

// Returns whether a place is on the piece with these sides, or less than this far from it.
pub fn is_within(sides: [Segment], place: Point, meters: F64) -> Bool {
  encloses(sides, place) or sides.any(side => side.distance_to(place) < meters)
}
