// All of the land's sides together, as the waves and the boats meet them.
import ./course { Point }
import ./land { Piece }
import ./segment { Segment }

// Each side has land on its left. Pieces may overlap, so it may have land on its right too.
pub data Shore { sides: List<Segment> = [] }

pub fn Shore.of(pieces: [Piece]) -> Shore {
  Shore { sides: pieces.flat_map(piece => piece.sides()) }
}

// Returns whether a wave can go straight from one place on the water to another.
pub fn Shore.is_clear(self, from: Point, to: Point) -> Bool {
  way = Segment { from, to }
  not @sides.any(side => side.touches(way))
}
