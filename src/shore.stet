// All of the land's sides together, as the waves and the boats meet them.
import ./land { Piece }
import ./segment { Segment }

// Each side has land on its left. Pieces may overlap, so it may have land on its right too.
pub data Shore { sides: List<Segment> = [] }

pub fn Shore.of(pieces: [Piece]) -> Shore {
  Shore { sides: pieces.flat_map(piece => piece.sides()) }
}
