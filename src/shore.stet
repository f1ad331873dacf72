// All of the land's sides together, as the waves and the boats meet them.
import ./course { Point }
import ./land { Piece }
import ./mirror { Mirror, mirrors_of }
import ./segment { Segment }

// Each side has land on its left. Pieces may overlap, so it may have land on its right too.
pub data Shore { sides: List<Segment> = [], mirrors: List<Mirror> = [] }

pub fn Shore.of(pieces: [Piece]) -> Shore {
  Shore { sides: pieces.flat_map(piece => piece.sides()), mirrors: mirrors_of(pieces) }
}

// Returns whether a wave can go straight from one place on the water to another.
pub fn Shore.is_clear(self, from: Point, to: Point) -> Bool {
  way = Segment { from, to }
  not @sides.any(side => side.touches(way))
}

// A train arrives as it would over open water from `source`, times `share`.
pub data Route { source: Point, share: F64 }

// Returns each way that a train gets from where it was shed to a place, directly or by one bounce.
pub fn Shore.routes(self, origin: Point, place: Point) -> List<Route> {
  var routes = List<Route>()
  if @is_clear(origin, place) { routes.push(Route { source: origin, share: 1.0 }) }
  for mirror in @mirrors {
    bounce = mirror.bounce(origin, place) else continue
    if @is_clear(origin, bounce) and @is_clear(bounce, place) {
      routes.push(Route { source: mirror.image_of(origin), share: mirror.reflect })
    }
  }

  routes
}
