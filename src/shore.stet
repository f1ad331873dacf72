// All of the land's sides together, as the waves and the boats meet them.
import ./course { Point }
import ./land { Piece }
import ./mirror { Mirror, mirrors_of }
import ./segment { Segment }

// Each side has land on its left. Pieces may overlap, so it may have land on its right too.
pub data Shore { sides: List<Segment> = [], mirrors: List<Mirror> = [] }

pub fn Shore.of(pieces: [Piece]) -> Shore {
  // No side is left out, so none can be passed through.
  claim every piece in pieces {
    every side in piece.sides() {
      any kept in result.sides { identical(kept, side) }
    }
  }

  claim if pieces.is_empty() { result.sides.is_empty() }
  claim if pieces.all(piece => piece.reflect == 0.0) { result.mirrors.is_empty() }

  Shore { sides: pieces.flat_map(piece => piece.sides()), mirrors: mirrors_of(pieces) }
}

pub fn Shore.sides_near(self, place: Point, meters: F64) -> List<Segment> {
  @sides.filter(side => side.distance_to(place) <= meters)
}

// Returns whether a wave can go straight from one place on the water to another.
pub fn Shore.is_clear(self, from: Point, to: Point) -> Bool {
  way = Segment { from, to }
  not @sides.any(side => side.touches(way))
}

pub type Way = direct | echo

// A train arrives as it would over open water from `source`, times `share`.
pub data Route { way: Way, source: Point, share: F64 }

pub fn Route.direct(origin: Point) -> Route { Route { way: :direct, source: origin, share: 1.0 } }

pub fn Route.echo(origin: Point, mirror: Mirror) -> Route {
  Route { way: :echo, source: mirror.image_of(origin), share: mirror.reflect }
}

spec fn Shore.is_open(self, from: Point, to: Point) -> Bool {
  every side in @sides { not side.touches(Segment { from, to }) }
}

spec fn Shore.is_open_by(self, from: Point, turn: Point, to: Point) -> Bool {
  @is_open(from, turn) and @is_open(turn, to)
}

spec fn Shore.echoes_by(self, mirror: Mirror, origin: Point, place: Point) -> Bool {
  mirror.bounce(origin, place) is some(turn) and @is_open_by(origin, turn, place)
}

// The straight way between the two touches a side, and so does the way by each bounce.
pub spec fn Shore.shuts_off(self, from: Point, to: Point) -> Bool {
  not @is_open(from, to) and every mirror in @mirrors { not @echoes_by(mirror, from, to) }
}

spec fn Route.is_direct(self, origin: Point) -> Bool {
  @way is :direct and identical(@source, origin) and @share == 1.0
}

spec fn Route.is_echo(self, mirror: Mirror, origin: Point) -> Bool {
  @way is :echo
    and identical(@source, mirror.image_of(origin))
    and identical(@share, mirror.reflect)
}

// Returns each way that a train gets from where it was shed to a place, directly or by one bounce.
pub fn Shore.routes(self, origin: Point, place: Point) -> List<Route> {
  claim result.is_empty() == @shuts_off(origin, place)

  // Each route is the straight one or an echo, whose way touches no side.
  claim every route in result {
    (@is_open(origin, place) and route.is_direct(origin)) or any mirror in @mirrors {
      @echoes_by(mirror, origin, place) and route.is_echo(mirror, origin)
    }
  }

  // Every such way is a route.
  claim if @is_open(origin, place) { result.first() is some(route) and route.is_direct(origin) }

  claim every mirror in @mirrors {
    if @echoes_by(mirror, origin, place) {
      any route in result { route.is_echo(mirror, origin) }
    }
  }

  var routes = List<Route>()
  if @is_clear(origin, place) { routes.push(Route.direct(origin)) }
  for mirror in @mirrors {
    bounce = mirror.bounce(origin, place) else continue
    if @is_clear(origin, bounce) and @is_clear(bounce, place) {
      routes.push(Route.echo(origin, mirror))
    }
  }

  routes
}
