// A scene as it stands at one moment. Everything that's drawn or reported is made from this, so
// nothing can depend on the order of the boats or the land in the file, or on the waypoints that
// are left out here.
part snapshot_lemmas

import ./land { Piece }
import ./scene { Boat, Course, Fleet, Mooring, Scene, Sun, View }

// `boats` has those that have set out, in order of name, each with only its course so far.
// `land` is in order of name too.
pub data Snapshot {
  now: F64,
  sun: Sun,
  view: View?,
  moorings: List<Mooring>,
  boats: List<Boat>,
  land: List<Piece>,
}

// Returns the waypoints up to the one that the boat is steering for, or has just reached.
fn course_so_far(waypoints: Course, now: F64) -> Course {
  target = waypoints.find_where(waypoint => waypoint.time >= now) else return waypoints
  copy waypoints[..=max(target, 1)]
}

fn boat_so_far(boat: Boat, now: F64) -> Boat? {
  claim (result is none) == (boat.course[0].time > now)
  claim if result is some(kept) { is_boat_so_far(kept, boat, now) }

  if boat.course[0].time > now { return none }
  Boat { ..boat, course: course_so_far(boat.course, now) }
}

// A sum of floats depends on its order, and so does which of two hulls is drawn on top.
fn in_name_order(boats: [Boat]) -> List<Boat> { boats.sorted_by(boat => boat.name[..]) }

fn land_in_order(pieces: [Piece]) -> List<Piece> { pieces.sorted_by(piece => piece.name[..]) }

// `kept` has the boat's name, length and heading, and the start of its course. That has every leg
// that the boat has begun.
pub spec fn is_boat_so_far(kept: Boat, boat: Boat, now: F64) -> Bool {
  kept.name == boat.name
    and identical(kept.length, boat.length)
    and identical(kept.heading, boat.heading)
    and kept.course.size <= boat.course.size
    and every index in 0..kept.course.size { identical(kept.course[index], boat.course[index]) }
    and every index in 1..boat.course.size {
      if boat.course[index - 1].time < now { index < kept.course.size }
    }
}

pub fn Snapshot.of(given: Scene, now: F64) -> Snapshot {
  claim identical(result.now, now) and identical(result.moorings, given.moorings)
  claim identical(result.sun, given.sun) and identical(result.view, given.view)
  claim is_permutation(result.land, given.land)

  // No boat that has set out is lost, and nor is its length or any of its course so far.
  claim every boat in given.boats {
    if boat.course[0].time <= now {
      any kept in result.boats { is_boat_so_far(kept, boat, now) }
    }
  }

  // There are no other boats, and none is there twice.
  claim every kept in result.boats {
    any boat in given.boats {
      not (boat.course[0].time > now) and is_boat_so_far(kept, boat, now)
    }
  }

  claim every later in 0..result.boats.size {
    every earlier in 0..later { result.boats[earlier].name < result.boats[later].name }
  }

  proof kept_boats_are_given(given.boats, now)
  boats = in_name_order(given.boats.filter_map(boat => boat_so_far(boat, now)))
  Snapshot {
    now,
    sun: given.sun,
    view: given.view,
    moorings: given.moorings,
    boats,
    land: land_in_order(given.land),
  }
}

spec fn same_but_for_boats_and_land(a: Scene, b: Scene) -> Bool {
  identical(a.sun, b.sun) and identical(a.view, b.view) and identical(a.moorings, b.moorings)
}

// Reordering the boats or the pieces of land changes nothing.
pub proof fn order_is_ignored(a: Scene, b: Scene, now: F64) {
  require same_but_for_boats_and_land(a, b), is_permutation(a.boats, b.boats)
  require is_permutation(a.land, b.land)

  claim identical(Snapshot.of(a, now), Snapshot.of(b, now))

  sorted_boats_agree(a, b, now)
  sorted_land_agrees(a, b)
}

// Either neither boat has set out, or they're the same up to a waypoint that isn't behind them yet.
spec fn same_until(a: Boat, b: Boat, now: F64) -> Bool {
  (a.course[0].time > now and b.course[0].time > now)
    or identical(a, b)
    or (a.name == b.name
      and identical(a.length, b.length)
      and identical(a.heading, b.heading)
      and any last in 1..min(a.course.size, b.course.size) {
        a.course[last].time >= now
          and every index in 0..=last { identical(a.course[index], b.course[index]) }
      })
}

// Changing, adding or removing waypoints beyond the one that a boat is steering for changes
// nothing.
pub proof fn future_is_ignored(a: Scene, b: Scene, now: F64) {
  require same_but_for_boats_and_land(a, b), identical(a.land, b.land), a.boats.size == b.boats.size
  require every index in 0..a.boats.size { same_until(a.boats[index], b.boats[index], now) }

  claim identical(Snapshot.of(a, now), Snapshot.of(b, now))

  prove every index in 0..a.boats.size {
    identical(boat_so_far(a.boats[index], now), boat_so_far(b.boats[index], now))
  }
}
