// A scene as it stands at one moment. Everything that's drawn or reported is made from this, so
// nothing can depend on the boats' order in the file, or on the waypoints that are left out here.
import ./scene { Boat, Course, Mooring, Scene, Sun, View }

// `boats` has those that have set out, in order of name, each with only its course so far.
pub data Snapshot { now: F64, sun: Sun, view: View?, moorings: List<Mooring>, boats: List<Boat> }

// Returns the waypoints up to the one that the boat is steering for, or has just reached.
fn course_so_far(waypoints: Course, now: F64) -> Course {
  target = waypoints.find_where(waypoint => waypoint.time >= now) else return waypoints
  copy waypoints[..=max(target, 1)]
}

fn boat_so_far(boat: Boat, now: F64) -> Boat? {
  if boat.course[0].time > now { return none }
  Boat { ..boat, course: course_so_far(boat.course, now) }
}

// A sum of floats depends on its order, and so does which of two hulls is drawn on top.
fn in_name_order(boats: [Boat]) -> List<Boat> { boats.sorted_by(boat => boat.name[..]) }

pub fn Snapshot.of(given: Scene, now: F64) -> Snapshot {
  boats = in_name_order(given.boats).filter_map(boat => boat_so_far(boat, now))
  Snapshot { now, sun: given.sun, view: given.view, moorings: given.moorings, boats }
}
