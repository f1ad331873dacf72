// Finds whether a boat has run aground, by following the same voyage that its wake is shed from.
import vectors { vec2 }
import ./course { Leg, Point, in_axes_of }
import ./hull { Hull }
import ./land { Piece }
import ./scene { Boat }
import ./segment { Segment, hair }
import ./shore { Shore }
import ./voyage { Pose }

// `time` is when the boat first touched the piece of land.
pub data Aground { boat: Text, piece: Text, time: F64 }

// A hull is taken to slide straight over no more than this share of its length.
const longest_slide = 0.001

// A touch is timed to within this many seconds.
const time_precision = 0.01

data Touch { time: F64, side: Segment }

pub fn keel_of(hull: Hull) -> Segment { Segment { from: hull.stern(), to: hull.bow } }

// A keel that's clear of a side can only come to touch it with an end of one or the other. Each
// end's whole way is tried, so no land is too thin or too small to be found.
fn slides_onto(from: Hull, to: Hull, side: Segment) -> Bool {
  own_keel = Segment { from: vec2(-from.length, 0.0), to: vec2(0.0, 0.0) }
  side.touches(keel_of(from))
    or side.touches(Segment { from: from.bow, to: to.bow })
    or side.touches(Segment { from: from.stern(), to: to.stern() })
    or [side.from, side.to].any(corner => {
      own_keel.touches(Segment {
        from: in_axes_of(from.heading, corner - from.bow),
        to: in_axes_of(to.heading, corner - to.bow),
      })
    })
}

// Searches part of the advance that begins at `start`, and halves it wherever land is near.
fn touch_between(from: Pose, to: Pose, start: Pose, leg: Leg, sides: [Segment]) -> Touch? {
  // A stern that skids can swing out and back with the track, and end near where it began.
  moved = max(
    (to.hull.bow - from.hull.bow).length(),
    (to.hull.stern() - from.hull.stern()).length(),
  ) + from.hull.length * leg.overshoot_bound(to.time - from.time)

  // A curve goes farther than the line between its ends, but in one step not twice as far.
  near = sides.filter(side => side.gap_to(keel_of(from.hull)) <= 2.0 * moved + hair)
  if near.is_empty() { return none }

  middle = from.time + (to.time - from.time) / 2.0
  can_halve = from.time < middle < to.time
  if moved <= longest_slide * from.hull.length or not can_halve {
    side = try near.first_where(side => slides_onto(from.hull, to.hull, side))
    if to.time - from.time <= time_precision or not can_halve {
      return Touch { time: from.time, side }
    }
  }

  var halfway = start
  halfway.sail_to(leg, middle)
  touch_between(from, halfway, start, leg, near) else touch_between(halfway, to, start, leg, near)
}

// The sides that a hull could touch in an advance that begins with its bow within a length of
// `center`.
data Vicinity { center: Point, sides: List<Segment> }

fn Vicinity.of(bow: Point, length: F64, shore: Shore) -> Vicinity {
  Vicinity { center: bow, sides: shore.sides_near(bow, 3.0 * length) }
}

fn Vicinity.keep_up(edit self, hull: Hull, shore: Shore) {
  if (hull.bow - @center).length() > hull.length {
    self = Vicinity.of(hull.bow, hull.length, shore)
  }
}

fn touch_on_course(boat: Boat, shore: Shore, now: F64) -> Touch? {
  var vicinity = Vicinity.of(boat.course[0].place(), boat.length, shore)
  _ = voyage.sail(
    boat,
    now,
    on_advance: (leg, from, to) => {
      vicinity.keep_up(from.hull, shore)

      // Failing ends the voyage at the first touch.
      if touch_between(from, to, from, leg, vicinity.sides) is some(touch) { fail touch }
    },
    on_step: (_, _) => {},
  ) catch touch {
    return touch
  }

  none
}

// `drawn` is the boat's hull as the picture shows it now. `shore` has the sides of these pieces.
pub fn find(boat: Boat, drawn: Hull, pieces: [Piece], shore: Shore, now: F64) -> Aground? {
  // A boat that's passed didn't start on land, and isn't drawn across any side.
  claim if result is none and not pieces.is_empty() {
    every piece in pieces { not land.encloses(piece.sides(), boat.course[0].place()) }
      and every side in shore.sides { not side.touches(keel_of(drawn)) }
  }

  if pieces.is_empty() { return none }
  start = boat.course[0]
  if pieces.first_where(piece => land.encloses(piece.sides(), start.place())) is some(piece) {
    return Aground { boat: boat.name, piece: piece.name, time: start.time }
  }

  under_hull = shore.sides.first_where(side => side.touches(keel_of(drawn)))
  touch =
    try (touch_on_course(boat, shore, now) else under_hull.map(side => Touch { time: now, side }))
  touched = pieces.first_where(piece => piece.sides().has(touch.side))
    else panic("each side is some piece's")
  Aground { boat: boat.name, piece: touched.name, time: touch.time }
}
