import ./helpers { block, boat, hooking_barge, piece, study_of }
import ./inputs { Hop, Jinks, Siting, Stride, course_of, jinking }
import ./land { Corner }
import ./wake

fn aground(boats: [Boat], pieces: [Piece], now: F64) -> Aground? {
  _ = study_of(boats, now, pieces) catch Aground(found) { return found }
  none
}

fn expect_touch_at(time: F64, given: Boat, pieces: [Piece]) {
  expect aground([given], pieces, time - 0.05) is none
  for now in [time + 0.05, 1e10] {
    expect aground([given], pieces, now) is some(found) and found.time.is_near(time, 0.02)
  }
}

// A triangle that's a millimeter across, with a corner at this place.
fn speck(place: Point) -> Piece {
  outline = [(0.0, 0.0), (0.001, 0.0), (0.0, 0.001)].map(((east, north)) => Corner {
    x: place.x + east,
    y: place.y + north,
  })

  Piece { name: "Speck", outline }
}

test "a bow that meets a bank, or only grazes a corner, is timed on any map" (siting: Siting) {
  belle = siting.boat(boat("a", 30.0, [(0, 0, 0), (40, 200, 0)]))
  for hit in [block("Bank", (101, -9), (500, 9)), piece("Point", [(101, 0), (110, 9), (90, 9)])] {
    expect_touch_at(siting.time(20.2), belle, [siting.piece(hit)])
  }
}

test "a boat may run along a quay with a millimeter to spare" (siting: Siting) {
  outline = [(-99.0, 0.001), (300.0, 0.001), (0.0, 50.0)].map(((x, y)) => Corner { x, y })
  belle = siting.boat(boat("a", 30.0, [(0, 0, 0), (40, 200, 0)]))
  expect aground([belle], [siting.piece(Piece { name: "Quay", outline })], siting.time(99.0))
    is none
}

test "a boat that starts on land, or across it, is aground once it has set out" {
  under = each(block("a", (-900, -900), (900, 900)), block("a", (-16, -1), (-15, 1)))
  belle = boat("Belle", 30.0, [(7, 0, 0), (40, each(0, 200), 0)])
  expect aground([belle], [under], 6.9) is none
  expect aground([belle], [under], each(7.0, 99.0))
    == Aground { boat: "Belle", piece: "a", time: 7.0 }
}

test "a slow drift can carry the middle of a hull over a speck of land" {
  barge = boat("a", 30.0, [(0, 0, 0), (20_000, 0, 2)])
  expect_touch_at(12_339.99, barge, [speck(vec2(-15.0, 1.234))])
}

test "a waiting boat lies along its heading, and along its first move only once that begins" {
  barge = Boat { ..boat("a", 30.0, [(0, 0, 0), (50, 0, 0), (90, 200, 0)]), heading: 0.0 }
  expect_touch_at(50.0, barge, [block("West", (-90, -90), (-6, 90))])
  south = block("South", (-90, -90), (90, -6))
  expect_touch_at(0.0, barge, [south])
  expect aground([Boat { ..barge, heading: none }], [south], 99.0) is none
}

test "a boat leaves a quay cleanly by a short move along it first, if its turn is gentle" {
  quay = [block("Quay", (-200, -2), (200, -50))]
  waiting: List<(F64, F64, F64)> = [(0, 0, 0), (10, 0, 0)]
  expect_touch_at(10.0, boat("a", 30.0, waiting + [(53, 90, 50)]), quay)
  expect aground([boat("a", 30.0, waiting + [(13, 5, 0), (53, 90, 50)])], quay, 60.0) is none
  expect aground([boat("a", 30.0, waiting + [(13, 5, 0), (53, 5, 100)])], quay, 60.0) is not none
}

test "a boat that backs can run aground stern first" {
  ferry = boat("a", 30.0, [(0, 0, 0), (20, 100, 0), (60, -100, 0)])
  expect_touch_at(44.0, ferry, [block("Bank", (-90, -9), (-50, 9))])
}

test "in a short, sharp turn, the stern hits a pier that it sweeps to the north of the bow" {
  pace = each(1.0, 4.0)
  barge = hooking_barge(each(60.0, 150.0), pace)
  expect aground([barge], [block("Pier", (0, 40), (3, 43))], 999.0) is some(found)
    and 100.0 < found.time * pace < 102.0
}

test "of several boats and pieces, the first to touch are named" {
  boats = [boat("Ark", 9.0, [(0, 0, 0), (40, 90, 0)]), boat("Wren", 9.0, [(0, 0, 9), (9, 90, 9)])]
  pieces = [block("Far", (60, -50), (70, 50)), block("Near", (40, -50), (50, 50))]
  expect aground(boats, pieces, 40.0) is some(found)
    and (found.boat, found.piece) == ("Wren", "Near")
}

// Each hop may be made a short one. Those make waits, drifts, skids and reversals.
type Wanders = List<(Hop, Bool)> where 1 <= it.size <= 4

fn wanderer(hops: [(Hop, Bool)]) -> Boat {
  strides = hops.map(((hop, is_short)) => Stride {
    seconds: 2.0 + F64(hop.ticks % 20),
    offset: hop.offset() * if is_short { 0.02 } else { 0.5 },
  })

  Boat { name: "a", length: 30.0, course: course_of(strides), heading: 20.0 }
}

fn drawn_at(given: Boat, now: F64) -> Hull { study_of([given], now).wakes[0].hull }

// Both before and after the time, the keel gets clear of the place before it's over it by one slide
// of 3 cm. Either only an end of it is over the place, or it's clear on the same side both times.
fn only_grazes(given: Boat, place: Point, time: F64) -> Bool {
  // The place is seen for up to a second each way, and most often near the time itself.
  ways = [-1.0, 1.0].map(way => List.filled_by(100, n => {
    hull = drawn_at(given, max(time + way * (F64(n) / 100.0).powi(3), 0.0))
    vec2(hull.heading.dot(place - hull.bow), hull.heading.cross(place - hull.bow))
  }))

  keel = Segment { from: vec2(-given.length, 0.0), to: vec2(0.0, 0.0) }
  by_an_end = [keel.from, keel.to].any(end => ways.all(seen => {
    seen.first_where(at => keel.distance_to(at) > 0.001 or (at - end).length() > 0.03) is some(at)
      and (at - end).length() <= 0.03
  }))

  by_an_end or [-1.0, 1.0].any(side => ways.all(seen => {
    seen.first_where(at => at.y * side > 0.001 or at.y * side < -0.03) is some(at)
      and at.y * side > 0.0
  }))
}

// `moment` runs from 0 at the course's start to 255 at its end.
fn time_of(given: Boat, moment: u8) -> F64 {
  given.course[given.course.size - 1].time * F64(moment) / 255.0
}

// `part` runs from 0 at the bow to 255 at the stern.
fn expect_speck_grounds(given: Boat, time: F64, part: u8) {
  hull = drawn_at(given, time)
  place = hull.bow.mix(hull.stern(), F64(part) / 255.0)

  // The speck is centered on that place.
  rock = speck(place - vec2(0.0003, 0.0003))
  touch = aground([given], [rock], 1e4)

  // NOTES.md says that the time is found to 0.01 s, and README.md that a graze may go either way.
  expect (touch is some(first) and first.time <= time + 0.01) or only_grazes(given, place, time)
  found = touch else return

  // The hull was really there at about the time that's given.
  expect List
    .filled_by(12, n => found.time + F64(n) * 0.001)
    .any(then => keel_of(drawn_at(given, then)).distance_to(place) < 0.15)
}

test "a speck under any part of a hull, as it's ever drawn, grounds it by then and for good" (
  hops: Wanders,
  moment: u8,
  part: u8,
) {
  given = wanderer(hops)
  expect_speck_grounds(given, time_of(given, moment), part)
}

// Long searches found these. At each moment, that part of the keel is within millimeters of where
// it turns back.
const grazes: List<(List<(u8, i8, i8, Bool)>, u8, u8)> = [
  ([(44, -61, 91, false), (187, 68, 66, true), (183, 0, 0, false)], 119, 35),
  ([(33, -87, 61, false), (2, 38, 33, false), (208, -48, 37, false)], 208, 112),
  ([(122, -20, -50, false), (198, 27, -11, false)], 128, 140),
  ([(222, -52, 8, false), (106, -31, -105, true), (238, 0, 0, false)], 56, 124),
  ([(0, 1, 2, false), (0, 2, 1, false), (0, 0, 1, false)], 201, 0),
  ([(81, 113, 114, false), (248, 93, -82, true)], 136, 149),
]

fn grazing(legs: [(u8, i8, i8, Bool)]) -> Boat {
  wanderer(legs.map(((ticks, east, north, is_short)) => (Hop { ticks, east, north }, is_short)))
}

test "a speck that a keel passes by millimeters in a skid is hit or only grazed" {
  (legs, moment, part) = each(grazes)
  given = grazing(legs)
  expect_speck_grounds(given, time_of(given, moment), part)
}

// Random specks seldom fall where a keel turns back, which is where too long a slide would miss
// one.
test "a speck at any depth inside such a skid is hit, once that's more than a graze" {
  (legs, moment, part) = each(grazes)
  given = grazing(legs)
  for earlier in 1..=20 {
    time = time_of(given, moment) - 0.002 * F64(earlier)
    for along in [part, 250] { expect_speck_grounds(given, time, along) }
  }
}

test "a stake that a skidding keel passes by 12 cm is hit" {
  tug = boat("Tug", 30.0, [(0, 0, 0), (2, -10, 12), (8, 35, 28), (18, 24, 41)])
  expect_touch_at(12.7, tug, [speck(vec2(38.31, 27.29))])
}

test "a wall only grounds a boat that's drawn within 5 mm of it" (hops: Wanders) {
  set_time_limit(120s)
  given = wanderer(hops)
  end = given.course[hops.size].time
  reaches = List.filled_by(201, n => {
    hull = drawn_at(given, end * F64(n) / 200.0)
    max(hull.bow.y, hull.stern().y)
  })

  farthest = reaches.max() else 0.0
  outline =
    [(-900.0, 0.01), (900.0, 0.01), (0.0, 90.0)].map(((x, y)) => Corner { x, y: farthest + y })

  // A hull may go farther between those moments, but then it has to be drawn there.
  if aground([given], [Piece { name: "Wall", outline }], end) is some(found) {
    expect List
      .filled_by(101, n => drawn_at(given, found.time + F64(n) * 1e-4))
      .any(hull => max(hull.bow.y, hull.stern().y) > farthest + 0.005)
  }
}

test "no train is shed from land, even by a boat that creeps around a tight turn" (
  hops: Wanders,
  pick: u16,
) {
  // Each of these legs is one step, and shorter than a 30 m hull is taken to slide straight over.
  creeping = boat("a", 30.0, [(0, 0, 0), (0.01, 0.01, 0), (0.02, 0.01, 0.01)])
  for given in [wanderer(hops), creeping] {
    trains = wake.shed(given, 1e4).trains
    if trains.is_empty() { continue }
    train = trains[Int(pick) % trains.size]
    expect aground([given], [speck(train.origin)], 1e4) is some(found) and found.time <= train.born
  }
}

test "in any tight maneuver, a boat that's refused at one moment is refused at every later one" (
  jinks: Jinks,
  leg: u8,
) {
  given = jinking(jinks)
  at = 1 + Int(leg) % jinks.size
  (from, to) = (given.course[at].time, given.course[at + 1].time)
  times = List.filled_by(25, step => from + (to - from) * F64(step) / 24.0)
  hulls = times.map(time => drawn_at(given, time))

  // A hull that swings out and back is likeliest to be missed, so each rock is at a far point.
  for step in 1..24 {
    (before, hull, after) = (hulls[step - 1], hulls[step], hulls[step + 1])
    swing = before.heading.cross(hull.heading)
    if step != 12 and swing * hull.heading.cross(after.heading) >= 0.0 { continue }

    // The stern goes past the rock by twice what README.md allows for a graze.
    passed = hulls[..step].last_where(other => other.heading.cross(hull.heading).abs() > 0.005)
      else continue
    place = hull.bow.mix(hull.stern(), 0.9).mix(passed.bow.mix(passed.stern(), 0.9), 0.5)
    if aground([given], [speck(place)], times[step]) is none { continue }
    for later in times[step..] + [1e4] {
      expect aground([given], [speck(place)], later) is not none
    }
  }
}
