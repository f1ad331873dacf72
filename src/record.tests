import vectors { vec2 }
import ./course { Waypoint }
import ./helpers { block, boat, plain_level }
import ./scene { Boat }
import ./wake { shed }

fn passing(length: F64, now: F64) -> Wake {
  shed(boat("a", length, [(0, 0, 0), (40, 200, 0)]), now)
}

fn height_at(length: F64, y: F64, now: F64) -> Int {
  measure(passing(length, now), Shore {}, vec2(100.0, y), now).extremes().height_mm()
}

test "a record agrees with the plain sum of every train" (x: u8, y: i8, now: u8) {
  wake = passing(30.0, F64(now))
  place = vec2(F64(x), F64(y))
  for spell in measure(wake, Shore {}, place, F64(now)).spells {
    expect spell.time_of(spell.levels.size - 1) <= F64(now) + 1e-9
    for sample in 0..spell.levels.size by 7 {
      expected = plain_level(wake, place, spell.time_of(sample))
      expect F64(spell.levels[sample]).is_near(expected, 1e-4)
    }
  }
}

test "a record leaves out no waves, before, between or after its spells" (x: u8, y: i8, now: u16) {
  ferry = boat("a", 30.0, [(0, 0, 0), (20, 100, 0), (400, 100, 0), (420, 200, 30)])
  (place, end) = (vec2(F64(x), F64(y)), F64(now % 700))
  wake = shed(ferry, end)
  spells = measure(wake, Shore {}, place, end).spells
  for second in 0..=Int(now % 700) {
    time = F64(second)
    is_recorded = spells.any(spell => spell.start <= time <= spell.time_of(spell.levels.size))
    if not is_recorded { expect plain_level(wake, place, time).abs() < 1e-6 }
  }
}

test "the height is close to one from much finer samples" {
  wake = passing(30.0, 70.0)
  y = each(10.0, 40.0)
  levels = List.filled_by(3500, step => plain_level(wake, vec2(100.0, y), F64(step) / 50.0))
  expected = ((levels.max() else 0.0) - (levels.min() else 0.0)) * 1000.0
  expect F64(height_at(30.0, y, 70.0)).is_near(expected, expected * 0.03)
}

test "waves are lower from a smaller boat and farther away, and absent before they arrive" {
  expect 200 < height_at(30.0, 40.0, 100.0) < 400
  expect height_at(6.0, 40.0, 100.0) < height_at(30.0, 40.0, 100.0)
  expect height_at(30.0, 120.0, 100.0) < height_at(30.0, 40.0, 100.0)
  expect height_at(30.0, 40.0, 2.0) == 0
  expect height_at(30.0, 5000.0, 1000.0) == 0
}

test "a second pass after a wait of years is recorded, and the wait isn't" {
  later = 1e9
  ferry = boat("a", 30.0, [(0, 0, 0), (30, 60, 0), (later, 60, 0), (later + 20.0, 160, 0)])
  record = measure(shed(ferry, 2e9), Shore {}, vec2(100.0, 20.0), 2e9)
  expect record.spells.size == 2
  expect record.extremes().crest_time > later
}

test "the height runs from the highest crest to the lowest trough" {
  first = Spell { start: 10.0, interval: 0.5, levels: [0.1, -0.25, 0.2] }
  second = Spell { start: 50.0, interval: 0.5, levels: [0.0, 0.5, -0.1] }
  extremes = Record { spells: [first, second] }.extremes()
  expect (extremes.height_mm(), extremes.crest_time) == (750, 50.5)
}

test "beside a wall, a record is the boat's waves plus its mirror image's, times the reflect" (
  x: u8,
  y: u8,
) {
  (wake, place) = (passing(30.0, 60.0), vec2(F64(x), F64(y) / 4.0 - 19.9))
  image = shed(boat("a", 30.0, [(0, 0, -40), (40, 200, -40)]), 60.0)
  shore = Shore.of([block("Wall", (-900, -90), (900, -20), 0.8)])
  [spell] = measure(wake, shore, place, 60.0).spells else panic("expected one spell")
  for sample in 0..spell.levels.size by 7 {
    time = spell.time_of(sample)
    expected = plain_level(wake, place, time) + 0.8 * plain_level(image, place, time)
    expect F64(spell.levels[sample]).is_near(expected, 1e-4)
  }
}

// By the first claim of `Shore.routes`, having no route shows that `measure`'s first claim applies.
test "a walled pool is shut off from a boat, and records nothing" {
  pool = Shore.of([
    block("North", (90, 40), (110, 41), 1.0),
    block("South", (90, 19), (110, 20), 1.0),
    block("East", (110, 19), (111, 41), 0.5),
    block("West", (89, 19), (90, 41)),
  ])
  (wake, place) = (passing(30.0, 60.0), vec2(100.0, 30.0))
  expect wake.trains.all(train => pool.routes(train.origin, place).is_empty())
  expect measure(wake, pool, place, 60.0).spells.is_empty()
  expect not measure(wake, Shore {}, place, 60.0).spells.is_empty()
}

// A pile that stands between a boat's track and a mooring, and is this many meters across.
data Pile { x: u8, y: Offshore, size: Offshore }
type Offshore = Int where 1 <= it <= 12
type Piles = List<Pile> where 1 <= it.size <= 3

fn height_of(levels: [F64]) -> F64 {
  max(levels.max() else 0.0, 0.0) - min(levels.min() else 0.0, 0.0)
}

test "direct waves are scaled down to open water's height, and echoes are added as they are" (
  piles: Piles,
  x: u8,
  now: u8,
  is_slow: Bool,
  has_wall: Bool,
) {
  (place, end) = (vec2(F64(x) / 4.0 + 20.0, 30.0), 70.0 - F64(now) / 4.0)
  wake = shed(boat("a", 30.0, [(0, 0, 0), (if is_slow { 40 } else { 16 }, 80, 0)]), end)
  var pieces = piles.map(pile => {
    west = 20 + Int(pile.x) / 4
    block("Pile", (west, pile.y), (west + pile.size, pile.y + pile.size))
  })

  if has_wall { pieces.push(block("Wall", (-900, 35), (900, 90), 0.6)) }
  shore = Shore.of(pieces)
  var direct = Wake { ..wake, trains: [] }, echoes = copy direct
  for train in wake.trains {
    for route in shore.routes(train.origin, place) {
      edit arriving = if route.source == train.origin { direct } else { echoes }
      arriving.trains.push(Train {
        ..train,
        origin: route.source,
        volume: train.volume * route.share,
      })
    }
  }

  open = measure(wake, Shore {}, place, end).extremes()
  record = measure(wake, shore, place, end)
  if not has_wall { expect record.extremes().height_mm() <= open.height_mm() }

  spell = record.spells.first() else return
  levels = List.filled_by(spell.levels.size, at => plain_level(direct, place, spell.time_of(at)))
  limit = F64(open.crest - open.trough)
  share = if height_of(levels) > limit { limit / height_of(levels) } else { 1.0 }
  for sample in 0..spell.levels.size by 7 {
    expected = share * levels[sample] + plain_level(echoes, place, spell.time_of(sample))
    expect F64(spell.levels[sample]).is_near(expected, 1e-4)
  }
}

// A straight, steady run to the east. `pace` is its Froude number in hundredths, which is about 28
// for the slower of the examples' boats. `tenths` are of the boat's length.
data SteadyRun { size: u8, pace: Pace, tenths: Tenths }
type Pace = Int where 1 <= it <= 60
type Tenths = Int where 2 <= it <= 15

fn SteadyRun.length(self) -> F64 { [30.0, 1000.0, 100.0, 6.0][Int(@size) % 4] }
fn SteadyRun.meters(self) -> F64 { @length() * F64(@tenths) / 10.0 }
fn SteadyRun.seconds(self) -> F64 { @meters() / (F64(@pace) / 100.0 * (9.81 * @length()).sqrt()) }

// The legs are alike if `unevenness` is 0, and otherwise they're long and short by turns.
fn SteadyRun.with_legs(self, count: Int, unevenness: F64) -> Boat {
  course = List.filled_by(count + 1, at => {
    done = (F64(at) + if at % 2 == 1 and at < count { unevenness } else { 0.0 }) / F64(count)
    Waypoint { time: @seconds() * done, x: @meters() * done, y: 0.0 }
  })

  Boat { name: "a", length: @length(), course }
}

test "a straight, steady run has the same heights, however many waypoints it has" (
  run: SteadyRun,
  legs: u16,
  unevenness: u8,
  along: u8,
  off: u8,
  moment: u8,
) {
  set_time_limit(120s)
  length = run.length()
  boats = [run.with_legs(1, 0.0), run.with_legs(2 + Int(legs) % 1500, F64(unevenness % 4) / 4.0)]
  if boats.any(given => course.legs(given.course, length).any(leg => leg.is_drift())) { return }

  // Moorings crowd toward the track, from behind the first stern to beyond the last bow.
  x = (run.meters() + 1.4 * length) * F64(along) / 255.0 - 1.2 * length
  places = [vec2(x, length * (F64(off) / 255.0).powi(3)), vec2(x, 0.0), vec2(run.meters(), 0.0)]

  // NOTES.md says why a report can't end in mid-wave for a fast boat, or just after a start.
  band = Band.of_hull(length)
  var ends: List<F64> = [run.seconds() + band.lifetime]
  if run.pace <= 23 {
    for time in [run.seconds(), run.seconds() * F64(moment) / 255.0] {
      ends.push(max(time, band.shortest_period()))
    }
  }

  for end in ends {
    wakes = boats.map(given => shed(given, end))
    for place in places {
      heights = wakes.map(wake => F64(measure(wake, Shore {}, place, end).extremes().height()))
      expect heights[0].is_near(heights[1], max(0.15 * max(heights[0], heights[1]), 0.001))
    }
  }
}
