// What a gauge at one place would have recorded of one boat's waves.
import ./course { Point }
import ./shore { Shore, Way }
import ./voyage
import ./wake { Wake }
import ./waves { Band, Train }

// The waves that matter are several times slower than the shortest, so their crests are missed by
// a few percent at most.
const samples_per_shortest_period = 6.0

// Evenly spaced levels of the water, in meters.
pub data Spell { start: F64, interval: F64, levels: List<F32> }

// The water is flat between spells, so a long wait takes no room.
pub data Record { spells: List<Spell> }

pub fn Spell.time_of(self, sample: Int) -> F64 { @start + F64(sample) * @interval }

// Returns how many samples are taken up to this time, which may be just before the start.
fn Spell.count_by(self, time: F64) -> Int {
  ((time - @start) / @interval + 1.0).to_int() else panic("a scene's times are finite")
}

simd fn add_train(
  edit levels: [F32],
  band: Band,
  volume: F64,
  distance_squared: F32,
  first_age: F32,
  interval: F32,
) {
  for sample in 0..i32(levels.size) {
    rings = band.rings(volume, first_age + F32(sample) * interval)
    levels[Int(sample)] += rings.wave_at(distance_squared).level()
  }
}

// A train only matters from when its longest waves arrive until its shortest have passed. Returns
// those two ages, or none if it fades away first.
fn passage(band: Band, distance_squared: F64) -> (F64, F64)? {
  distance = (distance_squared + band.core * band.core).sqrt()
  arrives = distance / band.fastest()
  leaves = min(distance / band.slowest(), band.lifetime)
  if arrives >= leaves { none } else { (arrives, leaves) }
}

fn Record.scale(edit self, share: F32) {
  for edit spell in @spells {
    for edit level in spell.levels { level *= share }
  }
}

// Scales the levels down to another record's height, if they're higher.
fn Record.lower_to(edit self, limit: Extremes) {
  claim @extremes().height_mm() <= limit.height_mm()
  claim @spells.size == old @spells.size

  height = @extremes().height()
  if height > limit.height() { @scale(limit.height() / height) }

  // Rounding can leave them a hair higher, and that could be printed as a millimeter more.
  while @extremes().height_mm() > limit.height_mm() { @scale(1.0 - F32.epsilon()) }
}

// Adds up one boat's trains at one place, oldest first.
data Gauge {
  band: Band,
  place: Point,
  now: F64,
  timed_from: F64?,  // What its samples are timed from, if not from each spell's first train.
  record: Record = Record { spells: [] },  // It has every sample's time, and the direct waves.
  echoes: Map<Int, List<F32>> = Map(),  // These wait to be added to the spell at each position.
}

// The last sample decides the height of a wave that's still rising when a record ends. A train's
// birth depends on the waypoints, so a boat that sets off slowly is timed from when it did. A fast
// one isn't, which is an exception that NOTES.md gives.
fn Gauge.new(wake: Wake, place: Point, now: F64) -> Gauge {
  timed_from: F64? = if wake.first_move is some(leg) and voyage.is_slow(leg, wake.band) {
    leg.from.time
  } else {
    none
  }

  Gauge { band: wake.band, place, now, timed_from }
}

// Returns the position of the spell for a train that's born at this time. That's a new one if the
// last has ended.
fn Gauge.spell_for(edit self, born: F64) -> Int {
  if not (@record.spells.last() is some(last) and born <= last.time_of(last.levels.size)) {
    interval = @band.shortest_period() / samples_per_shortest_period
    origin = @timed_from else born
    start = origin + ((born - origin) / interval).ceil() * interval
    @record.spells.push(Spell { start, interval, levels: [] })
  }

  @record.spells.size - 1
}

// Adds a train as it comes over open water from its origin.
fn Gauge.add(edit self, train: Train, way: Way) {
  distance_squared = (@place - train.origin).length_squared()
  (arrives, leaves) = passage(@band, distance_squared) else return
  position = @spell_for(train.born)
  edit spell = @record.spells[position]
  first = spell.count_by(min(train.born + arrives, @now))
  end = spell.count_by(min(train.born + leaves, @now))
  (first_age, interval) = (F32(spell.time_of(first) - train.born), F32(spell.interval))
  spell.levels.grow_to(end, 0.0)

  edit levels = match way {
    :direct => spell.levels
    :echo => @echoes.get_or_insert(position, [])
  }

  levels.grow_to(end, 0.0)
  add_train(
    edit levels[first..end],
    @band,
    train.volume,
    F32(distance_squared),
    first_age,
    interval,
  )
}

// A boat's trains mostly cancel each other, so those that land lets through can add up to more than
// all of them would. So the direct waves are lowered to a limit, before the echoes are added.
fn Gauge.finish(take self, limit: Extremes) -> Record {
  claim result.spells.size == @record.spells.size
  claim if @echoes.is_empty() { result.extremes().height_mm() <= limit.height_mm() }

  var record = take @record
  record.lower_to(limit)
  for position, levels in @echoes {
    edit spell = record.spells[position]
    for sample, level in levels { spell.levels[sample] += level }
  }

  record
}

fn in_open_water(wake: Wake, place: Point, now: F64) -> Record {
  var gauge = Gauge(wake, place, now)
  for train in wake.trains {
    if train.born <= now { gauge.add(train, :direct) }
  }

  take gauge.record
}

// Records from the boat's first wave up to `now`, echoes included.
pub fn measure(wake: Wake, shore: Shore, place: Point, now: F64) -> Record {
  // A place that land shuts off from wherever the boat shed a train gets nothing from it.
  claim if wake.trains.all(train => shore.shuts_off(train.origin, place)) {
    result.spells.is_empty()
  }

  claim if shore.sides.is_empty() { identical(result, in_open_water(wake, place, now)) }
  claim if shore.mirrors.is_empty() {
    result.extremes().height_mm() <= in_open_water(wake, place, now).extremes().height_mm()
  }

  open = in_open_water(wake, place, now)
  if shore.sides.is_empty() { return open }

  var gauge = Gauge(wake, place, now)
  for train in wake.trains {
    invariant if shore.mirrors.is_empty() { gauge.echoes.is_empty() }

    // An echo has farther to come, so it's out of reach if the train is.
    if train.born > now or passage(wake.band, (place - train.origin).length_squared()) is none {
      continue
    }

    for route in shore.routes(train.origin, place) {
      arrival = Train { ..train, origin: route.source, volume: train.volume * route.share }
      gauge.add(arrival, route.way)
    }
  }

  gauge.finish(open.extremes())
}

// The highest and lowest levels, counting still water, and when the highest came.
pub data Extremes { crest: F32 = 0.0, trough: F32 = 0.0, crest_time: F64 = 0.0 }

spec fn Record.has_level(self, wanted: F32) -> Bool {
  any spell in @spells {
    any level in spell.levels { identical(level, wanted) }
  }
}

pub fn Record.extremes(self) -> Extremes {
  claim result.trough <= 0.0 <= result.crest

  // No sample is above the crest or below the trough, and each of those is a sample or still water.
  claim every spell in @spells {
    every level in spell.levels { not (level > result.crest or level < result.trough) }
  }

  claim result.crest == 0.0 or @has_level(result.crest)
  claim result.trough == 0.0 or @has_level(result.trough)

  var found = Extremes { crest_time: @spells.first()?.start else 0.0 }
  for spell in @spells {
    for sample, level in spell.levels {
      if level < found.trough { found.trough = level }
      if level > found.crest {
        found.crest = level
        found.crest_time = spell.time_of(sample)
      }
    }
  }

  found
}

// The wave height, from the highest crest to the lowest trough.
fn Extremes.height(self) -> F32 { @crest - @trough }

// The same, to the nearest millimeter.
pub fn Extremes.height_mm(self) -> Size {
  claim if 0.0 <= @crest <= 1000.0 and -1000.0 <= @trough <= 0.0 {
    (F64(result) - F64(@crest - @trough) * 1000.0).abs() <= 0.501
  }

  millimeters = (F64(@height()) * 1000.0).round()
  Size.of(millimeters.to_int() else panic("levels are finite"))
    else panic("a crest is above a trough")
}
