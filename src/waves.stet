// One wave train: the rings that spread over deep water from a sudden heap of it.
//
// A wave with wavenumber k carries its energy at sqrt(g / k) / 2, so long waves outrun short ones.
// After t seconds, those that have come r meters have k = g t² / 4r², and a heap of volume V has
// raised the water there by V k cos(k r) / (√2 π r). This is Cauchy and Poisson's result, as in
// Lamb's Hydrodynamics, section 255. No wake is drawn as such: it's what the trains add up to.
import math { pi, tau }
import ./course { Point }

const gravity = 9.81

// The volume is in cubic meters, and is negative for a hollow.
pub data Train { born: F64, origin: Point, volume: F64 }

// The waves that a hull can make, as wavenumbers in radians per meter, and how long they last.
// `core` is the size of the heap. It's added to every distance, so that none is 0.
pub data Band { lowest: F64, highest: F64, lifetime: F64, core: F64 }

// Everything scales with the hull's length, so that a model makes the same wake as its ship.
pub fn Band.of_hull(length: F64) -> Band {
  Band {
    lowest: 0.2 / length,
    highest: 160.0 / length,
    lifetime: 100.0 * (length / gravity).sqrt(),
    core: length / 25.0,
  }
}

pub fn group_speed(wavenumber: F64) -> F64 { (gravity / wavenumber).sqrt() / 2.0 }

pub fn Band.fastest(self) -> F64 { group_speed(@lowest) }
pub fn Band.slowest(self) -> F64 { group_speed(@highest) }
pub fn Band.shortest_period(self) -> F64 { tau / (gravity * @highest).sqrt() }

// A train at one age, in the form that the inner loops need.
pub data Rings { spread: F32, strength: F32, lowest: F32, per_highest: F32, core_squared: F32 }

// A train is flat before it's born, and fades to nothing over its lifetime.
pub inline fn Band.rings(self, volume: F64, age: F32) -> Rings {
  life_left = 1.0 - age * F32(1.0 / @lifetime)
  strength = F32(volume / (2.0.sqrt() * pi)) * life_left * life_left
  Rings {
    spread: F32(gravity / 4.0) * age * age,
    strength: if age > 0.0 and life_left > 0.0 { strength } else { 0.0 },
    lowest: F32(@lowest),
    per_highest: F32(1.0 / @highest),
    core_squared: F32(@core * @core),
  }
}

// The wave that is passing one place. Its phase is in turns, and `growth` is how much its amplitude
// rises per meter away from the train's origin.
pub data Wave { amplitude: F32, growth: F32, wavenumber: F32, phase: F32, per_distance: F32 }

pub inline fn Rings.wave_at(self, distance_squared: F32) -> Wave {
  per_distance = 1.0 / (distance_squared + @core_squared).sqrt()
  radians = @spread * per_distance
  wavenumber = radians * per_distance

  // The band's ends are tapered, since a sharp end would show as a ring.
  above_lowest = if wavenumber > @lowest { 1.0 - @lowest / wavenumber } else { 0.0 }
  below_highest = positive_part(1.0 - wavenumber * @per_highest)
  taper = above_lowest * below_highest * below_highest
  partly_tapered = @strength * wavenumber * per_distance * taper

  // These are derivatives. The wavenumber falls with the distance squared, and so the amplitude
  // before tapering falls with its cube.
  taper_growth = 2.0 * below_highest * (above_lowest * (2.0 - below_highest) - below_highest)
  growth = partly_tapered * (2.0 * taper_growth - 3.0 * taper) * per_distance
  Wave {
    amplitude: partly_tapered * taper,
    growth,
    wavenumber,
    phase: radians * F32(1.0 / tau),
    per_distance,
  }
}

// Returns how far the wave raises the water, in meters.
pub inline fn Wave.level(self) -> F32 { @amplitude * sine_of_turns(@phase + 0.25) }

// Returns the water's rise per meter away from the train's origin.
pub inline fn Wave.slope(self) -> F32 {
  @amplitude * @wavenumber * sine_of_turns(@phase) + @growth * sine_of_turns(@phase + 0.25)
}

pub inline fn positive_part(x: F32) -> F32 {
  if x > 0.0 { x } else { 0.0 }
}

// A polynomial that's within 0.0001 of sin(2π turns). Unlike `sin`, it can be vectorized.
inline fn sine_of_turns(turns: F32) -> F32 {
  x = turns - turns.round_half_even()
  square = x * x
  x * (0.25 - square) * (25.13217 + square * (-64.7929 + square * (66.2410 - square * 32.6180)))
}
