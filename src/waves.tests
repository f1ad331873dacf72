fn level(band: Band, age: F64, distance: F64) -> F64 {
  F64(band.rings(1.0, F32(age)).wave_at(F32(distance * distance)).level())
}

// Bessel's function J0, from its integral.
fn bessel(x: F64) -> F64 {
  count = 150
  var total = 0.0
  for step in 0..count {
    total += (x * (pi * (F64(step) + 0.5) / F64(count)).sin()).cos()
  }

  total / F64(count)
}

// Adds up standing waves of every length in the band. This knows nothing of how fast they travel.
fn exact_level(band: Band, age: F64, distance: F64) -> F64 {
  count = 1500
  width = band.highest / F64(count)
  var total = 0.0
  for step in 0..count {
    k = (F64(step) + 0.5) * width
    weight = max(1.0 - band.lowest / k, 0.0).powi(2) * (1.0 - k / band.highest).powi(4)
    total += weight * k * bessel(k * distance) * ((9.81 * k).sqrt() * age).cos() * width
  }

  total / tau * (1.0 - age / band.lifetime).powi(2)
}

test "a train is close to the exact sum of its waves" {
  band = Band { ..Band.of_hull(40.0), core: 0.0 }
  age = each(20.0, 21.0, 22.0, 27.0, 30.0)
  amplitude = F64(band.rings(1.0, F32(age)).wave_at(2500.0).amplitude)
  expect level(band, age, 50.0).is_near(exact_level(band, age, 50.0), amplitude / 10.0)
}

test "long waves pass a place before short ones" {
  band = Band.of_hull(30.0)
  var crests = List<F64>()
  for tenth in 1..1000 {
    [before, now, after] = [-1, 0, 1].map(step => level(band, F64(tenth + step) / 10.0, 100.0))
      else panic("three levels")
    if now > 0.0 and before < now and now >= after { crests.push(F64(tenth) / 10.0) }
  }

  expect crests.size > 20
  for index in 2..8 {
    expect crests[index] - crests[index - 1] < crests[index - 1] - crests[index - 2]
  }
}

test "the water is flat before a train is born, ahead of it, behind it and after it" (n: u8) {
  band = Band.of_hull(30.0)
  some_more = F64(n)
  expect level(band, -some_more, 10.0) == 0.0
  expect level(band, 10.0, band.fastest() * 10.0 + some_more) == 0.0
  expect level(band, 150.0, band.slowest() * 150.0 * some_more / 300.0) == 0.0
  expect level(band, band.lifetime + 0.01 + some_more, 500.0) == 0.0
}

test "the fast sine is close to the real one" {
  for step in -2000..2000 {
    turns = F64(step) / 997.0
    expect F64(sine_of_turns(F32(turns))).is_near((tau * turns).sin(), 1e-4)
  }
}
