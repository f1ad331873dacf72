// Adds up the slopes of every train along one row of the picture. Most of a run is spent here.
import math { pi }
import ./frame { Frame }
import ./wake { Wake }
import ./waves { Rings, positive_part }

// For each pixel, how much the water rises per meter toward the east and toward the north.
pub data Slopes { east: List<F32>, north: List<F32> }

// The first pixel is `first_east` and `north` meters from the train's origin.
simd fn add_rings(
  edit east_slopes: [F32],
  edit north_slopes: [F32],
  rings: Rings,
  first_east: F32,
  north: F32,
  pixel: F32,
) {
  require east_slopes.size == north_slopes.size

  for column in 0..i32(east_slopes.size) {
    east = first_east + F32(column) * pixel
    wave = rings.wave_at(east * east + north * north)

    // Waves fade out as they shrink to two pixels long, where they would turn into moiré.
    fineness = wave.wavenumber * (pixel * F32(1.0 / pi))
    visible = positive_part(1.0 - fineness * fineness)
    slope = wave.slope() * wave.per_distance * visible * visible
    east_slopes[Int(column)] += slope * east
    north_slopes[Int(column)] += slope * north
  }
}

pub fn slopes_of_row(wakes: [Wake], now: F64, frame: Frame, row: Int) -> Slopes {
  var east = List.filled(frame.width, F32(0)), north = List.filled(frame.width, F32(0))
  for wake in wakes {
    for train in wake.live_trains(now) {
      age = now - train.born
      reach = wake.band.fastest() * age
      north_of_origin = frame.place_of(0, row).y - train.origin.y
      if north_of_origin.abs() >= reach { continue }

      half_chord = (reach * reach - north_of_origin * north_of_origin).sqrt()
      (first, end) = frame.columns_near(train.origin, half_chord)
      add_rings(
        edit east[first..end],
        edit north[first..end],
        wake.band.rings(train.volume, F32(age)),
        F32(frame.place_of(first, row).x - train.origin.x),
        F32(north_of_origin),
        F32(frame.pixel),
      )
    }
  }

  Slopes { east, north }
}
