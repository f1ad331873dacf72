// Adds up the slopes of every train along the rows of the picture. Most of a run is spent here.
import math { pi }
import parallel
import ./beam
import ./course { Point }
import ./frame { Frame }
import ./shore { Shore }
import ./stretch { Stretch }
import ./wake { Wake }
import ./waves { Band, Rings, Train, positive_part }

// For each pixel, how much the water rises per meter toward the east and toward the north.
pub data Slopes { east: List<F32>, north: List<F32> }

// The first pixel is `first_east` and `north` meters from the train's origin.
simd fn add_rings(
  edit east_slopes: [F32],
  edit north_slopes: [F32],
  rings: Rings,
  first_east: F32,
  north: F32,
  pixel: F32,
) {
  require east_slopes.size == north_slopes.size

  for column in 0..i32(east_slopes.size) {
    east = first_east + F32(column) * pixel
    wave = rings.wave_at(east * east + north * north)

    // Waves fade out as they shrink to two pixels long, where they would turn into moiré.
    fineness = wave.wavenumber * (pixel * F32(1.0 / pi))
    visible = positive_part(1.0 - fineness * fineness)
    slope = wave.slope() * wave.per_distance * visible * visible
    east_slopes[Int(column)] += slope * east
    north_slopes[Int(column)] += slope * north
  }
}

fn Slopes.flat(frame: Frame) -> Slopes {
  Slopes { east: List.filled(frame.width, F32(0)), north: List.filled(frame.width, F32(0)) }
}

// Returns the first of a row's columns that a train has had time to reach, and the one after the
// last.
fn columns_reached(train: Train, band: Band, now: F64, frame: Frame, row: Int) -> (Int, Int)? {
  reach = band.fastest() * (now - train.born)
  north_of_origin = frame.place_of(0, row).y - train.origin.y
  if north_of_origin.abs() >= reach { return none }
  frame.columns_near(train.origin, (reach * reach - north_of_origin * north_of_origin).sqrt())
}

fn Slopes.add(
  edit self,
  rings: Rings,
  origin: Point,
  frame: Frame,
  row: Int,
  first: Int,
  end: Int,
) {
  offset = (frame.place_of(first, row) - origin).to_f32()
  add_rings(
    edit @east[first..end],
    edit @north[first..end],
    rings,
    offset.x,
    offset.y,
    F32(frame.pixel),
  )
}

// This is for open water, where nothing has to be worked out for a train before its rows are.
pub fn slopes_of_row(wakes: [Wake], now: F64, frame: Frame, row: Int) -> Slopes {
  var slopes = Slopes.flat(frame)
  for wake in wakes {
    for train in wake.live_trains(now) {
      (first, end) = columns_reached(train, wake.band, now, frame, row) else continue
      rings = wake.band.rings(train.volume, F32(now - train.born))
      slopes.add(rings, train.origin, frame, row, first, end)
    }
  }

  slopes
}

// The beams of this many trains are kept at once, and serve every row.
const batch_size = 64

// Returns the slopes of every row. Each row adds its trains in order, however many cores there are.
pub fn slopes_among_land(wakes: [Wake], shore: Shore, now: F64, frame: Frame) -> List<Slopes> {
  var rows = List.filled(frame.height, Slopes.flat(frame))
  for wake in wakes {
    for batch in wake.live_trains(now).chunks(batch_size) {
      beams = parallel.map(batch, train => {
        beam.all_from(shore, train.origin, wake.band.fastest() * (now - train.born))
      })

      rows.parallel_chunks(1, (row, edit part) => {
        var lit = List<Stretch>()
        for index, train in batch {
          // An echo has farther to go, so it can't have reached any other columns.
          (first, end) = columns_reached(train, wake.band, now, frame, row) else continue
          rings = wake.band.rings(train.volume, F32(now - train.born))
          for each_beam in beams[index] {
            arriving = Rings { ..rings, strength: rings.strength * F32(each_beam.route.share) }
            each_beam.each_run(frame, row, first, end, edit lit, (from, to) => {
              part[0].add(arriving, each_beam.route.source, frame, row, from, to)
            })
          }
        }
      })
    }
  }

  rows
}
