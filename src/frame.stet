// Which part of the river the picture shows. North is up.
import vectors { vec2 }
import ./course { Point }
import ./study { Study }

pub type Pixels = Int where 1 <= it <= 16_384

// `pixel` is a pixel's width in meters.
pub data Frame { center: Point, pixel: F64, width: Pixels, height: Pixels }

// Returns the place at the middle of a pixel.
pub fn Frame.place_of(self, column: Int, row: Int) -> Point {
  across = F64(column) + 0.5 - F64(@width) / 2.0
  up = F64(@height) / 2.0 - F64(row) - 0.5
  @center + vec2(across, up) * @pixel
}

// Returns how many pixels a place is from the picture's left and top edges.
pub fn Frame.position_of(self, place: Point) -> Point {
  offset = (place - @center) * (1.0 / @pixel)
  vec2(F64(@width) / 2.0 + offset.x, F64(@height) / 2.0 - offset.y)
}

// Returns the first column that a disk may touch, and the one after the last.
pub fn Frame.columns_near(self, place: Point, radius: F64) -> (Int, Int) {
  span(@position_of(place).x, radius / @pixel, @width)
}

pub fn Frame.rows_near(self, place: Point, radius: F64) -> (Int, Int) {
  span(@position_of(place).y, radius / @pixel, @height)
}

fn span(middle: F64, radius: F64, count: Pixels) -> (Int, Int) {
  ((middle - radius).to_int_clamped(0, count), (middle + radius).ceil().to_int_clamped(0, count))
}

// Returns the places that a picture should include, if the scene has no view of its own.
fn landmarks(study: Study) -> List<Point> {
  var places = study.snapshot.moorings.map(mooring => mooring.place())
  for wake in study.wakes {
    places.extend([wake.hull.bow, wake.hull.stern()])

    // Trains past half their lifetime are too faint to be worth the room.
    for train in wake.live_trains(study.snapshot.now + wake.band.lifetime / 2.0) {
      places.push(train.origin)
    }
  }

  places
}

pub fn Frame.of(study: Study, width: Pixels, height: Pixels) -> Frame {
  if study.snapshot.view is some(view) {
    return Frame { center: vec2(view.x, view.y), pixel: view.width / F64(width), width, height }
  }

  places = landmarks(study)
  var low = places.first() else vec2(0.0, 0.0), high = low
  for place in places { (low, high) = (low.min(place), high.max(place)) }

  // The margin leaves room for the wakes to spread, and for labels.
  longest = study.wakes.map(wake => wake.hull.length).max() else 30.0
  margin = 0.1 * (high - low).length() + longest
  size = high - low + vec2(margin, margin) * 2.0
  pixel = max(size.x / F64(width), size.y / F64(height))
  Frame { center: low.mix(high, 0.5), pixel, width, height }
}
