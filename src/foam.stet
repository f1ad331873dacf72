// The churned water that trails behind a hull. It shows where a boat went, and makes no waves.
import shading { Rgb, exp, random, smoothstep, srgb }
import vectors { vec2 }
import ./beam { Beam }
import ./course { Point }
import ./frame { Frame }
import ./shore { Shore }
import ./stretch { Stretch }
import ./wake { Wake }
import ./water { blend }
import ./waves { positive_part }

const white_water = srgb(0xeef6f2)

// Foam is gone after this share of the waves' lifetime.
const life_share = 0.3

// Smooth noise around 0 that's fixed to the river, with bumps of about this size in meters. Each
// square of that size has one round bump or dip at a random spot. Noise that blends values at the
// squares' corners, as `shading.noise` does, would show the squares.
fn grain(place: Point, size: F64) -> F32 {
  at = place * (1.0 / size)
  cell = at.map(x => x.floor())
  (column, row) = (whole(cell.x), whole(cell.y))
  within = (at - cell).to_f32()
  var total = F32(0)
  for east in -1..=1 {
    for north in -1..=1 {
      seed = ((column + east) *% 1_000_003 +% (row + north)) *% 3
      spot = vec2(F32(east) + random(seed), F32(north) + random(seed +% 1))
      nearness = positive_part(1.0 - (spot - within).length_squared())
      total += (random(seed +% 2) - 0.5) * nearness * nearness
    }
  }

  total
}

fn whole(x: F64) -> Int {
  x.to_int() else panic("a scene's ranges keep this small enough")
}

// Each hollow that the boat leaves is a patch that widens and thins. A fresh trail is about 1
// thick. A patch doesn't spread past land.
fn thickness_of_row(wake: Wake, shore: Shore, now: F64, frame: Frame, row: Int) -> List<F32> {
  var thickness = List.filled(frame.width, F32(0)), lit = List<Stretch>()
  length = wake.hull.length
  for train in wake.live_trains(now) {
    life_spent = (now - train.born) / (wake.band.lifetime * life_share)
    if train.volume >= 0.0 or life_spent >= 1.0 { continue }

    radius = (length * (0.07 + 0.16 * life_spent)).hypot(frame.pixel / 2.0)
    if (frame.place_of(0, row).y - train.origin.y).abs() > 3.0 * radius { continue }

    amount = F32(-train.volume * 26.0 / (length * radius * radius) * (1.0 - life_spent).powi(2))
    (first, end) = frame.columns_near(train.origin, 3.0 * radius)

    // The patch is square, and its last column may be up to a pixel farther out.
    beam = Beam.direct(shore, train.origin, 4.5 * radius + frame.pixel)
    beam.each_run(frame, row, first, end, edit lit, (from, to) => {
      for column in from..to {
        offset = (frame.place_of(column, row) - train.origin) * (1.0 / radius)
        thickness[column] += amount * exp(F32(-offset.length_squared()))
      }
    })
  }

  thickness
}

pub fn paint(edit colors: [Rgb], wake: Wake, shore: Shore, now: F64, frame: Frame, row: Int) {
  fleck = max(wake.hull.length / 90.0, frame.pixel)

  // Close up, the flecks fray into froth, which fades out as it gets too fine for the pixels.
  froth = 0.3 * smoothstep(1.5, 3.5, F32(fleck / frame.pixel))
  for column, thickness in thickness_of_row(wake, shore, now, frame, row) {
    if thickness == 0.0 { continue }
    place = frame.place_of(column, row)
    var mottle = 0.5 + 0.5 * grain(place, 1.3 * fleck) + 0.4 * grain(place, 4.1 * fleck)
    if froth > 0.0 { mottle += froth * grain(place, 0.5 * fleck) }
    cover =
      0.25 * min(thickness, 1.0) + 0.65 * smoothstep(0.0, 0.7, thickness * 3.0 * mottle * mottle)
    colors[column] = blend(colors[column], white_water, cover)
  }
}
