// The churned water that trails behind a hull. It shows where a boat went, and makes no waves.
import shading { Rgb, exp, noise, smoothstep, srgb }
import ./course { Point }
import ./frame { Frame }
import ./wake { Wake }
import ./water { blend }

const white_water = srgb(0xeef6f2)

// Foam is gone after this share of the waves' lifetime.
const life_share = 0.3

// Smooth noise from 0 to 1 that's fixed to the river, with bumps of about this size in meters. It
// repeats, since an F32 can't hold a map coordinate finely enough.
fn grain(place: Point, size: F64) -> F32 {
  noise((place * (1.0 / size)).map(x => (x + 8192.0).floor_mod(16384.0)).to_f32())
}

// Each hollow that the boat leaves is a patch that widens and thins. A fresh trail is about 1
// thick.
fn thickness_of_row(wake: Wake, now: F64, frame: Frame, row: Int) -> List<F32> {
  var thickness = List.filled(frame.width, F32(0))
  length = wake.hull.length
  for train in wake.live_trains(now) {
    life_spent = (now - train.born) / (wake.band.lifetime * life_share)
    if train.volume >= 0.0 or life_spent >= 1.0 { continue }

    radius = (length * (0.07 + 0.16 * life_spent)).hypot(frame.pixel / 2.0)
    if (frame.place_of(0, row).y - train.origin.y).abs() > 3.0 * radius { continue }

    amount = F32(-train.volume * 26.0 / (length * radius * radius) * (1.0 - life_spent).powi(2))
    (first, end) = frame.columns_near(train.origin, 3.0 * radius)
    for column in first..end {
      offset = (frame.place_of(column, row) - train.origin) * (1.0 / radius)
      thickness[column] += amount * exp(F32(-offset.length_squared()))
    }
  }

  thickness
}

pub fn paint(edit colors: [Rgb], wake: Wake, now: F64, frame: Frame, row: Int) {
  fleck = max(wake.hull.length / 90.0, frame.pixel)
  for column, thickness in thickness_of_row(wake, now, frame, row) {
    if thickness == 0.0 { continue }
    place = frame.place_of(column, row)
    mottle = 0.55 * grain(place, 1.3 * fleck) + 0.45 * grain(place, 4.1 * fleck)
    cover =
      0.25 * min(thickness, 1.0) + 0.65 * smoothstep(0.0, 0.7, thickness * 3.0 * mottle * mottle)
    colors[column] = blend(colors[column], white_water, cover)
  }
}
