// Paints the hulls and the mooring buoys over the water.
import shading { Rgb, black, srgb }
import vectors { vec2 }
import ./course { Point, in_axes_of }
import ./frame { Frame }
import ./hull { Hull }
import ./water { Light, blend }

const paintwork = srgb(0xf6f0e0)
const planks = srgb(0xb5804c)
const skylight = srgb(0x7fa3ad)
const funnel = srgb(0xb8372b)
const soot = srgb(0x24201f)
const buoy = srgb(0xff8a2a)

// Shapes are given by how far a point is outside them. A hull's are in boat lengths from its
// middle, with x toward the bow.

fn outside_hull(at: Point) -> F64 {
  bow_taper = max(at.x - 0.1, 0.0) / 0.4
  stern_taper = max(-at.x - 0.25, 0.0) / 0.25
  half_beam = 0.115 * (1.0 - bow_taper * bow_taper - 0.35 * stern_taper.powi(3))
  max(at.y.abs() - half_beam, at.x.abs() - 0.5)
}

fn outside_rounded_box(at: Point, half_size: Point, rounding: F64) -> F64 {
  (at.abs() - half_size).max(vec2(0.0, 0.0)).length() - rounding
}

fn outside_cabin(at: Point) -> F64 {
  outside_rounded_box(at + vec2(0.07, 0.0), vec2(0.22, 0.04), 0.03)
}

// `outside` is in pixels, and the edge is smoothed over one.
fn fill(edit color: Rgb, outside: F64, paint: Rgb, opacity: F64 = 1.0) {
  if outside < 0.5 {
    color = blend(color, paint, F32(min(0.5 - outside, 1.0) * opacity))
  }
}

pub fn paint_hull(edit colors: [Rgb], hull: Hull, light: Light, frame: Frame, row: Int) {
  (top, bottom) = frame.rows_near(hull.middle(), hull.length)
  if not (top <= row < bottom) { return }

  // What's at this offset toward the sun casts its shadow here.
  sunward = in_axes_of(hull.heading, light.toward.xy().to_f64()) * 0.045
  scale = hull.length / frame.pixel
  (first, end) = frame.columns_near(hull.middle(), hull.length)
  for column in first..end {
    offset = (frame.place_of(column, row) - hull.middle()) * (1.0 / hull.length)
    at = in_axes_of(hull.heading, offset)
    from_funnel = (at - vec2(0.06, 0.0)).length()
    edit color = colors[column]
    fill(edit color, outside_hull(at + sunward) * scale, black, 0.5)
    fill(edit color, (outside_hull(at) - 0.005) * scale, soot, 0.7)
    fill(edit color, outside_hull(at) * scale, paintwork)
    fill(edit color, (outside_hull(at) + 0.016) * scale, planks)
    fill(edit color, outside_cabin(at + sunward * 0.6) * scale, black, 0.4)
    fill(edit color, outside_cabin(at) * scale, paintwork)
    fill(
      edit color,
      outside_rounded_box(at + vec2(0.15, 0.0), vec2(0.09, 0.015), 0.008) * scale,
      skylight,
    )
    fill(edit color, (from_funnel - 0.034) * scale, funnel)
    fill(edit color, (from_funnel - 0.019) * scale, soot)
  }
}

// A buoy is a symbol, so its size follows the picture's and not the river's.
pub fn paint_buoy(edit colors: [Rgb], place: Point, frame: Frame, row: Int) {
  radius = F64(frame.width) / 250.0
  (first, end) = frame.columns_near(place, (2.0 * radius + 1.0) * frame.pixel)
  for column in first..end {
    distance = (frame.place_of(column, row) - place).length() / frame.pixel
    edit color = colors[column]
    fill(edit color, distance - 1.25 * radius, soot, 0.6)
    fill(edit color, distance - radius, paintwork)
    fill(edit color, distance - 0.7 * radius, buoy)
  }
}
