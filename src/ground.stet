// Paints the land over the water.
import shading { Rgb, srgb }
import vectors { vec2 }
import ./frame { Frame }
import ./shore { Shore }
import ./water { blend }

const meadow = srgb(0xb0a868)

// A row of pixels is measured along this many lines, so that the shoreline is smooth.
const lines_per_row = 16

// Returns where land starts and ends along a line from west to east. Pieces that touch or overlap
// are counted together, so no seam shows between them.
fn stretches_at(shore: Shore, y: F64) -> List<(F64, F64)> {
  var crossings = List<(F64, Int)>()
  for side in shore.sides {
    if side.crossing(y) is some(x) {
      crossings.push((x, if side.to.y < side.from.y { 1 } else { -1 }))
    }
  }

  crossings.sort_by(((x, _)) => x)
  var stretches = List<(F64, F64)>(), depth = 0, start = 0.0
  for (x, step) in crossings {
    if depth == 0 { start = x }
    depth += step
    if depth == 0 { stretches.push((start, x)) }
  }

  stretches
}

// Returns the share of each pixel that's land.
fn cover_of_row(shore: Shore, frame: Frame, row: Int) -> List<F64> {
  var cover = List.filled(frame.width, 0.0)
  for line in 0..lines_per_row {
    y = frame.place_of(0, row).y + ((F64(line) + 0.5) / F64(lines_per_row) - 0.5) * frame.pixel
    for (west, east) in stretches_at(shore, y) {
      (left, right) = (frame.position_of(vec2(west, y)).x, frame.position_of(vec2(east, y)).x)
      for column in left.to_int_clamped(0, frame.width)..right.ceil()
          .to_int_clamped(0, frame.width) {
        cover[column] += (min(right, F64(column + 1)) - max(left, F64(column))) / F64(lines_per_row)
      }
    }
  }

  cover
}

pub fn paint(edit colors: [Rgb], shore: Shore, frame: Frame, row: Int) {
  if shore.sides.is_empty() { return }
  for column, share in cover_of_row(shore, frame, row) {
    if share > 0.0 { colors[column] = blend(colors[column], meadow, F32(share)) }
  }
}
