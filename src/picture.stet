// Paints the overhead picture.
import shading { Rgb, vec2 }
import ./figures
import ./foam
import ./frame { Frame }
import ./ground
import ./study { Study }
import ./surface { Slopes }
import ./water { Light }

// `bytes` has the red, green and blue of each pixel, row by row from the top.
pub data Picture { frame: Frame, bytes: List<u8> }

fn paint_row(study: Study, slopes: Slopes, frame: Frame, row: Int) -> List<Rgb> {
  light = Light.of(study.snapshot.sun)
  var colors = List.filled_by(frame.width, column => {
    water.color(vec2(slopes.east[column], slopes.north[column]), light)
  })

  for wake in study.wakes {
    foam.paint(edit colors, wake, study.shore, study.snapshot.now, frame, row)
  }

  ground.paint(edit colors, study.shore, frame, row)
  for wake in study.wakes {
    figures.paint_hull(edit colors, wake.hull, light, frame, row)
  }

  for mooring in study.snapshot.moorings {
    figures.paint_buoy(edit colors, mooring.place(), frame, row)
  }

  colors
}

// Each row is painted by itself, so the number of cores makes no difference to any pixel.
pub fn paint(study: Study, frame: Frame) -> Picture {
  (wakes, now) = (study.wakes[..], study.snapshot.now)
  among_land: List<Slopes>? = if study.shore.sides.is_empty() {
    none
  } else {
    surface.slopes_among_land(wakes, study.shore, now, frame)
  }

  row_size = 3 * frame.width
  var bytes = List.filled(row_size * frame.height, u8(0))
  bytes.parallel_chunks(row_size, (start, edit line) => {
    row = start / row_size
    slopes = if among_land is some(rows) {
      rows[row]
    } else {
      surface.slopes_of_row(wakes, now, frame, row)
    }

    for column, color in paint_row(study, slopes, frame, row) {
      channels = color.opaque().to_packed().le_bytes()
      line[3 * column..3 * column + 3].copy_from(channels[..3])
    }
  })

  Picture { frame, bytes }
}

pub fn Picture.ppm(self) -> List<u8> {
  concat(["P6\n{@frame.width} {@frame.height}\n255\n", @bytes])
}
