// Embeds the picture in the sheet. librsvg refuses an attribute of over 10 MB, so a large picture
// goes in as several tiles, one below another.
import codec
import markup
import ./picture { Picture }
import ./png
import ./svg { sheet_width }

// Base64 makes this 8 MB.
const max_tile_bytes = 6_000_000

// A viewer smooths a tile's edges, so each has this many spare rows above and below its own. They
// are clipped off its top, and its bottom is under the next tile.
const spare_rows = 16

// librsvg's parser also gives up if it holds 10 MB of what it has read, and only a long run of
// plain text is sure to make it let go. It reads up to about 8,000 bytes ahead.
const breather = " ".repeat(16_384)

// `top` and `height` are in the sheet's units. They aren't rounded, or rows would shift.
fn image(width: Int, bytes: [u8], top: F64, height: F64) -> Html {
  pixels = Url.picture("data:image/png;base64,{codec.base64(png.encode(width, bytes))}")
    else panic("a PNG is a picture")
  "<image y=\"{top}\" width=\"{sheet_width}\" height=\"{height}\" preserveAspectRatio=\"none\" href=\"{pixels}\"/>\n{breather}\n"
}

// A thumbnail has one pixel for each square that's this many of the picture's across.
const thumbnail_scale = 16

// Returns the width and the bytes of a small copy.
fn thumbnail(picture: Picture) -> (Int, List<u8>) {
  (width, height) = (picture.frame.width, picture.frame.height)
  var bytes = List<u8>()
  for top in 0..height by thumbnail_scale {
    for left in 0..width by thumbnail_scale {
      (bottom, right) = (min(top + thumbnail_scale, height), min(left + thumbnail_scale, width))
      for channel in 0..3 {
        var total = 0
        for row in top..bottom {
          for column in left..right {
            total += Int(picture.bytes[3 * (row * width + column) + channel])
          }
        }

        bytes.push(u8(total / ((bottom - top) * (right - left))))
      }
    }
  }

  (width.ceil_div(thumbnail_scale), bytes)
}

pub fn render(picture: Picture) -> List<Html> {
  (width, height) = (picture.frame.width, picture.frame.height)
  zoom = svg.zoom(picture.frame)
  most_rows = max_tile_bytes / (3 * width + 1)
  if height <= most_rows {
    return [image(width, picture.bytes, 0.0, F64(height) * zoom)]
  }

  // Zoomed far out, the spare rows are thinner than a screen's pixel, and this shows between tiles.
  (small_width, small_bytes) = thumbnail(picture)
  var parts: List<Html> = [image(small_width, small_bytes, 0.0, F64(height) * zoom)]
  own_rows = most_rows - 2 * spare_rows
  for own_top in 0..height by own_rows {
    (top, bottom) = (max(own_top - spare_rows, 0), min(own_top + own_rows + spare_rows, height))
    bytes = picture.bytes[3 * width * top..3 * width * bottom]
    tile = image(width, bytes, F64(top) * zoom, F64(bottom - top) * zoom)
    parts.push("""
      <clipPath id="row{own_top}"><rect y="{F64(own_top) * zoom}" width="{sheet_width}" height="{F64(height) * zoom}"/></clipPath>
      <g clip-path="url(#row{own_top})">{tile}</g>

      """)
  }

  parts
}
