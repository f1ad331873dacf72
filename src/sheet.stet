// The SVG sheet: the picture, with names and a scale over it, and the moorings' records below.
import markup
import ./chart
import ./course { Point }
import ./frame { Frame }
import ./key { Key }
import ./picture { Picture }
import ./report
import ./study { Study }
import ./svg { margin, number, sheet_width, zoom }
import ./tiles
import ./wrap

fn picture_height(frame: Frame) -> F64 { F64(frame.height) * zoom(frame) }

type Side = west | east

// Puts a name beside a place, on the preferred side if there's room, and above it if neither side
// has. A place that's out of view gets none.
fn label(name: Str, place: Point, preferred: Side, color: Str, frame: Frame) -> Html? {
  at = frame.position_of(place) * zoom(frame)
  if not (0.0 <= at.x <= sheet_width and 0.0 <= at.y <= picture_height(frame)) { return none }
  y = min(max(at.y - 12.0, 22.0), picture_height(frame) - 5.0)
  room = 30.0 + F64(wrap.width_of(name))
  if at.x > room and (preferred is :west or at.x + room > sheet_width) {
    svg.text(name, at.x - 14.0, y, :end, color)
  } else if at.x + room <= sheet_width {
    svg.text(name, at.x + 14.0, y, :start, color)
  } else {
    // The room is generous, so a name that seems too wide for the picture may still fit if
    // centered.
    half = min(room, sheet_width) / 2.0
    svg.text(name, at.x.clamp(half, sheet_width - half), y, :middle, color)
  }
}

fn labels(study: Study, key: Key, frame: Frame) -> List<Html> {
  var all = study.snapshot.moorings.filter_map(
    mooring => label(mooring.name, mooring.place(), :east, "#ffffff", frame)
  )
  for wake in study.wakes {
    ahead: Side = if wake.hull.heading.x < 0.0 { :west } else { :east }
    if label(wake.name, wake.hull.bow, ahead, key.pen_of(wake.name).color, frame) is some(name) {
      all.push(name)
    }
  }

  all
}

fn scale_bar(frame: Frame, now: F64) -> Html {
  meters = svg.round_step(frame.pixel * F64(frame.width) / 7.0)
  y = picture_height(frame) - margin
  outline = "M{margin} {number(y - 6.0)}v6h{number(meters / frame.pixel * zoom(frame))}v-6"
  caption = svg.text("{meters.without_exponent()} m, at {report.seconds(now)}", margin, y - 14.0)
  "<path d=\"{outline}\" fill=\"none\" stroke=\"{svg.plain}\" stroke-width=\"2\"/>\n{caption}"
}

// `shown` is the study that the image was painted from. `reported` is the same, or a later one of
// the same scene, so its key has a pen for every boat in the picture.
pub fn render(shown: Study, reported: Study, image: Picture) -> Text {
  // The chart is of the reported study. That its markup then goes into the sheet is only tested.
  claim before chart.render(charted, pens, moment, _) {
    identical(charted, reported)
      and identical(pens, Key.of(reported))
      and identical(moment, shown.snapshot.now)
  }

  (frame, key) = (image.frame, Key.of(reported))
  below = chart.render(reported, key, shown.snapshot.now, picture_height(frame))

  // A viewer would stretch a sheet that isn't a whole number of pixels high.
  rows = F64(frame.height) + (below.height / zoom(frame)).ceil()
  height = rows * zoom(frame)
  sheet: Html = """
    <svg xmlns="http://www.w3.org/2000/svg" width="{frame.width}" height="{rows}" viewBox="0 0 {sheet_width} {height}" font-family="sans-serif" font-size="17">
    <title>Wakes on the river</title>
    <rect width="100%" height="100%" fill="{svg.background}"/>
    {tiles.render(image)}<g stroke="#0a2c3c" stroke-width="3" stroke-linejoin="round" paint-order="stroke">
    {labels(shown, key, frame)}{scale_bar(frame, shown.snapshot.now)}</g>
    {below.parts}</svg>

    """
  sheet.text()
}
