// Reads an SVG sheet back, as a person would see it.

// One row of words. y is its baseline.
pub data Lettering { x: F64, y: F64, anchor: Text, color: Text, words: Text }

pub fn attribute(element: Str, name: Str) -> Text {
  value = element.cut_text(" {name}=\"").1 else return ""
  value.cut('"').0
}

pub fn number_in(text: Str) -> F64 { text.to_float() else panic("expected a number") }

pub fn lettering_in(sheet: Str) -> List<Lettering> {
  sheet.lines().filter_map(line => line.strip_suffix("</text>")).map(element => {
    escaped = element.cut_last('>').1 else panic("a text has a tag")
    words = escaped
      .replace("&lt;", "<")
      .replace("&gt;", ">")
      .replace("&quot;", "\"")
      .replace("&#39;", "'")
      .replace("&amp;", "&")
    Lettering {
      x: number_in(attribute(element, "x")),
      y: number_in(attribute(element, "y")),
      anchor: attribute(element, "text-anchor"),
      color: attribute(element, "fill"),
      words,
    }
  })
}

// The widths of ASCII's characters from the space on, in hundredths of the font's size. Each is the
// larger of DejaVu Sans's and Liberation Sans's, which are the same as Arial's.
const measured_widths = [
  32, 41, 46, 84, 64, 96, 78, 28, 40, 40, 50, 84, 32, 37, 32, 34, 64, 64, 64, 64, 64, 64, 64, 64,
  64, 64, 34, 34, 84, 84, 84, 56, 102, 69, 69, 73, 78, 67, 62, 78, 76, 30, 50, 67, 56, 87, 75, 79,
  67, 79, 73, 67, 62, 74, 69, 99, 69, 67, 69, 40, 34, 40, 84, 56, 50, 62, 64, 55, 64, 62, 36, 64,
  64, 28, 28, 58, 28, 98, 64, 62, 64, 64, 42, 53, 40, 64, 60, 82, 60, 60, 53, 64, 34, 64, 84,
]

// Outside ASCII, this assumes an emoji's width.
pub fn Lettering.width(self) -> F64 {
  hundredths = @words.char_list().sum(c => measured_widths.get(Int(c) - 32) else 125)
  17.0 * F64(hundredths) / 100.0
}

pub fn Lettering.left(self) -> F64 {
  match @anchor {
    "end" => @x - @width()
    "middle" => @x - @width() / 2.0
    else => @x
  }
}

pub fn Lettering.right(self) -> F64 { @left() + @width() }

// A boat's line in the chart, or a sample of it. It starts at x and y.
pub data Line { x: F64, y: F64, color: Text, dashes: Text, is_sample: Bool }

pub fn lines_in(chart: Str) -> List<Line> {
  chart.lines().filter(line => line.contains(`stroke-width="1.3"`)).map(element => {
    path = attribute(element, "d")
    (x, rest) = path.trim_prefix("M").cut(' ')
    y = (rest else "").cut('L').0.cut('h').0
    Line {
      x: number_in(x),
      y: number_in(y),
      color: attribute(element, "stroke"),
      dashes: attribute(element, "stroke-dasharray"),
      is_sample: not path.contains("L"),
    }
  })
}

// Returns each sample in a key, with the rows of words in its color that are just to its right.
pub fn key_in(chart: Str) -> List<(Line, List<Lettering>)> {
  samples = lines_in(chart).filter(line => line.is_sample)
  words = lettering_in(chart)
  samples.map(sample => {
    below = samples.first_where(other => other.y > sample.y)?.y else F64.infinity()
    beside = words.filter(row => 0.0 < row.x - sample.x < 70.0 and sample.y < row.y < below)
    (sample, beside.filter(row => row.color == sample.color))
  })
}

pub fn words_of(rows: [Lettering]) -> Text { rows.map(row => row.words).join("") }

// A mark for the picture's moment, or the sample of one.
pub data Mark { x: F64, top: F64, bottom: F64 }

pub fn is_mark(element: Str) -> Bool { attribute(element, "stroke") == "#ffffff" }

pub fn marks_in(chart: Str) -> List<Mark> {
  chart.lines().filter(is_mark).map(element => {
    path = attribute(element, "d")
    (x, rest) = path.trim_prefix("M").cut(' ')
    (bottom, top) = (rest else "").cut('l').0.cut('V')
    Mark { x: number_in(x), top: number_in(top else ""), bottom: number_in(bottom) }
  })
}
