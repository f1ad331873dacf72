// What the parts of the SVG sheet share.
import markup
import ./frame { Frame }

// The sheet is laid out at this width, and scaled to the picture's.
pub const sheet_width = 1500.0

// Returns how many of the sheet's units one of the picture's pixels takes.
pub fn zoom(frame: Frame) -> F64 { sheet_width / F64(frame.width) }

// The scale and the strips' words start this far from the sheet's edge.
pub const margin = 24.0

// Markup that takes up this much of the sheet's height.
pub data Block { parts: List<Html>, height: F64 }

pub fn number(x: F64) -> Text { x.to_fixed(1) }

// Returns the largest of 1, 2, 5, 10, 20 and so on that isn't above a positive limit.
pub fn round_step(limit: F64) -> F64 {
  exponent = limit.log10().floor().to_int() else panic("the limit is positive")
  digit = [5, 2].first_where(n => F64.from_decimal(n, exponent) <= limit) else 1
  F64.from_decimal(digit, exponent)
}

pub type Anchor = start | middle | end

pub const plain = "#eef6f2"

// The chart has this color. It's under the picture too, so that no seam shows where the two meet.
pub const background = "#0b2733"

pub fn text(words: Str, x: F64, y: F64, anchor: Anchor = :start, color: Str = plain) -> Html {
  "<text x=\"{number(x)}\" y=\"{number(y)}\" text-anchor=\"{anchor.name}\" fill=\"{color}\">{words}</text>\n"
}

pub const row_height = 22.0

// Writes rows of words one below another. y is the first one's baseline.
pub fn paragraph(rows: [Text], x: F64, y: F64, color: Str) -> List<Html> {
  List.filled_by(
    rows.size,
    index => text(rows[index], x, y + row_height * F64(index), :start, color),
  )
}

expect [1.0, 0.31, 99.0, 150.0].map(round_step) == [1.0, 0.2, 50.0, 100.0]
