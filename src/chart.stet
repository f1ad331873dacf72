// The strips below the picture, which show the water's level at each mooring over time. They share
// their scales, so that moorings can be compared at a glance.
import markup
import ./blame { Finding }
import ./key { Key }
import ./record { Record }
import ./report
import ./study { Study }
import ./svg { Block, margin, number, row_height, sheet_width }
import ./wrap

// These are across the sheet. The boats' lines run from `left` to `right`.
const left = 400.0
const right = sheet_width - 40.0
const key_width = 1060      // From left to right.
const caption_width = 360   // A strip's words start at the margin, and end before its lines begin.
const legend_left = 1080.0  // The heading ends before this.

// These are down it. A baseline is measured from the top of its own part.
const heading_height = 44.0
const heading_baseline = 30.0
const caption_baseline = 32.0
const strip_padding = 30.0  // The room above and below a strip's words, together.
const swing = 42.0          // How far the largest level is drawn from a strip's middle.
const mark_inset = 3.0      // A mark stops this far short of its strip's edges.
const axis_height = 40.0
const axis_baseline = 22.0

const muted = "#93b4bb"

data Scales { start: F64, end: F64, largest_level: F64 }

fn Scales.x_of(self, time: F64) -> F64 { left + (right - left) * (time - @start) / (@end - @start) }

// Returns none if no mooring was rocked.
fn Scales.covering(findings: [Finding]) -> Scales? {
  var scales = Scales { start: F64.infinity(), end: -F64.infinity(), largest_level: 0.0 }
  for finding in findings {
    for impact in finding.impacts {
      level = F64(max(impact.extremes.crest, -impact.extremes.trough))
      scales.largest_level = max(scales.largest_level, level)
      for spell in impact.record.spells {
        scales.start = min(scales.start, spell.start)
        scales.end = max(scales.end, spell.time_of(spell.levels.size - 1))
      }
    }
  }

  if scales.start < scales.end { scales } else { none }
}

// Returns a path for a record. Where samples crowd together, only the highest and the lowest of
// each group are drawn, so that a long record keeps its peaks.
fn outline(record: Record, scales: Scales, middle: F64) -> Text {
  var path = ""
  for spell in record.spells {
    per_unit = (scales.end - scales.start) / (right - left) / spell.interval
    group_size = per_unit.to_int_clamped(1, max(spell.levels.size, 1))
    path.add("M{number(scales.x_of(spell.start))} {number(middle)}")
    for first in 0..spell.levels.size by group_size {
      group = spell.levels[first..min(first + group_size, spell.levels.size)]
      lowest = group.find_min_by(level => level) else panic("a group has a sample")
      highest = group.find_max_by(level => level) else panic("a group has a sample")
      for sample in min(lowest, highest)..=max(lowest, highest) {
        if sample != lowest and sample != highest { continue }
        y = middle - swing * F64(group[sample]) / scales.largest_level
        path.add("L{number(scales.x_of(spell.time_of(first + sample)))} {number(y)}")
      }
    }
  }

  path
}

fn name_rows(finding: Finding) -> List<Text> { wrap.rows(finding.mooring.name, caption_width) }

fn verdict_rows(finding: Finding) -> List<Text> {
  wrap.rows(report.verdict(finding), caption_width)
}

// A strip has room for its name, its verdict and one more row for the wave height.
fn strip_height(finding: Finding) -> F64 {
  strip_padding + row_height * F64(name_rows(finding).size + verdict_rows(finding).size + 1)
}

spec fn has_rows(parts: [Html], rows: [Text], y: F64, color: Str) -> Bool {
  every index, row in rows {
    parts.has(svg.text(row, 24.0, y + 22.0 * F64(index), :start, color))
  }
}

// The mooring's name and its verdict are written one above the other. The verdict has the color of
// the boat that it names.
spec fn has_caption(parts: [Html], finding: Finding, key: Key, top: F64) -> Bool {
  color = if finding.worst() is some(worst) { key.pen_of(worst.boat).color } else { muted }
  name = wrap.rows(finding.mooring.name, caption_width)
  verdict = wrap.rows(report.verdict(finding), caption_width)
  has_rows(parts, name, top + 32.0, svg.plain)
    and has_rows(parts, verdict, top + 32.0 + 22.0 * F64(name.size), color)
}

fn strip(finding: Finding, key: Key, scales: Scales?, top: F64) -> List<Html> {
  claim has_caption(result, finding, key, top)

  (name, verdict) = (name_rows(finding), verdict_rows(finding))
  color = finding.worst().map(worst => key.pen_of(worst.boat).color) else muted
  name_y = top + caption_baseline
  verdict_y = name_y + row_height * F64(name.size)
  var parts = svg.paragraph(name, margin, name_y, svg.plain)
  parts.append(svg.paragraph(verdict, margin, verdict_y, color))

  middle = top + strip_height(finding) / 2.0
  parts.push("<path d=\"M{left} {number(middle)}H{right}\" stroke=\"#35596a\"/>\n")
  if finding.worst() is some(worst) and scales is some(known) {
    words = "{report.meters(worst.height_mm)} from crest to trough"
    parts.push(svg.text(words, margin, verdict_y + row_height * F64(verdict.size), :start, muted))
    for impact in finding.impacts {
      parts.push(key.pen_of(impact.boat).draw(outline(impact.record, known, middle)))
    }
  }

  parts
}

fn time_axis(scales: Scales, top: F64, bottom: F64) -> List<Html> {
  step = svg.round_step(max((scales.end - scales.start) / 4.0, 0.1))
  var parts = List<Html>(), tick = (scales.start / step).ceil()
  while tick * step <= scales.end {
    x = scales.x_of(tick * step)
    parts.push("<path d=\"M{number(x)} {number(top)}V{number(bottom)}\" stroke=\"#1d4252\"/>\n")
    parts.push(svg.text(report.seconds(tick * step), x, bottom + axis_baseline, :middle, muted))
    tick += 1.0
  }

  parts
}

// An upright line with a pointer at its top. It's bright and thick, where a time line is faint.
fn mark(x: F64, top: F64, bottom: F64) -> Html {
  path = "M{number(x)} {number(bottom)}V{number(top + 6.0)}l-4 -6h8l-4 6"
  "<path d=\"{path}\" fill=\"#ffffff\" stroke=\"#ffffff\" stroke-width=\"2\"/>\n"
}

// Marks the picture's moment in each strip, and says beside the heading what the mark is.
fn marks(moment: F64, scales: Scales, edges: [F64], top: F64) -> List<Html> {
  claim every index in 0..edges.size - 1 {
    result.has(mark(scales.x_of(moment), edges[index] + 3.0, edges[index + 1] - 3.0))
  }

  var parts: List<Html> = [
    mark(legend_left, top + 13.0, top + 34.0),
    svg.text(
      "The picture's moment, {report.seconds(moment)}",
      legend_left + 14.0,
      top + heading_baseline,
    ),
  ]

  for index in 0..edges.size - 1 {
    parts.push(mark(scales.x_of(moment), edges[index] + mark_inset, edges[index + 1] - mark_inset))
  }

  parts
}

// The heading is at the top, and then come the key, the strips and the time axis. `edges` has where
// each strip begins, and then where the last one ends.
data Layout { key: Block, edges: List<F64>, height: F64 }

fn Layout.of(findings: [Finding], key: Key, top: F64) -> Layout {
  claim result.edges.size == findings.size + 1
  claim every index, finding in findings {
    identical(result.edges[index + 1], result.edges[index] + strip_height(finding))
  }

  placed_key = key.render(left, top + heading_height, key_width)
  var edges: List<F64> = [top + heading_height + placed_key.height]
  for index, finding in findings { edges.push(edges[index] + strip_height(finding)) }

  // Every part is a whole number of units high, but adding them to `top` may have rounded them.
  height = (edges[findings.size] - top).round() + axis_height
  Layout { key: placed_key, edges, height }
}

spec fn is_due_a_mark(study: Study, moment: F64) -> Bool {
  study.snapshot.now > moment
    and Scales.covering(study.findings) is some(scales)
    and moment >= scales.start
    and moment <= scales.end
}

// `moment` is the time that the picture shows.
pub fn render(study: Study, key: Key, moment: F64, top: F64) -> Block {
  // Each mooring has a strip of its own, in order.
  claim every index, finding in study.findings {
    has_caption(result.parts, finding, key, Layout.of(study.findings, key, top).edges[index])
  }

  // The picture's moment is marked only if the study runs on past it, and the chart shows it.
  claim before mark(_, _, _) { is_due_a_mark(study, moment) }

  // Then every strip has its mark.
  claim if is_due_a_mark(study, moment) and Scales.covering(study.findings) is some(known) {
    edges = Layout.of(study.findings, key, top).edges
    every index in 0..study.findings.size {
      result.parts.has(mark(known.x_of(moment), edges[index] + 3.0, edges[index + 1] - 3.0))
    }
  }

  if study.findings.is_empty() { return Block { parts: [], height: 0.0 } }
  layout = Layout.of(study.findings, key, top)
  var parts: List<Html> = [
    "<rect y=\"{top}\" width=\"{sheet_width}\" height=\"{layout.height}\" fill=\"{svg.background}\"/>\n",
    svg.text(
      "The water's level at each mooring, with a line for each boat",
      left,
      top + heading_baseline,
      :start,
      muted,
    ),
  ]

  parts.append(layout.key.parts)

  scales = Scales.covering(study.findings)
  edges = layout.edges
  if scales is some(known) {
    parts.append(time_axis(known, edges[0], edges[study.findings.size]))
  }

  for index, finding in study.findings { parts.append(strip(finding, key, scales, edges[index])) }

  prove every index, finding in study.findings { has_caption(parts, finding, key, edges[index]) }

  if moment < study.snapshot.now and scales is some(known) and known.start <= moment <= known.end {
    parts.append(marks(moment, known, edges, top))
  }

  Block { parts, height: layout.height }
}
