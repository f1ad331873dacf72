import ./blame { Impact }
import ./helpers { boat, study_of }
import ./inputs { Letters, Wording, spelled }
import ./reading { Line, attribute, key_in, lettering_in, lines_in, marks_in, number_in, words_of }
import ./record { Extremes, Spell }
import ./scene { Mooring }
import ./frame { Frame, Pixels }
import ./picture
import ./sheet

fn outline_of(levels: [F32], end: F64) -> Text {
  record = Record { spells: [Spell { start: 0.0, interval: 1.0, levels }] }
  outline(record, Scales { start: 0.0, end, largest_level: 1.0 }, 100.0)
}

test "a short record is drawn sample by sample, with crests upward" {
  expect outline_of([0.0, 1.0, -0.5], 2.0) == "M400.0 100.0L400.0 100.0L930.0 58.0L1460.0 121.0"
}

test "a long record is thinned, and keeps its peaks" {
  var levels = List.filled(100_000, F32(0))
  levels[31_337] = 1.0
  levels[31_338] = -1.0
  path = outline_of(levels, 100_000.0)
  expect path.count("L") < 2200
  expect path.contains(" 58.0L") and path.contains(" 142.0L")
}

test "each mooring gets a strip with its verdict, in the color of the boat" {
  boats = [
    boat("Ark", 8.0, [(0, 0, 900), (5, 9, 900)]),
    boat("Belle", 30.0, [(0, 0, 0), (20, 100, 0)]),
  ]
  var study = study_of(boats, 20.0)
  expect chart_of(study).parts.is_empty() and chart_of(study).height == 0.0

  moorings = [Mooring { name: "Dock", x: 30.0, y: 9.0 }, Mooring { name: "Pool", x: 9e3, y: 0.0 }]
  study.findings =
    moorings.map(mooring => blame.investigate(mooring, study.wakes, study.shore, 20.0))
  drawn = markup_of(study)
  expect drawn.contains(`fill="#7fe0ff">rocked most by Belle<`)
    and drawn.contains(">rocked by no boat<")

  // Belle has a line and a sample in the key, and Ark has neither.
  expect drawn.count(`stroke="#7fe0ff"`) == 2 and not drawn.contains("#ffd166")
}

// The number keeps names apart.
fn name_of(number: Int, wording: [Letters]) -> Text { "{number}{spelled(wording, 40)}" }

// At each mooring, these boats tie.
fn study_with(names: [Text], moorings: [(Text, List<Text>)]) -> Study {
  var study = study_of(names.map(name => boat(name, 9.0, [(0, 0, 0), (1, 0, 0)])), 0.0)
  record = Record { spells: [Spell { start: 0.0, interval: 1.0, levels: [0.0, 0.1, -0.1] }] }
  extremes = Extremes { crest: 0.1, trough: -0.1 }
  study.findings = moorings.map(((name, felt)) => {
    impacts = felt.map(each_boat => Impact { boat: each_boat, record, extremes, height_mm: 200 })
    Finding { mooring: Mooring { name, x: 0.0, y: 0.0 }, impacts }
  })

  study
}

fn chart_of(study: Study, moment: F64? = none) -> Block {
  render(study, Key.of(study), moment else study.snapshot.now, 0.0)
}

fn markup_of(study: Study, moment: F64? = none) -> Text {
  chart_of(study, moment).parts.map(part => part.text()).join("")
}

test "a chart is just as high under a picture of any size" (width: Pixels, height: Pixels) {
  study = study_with(["Ark", "Belle"], [("Dock", ["Ark", "Belle"]), ("Pool", [])])
  top = F64(height) * (sheet_width / F64(width))
  expect render(study, Key.of(study), 0.0, top).height == chart_of(study).height
}

// Each strip has a line for still water, and its waves swing 42 to either side.
fn middles_in(drawn: Str) -> List<F64> {
  drawn.lines()
    .filter(line => line.contains(`H1460"`))
    .map(line => number_in(attribute(line, "d").trim_prefix("M400 ").trim_suffix("H1460")))
}

test "every letter of a strip is shown, clear of the lines and of other strips, whatever the names" (
  boats: [Wording; 3],
  moorings: [(Wording, u8); 3],
) {
  names = List.filled_by(3, n => name_of(n, boats[n]))
  study = study_with(
    names,
    List.filled_by(3, n => (name_of(n, moorings[n].0), copy names[..Int(moorings[n].1) % 4])),
  )
  drawn = markup_of(study)
  rows = lettering_in(drawn).filter(row => row.x == 24.0)
  expect rows.all(row => row.right() <= 390.0)
  for at in 1..rows.size { expect rows[at].y - rows[at - 1].y >= 20.0 }

  middles = middles_in(drawn)
  expect middles.size == 3
  var next = 0, bottom = 0.0
  for index, finding in study.findings {
    height_words = if finding.impacts.is_empty() { "" } else { "0.200 m from crest to trough" }
    wanted = finding.mooring.name + report.verdict(finding) + height_words
    var shown = ""
    top = min(rows[next].y - 17.0, middles[index] - 42.0)
    while shown.size < wanted.size {
      shown.add(rows[next].words)
      next += 1
    }

    expect shown == wanted
    expect top >= bottom + 10.0 and rows[next - 1].y > middles[index] - 17.0
    bottom = max(rows[next - 1].y + 5.0, middles[index] + 42.0)
  }

  expect next == rows.size and bottom <= chart_of(study).height - 30.0
}

fn channels_of(color: Str) -> List<Int> {
  List.filled_by(3, n => Int(color[1 + 2 * n..3 + 2 * n].parse_digits(16) else panic("it's hex")))
}

// No two lines have one color, and two with the same dashes have colors that are far apart.
fn can_be_told_apart(a: Line, b: Line) -> Bool {
  (first, second) = (channels_of(a.color), channels_of(b.color))
  apart = [0, 1, 2].sum(n => (first[n] - second[n]).abs())
  apart >= if a.dashes == b.dashes { 110 } else { 40 }
}

type Picks = List<u8> where it.size <= 6

test "up to twelve boats with lines have their own, as the key and the picture's labels show them" (
  fleet: u8,
  picks: [Picks; 2],
) {
  names = List.filled_by(1 + Int(fleet) % 30, n => "Boat {n.zero_pad(2)}")
  felt = picks.map(some_picks => Set.of(some_picks.map(n => names[Int(n) % names.size])).keys())
  expect_own_lines(names, felt)
}

test "each of twelve boats has its own line, however many others have none" {
  names = List.filled_by(each(12, 13, 30), n => "Boat {n.zero_pad(2)}")
  expect_own_lines(names, [copy names[..5], copy names[names.size - 7..]])
}

// `felt` has the boats whose waves reach each mooring.
fn expect_own_lines(names: [Text], felt: [List<Text>]) {
  study = study_with(names, felt.map(boats => ("Dock", boats)))
  key = key_in(markup_of(study))
  owners = felt.flat_map(boats => boats)
  expect key.map(((_, rows)) => words_of(rows)) == Set.of(owners).keys().sorted()
  for later in 0..key.size {
    for earlier in 0..later { expect can_be_told_apart(key[earlier].0, key[later].0) }
  }

  lines = lines_in(markup_of(study)).filter(line => not line.is_sample)
  labels = lettering_in(sheet.render(study, study, picture.paint(study, Frame.of(study, 3, 2))))
  expect lines.size == owners.size
  for index, owner in owners {
    (sample, _) = key.first_where(((_, rows)) => words_of(rows) == owner) else panic("it's listed")
    expect (lines[index].color, lines[index].dashes) == (sample.color, sample.dashes)
    expect labels.first_where(label => label.words == owner and label.y < 1000.0)?.color
      == sample.color
  }
}

test "the key shows every letter of any names, clear of each other and of the strips" (
  boats: [Wording; 5],
  copies: u8,
) {
  names = List.filled_by(5 * (1 + Int(copies) % 3), n => name_of(10 + n, boats[n % 5]))
  drawn = markup_of(study_with(names, [("Dock", names)]))
  key = key_in(drawn)
  expect key.map(((_, rows)) => words_of(rows)) == names

  // The grid's lines run from the top of the first strip.
  grid = drawn.lines().first_where(line => line.contains("#1d4252")) else panic("there's a grid")
  strips_top = number_in((attribute(grid, "d").cut(' ').1 else "").cut('V').0)
  for (sample, rows) in key {
    for row in rows {
      expect 50.0 < row.y <= strips_top - 5.0 and row.right() <= right
      for (other, other_rows) in key {
        if other == sample { continue }
        for near in other_rows.filter(each_row => (each_row.y - row.y).abs() < 20.0) {
          expect row.right() < other.x or near.right() < sample.x
        }
      }
    }
  }
}

// The chart shows the two seconds from `start`, and the report runs a second longer.
fn study_from(start: F64, moorings: [(Text, List<Text>)]) -> Study {
  var study = study_with(["Ark"], moorings)
  study.snapshot.now = start + 3.0
  for edit finding in study.findings {
    for edit impact in finding.impacts { impact.record.spells[0].start = start }
  }

  study
}

test "every strip has one mark at the picture's moment, whether or not it was rocked" (
  names: [Wording; 2],
) {
  (moment, x) = each((10.0, 400.0), (10.5, 665.0), (12.0, 1460.0))
  study = study_from(10.0, [(name_of(0, names[0]), []), (name_of(1, names[1]), ["Ark"])])
  drawn = markup_of(study, moment)
  (middles, found) = (middles_in(drawn), marks_in(drawn))

  // The first is the sample, beside the heading.
  expect found.size == 3 and found[0].bottom < heading_height
  for index, middle in middles {
    (above, own) = (found[index], found[index + 1])
    expect own.x == x and above.bottom < own.top < middle - 30.0 and own.bottom > middle + 42.0
  }
}

test "a moment outside the chart's times has no mark and no words" {
  study = study_from(10.0, [("Dock", ["Ark"])])
  expect markup_of(study, each(-1e10, 9.99, 12.01)) == markup_of(study)
}

test "there's no mark if the report stops at the picture's moment, or no mooring was rocked" {
  var stopped = study_from(10.0, [("Dock", ["Ark"])])
  stopped.snapshot.now = 12.0
  for drawn in [markup_of(stopped, 12.0), markup_of(study_from(10.0, [("Dock", [])]), 11.0)] {
    expect marks_in(drawn).is_empty() and not drawn.contains("moment")
  }
}

test "the mark's words are beside its sample, clear of the heading and within the sheet" {
  moment = each(30.0, -9_999_999_999.5)
  drawn = markup_of(study_from(moment, [("Dock", ["Ark"])]), moment)
  [heading, words] = lettering_in(drawn).filter(row => row.y < heading_height)
    else panic("only these two are above the key")
  expect words.words == "The picture's moment, {moment.without_exponent()} s"
  expect heading.right() + 20.0 < marks_in(drawn)[0].x < words.x and words.right() < right
}
