// Gives each boat its color and its kind of line, and draws the chart's key to them.
import markup
import ./blame { Finding }
import ./study { Study }
import ./svg { Block, number, row_height }
import ./wrap

pub data Pen { color: Text, dashes: Text }

const solid = "none"
const dashed = "7 3"
const dotted = "2 2"

// Twelve colors are too many to tell apart in thin lines, so those that are alike have different
// dashes.
const pens: List<Pen> = [
  Pen { color: "#ffd166", dashes: solid },
  Pen { color: "#7fe0ff", dashes: solid },
  Pen { color: "#ff9aa8", dashes: solid },
  Pen { color: "#b4f08c", dashes: solid },
  Pen { color: "#d3b3ff", dashes: dashed },
  Pen { color: "#ffb27a", dashes: dashed },
  Pen { color: "#2fd6a3", dashes: dashed },
  Pen { color: "#ff5f56", dashes: dashed },
  Pen { color: "#6b9bff", dashes: dotted },
  Pen { color: "#ff6bea", dashes: dotted },
  Pen { color: "#e8f531", dashes: dotted },
  Pen { color: "#f2f2f2", dashes: dotted },
]

pub fn Pen.draw(self, path: Str) -> Html {
  "<path d=\"{path}\" fill=\"none\" stroke=\"{@color}\" stroke-dasharray=\"{@dashes}\" stroke-width=\"1.3\" stroke-linejoin=\"round\"/>\n"
}

// `charted` has the boats that have a line in the chart, in order of name. `boats` has them all, in
// the order that they take their pens.
pub data Key { charted: List<Text>, boats: List<Text> }

spec fn is_felt(boat: Text, findings: [Finding]) -> Bool {
  any finding in findings {
    any impact in finding.impacts { impact.boat == boat }
  }
}

fn felt_boats(findings: [Finding]) -> Set<Text> {
  claim every boat: Text { result.has(boat) == is_felt(boat, findings) }

  var felt = Set<Text>()
  for finding in findings { felt.extend(finding.impacts.map(impact => impact.boat)) }

  felt
}

pub fn Key.of(study: Study) -> Key {
  // A boat is in the key exactly when its waves were felt at some mooring.
  claim every wake in study.wakes {
    result.charted.has(wake.name) == is_felt(wake.name, study.findings)
  }

  // While there are pens enough, a boat takes its pen by its position among the wakes.
  claim if study.wakes.size <= 12 { result.boats == study.wakes.map(wake => wake.name) }

  felt = felt_boats(study.findings)
  names = study.wakes.map(wake => wake.name)
  charted = names.filter(name => felt.has(name))
  if names.size <= pens.size { return Key { charted, boats: names } }

  // There aren't enough pens to go around, so the boats with lines take theirs first.
  Key { charted, boats: charted + names.filter(name => not felt.has(name)) }
}

pub fn Key.pen_of(self, boat: Str) -> Pen {
  claim any position, name in @boats { name == boat and result == pens[position % pens.size] }

  position = @boats.find_where(name => name == boat) else panic("every boat has a wake")
  pens[position % pens.size]
}

const sample_length = 40
const indent = sample_length + 10  // From the start of a sample to its name.
const gap = 24                     // From the end of the longest name to the next column.

// Sets the key out in as many columns as fit.
pub fn Key.render(self, left: F64, top: F64, width: Int) -> Block {
  longest = @charted.map(name => wrap.width_of(name)).max()
    else return Block { parts: [], height: 0.0 }
  pitch = indent + longest + gap
  var parts = List<Html>(), y = top
  for abreast in @charted.chunks(max(width / pitch, 1)) {
    var most_rows = 0
    for column, boat in abreast {
      (x, pen) = (left + F64(column * pitch), @pen_of(boat))
      rows = wrap.rows(boat, width - indent)
      parts.push(pen.draw("M{number(x)} {number(y + 8.0)}h{sample_length}"))
      parts.append(svg.paragraph(rows, x + F64(indent), y + 14.0, pen.color))
      most_rows = max(most_rows, rows.size)
    }

    y += row_height * F64(most_rows)
  }

  Block { parts, height: y - top + 10.0 }
}
