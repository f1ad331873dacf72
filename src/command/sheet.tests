// The sheet's names, its chart and its key.
import server/scenarios
import ../helpers { boat }
import ../main { Outcome, outcome, river, scene_of, with_tool }
import ../reading { key_in, lettering_in, lines_in, words_of }
import ../scene { View }

test "the sheet's chart gives each mooring the verdict that the report does" with scenarios {
  with_tool(() => {
    Outcome { report: text, saved } = outcome(river, each("", "--at 5"), out: "out.svg")
    verdicts = text.lines().filter(line => line.contains(": ")).map(line => "{line}")
    expect verdicts.size == 3

    // A strip's verdict is the next text after its mooring's name.
    captions = saved.utf8_lossy()
      .lines()
      .filter_map(line => line.strip_suffix("</text>"))
      .map(line => "{line.cut_last('>').1 else ""}")
    charted = List.filled_by(captions.size - 1, at => "{captions[at]}: {captions[at + 1]}")
    expect charted.filter(line => line.contains(": rocked ")) == verdicts
  })
}

const town_quay = "Town Quay by the old customs house and fish market"
const queen = "Mississippi Queen of the Western Waters"

const eight_names: List<Text> = [
  "Delta Belle",
  "Kingfisher",
  queen,
  "Heron",
  "Otter",
  "Pike",
  "Swan",
  "Teal",
]

// Eight boats run abreast past three moorings.
fn crowded_river(order: [Int] = [0, 1, 2, 3, 4, 5, 6, 7]) -> Text {
  boats =
    order.map(n => boat(eight_names[n], 15.0, [(0, 0, 20.0 * F64(n)), (40, 180, 20.0 * F64(n))]))
  scene_of(boats, [(town_quay, 60, 42), ("Dock", 60, -10), ("Top", 60, 150)])
}

test "long names are wrapped clear of the chart's lines, and the report keeps them whole"
    with scenarios {
  with_tool(() => {
    Outcome { report: text, saved } = outcome(crowded_river(), out: "out.svg")
    expect text == """
      Wave heights from crest to trough, up to 40 s

      {town_quay}: rocked most by {queen}
        0.361 m  {queen}, highest at 15.7 s
        0.173 m  Heron, highest at 27.6 s
        0.150 m  Kingfisher, highest at 28.5 s
        0.072 m  Otter, highest at 38.2 s
        0.041 m  Delta Belle, highest at 39 s
        0.005 m  Pike, highest at 33.6 s

      Dock: rocked most by Delta Belle
        0.242 m  Delta Belle, highest at 21.8 s
        0.118 m  Kingfisher, highest at 34.5 s
        0.006 m  {queen}, highest at 32.6 s

      Top: rocked most by Teal
        0.242 m  Teal, highest at 21.8 s
        0.118 m  Swan, highest at 34.5 s
        0.006 m  Pike, highest at 32.6 s

      """

    // The chart begins at y = 1000, and its lines at x = 400.
    rows = lettering_in(saved.utf8_lossy()).filter(row => row.y > 1000.0 and row.x < 400.0)
    expect rows.all(row => row.right() < 400.0)
    expect rows
      .map(row => row.words.trim())
      .join(" ")
      .starts_with("{town_quay} rocked most by {queen} 0.361 m from crest to trough Dock rocked")
  })
}

test "eight boats have eight kinds of line, and a key to them, in whatever order they're given"
    with scenarios {
  with_tool(() => {
    given = outcome(crowded_river(), out: "out.svg")
    drawn = given.saved.utf8_lossy()
    expect Set.of(lines_in(drawn).map(line => line.color)).size == 8
    expect key_in(drawn).map(((_, rows)) => words_of(rows)) == eight_names.sorted()
    expect outcome(crowded_river([7, 2, 5, 0, 3, 6, 1, 4]), out: "out.svg") == given
  })
}

test "a name in capitals goes on the bow's other side, where it shows whole" with scenarios {
  name = "MV WOOLWICH COMMODORE"
  view = View { x: 150.0, y: 0.0, width: 450.0 }
  source = scene_of([boat(name, 30.0, [(0, 0, 0), (60, 300, 0)])], [("Dock", 120, -30)], view: view)
  with_tool(() => {
    drawn = outcome(source, out: "out.svg")
    expect drawn.report.ends_with(
      "Dock: rocked most by {name}\n  0.363 m  {name}, highest at 43.8 s\n"
    )
    expect lettering_in(drawn.picture()).first_where(label => label.words == name) is some(label)
      and 0.0 <= label.left()
      and label.right() <= 1250.0
  })
}
