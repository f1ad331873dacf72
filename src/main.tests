// These tests run the real main on a simulated machine.
import server/scenarios { CommandResult, read_file, read_file_bytes, run_command, write_file }
import ./helpers { block, boat, piece }
import ./land { Piece }
import ./reading { attribute, is_mark, key_in, lettering_in, lines_in, marks_in, words_of }
import ./scene { Boat, Mooring, View }

const river = """
  \{"sun": \{"azimuth": 300}, "view": \{"x": 60, "y": 35, "width": 170},
   "boats": [
     \{"name": "Belle", "length": 30,
      "course": [\{"time": 0, "x": 0, "y": 0}, \{"time": 30, "x": 120, "y": 0}]},
     \{"name": "Dart", "length": 12,
      "course": [\{"time": 5, "x": 90, "y": 80}, \{"time": 25, "x": 10, "y": 80}]}],
   "moorings": [
     \{"name": "Dock", "x": 30, "y": -12},
     \{"name": "Reeds", "x": 70, "y": 88},
     \{"name": "Far pool", "x": 9000, "y": 0}]}
  """

fn with_tool(steps: fn()) {
  scenarios.run(main, autostart: false, files: [("river.json", river)], steps)
}

// Returns the text of a scene file. Each mooring is a name, an x and a y.
fn scene_of(
  boats: [Boat],
  moorings: [(Str, F64, F64)],
  land: [Piece] = [],
  view: View? = none,
) -> Text {
  var fields: List<Text> = [
    `"sun": {"azimuth": 300}`,
    "\"boats\": {json.encode(copy boats)}",
    "\"moorings\": {json.encode(moorings.map(((name, x, y)) => Mooring { name, x, y }))}",
  ]
  if not land.is_empty() { fields.push("\"land\": {json.encode(copy land)}") }
  if view is some(given) { fields.push("\"view\": {json.encode(given)}") }
  "\{{fields.join(", ")}}"
}

// What a run printed, and the file that it saved, if it was asked for one.
data Outcome { report: Text, saved: List<u8> }

// Runs the command on a scene that it should accept. `out` names a small picture for it to save.
fn outcome(source: Str, options: Str = "", out: Str? = none) -> Outcome {
  write_file("scene.json", source)
  saving = out.map(name => "--width 36 --height 24 -o {name}") else ""
  result = run_command("scene.json {saving} {options}")
  expect (result.exit_code, result.stderr) == (0, "")
  name = out else return Outcome { report: result.stdout, saved: [] }
  Outcome { report: result.stdout, saved: read_file_bytes(name) else panic("no picture was saved") }
}

// Returns the report without its heading.
fn Outcome.findings(self) -> Text {
  @report.cut_text("\n\n").1 else panic("a report has a heading")
}

// Returns the markup of a sheet's picture, with what's written over it.
fn Outcome.picture(self) -> Text {
  drawn = @saved.utf8_lossy()
  body = drawn.cut_text("</title>").1 else panic("a sheet has a title")
  body.cut_text("</g>").0
}

// Returns the markup of a sheet's chart.
fn Outcome.chart(self) -> Text {
  @saved.utf8_lossy().cut_text("</g>").1 else panic("the names are in a group")
}

fn refusal(message: Str) -> CommandResult {
  CommandResult { exit_code: 2, stderr: "wakes: {message}\n" }
}

// A mistake is refused whatever the moment shown, and nothing is saved.
fn expect_refused(source: Str, message: Str) {
  write_file("bad.json", source)
  for at in ["", "--at -5", "--at 60"] {
    expect run_command("bad.json -o out.svg --width 6 --height 4 {at}")
      == refusal("bad.json: {message}")
    expect read_file_bytes("out.svg") is none
  }
}

test "a scene is reported on" with scenarios {
  with_tool(() => {
    lines = run_command("river.json").stdout.lines().map(line => "{line}")
    expect lines[0] == "Wave heights from crest to trough, up to 30 s"
    expect lines.filter(line => line.contains(": "))
      == ["Dock: rocked most by Belle", "Reeds: rocked most by Dart", "Far pool: rocked by no boat"]
  })
}

test "no boat is blamed before it sets out" with scenarios {
  with_tool(() => {
    expect not run_command("river.json --at 5").stdout.contains("Dart")
    expect not run_command("river.json --at -1").stdout.contains("rocked most")
    expect run_command("river.json --at {each("1e11", "nan", "soon")}").exit_code == 2
  })
}

test "a missing or mistaken scene is refused" with scenarios {
  with_tool(() => {
    expect run_command("x") == refusal(`"x": no such file or folder`)
    write_file("bad.json", river.replace(`"length": 12`, `"length": -12`))
    expect run_command("bad.json")
      == refusal(`bad.json:5: "boats[1].length": must be 0.1 to 1000 meters`)
    write_file("bad.json", river.replace(`"length": 30,`, `"length": 30`))
    expect run_command("bad.json").stderr.starts_with("wakes: bad.json:4: ")
  })
}

test "the picture is a PPM of the size asked for, lit by the scene's sun" with scenarios {
  with_tool(() => {
    Outcome { report: text, saved: ppm } = outcome(river, out: "out.ppm")
    expect text == run_command("river.json").stdout
    expect ppm.strip_prefix("P6\n36 24\n255\n")?.size == 36 * 24 * 3
    expect outcome(river.replace("300", "120"), out: "out.ppm").saved != ppm
  })
}

test "the sheet's chart gives each mooring the verdict that the report does" with scenarios {
  with_tool(() => {
    Outcome { report: text, saved } = outcome(river, each("", "--at 5"), out: "out.svg")
    verdicts = text.lines().filter(line => line.contains(": ")).map(line => "{line}")
    expect verdicts.size == 3

    // A strip's verdict is the next text after its mooring's name.
    captions = saved.utf8_lossy()
      .lines()
      .filter_map(line => line.strip_suffix("</text>"))
      .map(line => "{line.cut_last('>').1 else ""}")
    charted = List.filled_by(captions.size - 1, at => "{captions[at]}: {captions[at + 1]}")
    expect charted.filter(line => line.contains(": rocked ")) == verdicts
  })
}

test "an output that can't be written is an error, and the scene is never overwritten"
    with scenarios {
  with_tool(() => {
    expect run_command("river.json -o a.gif") == refusal("--out must end in .svg or .ppm")
    expect run_command("river.json -o a.ppm --width 0").exit_code == 2
    expect run_command("river.json -o gone/a.ppm --width 2 --height 2").exit_code == 3
    write_file("both.ppm", river)
    expect run_command("both.ppm -o ./both.ppm") == refusal("--out would overwrite the scene")
    expect read_file("both.ppm") == river
  })
}

test "reordering the boats changes no byte, even if hulls overlap and heights tie" with scenarios {
  boats = [
    boat("Wren", 24.0, [(0, 0, 10), (12, 50, 10)]),
    boat("Ark", 24.0, [(0, 0, -10), (12, 50, -10)]),
    boat("Tug", 24.0, [(8, 45, 30), (11, 45, 2)]),
  ]
  order = each([0, 2, 1], [1, 0, 2], [1, 2, 0], [2, 0, 1], [2, 1, 0])
  out = each("out.ppm", "out.svg")
  with_tool(() => {
    first = outcome(scene_of(boats, [("Dock", 20, 0)]), out: out)
    expect first.report.contains("rocked most by Ark, tied with Wren")
    expect outcome(scene_of(order.map(index => boats[index]), [("Dock", 20, 0)]), out: out) == first
  })
}

test "what a boat will do later changes no byte, and nor does one that hasn't set out"
    with scenarios {
  so_far = [(0.0, 0.0, 10.0), (6.0, 25.0, 10.0), (12.0, 48.0, 20.0)]
  longer = boat("Ark", 24.0, so_far + [each((13.0, 20.0, 0.0), (40.0, -900.0, 500.0))])
  latecomer = boat("Able", 24.0, [(13, 20, 1), (20, 60, 1)])
  at = each("--at 9", "--at 12")
  with_tool(() => {
    expected = outcome(scene_of([boat("Ark", 24.0, so_far)], [("Dock", 20, 0)]), at, out: "out.svg")
    expect expected.report.contains("rocked most by Ark")
    expect outcome(scene_of([longer, latecomer], [("Dock", 20, 0)]), at, out: "out.svg") == expected
  })
}

test "after a turn, a boat rocks what's on its line, and not what's far from it" with scenarios {
  belle = boat("Belle", 30.0, [(0, 0, 0), (20, 100, 0), (220, 980, 475)])
  skiff = boat("Skiff", 9.0, [(60, 500, 110), (120, 740, 110)])
  launch = boat("Launch", 12.0, [(0, 0, 0), (10, 0, 40), (135, 400, 340)])
  with_tool(() => {
    expect outcome(scene_of([belle, skiff], [("Jetty", 592, 141)]), "--at 130").findings()
      == "Jetty: rocked most by Skiff\n  0.033 m  Skiff, highest at 110.4 s\n"
    expect outcome(scene_of([belle, skiff], [("Buoy", 540, 238)]), "--at 130")
      .findings()
      .starts_with("Buoy: rocked most by Belle\n")
    expect outcome(scene_of([launch], [("Steps", 150, 262)]), "--at 78").findings()
      == "Steps: rocked by no boat\n"
  })
}

test "a straight run has its known heights, whether it ends, turns or doubles back" with scenarios {
  run_east = [(0.0, 0.0, 0.0), (40.0, 200.0, 0.0)]
  dogleg = boat("Belle", 30.0, run_east + [(80, 200, 200), (120, 400, 200)])
  there_and_back = boat("Belle", 30.0, run_east + [(80, 0, 0)])
  passing = "Dock: rocked most by Belle\n  0.313 m  Belle, highest at 35.7 s\n"
  with_tool(() => {
    expect outcome(scene_of([boat("Belle", 30.0, run_east)], [("Dock", 80, 30)])).findings()
      == passing
    expect outcome(scene_of([dogleg], [("Dock", 80, 30)]), "--at 40").findings() == passing
    expect outcome(scene_of([there_and_back], [("Dock", 170, 30)])).findings()
      == "Dock: rocked most by Belle\n  0.375 m  Belle, highest at 53.7 s\n"
  })
}

test "a centimeter's drift at a landing makes the same waves as a true wait" with scenarios {
  north = each(0.0, 0.01)
  waypoints = [(0.0, 0.0, 0.0), (40.0, 200.0, 0.0), (70.0, 200.0, north), (110.0, 400.0, 0.0)]
  with_tool(() => {
    expect outcome(scene_of([boat("Belle", 30.0, waypoints)], [("Dock", 250, 30)]), "--at 130")
        .findings()
      == "Dock: rocked most by Belle\n  0.303 m  Belle, highest at 101.7 s\n"
  })
}

test "a boat that wanders about its landing leaves it the way that it came in" with scenarios {
  waypoints = [
    (0.0, 0.0, 0.0),
    (40.0, 200.0, 0.0),
    (50.0, 199.0, 1.0),
    (60.0, 200.0, 1.5),
    (70.0, 201.0, 0.0),
    (80.0, 200.0, 0.0),
    (120.0, 360.0, 120.0),
  ]
  belle = boat("Belle", 30.0, waypoints)
  with_tool(() => {
    expect outcome(scene_of([belle], [("Dock", 260, 60)]), "--at 140").findings()
      == "Dock: rocked most by Belle\n  0.314 m  Belle, highest at 124.3 s\n"
    expect outcome(scene_of([belle], [("Stage", 190, -25)]), "--at 140").findings()
      == "Stage: rocked most by Belle\n  0.366 m  Belle, highest at 54.4 s\n"
  })
}

test "short legs at a good speed are sailed, and so is one of just 50 m/s" with scenarios {
  belle = boat("Belle", 30.0, List.filled_by(41, n => (0.5 * F64(n), 2.5 * F64(n), 0.0)))
  dart = boat("Dart", 8.0, [(0, 0, 900), (10, 500, 900)])
  with_tool(() => {
    expect outcome(scene_of([belle, dart], [("Dock", 60, 25)]), "--at 40").findings()
      == "Dock: rocked most by Belle\n  0.332 m  Belle, highest at 33.5 s\n"
  })
}

test "a ferry that backs to within a centimeter of its start doesn't spin" with scenarios {
  north = each(0.0, 0.01)
  waypoints = [(0.0, 0.0, 0.0), (80.0, 320.0, 0.0), (100.0, 320.0, 0.0), (180.0, 0.0, north)]
  with_tool(() => {
    expect outcome(scene_of([boat("Ferry", 20.0, waypoints)], [("Dock", 214, -20)])).findings()
      == "Dock: rocked most by Ferry\n  0.253 m  Ferry, highest at 69.5 s\n"
  })
}

test "a leg of over 50 m/s is refused" with scenarios {
  with_tool(() => {
    expect_refused(
      scene_of([boat("Belle", 30.0, [(0, 0, 0), (1, 300, 0)])], [("Dock", 80, 30)]),
      `"Belle" goes at 300 m/s from 0 s to 1 s, and the limit is 50 m/s`,
    )
  })
}

test "two moorings with one name are refused" with scenarios {
  with_tool(() => {
    expect_refused(river.replace("Far pool", "Dock"), `two moorings are named "Dock"`)
  })
}

test "two boats with one name are refused, whatever spaces are at its ends" with scenarios {
  name = each("Belle ", " Belle", "Belle")
  with_tool(() => {
    expect_refused(river.replace("Dart", name), `two boats are named "Belle"`)
  })
}

const town_quay = "Town Quay by the old customs house and fish market"
const queen = "Mississippi Queen of the Western Waters"

const eight_names: List<Text> = [
  "Delta Belle",
  "Kingfisher",
  queen,
  "Heron",
  "Otter",
  "Pike",
  "Swan",
  "Teal",
]

// Eight boats run abreast past three moorings.
fn crowded_river(order: [Int] = [0, 1, 2, 3, 4, 5, 6, 7]) -> Text {
  boats =
    order.map(n => boat(eight_names[n], 15.0, [(0, 0, 20.0 * F64(n)), (40, 180, 20.0 * F64(n))]))
  scene_of(boats, [(town_quay, 60, 42), ("Dock", 60, -10), ("Top", 60, 150)])
}

test "long names are wrapped clear of the chart's lines, and the report keeps them whole"
    with scenarios {
  with_tool(() => {
    Outcome { report: text, saved } = outcome(crowded_river(), out: "out.svg")
    expect text == """
      Wave heights from crest to trough, up to 40 s

      {town_quay}: rocked most by {queen}
        0.361 m  {queen}, highest at 15.7 s
        0.173 m  Heron, highest at 27.6 s
        0.150 m  Kingfisher, highest at 28.5 s
        0.072 m  Otter, highest at 38.2 s
        0.041 m  Delta Belle, highest at 39 s
        0.005 m  Pike, highest at 33.6 s

      Dock: rocked most by Delta Belle
        0.242 m  Delta Belle, highest at 21.8 s
        0.118 m  Kingfisher, highest at 34.5 s
        0.006 m  {queen}, highest at 32.6 s

      Top: rocked most by Teal
        0.242 m  Teal, highest at 21.8 s
        0.118 m  Swan, highest at 34.5 s
        0.006 m  Pike, highest at 32.6 s

      """

    // The chart begins at y = 1000, and its lines at x = 400.
    rows = lettering_in(saved.utf8_lossy()).filter(row => row.y > 1000.0 and row.x < 400.0)
    expect rows.all(row => row.right() < 400.0)
    expect rows
      .map(row => row.words.trim())
      .join(" ")
      .starts_with("{town_quay} rocked most by {queen} 0.361 m from crest to trough Dock rocked")
  })
}

test "eight boats have eight kinds of line, and a key to them, in whatever order they're given"
    with scenarios {
  with_tool(() => {
    given = outcome(crowded_river(), out: "out.svg")
    drawn = given.saved.utf8_lossy()
    expect Set.of(lines_in(drawn).map(line => line.color)).size == 8
    expect key_in(drawn).map(((_, rows)) => words_of(rows)) == eight_names.sorted()
    expect outcome(crowded_river([7, 2, 5, 0, 3, 6, 1, 4]), out: "out.svg") == given
  })
}

// Belle runs east along y = 0, past these moorings and this land.
fn reach(moorings: [(Str, F64, F64)], pieces: List<Piece>, others: [Boat] = []) -> Text {
  scene_of([boat("Belle", 30.0, [(0, -200, 0), (80, 200, 0)])][..] + others, moorings, pieces)
}

test "a mooring that's 5 cm from a quay is refused, and so is a crossed outline" with scenarios {
  with_tool(() => {
    expect_refused(
      reach([("Steps", 0.0, -39.95)], [block("Quay", (-100, -60), (100, -40))]),
      `the mooring "Steps" is on the land "Quay", or less than 0.1 m from it`,
    )
    expect_refused(
      reach([("Dock", 0.0, -30.0)], [piece("Osier", [(0, 40), (60, 80), (60, 40), (0, 90)])]),
      `the outline of the land "Osier" crosses or touches itself`,
    )
  })
}

test "a boat that swings wide onto a bank is refused, but only once it has touched" with scenarios {
  belle = boat("Belle", 30.0, [(0, -200, 0), (40, 0, 0), (70, 0, 150)])
  source = scene_of([belle], [("Dock", -110, -30)], [block("Mudbank", (12, 5), (100, 120))])
  with_tool(() => {
    write_file("mud.json", source)
    expect run_command("mud.json -o out.ppm --width 6 --height 4")
      == refusal(`mud.json: "Belle" runs aground on the land "Mudbank" at 43 s`)
    expect read_file_bytes("out.ppm") is none
    expect run_command("mud.json --at 38").stdout
      == "Wave heights from crest to trough, up to 38 s\n\n"
        + "Dock: rocked most by Belle\n  0.334 m  Belle, highest at 37.7 s\n"
  })
}

test "a spit shuts a pool off from one boat, and not from the one that's in it" with scenarios {
  source = reach(
    [("Back Pool", 0.0, 46.0), ("Town Quay", -10.0, -40.0)],
    [block("Long Spit", (-400, 25), (400, 35))],
    [boat("Wren", 8.0, [(30, -60, 62), (70, 60, 62)])],
  )
  with_tool(() => {
    expect outcome(source).findings() == """
      Back Pool: rocked most by Wren
        0.057 m  Wren, highest at 69.8 s

      Town Quay: rocked most by Belle
        0.299 m  Belle, highest at 64.4 s

      """
  })
}

test "an island shelters its lee, and partly its shoulder" with scenarios {
  source = reach(
    [("Above", -90.0, 45.0), ("Lee", 3.0, 44.0), ("Shoulder", -18.0, 45.0)],
    [piece("Eel Island", [(-40, 20), (-30, 35), (40, 35), (45, 20), (0, 15), (-40, 20)])],
  )
  with_tool(() => {
    expect outcome(source).findings() == """
      Above: rocked most by Belle
        0.240 m  Belle, highest at 51.5 s

      Lee: rocked most by Belle
        0.026 m  Belle, highest at 77 s

      Shoulder: rocked most by Belle
        0.130 m  Belle, highest at 66.1 s

      """
  })
}

test "a quay that lies along a bank echoes once, by its own reflect, in either order"
    with scenarios {
  var pieces: List<Piece> = [
    block("Bank", (-400, -40), (400, -200), 0.3),
    block("Quay", (0, -60), (120, -40), 1.0),
  ]
  if each(false, true) { pieces.reverse() }
  source = reach([("Steps", -80.0, -39.8), ("Wall", 40.0, -39.8), ("Buoy", 40.0, -30.0)], pieces)
  with_tool(() => {
    expect outcome(source).findings() == """
      Steps: rocked most by Belle
        0.369 m  Belle, highest at 48 s

      Wall: rocked most by Belle
        0.592 m  Belle, highest at 74.4 s

      Buoy: rocked most by Belle
        0.361 m  Belle, highest at 67.7 s

      """
  })
}

fn canal() -> List<Piece> {
  [
    block("Mole", (-60, 20), (60, 24)),
    block("North Wall", (-400, 55), (400, 80), 0.8),
    block("South Wall", (-400, -80), (400, -25), 0.8),
    block("West Bank", (-400, -30), (-252, 60)),
  ]
}

test "echoes get behind a mole in a canal, where a barge can only lie alongside" with scenarios {
  moorings = [("Lee", 0.0, 36.0), ("South Steps", -90.0, -22.0)]
  barge = boat("Barge", 25.0, [(0, -246, 30), (80, -246, 30)])
  alongside = Boat { ..barge, heading: 0.0 }
  with_tool(() => {
    expect outcome(reach(moorings, canal(), [alongside]), "--at 100").findings() == """
      Lee: rocked most by Belle
        0.050 m  Belle, highest at 86.8 s

      South Steps: rocked most by Belle
        0.384 m  Belle, highest at 35.7 s

      """
    write_file("east.json", reach(moorings, canal(), [barge]))
    expect run_command("east.json")
      == refusal(`east.json: "Barge" runs aground on the land "West Bank" at 0 s`)
  })
}

test "reordering the land changes no byte, and nor does turning its outlines around"
    with scenarios {
  pieces = canal() + [block("Quay", (0, -40), (60, -25), 0.8)]
  turned = pieces.map(given => Piece { ..given, outline: given.outline.reversed() })
  other = each(pieces.reversed(), pieces[2..] + pieces[..2], turned)
  (boats, moorings) = ([boat("Ark", 24.0, [(0, 0, -10), (12, 50, -10)])], [("Dock", 20.0, -20.0)])
  with_tool(() => {
    expected = outcome(scene_of(boats, moorings, pieces), out: "out.svg")
    expect outcome(scene_of(boats, moorings, other), out: "out.svg") == expected
    expect outcome(scene_of(boats, moorings), out: "out.svg").report != expected.report
  })
}

// Belle runs 300 m east in a minute, past these moorings and this land.
fn short_run(moorings: [(Str, F64, F64)], pieces: List<Piece> = []) -> Text {
  scene_of([boat("Belle", 30.0, [(0, 0, 0), (60, 300, 0)])], moorings, pieces)
}

fn dock_and_steps() -> Text { short_run([("Dock", 60.0, -30.0), ("Steps", 205.0, 25.0)]) }

test "the report runs on to --until, even from before any boat has set out" with scenarios {
  dock = "Dock: rocked most by Belle\n  0.299 m  Belle, highest at 31.7 s\n"
  steps = "Steps: rocked most by Belle\n  0.390 m  Belle, highest at 57.4 s\n"
  with_tool(() => {
    expect outcome(dock_and_steps(), "--at 30 --until 90").report
      == "Wave heights from crest to trough, up to 90 s\n\n{dock}\n{steps}"
    expect outcome(dock_and_steps(), "--at 60 --until 60").report
      == "Wave heights from crest to trough, up to 60 s\n\n{dock}\n{steps}"
    expect outcome(dock_and_steps(), "--at -5 --until 40").report
      == "Wave heights from crest to trough, up to 40 s\n\n{dock}\nSteps: rocked by no boat\n"
  })
}

test "--until counts waves that arrive after the last boat finishes" with scenarios {
  source = short_run([("Dock", 120.0, -30.0), ("Far Buoy", 221.0, 75.0)])
  with_tool(() => {
    expect outcome(source, "--until 130").report == """
      Wave heights from crest to trough, up to 130 s

      Dock: rocked most by Belle
        0.363 m  Belle, highest at 43.8 s

      Far Buoy: rocked most by Belle
        0.163 m  Belle, highest at 91.2 s

      """
  })
}

test "land shelters and echoes up to --until, which changes no byte of a PPM" with scenarios {
  source = short_run(
    [("Quay Steps", 150.0, -38.0), ("Back Pool", 150.0, 75.0)],
    [block("Quay", (-50, -41), (400, -60), 0.8), block("Spit", (-200, 40), (500, 48))],
  )
  with_tool(() => {
    Outcome { report: text, saved: ppm } = outcome(source, "--at 20 --until 100", out: "out.ppm")
    expect ppm == outcome(source, "--at 20", out: "out.ppm").saved
    expect text == """
      Wave heights from crest to trough, up to 100 s

      Quay Steps: rocked most by Belle
        0.255 m  Belle, highest at 53.7 s

      Back Pool: rocked by no boat

      """
  })
}

test "an --until that's before the picture's moment is refused, and nothing is saved"
    with scenarios {
  (options, moment) =
    each(("--at 30 --until 29.9", "30"), ("--until 50", "60"), ("--at 30.04 --until 30", "30.04"))
  with_tool(() => {
    write_file("scene.json", dock_and_steps())
    expect run_command("scene.json -o out.svg {options}")
      == refusal("--until can't be before the picture's moment, {moment} s")
    expect read_file_bytes("out.svg") is none
  })
}

test "an --until that isn't a time in range is refused" with scenarios {
  with_tool(() => {
    result = run_command("river.json --until {each("1e11", "nan", "inf", "soon")}")
    expect result.exit_code == 2 and result.stderr.contains("--until")
  })
}

test "an --until that's equal to the picture's moment changes no byte" with scenarios {
  (at, until) = each(("", "30"), ("--at 20", "20.0"), ("--at 0", "-0"))
  with_tool(() => {
    expect outcome(river, "{at} --until {until}", out: "out.svg")
      == outcome(river, at, out: "out.svg")
  })
}

test "a boat that runs aground after the picture's moment is refused, if that's by --until"
    with scenarios {
  source = short_run([("Dock", 60.0, -30.0)], [block("Weir", (200, -50), (210, 50))])
  with_tool(() => {
    write_file("weir.json", source)
    expect run_command("weir.json --at 10 --until 41 -o out.ppm --width 6 --height 4")
      == refusal(`weir.json: "Belle" runs aground on the land "Weir" at 40 s`)
    expect read_file_bytes("out.ppm") is none
    expect outcome(source, "--at 10 --until 39").report == outcome(source, "--at 39").report
  })
}

// Belle passes two moorings, and then a larger boat sets out the other way.
fn latecomer(name: Str) -> Text {
  belle = boat("Belle", 20.0, [(0, 0, 0), (50, 225, 0)])
  other = boat(name, 36.0, [(45, 260, -70), (95, -15, -70)])
  scene_of([belle, other], [("Dock", 60.0, -30.0), ("Steps", 46.0, 24.0)])
}

test "a boat that sets out after the picture's moment is blamed and charted, but not drawn"
    with scenarios {
  name = each("Queen", "Adder")  // Adder sorts first, and so takes the pen that Belle had.
  with_tool(() => {
    drawn = outcome(latecomer(name), "--at 30 --until 140", out: "out.svg")
    expect drawn.report == """
      Wave heights from crest to trough, up to 140 s

      Dock: rocked most by {name}
        0.401 m  {name}, highest at 103.8 s
        0.153 m  Belle, highest at 37.9 s

      Steps: rocked most by Belle
        0.181 m  Belle, highest at 31.3 s
        0.171 m  {name}, highest at 138.7 s

      """

    (labels, key) = (lettering_in(drawn.picture()), key_in(drawn.chart()))
    expect labels.map(label => label.words) == ["Dock", "Steps", "Belle", "20 m, at 30 s"]
    expect Set.of(key.map(((_, rows)) => words_of(rows))) == Set.of(["Belle", "{name}"])
    expect key.first_where(((_, rows)) => words_of(rows) == "Belle")?.0.color == labels[2].color
  })
}

fn without_colors(markup: Str) -> List<Text> {
  markup.lines().map(line => line.replace("fill=\"{attribute(line, "fill")}\"", ""))
}

test "a sheet has the picture of its --at, and the chart and the report of its --until"
    with scenarios {
  // Belle turns at 20 s, Adder sets out at 25 s, and the waves have died away by 300 s.
  belle = boat("Belle", 20.0, [(0, 0, 0), (20, 90, 0), (40, 150, 60)])
  adder = boat("Adder", 36.0, [(25, 160, -50), (50, 30, -50)])
  source = scene_of([belle, adder], [("Dock", 60.0, -30.0), ("Steps", 46.0, 24.0)])
  (at, until) = each((-9, -1), (-9, 30), (10, 30), (20, 21), (24, 25), (25, 90), (300, 400))
  with_tool(() => {
    both = outcome(source, "--at {at} --until {until}", out: "out.svg")
    earlier = outcome(source, "--at {at}", out: "out.svg")
    later = outcome(source, "--at {until}", out: "out.svg")
    expect without_colors(both.picture()) == without_colors(earlier.picture())
    expect both.report == later.report

    // The mark and its words are all that's added to the chart.
    expect both.chart().lines().filter(line => not is_mark(line) and not line.contains("moment"))
      == later.chart().lines()
    expect both.chart().contains("moment") == (at is 10 | 20 | 24 | 25)
  })
}

test "both strips are marked where the time axis has the picture's moment" with scenarios {
  with_tool(() => {
    drawn = outcome(latecomer("Queen"), "--at 30 --until 140", out: "out.svg").chart()
    words = lettering_in(drawn)
    [at_20, at_40] = words.filter(row => row.words is "20 s" | "40 s") else panic("it has both")
    [_sample, dock, steps] = marks_in(drawn) else panic("there are two strips")
    expect dock.x == steps.x and dock.x.is_near((at_20.x + at_40.x) / 2.0, 0.11)
    expect words.any(row => row.words == "The picture's moment, 30 s")
  })
}

test "a pier that reflects nothing doesn't move the blame" with scenarios {
  boats = [
    boat("Barge", 60.0, [(0, -300, 0), (300, 300, 0)]),
    boat("Skiff", 9.0, [(0, -300, 80), (120, 300, 80)]),
  ]
  pieces = each<List<Piece>>([], [block("Pier", (0, 10), (3, 13))])
  with_tool(() => {
    expect outcome(scene_of(boats, [("Dock", 6.0, 38.0)], pieces)).findings()
      == "Dock: rocked most by Skiff\n  0.024 m  Skiff, highest at 88.1 s\n"
  })
}

fn pile() -> Piece { block("Pile", (120, -15), (123, -12)) }

test "a shadow's edge gets the height of open water, and its lee gets less" with scenarios {
  source = short_run([("Edge", 130.0, -40.0), ("Lee", 133.0, -30.0)], [pile()])
  with_tool(() => {
    expect outcome(source, "--until 90").findings() == """
      Edge: rocked most by Belle
        0.291 m  Belle, highest at 50 s

      Lee: rocked most by Belle
        0.259 m  Belle, highest at 46.4 s

      """
  })
}

test "at a shadow's edge, an echo is added unscaled" with scenarios {
  quay = block("Quay", (-100, -41), (400, -70), 0.6)
  with_tool(() => {
    expect outcome(short_run([("Edge", 130.0, -40.0)], [pile(), quay]), "--until 90").findings()
      == "Edge: rocked most by Belle\n  0.412 m  Belle, highest at 50 s\n"
  })
}

test "a slow barge has the same low waves on its track, with two waypoints or thousands"
    with scenarios {
  legs = each(1, 6000)
  waypoints = List.filled_by(legs + 1, at => {
    (600.0 * F64(at) / F64(legs), 300.0 * F64(at) / F64(legs), 0.0)
  })

  with_tool(() => {
    expect outcome(scene_of([boat("Barge", 30.0, waypoints)], [("Dock", 150, 0)]))
      .findings()
      .starts_with("Dock: rocked most by Barge\n  0.016 m  Barge")
  })
}

test "a barge that creeps over a mooring isn't blamed for it" with scenarios {
  barge = boat("Barge", 30.0, [(0, 0, 0), (300, 30, 0)])
  skiff = boat("Skiff", 6.0, [(200, -100, 48), (240, 180, 48)])
  with_tool(() => {
    expect outcome(scene_of([barge, skiff], [("Dock", 15, 0)])).findings()
      == "Dock: rocked most by Skiff\n  0.007 m  Skiff, highest at 239.1 s\n"
  })
}

test "a barge in a short, sharp turn is never aground on a pier that it clears" with scenarios {
  (length, pier) =
    each((60.0, block("Pier", (36, -36), (39, -33))), (150.0, block("Pier", (90, -90), (93, -87))))
  pace = each(1.0, 4.0)
  waypoints = [(0.0, -200.0, 0.0), (100.0, 0.0, 0.0), (101.0, 1.0, -2.0), (102.0, -1.0, -2.0)]
  barge = boat("Barge", length, waypoints.map(((time, x, y)) => (time / pace, x, y)))
  with_tool(() => {
    for options in ["--at {101.45 / pace}", "--at {101.5 / pace}", ""] {
      expect outcome(scene_of([barge], [], [pier]), options).report
        == "There are no moorings to report on.\n"
    }
  })
}

test "a name in capitals goes on the bow's other side, where it shows whole" with scenarios {
  name = "MV WOOLWICH COMMODORE"
  view = View { x: 150.0, y: 0.0, width: 450.0 }
  source = scene_of([boat(name, 30.0, [(0, 0, 0), (60, 300, 0)])], [("Dock", 120, -30)], view: view)
  with_tool(() => {
    drawn = outcome(source, out: "out.svg")
    expect drawn.report.ends_with(
      "Dock: rocked most by {name}\n  0.363 m  {name}, highest at 43.8 s\n"
    )
    expect lettering_in(drawn.picture()).first_where(label => label.words == name) is some(label)
      and 0.0 <= label.left()
      and label.right() <= 1250.0
  })
}
