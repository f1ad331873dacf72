// What the tests in command/ share. Each file there runs the real main on a simulated machine, for
// one group of rules.
//
// A test goes inside `with_tool`. It writes a scene with `scene_of`, and gives it to `outcome` or
// to `expect_refused`. Only a test of the options or of a failure needs `run_command` itself.
import server/scenarios { CommandResult, read_file_bytes, run_command, write_file }
import ./helpers { boat }
import ./land { Piece }
import ./scene { Boat, Mooring, View }

// The machine starts with river.json on its disk.
pub fn with_tool(steps: fn()) {
  scenarios.run(main, autostart: false, files: [("river.json", river)], steps)
}

pub const river = """
  \{"sun": \{"azimuth": 300}, "view": \{"x": 60, "y": 35, "width": 170},
   "boats": [
     \{"name": "Belle", "length": 30,
      "course": [\{"time": 0, "x": 0, "y": 0}, \{"time": 30, "x": 120, "y": 0}]},
     \{"name": "Dart", "length": 12,
      "course": [\{"time": 5, "x": 90, "y": 80}, \{"time": 25, "x": 10, "y": 80}]}],
   "moorings": [
     \{"name": "Dock", "x": 30, "y": -12},
     \{"name": "Reeds", "x": 70, "y": 88},
     \{"name": "Far pool", "x": 9000, "y": 0}]}
  """

// Returns the text of a scene file. Each mooring is a name, an x and a y.
pub fn scene_of(
  boats: [Boat],
  moorings: [(Str, F64, F64)],
  land: [Piece] = [],
  view: View? = none,
) -> Text {
  var fields: List<Text> = [
    `"sun": {"azimuth": 300}`,
    "\"boats\": {json.encode(copy boats)}",
    "\"moorings\": {json.encode(moorings.map(((name, x, y)) => Mooring { name, x, y }))}",
  ]
  if not land.is_empty() { fields.push("\"land\": {json.encode(copy land)}") }
  if view is some(given) { fields.push("\"view\": {json.encode(given)}") }
  "\{{fields.join(", ")}}"
}

// Belle runs 300 m east in a minute, past these moorings and this land.
pub fn short_run(moorings: [(Str, F64, F64)], pieces: List<Piece> = []) -> Text {
  scene_of([boat("Belle", 30.0, [(0, 0, 0), (60, 300, 0)])], moorings, pieces)
}

// What a run printed, and the file that it saved, if it was asked for one.
pub data Outcome { report: Text, saved: List<u8> }

// Runs the command on a scene that it should accept. `out` names a small picture for it to save.
pub fn outcome(source: Str, options: Str = "", out: Str? = none) -> Outcome {
  write_file("scene.json", source)
  saving = out.map(name => "--width 36 --height 24 -o {name}") else ""
  result = run_command("scene.json {saving} {options}")
  expect (result.exit_code, result.stderr) == (0, "")
  name = out else return Outcome { report: result.stdout, saved: [] }
  Outcome { report: result.stdout, saved: read_file_bytes(name) else panic("no picture was saved") }
}

// Returns the report without its heading.
pub fn Outcome.findings(self) -> Text {
  @report.cut_text("\n\n").1 else panic("a report has a heading")
}

// Returns the markup of a sheet's picture, with what's written over it.
pub fn Outcome.picture(self) -> Text {
  drawn = @saved.utf8_lossy()
  body = drawn.cut_text("</title>").1 else panic("a sheet has a title")
  body.cut_text("</g>").0
}

// Returns the markup of a sheet's chart.
pub fn Outcome.chart(self) -> Text {
  @saved.utf8_lossy().cut_text("</g>").1 else panic("the names are in a group")
}

pub fn refusal(message: Str) -> CommandResult {
  CommandResult { exit_code: 2, stderr: "wakes: {message}\n" }
}

// A mistake is refused whatever the moment shown, and nothing is saved.
pub fn expect_refused(source: Str, message: Str) {
  write_file("bad.json", source)
  for at in ["", "--at -5", "--at 60"] {
    expect run_command("bad.json -o out.svg --width 6 --height 4 {at}")
      == refusal("bad.json: {message}")
    expect read_file_bytes("out.svg") is none
  }
}
