import ./inputs { Stride, course_of }

const sample = """
  \{"sun": \{"azimuth": 300}, "view": \{"x": 0, "y": 0, "width": 200},
   "moorings": [\{"name": "Dock", "x": 5, "y": -20.5}],
   "boats": [
     \{"name": "Belle", "length": 30,
      "course": [\{"time": 0, "x": 0, "y": 0}, \{"time": 50, "x": 200, "y": 0}]},
     \{"name": "Dart", "length": 8,
      "course": [\{"time": 5, "x": 0, "y": 9}, \{"time": 20, "x": 60, "y": 9}]}]}
  """

fn problem_after(from: Str, to: Str) -> Text {
  _ = parse(sample.replace(from, to)) catch failure {
    return match failure {
      json.Error(e) => "{e.path}: {e.reason}"
      Mistake(e) => e.message
    }
  }

  "accepted"
}

test "a scene is read" {
  scene = parse(sample)
  expect scene.sun == Sun { azimuth: 300.0, elevation: 35.0 }
  expect scene.boats.map(boat => boat.length) == [30.0, 8.0]
  expect scene.moorings == [Mooring { name: "Dock", x: 5.0, y: -20.5 }]
  expect scene.end_time() == 50.0
}

test "a river may be empty" {
  expect parse(`{"sun": {"azimuth": 0}, "boats": []}`).end_time() == 0.0
}

test "each mistake is pointed out" {
  unordered = "boats[1].course: needs two or more waypoints, each later than the last"
  expect problem_after(`"time": 20`, `"time": 5`) == unordered
  expect problem_after(`"time": 20`, `"time": 4`) == unordered
  expect problem_after(`, {"time": 20, "x": 60, "y": 9}`, "") == unordered
  expect problem_after("Dart", "Belle") == `two boats are named "Belle"`
  expect problem_after(`"length": 8`, `"length": 0`)
    == "boats[1].length: must be 0.1 to 1000 meters"
  expect problem_after("300", "361") == "sun.azimuth: must be 0 to 360 degrees"
  expect problem_after(`"length": 8`, `"length": 8, "heading": -1`)
    == "boats[1].heading: must be 0 to 360 degrees"
  expect problem_after("-20.5", "1e9") == "moorings[0].y: must be within 100,000 km of 0"
  expect problem_after("Dock", each(" ", `a\nb`, `a\u001b`, `a\uffff`))
    == "moorings[0].name: must be a line of text that isn't blank"
  expect problem_after(`"x": 5`, `"x": 5, "x": 6`) == "moorings[0].x: appears twice"
  expect problem_after("moorings", "mooring").starts_with("mooring: ")
}

fn is_accepted(source: Str) -> Bool {
  _ = parse(source) catch _ { return false }
  true
}

// A leg at some millionths over or under 50 m/s, on any bearing.
data Dash { excess: Excess, bearing: u8, tenths_of_seconds: Tenths }
type Dashes = List<Dash> where 1 <= it.size <= 3
type Tenths = Int where 1 <= it <= 600

table Excess | millionths: F64 {
  stopped    | -1e6
  just_under | -100.0
  exactly    | 0.0
  just_over  | 100.0
  far_over   | 59e6
}

fn Dash.stride(self) -> Stride {
  seconds = F64(@tenths_of_seconds) / 10.0
  meters = seconds * 50.0 * (1.0 + @excess.millionths / 1e6)
  Stride { seconds, offset: vec2(F64(@bearing).cos(), F64(@bearing).sin()) * meters }
}

test "a scene is refused just when some leg of some boat is over 50 m/s, on any map and clock" (
  courses: [Dashes; 2],
  is_on_grid: Bool,
  has_unix_times: Bool,
) {
  origin = if is_on_grid { 5_000_000.1 } else { 0.1 }
  start = Waypoint { time: if has_unix_times { 1.8e9 } else { 0.1 }, x: origin, y: -origin }
  boats = List.filled_by(2, index => {
    course = course_of(courses[index].map(dash => dash.stride()), start)
    Boat { name: "Boat {index}", length: 30.0, course }
  })

  expect is_accepted(json.encode(Draft { sun: Sun { azimuth: 0.0 }, boats, view: none }))
    == courses.all(dashes => dashes.all(dash => dash.excess.millionths <= 0.0))
}

test "a leg that's too fast is given its own times, and a speed that's plainly over the limit" {
  (end, words) = each(
    (`"time": 5.25, "x": 60`, "240 m/s from 5 s to 5.25 s"),
    (`"time": 5.9, "x": 60`, "66.7 m/s from 5 s to 5.9 s"),
    (`"time": 20, "x": 750.01`, "50.001 m/s from 5 s to 20 s"),
  )
  expect problem_after(`"time": 20, "x": 60`, end)
    == "\"Dart\" goes at {words}, and the limit is 50 m/s"
  expect problem_after(`"time": 50`, `"time": 5e-324`).starts_with(`"Belle" goes at Infinity m/s`)
}

// These differ by a capital or by a space inside, so they're all different names.
table Word | letters: Str {
  plain    | "Old Dock"
  lower    | "old dock"
  spaced   | "Old  Dock"
  joined   | "OldDock"
}

table Padding | spaces: Str {
  nothing     | ""
  one         | " "
  two         | "  "
  no_break    | "\u{a0}"
  ideographic | "\u{3000}"
}

data Spelling { before: Padding, word: Word, after: Padding }
type Spellings = List<Spelling> where it.size <= 4

fn Spelling.name(self) -> Text { "{@before.spaces}{@word.letters}{@after.spaces}" }

fn has_repeat(names: [Spelling]) -> Bool {
  Word.all.any(word => names.count(name => name.word == word) > 1)
}

test "a scene is refused just when two boats or two moorings differ only by spaces at the ends" (
  boats: Spellings,
  moorings: Spellings,
) {
  waypoints = `[{"time": 0, "x": 0, "y": 0}, {"time": 9, "x": 9, "y": 0}]`
  fleet =
    boats.map(boat => "\{\"name\": \"{boat.name()}\", \"length\": 9, \"course\": {waypoints}}")
  bank = moorings.map(mooring => "\{\"name\": \"{mooring.name()}\", \"x\": 0, \"y\": 0}")
  lists = "\"boats\": [{fleet.join(", ")}], \"moorings\": [{bank.join(", ")}]"
  expect is_accepted("\{\"sun\": \{\"azimuth\": 0}, {lists}}")
    == not (has_repeat(boats) or has_repeat(moorings))
}

const quay = `"outline": [{"x": 0, "y": -40}, {"x": 90, "y": -40}, {"x": 90, "y": -60}]`

fn problem_with_land(pieces: [Text]) -> Text {
  problem_after(`"boats"`, "\"land\": [\{{pieces.join("}, \{")}}], \"boats\"")
}

test "each mistake in the land is pointed out, with the piece's name" {
  named = "\"name\": \"Quay\", {quay}"
  expect problem_with_land([named + each("", `, "reflect": 0`, `, "reflect": 1`)]) == "accepted"
  reflect = each("-0.1", "1.01")
  expect problem_with_land(["{named}, \"reflect\": {reflect}"])
    == "the land \"Quay\" has a reflect of {reflect}, which must be 0 to 1"
  expect problem_with_land([named, named.replace("Quay", "Quay\u{a0}")])
    == `two pieces of land are named "Quay"`
  expect problem_with_land([named, named.replace("Quay", each("quay", "Dock"))]) == "accepted"
  for short in [named.replace("-60", "-40"), `"name": "Quay", "outline": []`] {
    expect problem_with_land([short])
      == `the outline of the land "Quay" has fewer than three different corners`
  }

  expect problem_with_land([named.replace(`90, "y": -60`, `45, "y": -40`)])
    == `the outline of the land "Quay" crosses or touches itself`
}

test "a mooring may be just 0.1 m from land, but no nearer, and not on it" {
  (y, is_fair) = each(("-20.6", true), ("-20.599", false), ("-20.5", false), ("-10", false))
  expect problem_with_land([
    "\"name\": \"Quay\", {quay.replace("-40", y).replace(`"x": 0`, `"x": -90`)}",
  ])
    == if is_fair {
      "accepted"
    } else {
      `the mooring "Dock" is on the land "Quay", or less than 0.1 m from it`
    }
}
