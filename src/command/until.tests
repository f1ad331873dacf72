// --until runs the report and the chart on, and leaves the picture as it is.
import server/scenarios { read_file_bytes, run_command, write_file }
import ../helpers { block, boat }
import ../main { Outcome, outcome, refusal, river, scene_of, short_run, with_tool }
import ../reading { attribute, is_mark, key_in, lettering_in, marks_in, words_of }

fn dock_and_steps() -> Text { short_run([("Dock", 60.0, -30.0), ("Steps", 205.0, 25.0)]) }

test "the report runs on to --until, even from before any boat has set out" with scenarios {
  dock = "Dock: rocked most by Belle\n  0.299 m  Belle, highest at 31.7 s\n"
  steps = "Steps: rocked most by Belle\n  0.390 m  Belle, highest at 57.4 s\n"
  with_tool(() => {
    expect outcome(dock_and_steps(), "--at 30 --until 90").report
      == "Wave heights from crest to trough, up to 90 s\n\n{dock}\n{steps}"
    expect outcome(dock_and_steps(), "--at 60 --until 60").report
      == "Wave heights from crest to trough, up to 60 s\n\n{dock}\n{steps}"
    expect outcome(dock_and_steps(), "--at -5 --until 40").report
      == "Wave heights from crest to trough, up to 40 s\n\n{dock}\nSteps: rocked by no boat\n"
  })
}

test "--until counts waves that arrive after the last boat finishes" with scenarios {
  source = short_run([("Dock", 120.0, -30.0), ("Far Buoy", 221.0, 75.0)])
  with_tool(() => {
    expect outcome(source, "--until 130").report == """
      Wave heights from crest to trough, up to 130 s

      Dock: rocked most by Belle
        0.363 m  Belle, highest at 43.8 s

      Far Buoy: rocked most by Belle
        0.163 m  Belle, highest at 91.2 s

      """
  })
}

test "land shelters and echoes up to --until, which changes no byte of a PPM" with scenarios {
  source = short_run(
    [("Quay Steps", 150.0, -38.0), ("Back Pool", 150.0, 75.0)],
    [block("Quay", (-50, -41), (400, -60), 0.8), block("Spit", (-200, 40), (500, 48))],
  )
  with_tool(() => {
    Outcome { report: text, saved: ppm } = outcome(source, "--at 20 --until 100", out: "out.ppm")
    expect ppm == outcome(source, "--at 20", out: "out.ppm").saved
    expect text == """
      Wave heights from crest to trough, up to 100 s

      Quay Steps: rocked most by Belle
        0.255 m  Belle, highest at 53.7 s

      Back Pool: rocked by no boat

      """
  })
}

test "an --until that's before the picture's moment is refused, and nothing is saved"
    with scenarios {
  (options, moment) =
    each(("--at 30 --until 29.9", "30"), ("--until 50", "60"), ("--at 30.04 --until 30", "30.04"))
  with_tool(() => {
    write_file("scene.json", dock_and_steps())
    expect run_command("scene.json -o out.svg {options}")
      == refusal("--until can't be before the picture's moment, {moment} s")
    expect read_file_bytes("out.svg") is none
  })
}

test "an --until that isn't a time in range is refused" with scenarios {
  with_tool(() => {
    result = run_command("river.json --until {each("1e11", "nan", "inf", "soon")}")
    expect result.exit_code == 2 and result.stderr.contains("--until")
  })
}

test "an --until that's equal to the picture's moment changes no byte" with scenarios {
  (at, until) = each(("", "30"), ("--at 20", "20.0"), ("--at 0", "-0"))
  with_tool(() => {
    expect outcome(river, "{at} --until {until}", out: "out.svg")
      == outcome(river, at, out: "out.svg")
  })
}

// Belle passes two moorings, and then a larger boat sets out the other way.
fn latecomer(name: Str) -> Text {
  belle = boat("Belle", 20.0, [(0, 0, 0), (50, 225, 0)])
  other = boat(name, 36.0, [(45, 260, -70), (95, -15, -70)])
  scene_of([belle, other], [("Dock", 60.0, -30.0), ("Steps", 46.0, 24.0)])
}

test "a boat that sets out after the picture's moment is blamed and charted, but not drawn"
    with scenarios {
  name = each("Queen", "Adder")  // Adder sorts first, and so takes the pen that Belle had.
  with_tool(() => {
    drawn = outcome(latecomer(name), "--at 30 --until 140", out: "out.svg")
    expect drawn.report == """
      Wave heights from crest to trough, up to 140 s

      Dock: rocked most by {name}
        0.401 m  {name}, highest at 103.8 s
        0.153 m  Belle, highest at 37.9 s

      Steps: rocked most by Belle
        0.181 m  Belle, highest at 31.3 s
        0.171 m  {name}, highest at 138.7 s

      """

    (labels, key) = (lettering_in(drawn.picture()), key_in(drawn.chart()))
    expect labels.map(label => label.words) == ["Dock", "Steps", "Belle", "20 m, at 30 s"]
    expect Set.of(key.map(((_, rows)) => words_of(rows))) == Set.of(["Belle", "{name}"])
    expect key.first_where(((_, rows)) => words_of(rows) == "Belle")?.0.color == labels[2].color
  })
}

fn without_colors(markup: Str) -> List<Text> {
  markup.lines().map(line => line.replace("fill=\"{attribute(line, "fill")}\"", ""))
}

test "a sheet has the picture of its --at, and the chart and the report of its --until"
    with scenarios {
  // Belle turns at 20 s, Adder sets out at 25 s, and the waves have died away by 300 s.
  belle = boat("Belle", 20.0, [(0, 0, 0), (20, 90, 0), (40, 150, 60)])
  adder = boat("Adder", 36.0, [(25, 160, -50), (50, 30, -50)])
  source = scene_of([belle, adder], [("Dock", 60.0, -30.0), ("Steps", 46.0, 24.0)])
  (at, until) = each((-9, -1), (-9, 30), (10, 30), (20, 21), (24, 25), (25, 90), (300, 400))
  with_tool(() => {
    both = outcome(source, "--at {at} --until {until}", out: "out.svg")
    earlier = outcome(source, "--at {at}", out: "out.svg")
    later = outcome(source, "--at {until}", out: "out.svg")
    expect without_colors(both.picture()) == without_colors(earlier.picture())
    expect both.report == later.report

    // The mark and its words are all that's added to the chart.
    expect both.chart().lines().filter(line => not is_mark(line) and not line.contains("moment"))
      == later.chart().lines()
    expect both.chart().contains("moment") == (at is 10 | 20 | 24 | 25)
  })
}

test "both strips are marked where the time axis has the picture's moment" with scenarios {
  with_tool(() => {
    drawn = outcome(latecomer("Queen"), "--at 30 --until 140", out: "out.svg").chart()
    words = lettering_in(drawn)
    [at_20, at_40] = words.filter(row => row.words is "20 s" | "40 s") else panic("it has both")
    [_sample, dock, steps] = marks_in(drawn) else panic("there are two strips")
    expect dock.x == steps.x and dock.x.is_near((at_20.x + at_40.x) / 2.0, 0.11)
    expect words.any(row => row.words == "The picture's moment, 30 s")
  })
}
