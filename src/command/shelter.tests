// Land shelters moorings, and sends echoes to them.
import server/scenarios { run_command, write_file }
import ../helpers { block, boat, piece }
import ../land { Piece }
import ../main { outcome, refusal, scene_of, short_run, with_tool }
import ../scene { Boat }

// Belle runs east along y = 0, past these moorings and this land.
fn reach(moorings: [(Str, F64, F64)], pieces: List<Piece>, others: [Boat] = []) -> Text {
  scene_of([boat("Belle", 30.0, [(0, -200, 0), (80, 200, 0)])][..] + others, moorings, pieces)
}

test "a spit shuts a pool off from one boat, and not from the one that's in it" with scenarios {
  source = reach(
    [("Back Pool", 0.0, 46.0), ("Town Quay", -10.0, -40.0)],
    [block("Long Spit", (-400, 25), (400, 35))],
    [boat("Wren", 8.0, [(30, -60, 62), (70, 60, 62)])],
  )
  with_tool(() => {
    expect outcome(source).findings() == """
      Back Pool: rocked most by Wren
        0.057 m  Wren, highest at 69.8 s

      Town Quay: rocked most by Belle
        0.299 m  Belle, highest at 64.4 s

      """
  })
}

test "an island shelters its lee, and partly its shoulder" with scenarios {
  source = reach(
    [("Above", -90.0, 45.0), ("Lee", 3.0, 44.0), ("Shoulder", -18.0, 45.0)],
    [piece("Eel Island", [(-40, 20), (-30, 35), (40, 35), (45, 20), (0, 15), (-40, 20)])],
  )
  with_tool(() => {
    expect outcome(source).findings() == """
      Above: rocked most by Belle
        0.240 m  Belle, highest at 51.5 s

      Lee: rocked most by Belle
        0.026 m  Belle, highest at 77 s

      Shoulder: rocked most by Belle
        0.130 m  Belle, highest at 66.1 s

      """
  })
}

test "a pier that reflects nothing doesn't move the blame" with scenarios {
  boats = [
    boat("Barge", 60.0, [(0, -300, 0), (300, 300, 0)]),
    boat("Skiff", 9.0, [(0, -300, 80), (120, 300, 80)]),
  ]
  pieces = each<List<Piece>>([], [block("Pier", (0, 10), (3, 13))])
  with_tool(() => {
    expect outcome(scene_of(boats, [("Dock", 6.0, 38.0)], pieces)).findings()
      == "Dock: rocked most by Skiff\n  0.024 m  Skiff, highest at 88.1 s\n"
  })
}

fn pile() -> Piece { block("Pile", (120, -15), (123, -12)) }

test "a shadow's edge gets the height of open water, and its lee gets less" with scenarios {
  source = short_run([("Edge", 130.0, -40.0), ("Lee", 133.0, -30.0)], [pile()])
  with_tool(() => {
    expect outcome(source, "--until 90").findings() == """
      Edge: rocked most by Belle
        0.291 m  Belle, highest at 50 s

      Lee: rocked most by Belle
        0.259 m  Belle, highest at 46.4 s

      """
  })
}

test "at a shadow's edge, an echo is added unscaled" with scenarios {
  quay = block("Quay", (-100, -41), (400, -70), 0.6)
  with_tool(() => {
    expect outcome(short_run([("Edge", 130.0, -40.0)], [pile(), quay]), "--until 90").findings()
      == "Edge: rocked most by Belle\n  0.412 m  Belle, highest at 50 s\n"
  })
}

test "a quay that lies along a bank echoes once, by its own reflect, in either order"
    with scenarios {
  var pieces: List<Piece> = [
    block("Bank", (-400, -40), (400, -200), 0.3),
    block("Quay", (0, -60), (120, -40), 1.0),
  ]
  if each(false, true) { pieces.reverse() }
  source = reach([("Steps", -80.0, -39.8), ("Wall", 40.0, -39.8), ("Buoy", 40.0, -30.0)], pieces)
  with_tool(() => {
    expect outcome(source).findings() == """
      Steps: rocked most by Belle
        0.369 m  Belle, highest at 48 s

      Wall: rocked most by Belle
        0.592 m  Belle, highest at 74.4 s

      Buoy: rocked most by Belle
        0.361 m  Belle, highest at 67.7 s

      """
  })
}

fn canal() -> List<Piece> {
  [
    block("Mole", (-60, 20), (60, 24)),
    block("North Wall", (-400, 55), (400, 80), 0.8),
    block("South Wall", (-400, -80), (400, -25), 0.8),
    block("West Bank", (-400, -30), (-252, 60)),
  ]
}

test "echoes get behind a mole in a canal, where a barge can only lie alongside" with scenarios {
  moorings = [("Lee", 0.0, 36.0), ("South Steps", -90.0, -22.0)]
  barge = boat("Barge", 25.0, [(0, -246, 30), (80, -246, 30)])
  alongside = Boat { ..barge, heading: 0.0 }
  with_tool(() => {
    expect outcome(reach(moorings, canal(), [alongside]), "--at 100").findings() == """
      Lee: rocked most by Belle
        0.050 m  Belle, highest at 86.8 s

      South Steps: rocked most by Belle
        0.384 m  Belle, highest at 35.7 s

      """
    write_file("east.json", reach(moorings, canal(), [barge]))
    expect run_command("east.json")
      == refusal(`east.json: "Barge" runs aground on the land "West Bank" at 0 s`)
  })
}

test "reordering the land changes no byte, and nor does turning its outlines around"
    with scenarios {
  pieces = canal() + [block("Quay", (0, -40), (60, -25), 0.8)]
  turned = pieces.map(given => Piece { ..given, outline: given.outline.reversed() })
  other = each(pieces.reversed(), pieces[2..] + pieces[..2], turned)
  (boats, moorings) = ([boat("Ark", 24.0, [(0, 0, -10), (12, 50, -10)])], [("Dock", 20.0, -20.0)])
  with_tool(() => {
    expected = outcome(scene_of(boats, moorings, pieces), out: "out.svg")
    expect outcome(scene_of(boats, moorings, other), out: "out.svg") == expected
    expect outcome(scene_of(boats, moorings), out: "out.svg").report != expected.report
  })
}

test "shelter and echoes hold for a slow ferry's two trips, with a long wait between"
    with scenarios {
  ferry = boat("Ferry", 30.0, [(0, 0, 0), (20, 0, 0), (105, 300, 0), (900, 300, 0), (960, 0, 0)])
  pieces = [
    pile(),
    block("Mole", (170, -22), (230, -20)),
    block("Quay", (-100, -41), (400, -70), 0.6),
  ]
  source = scene_of([ferry], [("Edge", 115, -39), ("Lee", 200, -30)], pieces)
  with_tool(() => {
    expect outcome(source, "--until 1000").findings() == """
      Edge: rocked most by Ferry
        0.312 m  Ferry, highest at 962.2 s

      Lee: rocked most by Ferry
        0.094 m  Ferry, highest at 120.2 s

      """
  })
}
