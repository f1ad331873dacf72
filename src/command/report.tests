// What the report says, and which boat it blames.
import server/scenarios { run_command }
import ../helpers { boat }
import ../main { outcome, scene_of, with_tool }

test "a scene is reported on" with scenarios {
  with_tool(() => {
    lines = run_command("river.json").stdout.lines().map(line => "{line}")
    expect lines[0] == "Wave heights from crest to trough, up to 30 s"
    expect lines.filter(line => line.contains(": "))
      == ["Dock: rocked most by Belle", "Reeds: rocked most by Dart", "Far pool: rocked by no boat"]
  })
}

test "no boat is blamed before it sets out" with scenarios {
  with_tool(() => {
    expect not run_command("river.json --at 5").stdout.contains("Dart")
    expect not run_command("river.json --at -1").stdout.contains("rocked most")
    expect run_command("river.json --at {each("1e11", "nan", "soon")}").exit_code == 2
  })
}

test "a slow barge has the same low waves on its track, with two waypoints or thousands"
    with scenarios {
  legs = each(1, 6000)
  waypoints = List.filled_by(legs + 1, at => {
    (600.0 * F64(at) / F64(legs), 300.0 * F64(at) / F64(legs), 0.0)
  })

  with_tool(() => {
    expect outcome(scene_of([boat("Barge", 30.0, waypoints)], [("Dock", 150, 0)]))
      .findings()
      .starts_with("Dock: rocked most by Barge\n  0.016 m  Barge")
  })
}

test "a barge that creeps over a mooring isn't blamed for it" with scenarios {
  barge = boat("Barge", 30.0, [(0, 0, 0), (300, 30, 0)])
  skiff = boat("Skiff", 6.0, [(200, -100, 48), (240, 180, 48)])
  with_tool(() => {
    expect outcome(scene_of([barge, skiff], [("Dock", 15, 0)])).findings()
      == "Dock: rocked most by Skiff\n  0.007 m  Skiff, highest at 239.1 s\n"
  })
}

test "of three boats that tie, the name that sorts first is blamed, whichever came first"
    with scenarios {
  boats = [
    boat("Wren", 24.0, [(0, -80, 20), (32, 80, 20)]),
    boat("Tug", 24.0, [(200, 20, -80), (232, 20, 80)]),
    boat("Ark", 24.0, [(100, -80, -20), (132, 80, -20)]),
    boat("Dart", 12.0, [(0, -80, 40), (32, 80, 40)]),
  ]
  with_tool(() => {
    expect outcome(scene_of(boats, [("Dock", 0, 0)]), "--until 300").report == """
      Wave heights from crest to trough, up to 300 s

      Dock: rocked most by Ark, tied with Tug and Wren
        0.302 m  Ark, highest at 132.7 s
        0.302 m  Tug, highest at 232.7 s
        0.302 m  Wren, highest at 32.7 s
        0.041 m  Dart, highest at 49.2 s

      """
  })
}

test "a report that ends on a rising wave has its known heights, for a slow boat and a fast one"
    with scenarios {
  boats = [
    boat("Barge", 30.0, [(0, 0, 0), (7, 0, 0), (57, 150, 0)]),
    boat("Belle", 30.0, [(0, 0, 600), (60, 300, 600)]),
  ]
  source = scene_of(boats, [("Slow Buoy", 98, 0), ("Fast Buoy", 199, 600)])
  with_tool(() => {
    expect outcome(source, "--at 40").findings() == """
      Slow Buoy: rocked most by Barge
        0.093 m  Barge, highest at 39.9 s

      Fast Buoy: rocked most by Belle
        0.088 m  Belle, highest at 39.9 s

      """
  })
}
