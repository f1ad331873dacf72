// What the report says, and which boat it blames.
import server/scenarios { run_command }
import ../helpers { boat }
import ../main { outcome, scene_of, with_tool }

test "a scene is reported on" with scenarios {
  with_tool(() => {
    lines = run_command("river.json").stdout.lines().map(line => "{line}")
    expect lines[0] == "Wave heights from crest to trough, up to 30 s"
    expect lines.filter(line => line.contains(": "))
      == ["Dock: rocked most by Belle", "Reeds: rocked most by Dart", "Far pool: rocked by no boat"]
  })
}

test "no boat is blamed before it sets out" with scenarios {
  with_tool(() => {
    expect not run_command("river.json --at 5").stdout.contains("Dart")
    expect not run_command("river.json --at -1").stdout.contains("rocked most")
    expect run_command("river.json --at {each("1e11", "nan", "soon")}").exit_code == 2
  })
}

test "a slow barge has the same low waves on its track, with two waypoints or thousands"
    with scenarios {
  legs = each(1, 6000)
  waypoints = List.filled_by(legs + 1, at => {
    (600.0 * F64(at) / F64(legs), 300.0 * F64(at) / F64(legs), 0.0)
  })

  with_tool(() => {
    expect outcome(scene_of([boat("Barge", 30.0, waypoints)], [("Dock", 150, 0)]))
      .findings()
      .starts_with("Dock: rocked most by Barge\n  0.016 m  Barge")
  })
}

test "a barge that creeps over a mooring isn't blamed for it" with scenarios {
  barge = boat("Barge", 30.0, [(0, 0, 0), (300, 30, 0)])
  skiff = boat("Skiff", 6.0, [(200, -100, 48), (240, 180, 48)])
  with_tool(() => {
    expect outcome(scene_of([barge, skiff], [("Dock", 15, 0)])).findings()
      == "Dock: rocked most by Skiff\n  0.007 m  Skiff, highest at 239.1 s\n"
  })
}
