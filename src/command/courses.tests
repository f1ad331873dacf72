// The heights that runs, turns, drifts and reversals give.
import server/scenarios
import ../helpers { boat }
import ../main { outcome, scene_of, with_tool }

test "after a turn, a boat rocks what's on its line, and not what's far from it" with scenarios {
  belle = boat("Belle", 30.0, [(0, 0, 0), (20, 100, 0), (220, 980, 475)])
  skiff = boat("Skiff", 9.0, [(60, 500, 110), (120, 740, 110)])
  launch = boat("Launch", 12.0, [(0, 0, 0), (10, 0, 40), (135, 400, 340)])
  with_tool(() => {
    expect outcome(scene_of([belle, skiff], [("Jetty", 592, 141)]), "--at 130").findings()
      == "Jetty: rocked most by Skiff\n  0.033 m  Skiff, highest at 110.4 s\n"
    expect outcome(scene_of([belle, skiff], [("Buoy", 540, 238)]), "--at 130")
      .findings()
      .starts_with("Buoy: rocked most by Belle\n")
    expect outcome(scene_of([launch], [("Steps", 150, 262)]), "--at 78").findings()
      == "Steps: rocked by no boat\n"
  })
}

test "a straight run has its known heights, whether it ends, turns or doubles back" with scenarios {
  run_east = [(0.0, 0.0, 0.0), (40.0, 200.0, 0.0)]
  dogleg = boat("Belle", 30.0, run_east + [(80, 200, 200), (120, 400, 200)])
  there_and_back = boat("Belle", 30.0, run_east + [(80, 0, 0)])
  passing = "Dock: rocked most by Belle\n  0.313 m  Belle, highest at 35.7 s\n"
  with_tool(() => {
    expect outcome(scene_of([boat("Belle", 30.0, run_east)], [("Dock", 80, 30)])).findings()
      == passing
    expect outcome(scene_of([dogleg], [("Dock", 80, 30)]), "--at 40").findings() == passing
    expect outcome(scene_of([there_and_back], [("Dock", 170, 30)])).findings()
      == "Dock: rocked most by Belle\n  0.375 m  Belle, highest at 53.7 s\n"
  })
}

test "a centimeter's drift at a landing makes the same waves as a true wait" with scenarios {
  north = each(0.0, 0.01)
  waypoints = [(0.0, 0.0, 0.0), (40.0, 200.0, 0.0), (70.0, 200.0, north), (110.0, 400.0, 0.0)]
  with_tool(() => {
    expect outcome(scene_of([boat("Belle", 30.0, waypoints)], [("Dock", 250, 30)]), "--at 130")
        .findings()
      == "Dock: rocked most by Belle\n  0.303 m  Belle, highest at 101.7 s\n"
  })
}

test "a boat that wanders about its landing leaves it the way that it came in" with scenarios {
  waypoints = [
    (0.0, 0.0, 0.0),
    (40.0, 200.0, 0.0),
    (50.0, 199.0, 1.0),
    (60.0, 200.0, 1.5),
    (70.0, 201.0, 0.0),
    (80.0, 200.0, 0.0),
    (120.0, 360.0, 120.0),
  ]
  belle = boat("Belle", 30.0, waypoints)
  with_tool(() => {
    expect outcome(scene_of([belle], [("Dock", 260, 60)]), "--at 140").findings()
      == "Dock: rocked most by Belle\n  0.314 m  Belle, highest at 124.3 s\n"
    expect outcome(scene_of([belle], [("Stage", 190, -25)]), "--at 140").findings()
      == "Stage: rocked most by Belle\n  0.366 m  Belle, highest at 54.4 s\n"
  })
}

test "short legs at a good speed are sailed, and so is one of just 50 m/s" with scenarios {
  belle = boat("Belle", 30.0, List.filled_by(41, n => (0.5 * F64(n), 2.5 * F64(n), 0.0)))
  dart = boat("Dart", 8.0, [(0, 0, 900), (10, 500, 900)])
  with_tool(() => {
    expect outcome(scene_of([belle, dart], [("Dock", 60, 25)]), "--at 40").findings()
      == "Dock: rocked most by Belle\n  0.332 m  Belle, highest at 33.5 s\n"
  })
}

test "a ferry that backs to within a centimeter of its start doesn't spin" with scenarios {
  north = each(0.0, 0.01)
  waypoints = [(0.0, 0.0, 0.0), (80.0, 320.0, 0.0), (100.0, 320.0, 0.0), (180.0, 0.0, north)]
  with_tool(() => {
    expect outcome(scene_of([boat("Ferry", 20.0, waypoints)], [("Dock", 214, -20)])).findings()
      == "Dock: rocked most by Ferry\n  0.253 m  Ferry, highest at 69.5 s\n"
  })
}

test "a fast ferry that backs and then bends away has its known heights" with scenarios {
  ferry =
    boat("Ferry", 20.0, [(0, 0, 0), (40, 200, 0), (60, 110, 0), (80, 20, -6), (100, -70, -30)])
  source = scene_of([ferry], [("Steps", 44, -22), ("Stage", -20, 5)])
  with_tool(() => {
    expect outcome(source, "--until 130").findings() == """
      Steps: rocked most by Ferry
        0.207 m  Ferry, highest at 93.7 s

      Stage: rocked most by Ferry
        0.251 m  Ferry, highest at 103.6 s

      """
  })
}
