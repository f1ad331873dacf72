// A mistake in a scene is refused.
import server/scenarios { run_command, write_file }
import ../helpers { block, boat, piece }
import ../main { expect_refused, refusal, river, scene_of, with_tool }

test "a missing or mistaken scene is refused" with scenarios {
  with_tool(() => {
    expect run_command("x") == refusal(`"x": no such file or folder`)
    write_file("bad.json", river.replace(`"length": 12`, `"length": -12`))
    expect run_command("bad.json")
      == refusal(`bad.json:5: "boats[1].length": must be 0.1 to 1000 meters`)
    write_file("bad.json", river.replace(`"length": 30,`, `"length": 30`))
    expect run_command("bad.json").stderr.starts_with("wakes: bad.json:4: ")
  })
}

test "a leg of over 50 m/s is refused" with scenarios {
  with_tool(() => {
    expect_refused(
      scene_of([boat("Belle", 30.0, [(0, 0, 0), (1, 300, 0)])], [("Dock", 80, 30)]),
      `"Belle" goes at 300 m/s from 0 s to 1 s, and the limit is 50 m/s`,
    )
  })
}

test "two moorings with one name are refused" with scenarios {
  with_tool(() => {
    expect_refused(river.replace("Far pool", "Dock"), `two moorings are named "Dock"`)
  })
}

test "two boats with one name are refused, whatever spaces are at its ends" with scenarios {
  name = each("Belle ", " Belle", "Belle")
  with_tool(() => {
    expect_refused(river.replace("Dart", name), `two boats are named "Belle"`)
  })
}

test "a mooring that's 5 cm from a quay is refused, and so is a crossed outline" with scenarios {
  belle = boat("Belle", 30.0, [(0, -200, 0), (80, 200, 0)])
  with_tool(() => {
    expect_refused(
      scene_of([belle], [("Steps", 0, -39.95)], [block("Quay", (-100, -60), (100, -40))]),
      `the mooring "Steps" is on the land "Quay", or less than 0.1 m from it`,
    )
    expect_refused(
      scene_of(
        [belle],
        [("Dock", 0, -30)],
        [piece("Osier", [(0, 40), (60, 80), (60, 40), (0, 90)])],
      ),
      `the outline of the land "Osier" crosses or touches itself`,
    )
  })
}
