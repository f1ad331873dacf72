// A boat that has run aground by the report's end is refused, and no other is.
import server/scenarios { read_file_bytes, run_command, write_file }
import ../helpers { block, boat }
import ../land { Corner, Piece }
import ../main { outcome, refusal, scene_of, short_run, with_tool }
import ../scene { Boat }

test "a boat that swings wide onto a bank is refused, but only once it has touched" with scenarios {
  belle = boat("Belle", 30.0, [(0, -200, 0), (40, 0, 0), (70, 0, 150)])
  source = scene_of([belle], [("Dock", -110, -30)], [block("Mudbank", (12, 5), (100, 120))])
  with_tool(() => {
    write_file("mud.json", source)
    expect run_command("mud.json -o out.ppm --width 6 --height 4")
      == refusal(`mud.json: "Belle" runs aground on the land "Mudbank" at 43 s`)
    expect read_file_bytes("out.ppm") is none
    expect run_command("mud.json --at 38").stdout
      == "Wave heights from crest to trough, up to 38 s\n\n"
        + "Dock: rocked most by Belle\n  0.334 m  Belle, highest at 37.7 s\n"
  })
}

test "a boat that runs aground after the picture's moment is refused, if that's by --until"
    with scenarios {
  source = short_run([("Dock", 60.0, -30.0)], [block("Weir", (200, -50), (210, 50))])
  with_tool(() => {
    write_file("weir.json", source)
    expect run_command("weir.json --at 10 --until 41 -o out.ppm --width 6 --height 4")
      == refusal(`weir.json: "Belle" runs aground on the land "Weir" at 40 s`)
    expect read_file_bytes("out.ppm") is none
    expect outcome(source, "--at 10 --until 39").report == outcome(source, "--at 39").report
  })
}

test "a barge in a short, sharp turn is never aground on a pier that it clears" with scenarios {
  (length, pier) =
    each((60.0, block("Pier", (36, -36), (39, -33))), (150.0, block("Pier", (90, -90), (93, -87))))
  pace = each(1.0, 4.0)
  waypoints = [(0.0, -200.0, 0.0), (100.0, 0.0, 0.0), (101.0, 1.0, -2.0), (102.0, -1.0, -2.0)]
  barge = boat("Barge", length, waypoints.map(((time, x, y)) => (time / pace, x, y)))
  with_tool(() => {
    for options in ["--at {101.45 / pace}", "--at {101.5 / pace}", ""] {
      expect outcome(scene_of([barge], [], [pier]), options).report
        == "There are no moorings to report on.\n"
    }
  })
}

test "of two boats, the one that runs aground by --until is named, though it isn't drawn"
    with scenarios {
  boats = [
    boat("Belle", 30.0, [(0, 0, 0), (60, 300, 0)]),
    boat("Otter", 12.0, [(30, 0, 60), (60, 120, 60)]),
  ]
  with_tool(() => {
    write_file(
      "weir.json",
      scene_of(boats, [("Dock", 60, -30)], [block("Weir", (80, 40), (90, 80))]),
    )
    expect run_command("weir.json --at 10 --until 55")
      == refusal(`weir.json: "Otter" runs aground on the land "Weir" at 50 s`)
  })
}

test "a first move at an angle puts the stern on the quay as it begins" with scenarios {
  belle = Boat { ..boat("Belle", 30.0, [(0, 0, 0), (10, 0, 0), (53, 90, 50)]), heading: 90.0 }
  quay = block("Quay", (-200, -2), (200, -50))
  with_tool(() => {
    write_file("quay.json", scene_of([belle], [("Dock", 60, 60)], [quay]))
    expect run_command("quay.json")
      == refusal(`quay.json: "Belle" runs aground on the land "Quay" at 10 s`)
  })
}

test "a tug whose keel skids 12 cm past a stake, and back, is refused" with scenarios {
  tug = boat("Tug", 30.0, [(0, 0, 0), (2, -10, 12), (8, 35, 28), (18, 24, 41)])
  outline = [(38.31, 27.29), (38.312, 27.29), (38.31, 27.292)].map(((x, y)) => Corner { x, y })
  with_tool(() => {
    write_file("stake.json", scene_of([tug], [], [Piece { name: "Stake", outline }]))
    expect run_command("stake.json")
      == refusal(`stake.json: "Tug" runs aground on the land "Stake" at 12.7 s`)
  })
}
