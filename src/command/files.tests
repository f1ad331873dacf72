// Which file is saved, and what happens when it can't be.
import server/scenarios { read_file, run_command, write_file }
import ../main { Outcome, outcome, refusal, river, short_run, with_tool }

test "the picture is a PPM of the size asked for, lit by the scene's sun" with scenarios {
  with_tool(() => {
    Outcome { report: text, saved: ppm } = outcome(river, out: "out.ppm")
    expect text == run_command("river.json").stdout
    expect ppm.strip_prefix("P6\n36 24\n255\n")?.size == 36 * 24 * 3
    expect outcome(river.replace("300", "120"), out: "out.ppm").saved != ppm
  })
}

test "an output that can't be written is an error, and the scene is never overwritten"
    with scenarios {
  with_tool(() => {
    expect run_command("river.json -o a.gif") == refusal("--out must end in .svg or .ppm")
    expect run_command("river.json -o a.ppm --width 0").exit_code == 2
    expect run_command("river.json -o gone/a.ppm --width 2 --height 2").exit_code == 3
    write_file("both.ppm", river)
    expect run_command("both.ppm -o ./both.ppm") == refusal("--out would overwrite the scene")
    expect read_file("both.ppm") == river
  })
}

test "a missing folder is named, and no report is printed" with scenarios {
  with_tool(() => {
    write_file("scene.json", short_run([("Dock", 60, -30)]))
    result = run_command("scene.json -o gone/a.svg --width 60 --height 40")
    expect (result.exit_code, result.stdout) == (3, "") and result.stderr.contains("gone")
  })
}
