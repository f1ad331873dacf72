// The wakes command. It reads the arguments and the scene, and is the only module that uses ports.
import cli
import io
import system
import ./course { Seconds }
import ./report
import ./scene { Scene }
import ./snapshot { Snapshot }
import ./study { Study }

// Draws the wakes of boats from above, and reports which boat rocks each mooring most.
data Options {
  scene: cli.File,  // a JSON file with the sun, the boats and the moorings
  at: Seconds?,     // the moment to show (default: when the last boat finishes)
}

Options is cli.Cli { scene as "SCENE", at as "--at SECONDS" }

// The ways that a run can fail. Each one holds the message for the user.
type Failure = bad_input(Text) | write_failed(Text)

fn read_scene(file: cli.File) -> Scene {
  source = io.read(file.path()) catch e { fail Failure.bad_input("{e}") }
  scene.parse(source) catch e { fail Failure.bad_input("{file.text()}: {e}") }
}

fn run(options: Options) {
  given = read_scene(options.scene)
  now = options.at else given.end_time()
  result = Study.of(Snapshot.of(given, now)) catch e {
    fail Failure.bad_input("the course of {e.boat} is too long for a boat of its size")
  }

  io.write_stdout(report.text(result.findings, now)) catch e {
    fail Failure.write_failed("the report is incomplete: {e}")
  }
}

// Prints the message on standard error, with any control characters escaped, and returns the code.
fn report_error(exit_code: u8, message: Str) -> u8 {
  io.report(exit_code, "wakes: {system.unquoted_line(message)}")
}

fn main() -> u8 {
  options = cli.read<Options>("wakes") catch e { return cli.report(e) }
  run(options) catch failure {
    return match failure {
      :bad_input(message) => report_error(2, message)
      :write_failed(message) => report_error(3, message)
    }
  }

  0
}
