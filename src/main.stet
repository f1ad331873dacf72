// The wakes command. It reads the arguments and the scene, and is the only module that uses ports.
import cli
import io
import json
import system
import ./course { Seconds }
import ./frame { Frame, Pixels }
import ./grounding { Aground }
import ./picture
import ./report
import ./scene { Scene }
import ./sheet
import ./snapshot { Snapshot }
import ./study { Study }
import ./wake { TooLong }

// The picture is the only file that's ever written, so the claims of `run` cover every write.
claim never uses files except [files.read, io.save_or_print]
claim never uses io.save_or_print except [run]

// Draws the wakes of boats from above, and reports which boat rocks each mooring most.
data Options {
  scene: cli.File,        // a JSON file with the sun, the boats, the moorings and the land
  at: Seconds?,           // the moment to show (default: when the last boat finishes)
  until: Seconds?,        // run the report and the chart on to this time (default: --at)
  out: cli.File?,         // save the picture here, as a .svg sheet or a bare .ppm
  width: Pixels = 1500,   // the picture's width
  height: Pixels = 1000,  // the picture's height
}

Options is cli.Cli {
  scene as "SCENE",
  at as "--at SECONDS",
  until as "--until SECONDS",
  out as "-o --out FILE",
  width as "--width PIXELS",
  height as "--height PIXELS"
}

// The ways that a run can fail. Each one holds the message for the user.
type Failure = bad_input(Text) | write_failed(Text)

fn read_scene(file: cli.File) -> Scene {
  claim if succeeds { scene.is_sound(result) }
  claim if succeeds {
    any io.read(path, _) returned source {
      path == file.path() and scene.parse(source) returns parsed and identical(result, parsed)
    }
  }

  source = io.read(file.path()) catch e { fail Failure.bad_input("{e}") }
  scene.parse(source) catch failure {
    match failure {
      json.Error(e) => {
        line =
          e.offset.map(at => ":{source.first_items(at).count(byte => byte == '\n') + 1}") else ""
        fail Failure.bad_input("{file.text()}{line}: {e}")
      }
      scene.Mistake(e) => fail Failure.bad_input("{file.text()}: {e.message}")
    }
  }
}

type Format = ppm | svg
data Output { file: cli.File, format: Format }

fn spare_scene(file: cli.File, input: cli.File) {
  is_input = io.is_same_file(file.path(), input.path()) catch e { fail Failure.write_failed("{e}") }
  if is_input { fail Failure.bad_input("--out would overwrite the scene") }
}

// Checks the output's name before any work is done.
fn check_output(file: cli.File, input: cli.File) -> Output {
  format = Format.all.first_where(known => file.text().lower_ascii().ends_with(".{known.name}"))
    else fail Failure.bad_input("--out must end in .svg or .ppm")
  spare_scene(file, input)
  Output { file, format }
}

fn study_at(given: Scene, time: F64, input: cli.File) -> Study {
  Study.of(Snapshot.of(given, time)) catch failure {
    fail Failure.bad_input(match failure {
      TooLong(e) => "the course of {e.boat} is too long for a boat of its size"
      Aground(e) => {
        place = "on the land \"{e.piece}\" at {report.seconds(e.time)}"
        "{input.text()}: \"{e.boat}\" runs aground {place}"
      }
    })
  }
}

fn save_picture(shown: Study, reported: Study, view: Frame, output: Output, input: cli.File) {
  claim before picture.paint(drawn, frame) { identical(drawn, shown) and identical(frame, view) }
  claim before sheet.render(drawn, charted, _) {
    identical(drawn, shown) and identical(charted, reported)
  }

  image = picture.paint(shown, view)
  contents = match output.format {
    :ppm => image.ppm()
    :svg => sheet.render(shown, reported, image).into_bytes()
  }

  spare_scene(output.file, input)
  io.save_or_print(output.file.path(), add => add(contents)) catch e {
    fail Failure.write_failed("{e}")
  }
}

// The study is of the scene that was read, at this time, or else when its last boat finishes.
spec fn is_study_at(time: Seconds?, scene_file: cli.File, study: Study) -> Bool {
  any read_scene(file) returned given {
    file.path() == scene_file.path()
      and Study.of(Snapshot.of(given, time else given.end_time())) returns expected
      and identical(study, expected)
  }
}

// The study runs to --until if that's later than the picture's moment, and otherwise to that
// moment.
spec fn is_study_to_report(options: Options, study: Study) -> Bool {
  any read_scene(_) returned given {
    runs_on = options.until is some(until) and until > (options.at else given.end_time())
    is_study_at(if runs_on { options.until } else { options.at }, options.scene, study)
  }
}

spec fn is_until_allowed(options: Options) -> Bool {
  any read_scene(_) returned given {
    if options.until is some(until) { until >= (options.at else given.end_time()) }
  }
}

// The system has said that this path doesn't lead to the scene.
spec fn is_found_apart(out: Path?, scene_file: cli.File) -> Bool {
  any io.is_same_file(checked, input) returned false {
    out == checked and input == scene_file.path()
  }
}

fn run(options: Options) {
  // At most one file is saved, and it's the one that --out names.
  claim io.save_or_print.calls.size <= 1
  claim before io.save_or_print(out, _) { options.out is some(file) and out == file.path() }

  // Nothing is saved until its path has been found not to lead to the scene.
  claim before io.save_or_print(out, _) { is_found_apart(out, options.scene) }

  // Drawing takes long enough for a link to be made, so that's found again once it's done.
  claim before io.save_or_print(out, _) {
    after picture.paint(_, _) returned _ { is_found_apart(out, options.scene) }
      and after sheet.render(_, _, _) returned _ { is_found_apart(out, options.scene) }
  }

  // Nothing is saved or reported for a scene with a mistake in its speeds, names or land.
  claim before io.save_or_print(_, _) {
    any read_scene(_) returned given { scene.is_sound(given) }
  }

  claim before io.write_stdout(_) {
    any read_scene(_) returned given { scene.is_sound(given) }
  }

  // The picture and its frame are made from the study at --at, whatever --until is.
  claim before save_picture(shown, _, view, _, _) {
    is_study_at(options.at, options.scene, shown)
      and identical(view, Frame.of(shown, options.width, options.height))
  }

  // The chart and the report are both made from the study that runs on to --until.
  claim before save_picture(_, reported, _, _, _) { is_study_to_report(options, reported) }

  claim before io.write_stdout(printed) {
    any Study.of(_) returned study {
      is_study_to_report(options, study)
        and printed == report.text(study.findings, study.snapshot.now)
    }
  }

  // Nothing is saved or reported if --until is before the picture's moment.
  claim before io.save_or_print(_, _) { is_until_allowed(options) }
  claim before io.write_stdout(_) { is_until_allowed(options) }

  // A run that succeeds has printed the report, and saved any picture that was asked for.
  claim if succeeds { io.write_stdout returned _ }
  claim if succeeds and options.out is not none { io.save_or_print returned _ }

  given = read_scene(options.scene)
  output: Output? = if options.out is some(file) { check_output(file, options.scene) } else { none }
  now = options.at else given.end_time()
  until = options.until else now
  if until < now {
    fail Failure.bad_input(
      "--until can't be before the picture's moment, {now.without_exponent()} s"
    )
  }

  shown = study_at(given, now, options.scene)
  later: Study? = if until > now { study_at(given, until, options.scene) } else { none }
  reported = later else shown
  if output is some(wanted) {
    view = Frame.of(shown, options.width, options.height)
    save_picture(shown, reported, view, wanted, options.scene)
  }

  io.write_stdout(report.text(reported.findings, reported.snapshot.now)) catch e {
    fail Failure.write_failed("the report is incomplete: {e}")
  }
}

// Prints the message on standard error, with any control characters escaped, and returns the code.
fn report_error(exit_code: u8, message: Str) -> u8 {
  io.report(exit_code, "wakes: {system.unquoted_line(message)}")
}

fn main() -> u8 {
  options = cli.read<Options>("wakes") catch e { return cli.report(e) }
  run(options) catch failure {
    return match failure {
      :bad_input(message) => report_error(2, message)
      :write_failed(message) => report_error(3, message)
    }
  }

  0
}
