// lightpen [SCRIPT] [--delay DOTS] [--drawing FILE.png] [--errors FILE.csv]
//
// Plays a script of hand movements on the cabinet, and prints the drawing and the tracking errors.
import cli
import io
import system
import ./calibration { target }
import ./frame_table { Rows }
import ./hand { Hand }
import ./player
import ./png
import ./preview { preview }
import ./script { Mistake, Script }
import ./sensor { Delay }

// Plays a script of hand movements on a light pen drawing cabinet. With no SCRIPT, it reads
// standard input.
data Options {
  script: cli.File?,
  delay: Delay = 300,  // how late the sensor is, which the controller has to learn
  drawing: cli.File?,  // save the drawing as a PNG picture
  errors: cli.File?,   // save each frame's tracking error as CSV
}

Options is cli.Cli {
  script as "SCRIPT",
  delay as "--delay DOTS",
  drawing as "--drawing FILE",
  errors as "--errors FILE"
}

// The ways that a run can fail. Each one holds the message for the user.
type Failure = bad_script(Text) | bad_file(Text) | write_failed(Text)

fn read_hand(file: cli.File?) -> Hand {
  var script = Script(), line_number = 0
  add_lines(file, edit script, edit line_number) catch e {
    fail match e {
      Mistake(mistake) => Failure.bad_script("line {line_number}: {mistake.message()}")
      io.Error(error) => Failure.bad_file("{error}")
    }
  }

  script.hand
}

fn add_lines(file: cli.File?, edit script: Script, edit line_number: Int) {
  var input = io.reader_or_stdin(file?.path())
  while input.read_line() is some(line) {
    line_number += 1
    script.add_line(line)
    (bytes, lines) = script.add_usual_lines(input.buffered())
    input.skip(bytes)
    line_number += lines
  }
}

fn refuse_to_overwrite(kept: cli.File?, output: cli.File?) {
  (some(first), some(second)) = (kept, output) else return
  is_same = io.is_same_file(first.path(), second.path()) catch e { fail Failure.bad_file("{e}") }
  if is_same {
    fail Failure.bad_file("the script, the drawing and the errors each need a file of their own")
  }
}

fn run(options: Options) {
  hand = read_hand(options.script)
  refuse_to_overwrite(options.script, options.errors)
  refuse_to_overwrite(options.script, options.drawing)

  played = player.play(hand, options.delay, options.errors?.path()) catch e {
    fail Failure.write_failed("{e}")
  }

  cabinet = played.cabinet
  lag = cabinet.controller.lag() else fail Failure.bad_script(
    "the pen never rested on the target at ({target.x}, {target.y}), so it wasn't calibrated. Begin with `wait 100`"
  )

  if options.drawing is some(file) {
    refuse_to_overwrite(options.errors, file)  // Until now, the table's file may not have existed.
    io.save_or_print(file.path(), add => add(png.encode(cabinet.artwork))) catch e {
      fail Failure.write_failed("{e}")
    }
  }

  learned = "Lag      {F64(lag.half_dots) / 2.0} dots learned, for a delay of {options.delay}\n"
  io.with_stdout(add => add(preview(cabinet.artwork) + learned + played.tally.summary())) catch e {
    fail Failure.write_failed("the output is incomplete: {e.text()}")
  }
}

// Prints the message on standard error, with any control characters escaped, and returns the code.
fn report_error(exit_code: u8, message: Str) -> u8 {
  io.report(exit_code, "lightpen: {system.unquoted_line(message)}")
}

fn main() -> u8 {
  options = cli.read<Options>("lightpen") catch e { return cli.report(e) }
  run(options) catch failure {
    return match failure {
      :bad_script(message) => report_error(1, message)
      :bad_file(message) => report_error(2, message)
      :write_failed(message) => report_error(3, message)
    }
  }

  0
}
