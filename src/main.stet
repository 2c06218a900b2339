// lightpen [SCRIPT] [--delay DOTS]
//
// Plays a script of hand movements on the cabinet, and prints the drawing and the tracking errors.
import cli
import io
import system
import ./cabinet { Cabinet }
import ./calibration { target }
import ./errors { Sample, Tally }
import ./hand { Hand }
import ./preview { preview }
import ./script { Mistake, Script }
import ./sensor { Delay }

// Plays a script of hand movements on a light pen drawing cabinet. With no SCRIPT, it reads
// standard input.
data Options {
  script: cli.File?,
  delay: Delay = 300,  // how late the sensor is, which the controller has to learn
}

Options is cli.Cli { script as "SCRIPT", delay as "--delay DOTS" }

// The ways that a run can fail. Each one holds the message for the user.
type Failure = bad_script(Text) | read_failed(Text) | write_failed(Text)

fn read_hand(file: cli.File?) -> Hand {
  var script = Script(), line_number = 0
  io.reader_or_stdin(file?.path()).each_line(line => {
    line_number += 1
    script.add_line(line)
  }) catch e {
    fail match e {
      Mistake(mistake) => Failure.bad_script("line {line_number}: {mistake.message()}")
      io.Error(error) => Failure.read_failed("{error}")
    }
  }

  Hand(script.motions)
}

// Runs the cabinet until the hand is done.
fn play(edit hand: Hand, edit cabinet: Cabinet) -> Tally {
  var tally = Tally()
  while hand.next_frame() is some(poses) {
    tally.add(Sample(tally.frames, cabinet.run_frame(poses), poses))
  }

  tally
}

fn run(options: Options) {
  var hand = read_hand(options.script), cabinet = Cabinet(options.delay)
  tally = play(edit hand, edit cabinet)
  lag = cabinet.controller.lag() else fail Failure.bad_script(
    "the pen never rested on the target at ({target.x}, {target.y}), so it wasn't calibrated. Begin with `wait 100`"
  )

  learned = "Lag      {F64(lag.half_dots) / 2.0} dots learned, for a delay of {options.delay}\n"
  io.with_stdout(add => add(preview(cabinet.artwork) + learned + tally.summary())) catch e {
    fail Failure.write_failed("the output is incomplete: {e.text()}")
  }
}

// Prints the message on standard error, with any control characters escaped, and returns the code.
fn report_error(exit_code: u8, message: Str) -> u8 {
  io.report(exit_code, "lightpen: {system.unquoted_line(message)}")
}

fn main() -> u8 {
  options = cli.read<Options>("lightpen") catch e { return cli.report(e) }
  run(options) catch failure {
    return match failure {
      :bad_script(message) => report_error(1, message)
      :read_failed(message) => report_error(2, message)
      :write_failed(message) => report_error(3, message)
    }
  }

  0
}
