// lightpen [SCRIPT] [--delay DOTS] [--drawing FILE.png] [--errors FILE.csv] [--explain MS]
//          [--film FILE.png [--from MS] [--to MS] [--slow]]
//
// Plays a script of hand movements on the cabinet, and prints the drawing and the tracking errors.
import cli
import io
import system
import ./calibration { target }
import ./explanation { explain }
import ./failure { Failure }
import ./film
import ./outputs { Outputs }
import ./player
import ./png
import ./preview { preview }
import ./script_file { read_hand }
import ./sensor { Delay }
import ./summary { summarize }
import ./viewing { Reel, frame_at }

// Plays a script of hand movements on a light pen drawing cabinet. With no SCRIPT, it reads
// standard input.
data Options {
  script: cli.File?,
  delay: Delay = 300,  // how late the sensor is, which the controller has to learn
  drawing: cli.File?,  // save the drawing as a PNG picture
  errors: cli.File?,   // save each frame's tracking error as CSV
  explain: Int?,       // explain the frame that holds this millisecond
  film: cli.File?,     // save a film of the screen as an animated PNG
  from: Int?,          // start the film with the frame that holds this millisecond
  to: Int?,            // end the film with the frame that holds this millisecond
  slow: Bool,          // film each millisecond, to show the beam
}
  where film is not none or from is none and to is none and not slow,
    "--from, --to and --slow need --film"

Options is cli.Cli {
  script as "SCRIPT",
  delay as "--delay DOTS",
  drawing as "--drawing FILE",
  errors as "--errors FILE",
  explain as "--explain MS",
  film as "--film FILE",
  from as "--from MS",
  to as "--to MS"
}

// Returns the frame to explain and the frames to film, in a script of so many.
fn choose_frames(options: Options, frames: Int) -> (Int?, Reel?) {
  explained = options.explain.map(ms => frame_at(ms, frames))
  (explained, options.film.map(_ => Reel(options.from, options.to, options.slow, frames)))
}

fn save(outputs: Outputs, path: Path, fill: fn(fn([u8]) fails io.Error) fails io.Error) {
  // On a disk that ignores case, two new names may have turned out to be one file.
  outputs.refuse_shared_file(script: none)
  io.save_or_print(path, fill) catch e { fail Failure.write_failed("{e}") }
}

fn run(options: Options) {
  // If an output is named like a script, nothing is read, saved or printed.
  claim if options.drawing is some(drawing) and drawing.text().ends_with(".pen")
      or options.errors is some(errors) and errors.text().ends_with(".pen")
      or options.film is some(animation) and animation.text().ends_with(".pen") {
    fails :bad_option(_)
      and read_hand never called
      and player.play never called
      and save never called
      and io.with_stdout never called
  }

  // Nothing is played, saved or printed until the times and the files have been accepted.
  claim before player.play(_, _, _, _) {
    choose_frames returned _ and Outputs.refuse_shared_file returned _
  }

  claim before save(_, _, _) { player.play returned _ }
  claim before io.with_stdout(_) {
    choose_frames returned _ and Outputs.refuse_shared_file returned _
  }

  outputs = Outputs { drawing: options.drawing, errors: options.errors, film: options.film }
  outputs.refuse_script_names()
  (hand, script) = read_hand(options.script)
  (explained, reel) = choose_frames(options, hand.frames()) catch refusal {
    fail Failure.bad_option(refusal.message())
  }

  outputs.refuse_shared_file(script)
  watched = [explained, reel?.first].filter_map(frame => frame)
  played = player.play(hand, options.delay, options.errors?.path(), watched) catch e {
    fail Failure.write_failed("{e}")
  }

  cabinet = played.progress.cabinet
  lag = cabinet.controller.lag()
  if lag is not none and options.drawing is some(file) {
    save(outputs, file.path(), add => add(png.encode(cabinet.artwork)))
  }

  if options.film is some(file) and reel is some(frames) {
    save(outputs, file.path(), add => film.write(played.replay(frames.first), frames, add))
  }

  var sections = List<Text>()
  if lag is some(known) {
    clears = played.progress.clears.count()
    summary = summarize(played.progress.tally, known, options.delay, clears)
    sections.push(preview(cabinet.artwork) + summary)
  }

  if explained is some(frame) { sections.push(explain(played.snapshot(frame))) }
  io.with_stdout(add => add(sections.join("\n"))) catch e {
    fail Failure.write_failed("the output is incomplete: {e.text()}")
  }

  if lag is none {
    fail Failure.bad_script(
      "the pen never rested on the target at ({target.x}, {target.y}), so it wasn't calibrated. Begin with `wait 100`"
    )
  }
}

// Prints the message on standard error, with any control characters escaped, and returns the code.
fn report_error(exit_code: u8, message: Str) -> u8 {
  io.report(exit_code, "lightpen: {system.unquoted_line(message)}")
}

fn main() -> u8 {
  options = cli.read<Options>("lightpen") catch e { return cli.report(e) }
  run(options) catch failure {
    return match failure {
      :bad_script(message) => report_error(1, message)
      :bad_file(message) | :bad_option(message) => report_error(2, message)
      :write_failed(message) => report_error(3, message)
    }
  }

  0
}
