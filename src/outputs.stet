// Keeps a run's outputs from overwriting its script or each other.
import cli
import file_details
import io
import ./failure { Failure }

pub data Outputs { drawing: cli.File?, errors: cli.File?, film: cli.File? }

// Returns those that were asked for.
fn Outputs.files(self) -> List<cli.File> { [@drawing, @errors, @film].filter_map(file => file) }

// A script that comes by a pipe can't be traced to its file, so only its name can protect it.
pub fn Outputs.refuse_script_names(self) {
  if @files().any(file => file.text().ends_with(".pen")) {
    fail Failure.bad_option("an output's name can't end in .pen, since it might be a script")
  }
}

pub fn Outputs.refuse_shared_file(self, script: io.Stat?) {
  paths = @files().map(file => file.path())
  is_shared = has_shared_file(script, paths) catch e { fail Failure.write_failed("{e}") }
  if is_shared {
    last = if @film is none { " and the errors" } else { ", the errors and the film" }
    fail Failure.bad_file("the script, the drawing{last} each need a file of their own")
  }
}

fn has_shared_file(script: io.Stat?, outputs: [Path]) -> Bool {
  for index, output in outputs {
    if (script, io.stat(output)) is (some(kept), some(found)) and kept.is_same_file(found) {
      return true
    }

    if outputs[..index].any(earlier => is_one_file(earlier, output)) { return true }
  }

  false
}

fn is_one_file(one: Path, other: Path) -> Bool {
  if io.stat(one) is not none or io.stat(other) is not none { return io.is_same_file(one, other) }

  // Neither file exists yet, so only their full paths can be compared.
  (first, second) = (file_details.resolve_link(one), file_details.resolve_link(other))
  io.is_within(first, second) and io.is_within(second, first)
}
