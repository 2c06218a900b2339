// Reads a script from its file or from standard input, and splits it into lines.
import cli
import io
import ./failure { Failure }
import ./hand { Hand }
import ./script { Mistake, Script }

const byte_order_mark = "\u{feff}"
const line_ends = ascii_set("\r\n")

// Also returns what file the script was in, if any.
pub fn read_hand(file: cli.File?) -> (Hand, io.Stat?) {
  var script = Script(), line_number = 0
  source = add_script(file, edit script, edit line_number) catch e {
    fail match e {
      Mistake(mistake) => Failure.bad_script("line {line_number}: {mistake.message()}")
      io.Error(error) => Failure.bad_file("{error}")
    }
  }

  (script.finish(), source)
}

fn add_script(file: cli.File?, edit script: Script, edit line_number: Int) -> io.Stat? {
  if file is none and io.open_stdin() is some(redirected) {
    add_lines(redirected.reader(), edit script, edit line_number)
    return redirected.stat()
  }

  add_lines(io.reader_or_stdin(file?.path()), edit script, edit line_number)
  io.stat(try file?.path())
}

fn add_lines(take input: io.Reader, edit script: Script, edit line_number: Int) {
  skip_if_next(edit input, byte_order_mark)
  while input.fill(1) > 0 {
    line_number += 1
    script.add_line(read_line(edit input))
    (bytes, lines) = script.add_simple_lines(input.buffered())
    input.skip(bytes)
    line_number += lines
  }
}

// Returns the next line without its ending. Unlike the Reader's own, this also stops at a bare CR.
fn read_line(edit input: io.Reader) -> List<u8> {
  var line = List<u8>()
  while input.fill(1) > 0 {
    size = input.buffered().find_in(line_ends) else input.buffered().size
    line.extend(input.buffered()[..size])
    input.skip(size)
    if not input.buffered().is_empty() { break }
  }

  skip_if_next(edit input, "\r")
  skip_if_next(edit input, "\n")
  line
}

inline fn skip_if_next(edit input: io.Reader, bytes: [u8]) {
  _ = input.fill(bytes.size)
  if input.buffered().starts_with(bytes) { input.skip(bytes.size) }
}
