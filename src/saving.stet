// Saves the table of frames as the script is played. It's never held whole.
import file_changes { Writer }
import file_details
import io
import parallel
import ./frame_table { Rows, header }
import ./player { Player }

// A plain file is written while the next rows are made. Anything else, such as a pipe, may have to
// be waited for, which can't be done inside a parallel loop.
pub fn play_and_save(edit player: Player, path: Path) {
  if is_plain_file(path) {
    file_changes.save_by_writer(path, out => play_while_writing(edit player, edit out))
  } else {
    io.save_or_print(path, add => {
      add(header)
      var rows = player.new_rows()
      while not player.is_done() {
        player.play_round(edit rows)
        for some_rows in rows { add(some_rows.bytes()) }
      }
    })
  }
}

// It may not exist yet. If it can't be looked at, saving it will say why.
fn is_plain_file(path: Path) -> Bool {
  found = file_details.metadata(path, follow: false) catch _ { return false }
  found is not some(entry) or entry.kind is :file
}

fn play_while_writing(edit player: Player, edit out: Writer) {
  var making = player.new_rows(), writing = player.new_rows()
  out.add(header)
  while not player.is_done() {
    _ = parallel.both_complete(() => write(writing, edit out), () => player.play_round(edit making))
    swap(edit making, edit writing)
  }

  write(writing, edit out)
}

fn write(rows: [Rows], edit out: Writer) {
  for some_rows in rows { out.add(some_rows.bytes()) }
}
