import sim
import system { FakeDisk }

with Fs, Disk, FileInfo, FileControl = FakeDisk.new()

fn save_pieces() {
  file_changes.save_by_writer("table.csv", out => {
    var table = TableFile(out.take(), bytes_per_sync: 5)
    for piece in ["one,", "two,", "three,", "four,", "five"] { table.add(piece) }
    out = table.finish()
  })
}

test "syncs that are left running don't spoil the save" {
  save_pieces()
  expect io.read_text("table.csv") == "one,two,three,four,five"
}

test "whatever the disk does, a table that's said to be saved is whole after a power cut" {
  var is_saved = false
  simulate(() => {
    save_pieces() catch _ { return }
    is_saved = true
  })

  Disk.restart(Sim.below(9))
  if is_saved {
    expect io.read_text("table.csv") == "one,two,three,four,five"
  }
}
