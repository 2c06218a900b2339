// Adds to the table's file, and has the disk start on it early, so that little is left for the
// save's own sync. The runtime does that by itself only while a program is on one core.
import file_changes { Writer }
import io
import tasks

pub type TableFile {
  out: Writer,
  bytes_per_sync: Size,
  last_sync: Size = 0,
  is_syncing: Bool = false,
}

pub fn TableFile.new(take out: Writer, bytes_per_sync: Size = 4 << 20) -> TableFile {
  TableFile { out, bytes_per_sync }
}

pub fn TableFile.add(edit self, bytes: [u8]) {
  @out.add(bytes)
  if @out.position() - @last_sync >= @bytes_per_sync {
    @last_sync = @out.position()
    @start_sync()
  }
}

// Only a later sync can learn that an earlier one failed, so this waits for the last.
pub fn TableFile.finish(take self) -> Writer {
  var out = take @out
  if @is_syncing { out.sync() }
  out
}

// Cancels the wait for a sync as soon as that has begun, which leaves the sync running. If one is
// running already, no other is started, and if one has failed, this fails.
fn TableFile.start_sync(edit self) {
  begun = tasks.Notify.new()
  @is_syncing = true
  tasks.cancel_when(
    () => {
      begun.wake_all()
      @out.sync()
    },
    () => { _ = begun.wait() },
  ) catch io.Error { reason: :canceled, .. } {}
}
