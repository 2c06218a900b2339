// Plays a whole script on every core, and saves the table of frames as it goes.
import cores
import file_changes
import file_details
import io
import tasks
import ./agenda { Agenda, Job, Outcome, Pace }
import ./frame_table { Rows, header }
import ./hand { Hand }
import ./sensor { Delay }
import ./stretch { max_frames }
import ./table_file { TableFile }

// Correcting is about an eighth of the work, and only one core can do it at a time.
const most_cores = 8

// Stretches take unequal times, and are finished in order. This many for each core keeps them busy.
const stretches_per_core = 2

pub fn play(take hand: Hand, delay: Delay, table_path: Path?, watched: [Int]) -> Outcome {
  size = min(hand.frames().ceil_div(max_frames), most_cores).clamp(1, cores.count())
  drafts = size * stretches_per_core
  pace = Pace { drafts, rows: if table_path is none { 0 } else { drafts } }
  agenda = Agenda(hand, delay, pace, watched)
  crew = Crew { size, changed: tasks.Notify.new() }
  with Jobs = Board { agenda, changed: crew.changed } {
    match table_path {
      none => crew.work(has_table: false)
      some(path) if is_plain_file(path) => crew.work_and_save(path)
      some(path) => crew.work_and_send(path)
    }

    Jobs.take_outcome()
  }
}

// It may not exist yet. If it can't be looked at, saving it will say why.
fn is_plain_file(path: Path) -> Bool {
  found = file_details.metadata(path, follow: false) catch _ { return false }
  found is not some(entry) or entry.kind is :file
}

data Crew { size: Int, changed: tasks.Notify }

fn Crew.work_and_save(self, path: Path) {
  file_changes.save_by_writer(path, out => {
    out.add(header)
    Jobs.leave_table(TableFile(out.take()))
    @work(has_table: true)
    out = Jobs.take_table().finish()
  })
}

// Only this task can write to a pipe or a device, so the cores stop whenever their rows are full.
fn Crew.work_and_send(self, path: Path) {
  io.save_or_print(path, add => {
    add(header)
    while not Jobs.is_done() {
      @work(has_table: false)
      while Jobs.next_rows() is some(rows) {
        add(rows.bytes())
        Jobs.give_back(rows)
      }
    }
  })
}

// Does all that can be done. If the board has a table, the first core borrows it and writes it.
fn Crew.work(self, has_table: Bool) {
  cores.each(@size, core => {
    var table = if has_table and core == 0 { Jobs.take_table() } else { none }
    var turn = Turn.wait
    loop {
      // If the writer fails, that ends the wait, and the turn is still `wait`.
      _ = @changed.wait_until(() => {
        turn = Jobs.exchange(replace(edit turn, :wait), has_table, table is not none)
        turn is not :wait
      })

      match edit turn {
        :run(job) => job.run()
        :write(rows) => if edit table is some(file) { file.add(rows.bytes()) }
        :wait | :stop => break
      }
    }

    if take table is some(file) { Jobs.leave_table(file) }
  })
}

// What the cores share.
type Board { agenda: Agenda, changed: tasks.Notify, table: TableFile? = none }

locked port Jobs = Board {
  exchange,
  is_done,
  next_rows,
  give_back,
  take_outcome,
  take_table,
  leave_table,
}

type Turn = run(Job) | write(Rows) | wait | stop

// Takes back what a core has done, and gives it something else.
fn Board.exchange(edit self, take done: Turn, has_table: Bool, is_writer: Bool) -> Turn {
  if done is :run(_) | :write(_) { @changed.wake_all() }
  match take done {
    :run(job) => @agenda.finish(job)
    :write(rows) => @agenda.give_back(rows)
    :wait | :stop => {}
  }

  if is_writer and @agenda.next_rows() is some(rows) { return :write(rows) }
  if @agenda.next_job() is some(job) { return :run(job) }
  if @agenda.running > 0 or has_table and not @agenda.is_done() { :wait } else { :stop }
}

fn Board.is_done(self) -> Bool { @agenda.is_done() }
fn Board.next_rows(edit self) -> Rows? { @agenda.next_rows() }
fn Board.give_back(edit self, take rows: Rows) { @agenda.give_back(rows) }
fn Board.take_outcome(edit self) -> Outcome { @agenda.take_outcome() }

fn Board.take_table(edit self) -> TableFile {
  @table.take() else panic("only one core has it at a time")
}

fn Board.leave_table(edit self, take table: TableFile) { @table = table }
