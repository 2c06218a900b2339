// Divides the playing of a script into jobs, for any number of cores to take.
//
// Each stretch of frames is drafted, then corrected and tallied, and then made into rows, which are
// written. Stretches are corrected and written in order, one at a time. A core that finishes a job
// is usually given the same stretch's next, whose data is still in its cache.
//
// A wipe always comes between two stretches, so that within one, ink is only ever added. Each
// wipe costs about 7 µs. A glass that's often wiped is slower too, since it never fills, and so all
// of its ink has to be drawn.
import ./cabinet { Cabinet }
import ./draft { Draft }
import ./frame_table { Rows }
import ./hand { Hand }
import ./progress { Progress }
import ./replay { Replay, Snapshot }
import ./sensor { Delay }
import ./stretch { max_frames }

// How the work is divided, which makes no difference to the results.
pub data Pace {
  frames_per_draft: Int = max_frames,
  drafts: Int,  // The most that are under way.
  rows: Int,    // The most stretches of rows that are under way. With none, there's no table.

  // Drafts get a new copy of the cabinet once it has had to play or draw this many frames.
  frames_per_copy: Int = 3000,
}

// Each holds all that it needs, and is given back to `Agenda.finish` once it has been done.
pub type Job =
  | draft(first: Int, end: Int, Draft, Frozen<Cabinet>, Frozen<Hand>)
  | correct(Draft, Progress, Frozen<Cabinet>?, Pace)
  | format(Draft, Rows)

pub fn Job.run(edit self) {
  match edit self {
    :draft(first, end, draft, earlier, hand) =>
      draft.play(earlier.value, hand.value, first, end - first)
    :correct(draft, progress, new_copy, pace) => {
      // allow(slow-guard): it's one binary search of the clears for a whole stretch.
      progress.add(edit draft)
      new_copy = progress.copy_after(pace.frames_per_copy)
    }
    :format(draft, rows) => {
      rows.clear()
      rows.add(draft.sheet)
    }
  }
}

// What a whole script has left.
pub data Outcome {
  progress: Progress,
  replays: Map<Int, Replay>,  // For each frame that was watched, one from the start of its stretch.
}

pub fn Outcome.replay(self, watched: Int) -> Replay {
  @replays.get(watched) else panic("only a frame that was watched is replayed")
}

pub fn Outcome.snapshot(self, watched: Int) -> Snapshot {
  var replay = @replay(watched)
  replay.snapshot(watched)
}

pub type Agenda {
  hand: Frozen<Hand>,
  pace: Pace,
  watched: List<Int>,
  replays: Map<Int, Replay> = Map(),
  earlier: Frozen<Cabinet>,  // The copy that drafts are played on.
  earlier_frames: Int = 0,   // How many frames the real cabinet had played when that was made.
  progress: Progress?,       // This is none while a job has it.
  pub readonly running: Int = 0,

  // The first frame of the next stretch for each kind of job. The maps' keys are first frames too.
  next_draft: Int = 0,
  next_correct: Int = 0,
  next_write: Int = 0,

  spare_drafts: List<Draft>,
  spare_rows: List<Rows>,
  drafted: Map<Int, Draft> = Map(),
  corrected: Deque<Draft> = Deque(),
  formatted: Map<Int, Rows> = Map(),
}

// `watched` has the numbers of the frames that are to be replayed afterward.
pub fn Agenda.new(take hand: Hand, delay: Delay, pace: Pace, watched: [Int]) -> Agenda {
  progress = Progress(delay, hand.clears)
  Agenda {
    hand: Frozen.of(hand),
    pace,
    watched,
    earlier: Frozen.of(Cabinet(delay)),
    progress,
    spare_drafts: List.filled(pace.drafts, Draft()),
    spare_rows: List.filled(pace.rows, Rows()),
  }
}

// Returns the frame after the stretch that starts with this one.
fn Agenda.end_of(self, first: Int) -> Int {
  end = min(first + @pace.frames_per_draft, @hand.frames())
  if @hand.clears.next_wipe(first) is some(wipe) { min(wipe, end) } else { end }
}

pub fn Agenda.is_done(self) -> Bool {
  @running == 0 and @hand.frames() == if @pace.rows > 0 { @next_write } else { @next_correct }
}

// Returns the table's next rows, if they're ready. They have to be given back once they're written.
pub fn Agenda.next_rows(edit self) -> Rows? {
  rows = try @formatted.swap_remove(@next_write)
  @next_write = @end_of(@next_write)
  rows
}

pub fn Agenda.give_back(edit self, take rows: Rows) { @spare_rows.push(rows) }

// Returns the most urgent job that's ready. If there's none, and none is running, then all is done
// that can be until some rows are written.
pub fn Agenda.next_job(edit self) -> Job? {
  job = try @take_job()
  @running += 1
  job
}

fn Agenda.take_job(edit self) -> Job? {
  if @drafted.has(@next_correct) and @progress.take() is some(progress) {
    first = @next_correct
    @next_correct = @end_of(first)
    for frame in @watched {
      if first <= frame < @next_correct { @replays[frame] = Replay(@hand, progress) }
    }

    return :correct(@drafted.swap_remove(first) else panic("it's there"), progress, none, @pace)
  }

  if not @corrected.is_empty() and @spare_rows.pop() is some(rows) {
    return :format(@corrected.pop_front() else panic("it's there"), rows)
  }

  if @next_draft < @hand.frames() and @spare_drafts.pop() is some(draft) {
    first = @next_draft
    @next_draft = @end_of(first)
    return :draft(first, @next_draft, draft, @copy_for(first), @hand)
  }

  none
}

// A draft's copy may lack some ink, but it mustn't have any that will have been wiped by then.
fn Agenda.copy_for(self, first: Int) -> Frozen<Cabinet> {
  var cabinet = @earlier
  if @hand.clears.wipe_between(@earlier_frames, first) { cabinet.edit_value(stale => stale.wipe()) }
  cabinet
}

pub fn Agenda.finish(edit self, take job: Job) {
  @running -= 1
  match take job {
    :draft(first, _, draft, _, _) => @drafted.put(first, draft)
    :correct(draft, progress, new_copy, _) => {
      if take new_copy is some(cabinet) { (@earlier, @earlier_frames) = (cabinet, progress.frames) }
      @progress = progress
      if @pace.rows > 0 { @corrected.push_back(draft) } else { @spare_drafts.push(draft) }
    }
    :format(draft, rows) => {
      @formatted.put(draft.sheet.first_frame, rows)
      @spare_drafts.push(draft)
    }
  }
}

pub fn Agenda.take_outcome(edit self) -> Outcome {
  require @is_done()

  progress = @progress.take() else panic("no job has it")
  Outcome { progress, replays: replace(edit @replays, Map()) }
}
