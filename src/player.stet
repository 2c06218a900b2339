// Plays a whole script on the cabinet, on every core.
//
// The frames go through three stages, a batch at a time, and in each round every stage works on a
// batch of its own. A batch is drafted, then corrected, and then tallied and made into rows.
import parallel
import ./cabinet { Cabinet }
import ./draft { Draft }
import ./errors { Tally }
import ./frame_table { Rows }
import ./hand { Hand }
import ./sensor { Delay }
import ./stretch { max_frames }

// How the work is divided, which makes no difference to the results.
pub data Pace {
  frames_per_draft: Int = max_frames,
  drafts_per_batch: Int = 8,

  // Drafts get a new copy of the cabinet once it has had to play or draw this many frames.
  frames_per_copy: Int = 500,
}

pub type Player {
  hand: Hand,
  pace: Pace,
  pub readonly cabinet: Cabinet,
  pub readonly tally: Tally = Tally(),
  earlier: Cabinet,
  frames_since_copy: Int = 0,
  round: Int = 0,
  drafting: List<Draft>,
  correcting: List<Draft>,
  finishing: List<Draft>,
}

pub fn Player.new(take hand: Hand, delay: Delay, pace: Pace = Pace {}) -> Player {
  drafts = List.filled(pace.drafts_per_batch, Draft())
  Player {
    hand,
    pace,
    cabinet: Cabinet(delay),
    earlier: Cabinet(delay),
    drafting: drafts,
    correcting: drafts,
    finishing: drafts,
  }
}

pub fn Player.is_done(self) -> Bool { @first_frame(@round - 2, 0) >= @hand.frames() }

// Returns somewhere for `play_round` to put rows.
pub fn Player.new_rows(self) -> List<Rows> { List.filled(@pace.drafts_per_batch, Rows()) }

// Replaces `rows` with the next of the table, unless the list is empty.
pub fn Player.play_round(edit self, edit rows: [Rows]) {
  first = @first_frame(@round, 0)
  frames_per_draft = @pace.frames_per_draft
  _ = parallel.both_complete(
    () => {
      for edit draft in @correcting { @frames_since_copy += draft.correct(edit @cabinet) }
      if @frames_since_copy >= @pace.frames_per_copy { @cabinet.find_solid_ink() }
    },
    () => parallel.both_complete(
      () => for draft in @finishing { @tally.add(draft.sheet) },
      () => parallel.both_complete(
        () => @drafting.parallel_each((index, edit draft) => {
          start = first + index * frames_per_draft
          draft.play(@earlier, @hand, start, (@hand.frames() - start).clamp(0, frames_per_draft))
        }),
        () => rows.parallel_each((index, edit some_rows) => {
          some_rows.clear()
          some_rows.add(@finishing[index].sheet)
        }),
      ),
    ),
  )

  swap(edit @finishing, edit @correcting)
  swap(edit @correcting, edit @drafting)
  @round += 1
  if @frames_since_copy >= @pace.frames_per_copy { (@earlier, @frames_since_copy) = (@cabinet, 0) }
}

fn Player.first_frame(self, batch: Int, draft: Int) -> Int {
  (batch * @pace.drafts_per_batch + draft) * @pace.frames_per_draft
}
