// Plays a stretch of frames ahead of its turn, and corrects it when its turn comes.
//
// A draft is played on an earlier copy of the cabinet, so it may lack some ink, and its controller
// starts without the pen. Neither matters for long. Few frames would come out differently with more
// ink, and the draft notes which those are. And two controllers that have the same two sightings in
// a row are alike from then on. So the real cabinet only has to play the frames that are left,
// and draw the marks of the rest.
import ./cabinet { Cabinet }
import ./controller { Follower }
import ./hand { Hand }
import ./sheet { Sheet }
import ./stretch { Stretch }

// A run of frames that more ink might change, and the controller before the first.
data Doubt { start: Int, end: Int, controller: Follower }

// Its lists are kept from one `play` to the next.
pub type Draft {
  pub readonly sheet: Sheet = Sheet(),
  stretch: Stretch = Stretch(),
  doubts: List<Doubt> = [],
  inking: List<u16> = [],             // The settled frames whose marks might be new.
  last_controller: Follower? = none,  // This is none if the frames weren't played.
}

pub fn Draft.new() -> Draft { Draft {} }

// `earlier` is the cabinet as it was at any time up to the first of these frames.
pub simd fn Draft.play(edit self, earlier: Cabinet, hand: Hand, first_frame: Int, frames: Int) {
  @sheet.start(first_frame, frames)
  @doubts.clear()
  @inking.clear()
  @last_controller = none
  if frames == 0 { return }
  @stretch.fill(hand, first_frame, frames)

  // A draft mustn't learn a lag of its own.
  var follower = earlier.controller.searching() else return
  var index = 0
  while index < frames {
    before = follower
    (frame, is_settled) = earlier.rehearse(edit follower, @stretch.passage(index))
    @sheet.set(index, frame, ms => @stretch.pen_at(index, ms))
    if not is_settled {
      @doubt(index, before)
    } else if earlier.adds_ink(frame.mark) {
      @inking.push(u16(index))
    }

    index += 1
    if frame.contact is not some(:lost) { index = @play_usual(earlier, edit follower, index) }
  }

  @last_controller = follower
}

// Plays from `start` for as long as the frames are usual, and returns the one that it stopped
// before.
simd fn Draft.play_usual(edit self, earlier: Cabinet, edit follower: Follower, start: Int) -> Int {
  var index = start, now = copy follower
  while index < @stretch.frames {
    passage = @stretch.short_passage(index) else break
    before = now
    var is_settled = true
    followed = earlier.rehearse_usual(edit now, passage, edit is_settled) else break
    @sheet.set_tracked(index, passage, followed)
    if not is_settled {
      @doubt(index, before)
    } else if earlier.adds_ink(followed.mark) {
      @inking.push(u16(index))
    }

    index += 1
  }

  follower = now
  index
}

inline fn Draft.doubt(edit self, index: Int, before: Follower) {
  if edit @doubts.last() is some(doubt) and doubt.end == index {
    doubt.end += 1
  } else {
    @doubts.push(Doubt { start: index, end: index + 1, controller: before })
  }
}

// Takes a cabinet that has played every earlier frame through these, and makes the sheet true.
// Returns how many frames it had to play or draw.
pub fn Draft.correct(edit self, edit cabinet: Cabinet) -> Int {
  frames = @sheet.samples.size
  last_controller = @last_controller else return @replay(edit cabinet, 0, frames, false)
  var next = @replay(edit cabinet, 0, 0, false), next_inking = 0
  var work = next
  for index in 0..@doubts.size {
    (start, end) = (@doubts[index].start, @doubts[index].end)
    if next < start {
      work += @draw(edit cabinet, next, start, edit next_inking)
      cabinet.resume(@doubts[index].controller)
      next = start
    }

    if next < end {
      stop = @replay(edit cabinet, next, end, true)
      (next, work) = (stop, work + stop - next)
    }
  }

  if next < frames {
    work += @draw(edit cabinet, next, frames, edit next_inking)
    cabinet.resume(last_controller)
  }

  work
}

// Draws what's new in a run of settled frames, and returns the number of marks. `next` is a place
// in `inking`, which only moves forward.
fn Draft.draw(self, edit cabinet: Cabinet, start: Int, end: Int, edit next: Int) -> Int {
  while next < @inking.size and @inking[next] < start { next += 1 }
  first = next
  while next < @inking.size and @inking[next] < end {
    cabinet.draw(@sheet.mark(@inking[next]))
    next += 1
  }

  next - first
}

// Plays from `start` to `end`, and on until the cabinet's controller is in step with the draft's.
// Returns the frame that it stopped before.
simd fn Draft.replay(
  edit self,
  edit cabinet: Cabinet,
  start: Int,
  end: Int,
  starts_in_step: Bool,
) -> Int {
  var index = start, is_in_step = starts_in_step, had_same_sighting = false
  while index < @sheet.samples.size and (index < end or not is_in_step) {
    drafted = @sheet.samples[index]
    @sheet.set(index, cabinet.run_frame(@stretch.passage(index)), ms => @stretch.pen_at(index, ms))
    real = @sheet.samples[index]
    is_same = (real.state == drafted.state) & (real.seen == drafted.seen)
    has_same_sighting = is_same & (real.state is :tracked | :found)
    is_in_step = (is_in_step & is_same) | (had_same_sighting & has_same_sighting)
    had_same_sighting = has_same_sighting
    index += 1
  }

  index
}
