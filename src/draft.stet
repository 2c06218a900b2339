// Plays a stretch of frames ahead of its turn, and corrects it when its turn comes.
//
// A draft is played on an earlier copy of the cabinet, so it may lack some ink, and its controller
// starts without the pen. Neither matters for long. Few frames would come out differently with more
// ink, and the draft notes which those are. And two controllers that have the same two sightings in
// a row are alike from then on. So the real cabinet only has to play the frames that are left,
// and draw the marks of the rest.
part proofs/draft

import ./artwork { Artwork, Mark }
import ./cabinet { Cabinet }
import ./controller { Controller, Follower }
import ./frame { Frame }
import ./hand { Hand, Timeline }
import ./history { Step, is_drawn, is_run, runs_join }
import ./latch { Lag }
import ./raster { tube }
import ./sheet { Sheet }
import ./stretch { Stretch }

// A run of frames that more ink might change, and the controller before the first.
data Doubt { start: Int, end: Int, controller: Follower }

// Its lists are kept from one `play` to the next.
pub type Draft {
  pub readonly sheet: Sheet = Sheet(),
  stretch: Stretch = Stretch(),
  glass: Artwork = Artwork(),  // The ink that the frames were played on.
  doubts: List<Doubt> = [],
  inking: List<u16> = [],             // The settled frames whose marks might be new.
  last_controller: Follower? = none,  // This is none if the frames weren't played.

  // Whose frames they are, what they were in the draft, and what they were once corrected.
  pub readonly hand: ProofOnly<Timeline> = proof_only(Timeline {}),
  drafted: ProofOnly<List<Step>> = proof_only([]),
  pub readonly steps: ProofOnly<List<Step>> = proof_only([]),
}
  claim @has_stretch()

  // Until it's corrected, the sheet holds a run of frames that keeps the rules by itself.
  claim if @last_controller is some(last) {
    @is_drafted(@sheet.samples.size, last) and @has_sheet(0) and @drafted.size > 0
  }

pub fn Draft.new() -> Draft { Draft {} }

// `earlier` is the cabinet as it was at any time up to the first of these frames, without any ink
// that's wiped before them.
pub simd fn Draft.play(edit self, earlier: Cabinet, hand: Hand, first_frame: Int, frames: Int) {
  claim identical(@hand, hand.timeline)
    and @sheet.first_frame == first_frame
    and @sheet.samples.size == frames

  (@hand, @drafted) = (hand.timeline, proof_only([]))
  @sheet.start(first_frame, frames)
  @doubts.clear()
  @inking.clear()
  @last_controller = none
  if frames == 0 { return }
  @stretch.fill(hand, first_frame, frames)

  // A draft mustn't learn a lag of its own.
  var follower = earlier.controller.searching() else return
  @glass = earlier.artwork
  var index = 0
  while index < frames {
    invariant @is_drafted(index, follower) and @has_sheet(0)

    before = follower
    (frame, is_settled) = earlier.rehearse(edit follower, @stretch.passage(index))
    @sheet.set(index, frame, ms => @stretch.pen_at(index, ms))
    @note(earlier, index, before, proof_only(follower), frame.mark, is_settled)
    index += 1
    if frame.contact is not some(:lost) { index = @play_by_tables(earlier, edit follower, index) }
  }

  @last_controller = follower
}

// Plays from `start` for as long as the cross's tables can track the pen, and returns the frame
// that it stopped before.
simd fn Draft.play_by_tables(
  edit self,
  earlier: Cabinet,
  edit follower: Follower,
  start: Int,
) -> Int {
  proved require 0 < start <= @sheet.samples.size and @last_controller is none
  proved require @is_drafted(start, follower) and @has_sheet(0)
  proved require identical(@glass, earlier.artwork)
  claim start <= result <= @sheet.samples.size == old @sheet.samples.size
    and @sheet.first_frame == old @sheet.first_frame
  claim @is_drafted(result, follower) and @has_sheet(0)

  var index = start, now = copy follower
  while index < @stretch.frames {
    invariant @is_drafted(index, now) and @has_sheet(0)

    passage = @stretch.short_passage(index) else break
    before = now
    var is_settled = true
    frame = earlier.rehearse_by_tables(edit now, passage, edit is_settled) else break
    @sheet.set_tracked(index, passage, frame)
    @note(earlier, index, before, proof_only(now), frame.mark, is_settled)
    index += 1
  }

  follower = now
  index
}

// Notes what the cabinet will have to do about a frame that has just been put on the sheet.
inline fn Draft.note(
  edit self,
  earlier: Cabinet,
  index: Int,
  before: Follower,
  after: ProofOnly<Follower>,
  mark: Mark?,
  is_settled: Bool,
) {
  proved require 0 <= index < @sheet.samples.size and @last_controller is none
  proved require @is_drafted(index, before) and @has_sheet(0)
  proved require identical(@glass, earlier.artwork)
  proved require @step(index, before.controller(), after.controller()).keeps_rules()
  proved require @step(index, before.controller(), after.controller()).mark() == mark
  proved require mark is not some(made) or tube.has(made.ends().1)
  claim @is_drafted(index + 1, after) and @has_sheet(0)

  spec step = @step(index, before.controller(), after.controller())
  @drafted = proof_only(@drafted + [step])
  if is_settled {
    if earlier.adds_ink(mark) { @inking.push(u16(index)) }
  } else if edit @doubts.last() is some(doubt) and doubt.end == index {
    doubt.end += 1
  } else {
    @doubts.push(Doubt { start: index, end: index + 1, controller: before })
  }
}

// Takes a cabinet that has played every earlier frame through these, and makes the sheet true.
// Returns how many frames it had to play or draw.
pub fn Draft.correct(edit self, edit cabinet: Cabinet) -> Int {
  require @fits(cabinet)

  // The sheet's frames, whether drafted or played again, are all that has happened to the cabinet.
  claim is_run(@steps, old cabinet, cabinet)
  claim @steps.size == @sheet.samples.size == old @sheet.samples.size and @has_steps()
  claim @sheet.first_frame == old @sheet.first_frame

  frames = @sheet.samples.size
  @steps = proof_only([])
  last_controller = @last_controller.take() else {
    @drafted = proof_only([])
    return @play_until_in_step(edit cabinet, start: 0, at_least_to: frames)
  }

  spec first = cabinet

  // The draft's controller began without the pen, so its first frames can't be taken as they are.
  var next = @play_until_in_step(edit cabinet, start: 0)
  var work = next, next_inking = 0
  for index in 0..@doubts.size {
    invariant @is_corrected(next, cabinet)
      and @is_in_step(cabinet)
      and is_run(@steps, first, cabinet)
    invariant @is_drafted(frames, last_controller) and 0 < next
    invariant every done in 0..index { @doubts[done].end <= next }

    (start, end) = (@doubts[index].start, @doubts[index].end)
    if next < start {
      spec (steps, middle) = (@steps, cabinet)
      work += @skip(edit cabinet, next, start, @doubts[index].controller, edit next_inking)
      proof runs_join(steps, @steps[next..], first, middle, cabinet)
      next = start
    }

    if next < end {
      stop = @play_until_in_step(edit cabinet, start: next, at_least_to: end)
      (next, work) = (stop, work + stop - next)
    }
  }

  if next < frames {
    work += @skip(edit cabinet, next, frames, last_controller, edit next_inking)
  }

  work
}

// Whether the frames were drafted with the lag that this cabinet has learned, and on no ink that it
// lacks, if they were at all.
fn Draft.fits(self, cabinet: Cabinet) -> Bool {
  @last_controller is not some(last)
    or cabinet.controller.lag() == last.tracker.lag and cabinet.artwork.has_all_of(@glass)
}

// Takes the cabinet past a run of settled frames, which leave the draft's controller as `after`. It
// draws what's new in them, and returns the number of marks. `next` is a place in `inking`, which
// only moves forward.
inline fn Draft.skip(
  edit self,
  edit cabinet: Cabinet,
  start: Int,
  end: Int,
  after: Follower,
  edit next: Int,
) -> Int {
  proved require 0 < start < end <= @drafted.size and @last_controller is none
  proved require @is_corrected(start, cabinet) and @is_in_step(cabinet)
  proved require after.controller() == @drafted[end - 1].after
  proved require every index in start..end { @is_noted(index) }
  proved require 0 <= next <= @inking.size and every done in 0..next { @inking[done] < start }
  claim 0 <= next <= @inking.size and every done in 0..next { @inking[done] < end }
  claim @is_corrected(end, cabinet) and @is_in_step(cabinet)
  claim identical(@steps, old @steps + @steps[start..])
    and is_run(@steps[start..], old cabinet, cabinet)

  spec skipped = @drafted[start..end]
  while next < @inking.size and @inking[next] < start {
    invariant 0 <= next <= @inking.size and every done in 0..next { @inking[done] < start }

    next += 1
  }

  first = next
  while next < @inking.size and @inking[next] < end {
    invariant next >= @inking.size or @inking[next] >= start
    invariant is_drawn(skipped, old cabinet.artwork, cabinet.artwork)
    invariant 0 <= next <= @inking.size and every done in 0..next {
      @inking[done] < end
        and (@inking[done] < start or @drafted[@inking[done]].is_shown(cabinet.artwork))
    }

    mark = @sheet.mark(@inking[next])
    prove skipped[@inking[next] - start].mark() == mark
    cabinet.draw(mark)
    next += 1
  }

  cabinet.resume(after)
  @steps = proof_only(@steps + skipped)
  prove identical(@steps[start..], skipped)
  next - first
}

// Has the real cabinet play from `start` until its controller is in step with the draft's, and
// returns the frame that it stopped before. Only at the first frame do the two begin out of step.
simd fn Draft.play_until_in_step(
  edit self,
  edit cabinet: Cabinet,
  start: Int,
  at_least_to: Int = 0,
) -> Int {
  proved require @is_corrected(start, cabinet) and @last_controller is none
  proved require start == 0 or @is_in_step(cabinet)
  claim @is_corrected(result, cabinet) and @is_in_step(cabinet)
  claim start <= result
    and min(at_least_to, @sheet.samples.size) <= result
    and (result > 0 or @sheet.samples.is_empty())
  claim identical(@steps, old @steps + @steps[start..])
    and is_run(@steps[start..], old cabinet, cabinet)
  claim @sheet.samples.size == old @sheet.samples.size
    and @sheet.first_frame == old @sheet.first_frame

  var index = start, is_in_step = start > 0, had_same_sighting = false
  spec var played = List<Step>()
  while index < @sheet.samples.size and (index < at_least_to or not is_in_step) {
    invariant @is_corrected(index, cabinet)
    invariant identical(@steps, old @steps + played) and is_run(played, old cabinet, cabinet)

    // In step, the two controllers are equal. One sighting in common brings them halfway there.
    invariant not is_in_step or @is_in_step(cabinet)
    invariant not had_same_sighting or @has_just_seen_alike(cabinet)

    spec before = cabinet
    drafted = @sheet.samples[index]
    frame = cabinet.run_frame(@stretch.passage(index))
    @sheet.set(index, frame, ms => @stretch.pen_at(index, ms))
    proof frame_keeps_rules(self, index, frame, before.controller, cabinet.controller)
    spec step = @step(index, before.controller, cabinet.controller)
    prove is_run([step], before, cabinet)
    spec played = played + [step]
    @steps = proof_only(@steps + [step])

    real = @sheet.samples[index]
    is_same = (real.state == drafted.state) & (real.seen == drafted.seen)
    has_same_sighting = is_same & (real.state is :tracked | :found)
    is_in_step = (is_in_step & is_same) | (had_same_sighting & has_same_sighting)
    had_same_sighting = has_same_sighting
    index += 1
  }

  index
}

// Whether the corrected steps are the sheet's frames, with the hand and the passages of the draft.
pub spec fn Draft.has_steps(self) -> Bool {
  are_of(@steps, @hand, @sheet.first_frame, @stretch)
    and every index, step in @steps { @sheet.samples.get(index) == step.sample }
}
