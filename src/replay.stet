// Plays part of a script again, one frame after another, to see all that happened in each. It runs
// on its own copy of the real cabinet, so nothing here can change the results.
import ./artwork { Artwork }
import ./cabinet { Cabinet, Signal }
import ./frame { Frame }
import ./hand { Hand }
import ./latch { Lag }
import ./pen { Pose }
import ./progress { Progress }
import ./raster { Pixel, Point, ms_per_frame }
import ./sheet { Sheet, State }
import ./stretch { Stretch, max_frames }

// All that happened in one frame.
pub data Snapshot {
  number: Int,
  artwork: Artwork,   // As the frame began, so without its own mark.
  lag: Lag?,          // What the controller had learned by then.
  poses: List<Pose>,  // One for each millisecond.
  signal: Signal,
  frame: Frame,

  // These are as the table of frames has them.
  state: State,
  pen: Point,
}

pub type Replay {
  hand: Frozen<Hand>,
  cabinet: Cabinet,  // It has played every frame before the next.
  next_frame: Int,
  stretch: Stretch = Stretch(),
}
  claim @stretch.first_frame <= @next_frame and @stretch.is_true_to(@hand.timeline)

// Returns one that goes on from where the real cabinet has got to.
pub fn Replay.new(take hand: Frozen<Hand>, progress: Progress) -> Replay {
  Replay { hand, cabinet: progress.cabinet, next_frame: progress.frames }
}

// Plays on to the end of a frame that it hasn't played yet.
pub fn Replay.snapshot(edit self, number: Int) -> Snapshot {
  require @next_frame <= number < @hand.frames()
  claim result.number == number and @next_frame == number + 1

  while @next_frame < number {
    skipped = @advance()
    _ = @cabinet.run_frame(@stretch.passage(skipped))
  }

  @record()
}

// Plays the next frame.
fn Replay.record(edit self) -> Snapshot {
  claim result.number == old @next_frame and @next_frame == result.number + 1

  // It has the ink from before the frame, unless a wipe came between. The frame is all else that
  // happened to the cabinet.
  claim if @hand.clears.separates(result.number - 1, result.number) {
    every pixel: Pixel { not result.artwork.has_ink(pixel) }
  } else {
    identical(result.artwork, old @cabinet.artwork)
  }

  claim result.frame.overlay == (old @cabinet.controller).overlay()
    and result.frame.leads(old @cabinet.controller, @cabinet.controller)
  claim match result.frame.mark {
    some(mark) => @cabinet.artwork.only_adds(result.artwork, mark) and @cabinet.artwork.shows(mark)
    none => identical(@cabinet.artwork, result.artwork)
  }

  // A visitor is never told that a lifted pen was pressed, or that a covered one saw something.
  claim result.frame.is_tip_held == @hand.timeline.is_pressed_in(result.number)
  claim if @hand.timeline.is_covered_in(result.number) { result.signal.pulses.is_empty() }

  number = @next_frame
  index = @advance()
  passage = @stretch.passage(index)
  (artwork, lag) = (@cabinet.artwork, @cabinet.controller.lag())
  signal = @cabinet.probe(passage)
  frame = @cabinet.run_frame(passage)

  var sheet = Sheet()
  sheet.start(number, 1)
  sheet.set(0, frame, ms => @stretch.pen_at(index, ms))
  poses = List.filled_by(ms_per_frame, ms => @stretch.pose(index, ms))
  (state, pen) = (sheet.samples[0].state, sheet.pen(0))
  Snapshot { number, artwork, lag, poses, signal, frame, state, pen }
}

// Makes any wipe that comes before the next frame, moves past that frame, and returns its place in
// the stretch.
fn Replay.advance(edit self) -> Int {
  claim @next_frame == old @next_frame + 1
  claim 0 <= result < @stretch.frames and @stretch.first_frame + result == old @next_frame

  if @hand.clears.wipe_between(@next_frame - 1, @next_frame) { @cabinet.wipe() }
  if @next_frame >= @stretch.first_frame + @stretch.frames {
    @stretch.fill(@hand.value, @next_frame, min(@hand.frames() - @next_frame, max_frames))
  }

  @next_frame += 1
  @next_frame - 1 - @stretch.first_frame
}
