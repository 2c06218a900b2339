// Marks the controller's work against where the pen really was. Nothing here goes back to it.
import ./artwork
import ./pen { Spot, nowhere }
import ./raster { Pixel, fine, ms_per_frame }
import ./sheet { Sample, Sheet }

// The summary lists only this many losses. The table of frames has them all.
const listed_losses = 10

// A run of frames after calibration in which the pen wasn't on the cross.
data Loss { first_frame: Int, from: Pixel, end: Recovery? = none }
data Recovery { frame: Int, at: Pixel }

pub type Tally {
  frames: Int = 0,
  calibrating_frames: Int = 0,
  tracked_frames: Int = 0,
  total_error: F64 = 0.0,
  worst_error: F64 = -1.0,  // Any error is worse than this.
  worst_frame: Int = 0,
  strokes: Int = 0,  // Each is counted when its ink first reaches the artwork.
  has_uncounted_stroke: Bool = false,  // One is under way, and has been outside so far.
  dry_frames: Int = 0,  // The pen was pressed, but left no ink on the artwork.
  last_seen: Spot = nowhere,  // At the end of the last sheet, where the next one's line may start.
  is_lost: Bool = false,
  loss_count: Int = 0,
  first_losses: List<Loss> = [],
}

pub fn Tally.new() -> Tally { Tally {} }

pub simd fn Tally.add(edit self, sheet: Sheet) {
  var index = 0
  while index < sheet.samples.size {
    @add_any(sheet, index)
    index += 1
    if @tracked_frames > 0 and not @is_lost and not @has_uncounted_stroke {
      index = @add_usual(sheet.samples, index)
    }
  }

  @frames += sheet.samples.size
  if sheet.samples.last() is some(last) { @last_seen = last.seen }
}

inline fn Tally.add_any(edit self, sheet: Sheet, index: Int) {
  (sample, number) = (sheet.samples[index], @frames + index)
  @add_ink(sample, if index > 0 { sheet.samples[index - 1].seen } else { @last_seen })
  match sample.state {
    :tracked => {
      error = sample.seen.point().distance_to(sheet.pen(index))
      if error > @worst_error { (@worst_error, @worst_frame) = (error, number) }
      if @is_lost { @end_loss(number, sample.seen.point().nearest_pixel()) }
      @total_error += error
      @tracked_frames += 1
    }
    :found | :lost => if not @is_lost { @start_loss(number, sheet.pen(index).nearest_pixel()) }
    :calibrating => @calibrating_frames += 1
  }
}

inline fn Tally.add_ink(edit self, sample: Sample, seen_before: Spot) {
  has_ink = sample.ink is not :blank and sample.mark(seen_before).reaches_artwork()
  is_uncounted = sample.ink is :dot or sample.ink is :line and @has_uncounted_stroke
  @strokes += Int(is_uncounted and has_ink)
  @has_uncounted_stroke = is_uncounted and not has_ink
  @dry_frames += Int(sample.is_tip_held and not has_ink)
}

// An error in pixels, by its square in a Point's steps.
const small_errors: List<F64> = List.filled_by(256, squared => F64(squared).sqrt() / F64(fine))

// Adds frames on the cross that change no count of ink and set no record, and returns the first
// that's not one. The errors are still summed in order, so the total is the same to its last bit.
inline fn Tally.add_usual(edit self, samples: [Sample], start: Int) -> Int {
  var index = start, total_error = @total_error
  worst_error = @worst_error
  while index < samples.size {
    sample = samples[index]
    squared = sample.seen.point().squared_distance_to(sample.pen.point())
    is_usual = sample.state is :tracked
      and if sample.is_tip_held {
        sample.ink is :line and artwork.whole.has(sample.seen.point().nearest_pixel())
      } else {
        sample.ink is :blank
      }

    if not is_usual or squared >= small_errors.size or small_errors[squared] > worst_error { break }
    total_error += small_errors[squared]
    index += 1
  }

  @total_error = total_error
  @tracked_frames += index - start
  index
}

fn Tally.start_loss(edit self, first_frame: Int, from: Pixel) {
  @is_lost = true
  @loss_count += 1
  if @loss_count <= listed_losses { @first_losses.push(Loss { first_frame, from }) }
}

fn Tally.end_loss(edit self, frame: Int, at: Pixel) {
  @is_lost = false
  if @loss_count <= listed_losses { @first_losses[@loss_count - 1].end = Recovery { frame, at } }
}

// `clears` is how many the script has.
pub fn Tally.summary(self, clears: Int) -> Text {
  searching_frames = @frames - @calibrating_frames - @tracked_frames
  var text = "Frames   {@frames.with_commas()} in {time(@frames)}: "
  text += "{@calibrating_frames.with_commas()} calibrating, "
  text += "{@tracked_frames.with_commas()} on the cross, "
  text += "{searching_frames.with_commas()} searching\n"

  if @tracked_frames > 0 {
    mean = @total_error / F64(@tracked_frames)
    text += "Error    {mean.to_fixed(2)} pixels on average, "
    text += "and {@worst_error.to_fixed(2)} at worst, at {time(@worst_frame)}\n"
  }

  text += "Ink      {@strokes.with_noun("stroke", "strokes")}, "
  text += "and {@dry_frames.with_noun("frame", "frames")} pressed without ink\n"
  if clears > 0 { text += "Cleared  {clears.with_noun("time", "times")}\n" }
  text += "Lost     {@loss_count.with_noun("time", "times")}\n"
  for loss in @first_losses { text += "         {loss.description()}\n" }
  unlisted = @loss_count - listed_losses
  if unlisted > 0 { text += "         and {unlisted.with_commas()} more\n" }
  text
}

fn Loss.description(self) -> Text {
  start = "at {time(@first_frame)} near ({@from.x}, {@from.y})"
  end = @end else return "{start}, and not tracked again"
  "{start}, and tracked again {time(end.frame - @first_frame)} later at ({end.at.x}, {end.at.y})"
}

// Returns how long so many frames take, which is when the next one starts.
pub fn time(frames: Int) -> Text {
  ms = frames * ms_per_frame
  "{ms / 1000}.{(ms % 1000 / 10).zero_pad(2)} s"
}
