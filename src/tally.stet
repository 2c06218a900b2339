// Marks the controller's work against where the pen really was. Nothing here goes back to it.
import ./ink_count { InkCount }
import ./raster { Pixel, fine }
import ./sheet { Sample, Sheet }

// The summary lists only this many losses. The table of frames has them all.
const listed_losses = 10

// A run of frames after calibration in which the pen wasn't on the cross.
pub data Loss { first_frame: Int, from: Pixel, end: Recovery? = none }
pub data Recovery { frame: Int, at: Pixel }

pub type Tally {
  pub readonly frames: Int = 0,
  pub readonly calibrating_frames: Int = 0,
  pub readonly tracked_frames: Int = 0,
  pub readonly total_error: F64 = 0.0,
  pub readonly worst_error: F64 = -1.0,  // Any error is worse than this.
  pub readonly worst_frame: Int = 0,
  pub readonly ink: InkCount = InkCount(),
  is_lost: Bool = false,
  pub readonly loss_count: Int = 0,
  pub readonly first_losses: List<Loss> = [],
}

pub fn Tally.new() -> Tally { Tally {} }

pub simd fn Tally.add(edit self, sheet: Sheet) {
  var index = 0
  while index < sheet.samples.size {
    @add_any(sheet, index)
    index += 1
    if @tracked_frames > 0 and not @is_lost { index = @add_uneventful(sheet.samples, index) }
  }

  @frames += sheet.samples.size
}

inline fn Tally.add_any(edit self, sheet: Sheet, index: Int) {
  (sample, number) = (sheet.samples[index], @frames + index)
  @ink.add(sample)
  match sample.state {
    :tracked => {
      error = sample.seen.point().distance_to(sheet.pen(index))
      if error > @worst_error { (@worst_error, @worst_frame) = (error, number) }
      if @is_lost { @end_loss(number, sample.seen.point().nearest_pixel()) }
      @total_error += error
      @tracked_frames += 1
    }
    :found | :lost => if not @is_lost { @start_loss(number, sheet.pen(index).nearest_pixel()) }
    :calibrating => @calibrating_frames += 1
  }
}

// An error in pixels, by its square in a Point's steps.
const small_errors: List<F64> = List.filled_by(256, squared => F64(squared).sqrt() / F64(fine))

// Adds frames on the cross that change no count of ink and set no record, and returns the first
// that's not one. The errors are still summed in order, so the total is the same to its last bit.
inline fn Tally.add_uneventful(edit self, samples: [Sample], start: Int) -> Int {
  var index = start, total_error = @total_error
  worst_error = @worst_error
  while index < samples.size {
    sample = samples[index]
    if sample.state is not :tracked or not @ink.can_skip(sample) { break }
    squared = sample.seen.point().squared_distance_to(sample.pen.point())
    if squared >= small_errors.size or small_errors[squared] > worst_error { break }
    total_error += small_errors[squared]
    index += 1
  }

  if index == start { return start }
  @ink.skip_through(samples[index - 1])
  @total_error = total_error
  @tracked_frames += index - start
  index
}

fn Tally.start_loss(edit self, first_frame: Int, from: Pixel) {
  @is_lost = true
  @loss_count += 1
  if @loss_count <= listed_losses { @first_losses.push(Loss { first_frame, from }) }
}

fn Tally.end_loss(edit self, frame: Int, at: Pixel) {
  @is_lost = false
  if @loss_count <= listed_losses { @first_losses[@loss_count - 1].end = Recovery { frame, at } }
}
