// Marks the controller's work against where the pen really was. Nothing here goes back to it.
import ./cabinet { Frame }
import ./raster { Pixel, Point, fine, first_y, lines_per_ms, ms_per_frame }

// The summary lists only this many losses. The table of frames has them all.
const listed_losses = 10

// A frame, and the pen's true place as it was sighted, or else at the frame's end.
pub data Sample { number: Int, frame: Frame, pen: Point }

// `pen_at` gives its place in a millisecond of the frame.
pub inline fn Sample.new(number: Int, frame: Frame, pen_at: fn(Int) -> Point) -> Sample {
  ms = match sighting(frame) {
    some(point) => (point.nearest_pixel().y - first_y) / lines_per_ms
    none => ms_per_frame - 1
  }

  Sample { number, frame, pen: pen_at(ms) }
}

fn sighting(frame: Frame) -> Point? {
  match try frame.contact {
    :tracked(point) | :found(point) => point
    :lost => none
  }
}

pub const table_header = "ms,showing,state,pen_x,pen_y,seen_x,seen_y,error,pressed,ink\n"

// Returns a line of CSV.
pub fn Sample.table_row(self) -> Text {
  showing = match @frame.overlay {
    :dark => "dark"
    :dash(_) => "dash"
    :cross(_) => "cross"
    :flash(_) => "flash"
  }

  state = match @frame.contact {
    none => "calibrating"
    some(:tracked(_)) => "tracked"
    some(:found(_)) => "found"
    some(:lost) => "lost"
  }

  seen = match sighting(@frame) {
    some(point) => "{columns(point)},{point.distance_to(@pen).to_fixed(2)}"
    none => ",,"
  }

  ink = match @frame.mark {
    some(:dot(_)) => "dot"
    some(:line(_, _)) => "line"
    none => ""
  }

  pressed = Int(@frame.is_tip_held)
  "{@number * ms_per_frame},{showing},{state},{columns(@pen)},{seen},{pressed},{ink}\n"
}

fn columns(point: Point) -> Text { "{F64(point.x) / F64(fine)},{F64(point.y) / F64(fine)}" }

// A run of frames after calibration in which the pen wasn't on the cross.
data Loss { first_frame: Int, from: Pixel, end: Recovery? = none }
data Recovery { frame: Int, at: Pixel }

pub type Tally {
  pub readonly frames: Int = 0,
  calibrating_frames: Int = 0,
  tracked_frames: Int = 0,
  total_error: F64 = 0.0,
  worst_error: F64 = 0.0,
  worst_frame: Int = 0,
  strokes: Int = 0,
  dry_frames: Int = 0,  // The pen was pressed, but left no ink.
  is_lost: Bool = false,
  loss_count: Int = 0,
  first_losses: List<Loss> = [],
}

pub fn Tally.new() -> Tally { Tally {} }

pub fn Tally.add(edit self, sample: Sample) {
  @frames += 1
  if sample.frame.mark is some(:dot(_)) { @strokes += 1 }
  if sample.frame.is_tip_held and sample.frame.mark is none { @dry_frames += 1 }
  match sample.frame.contact {
    none => @calibrating_frames += 1
    some(:tracked(point)) => @add_tracked(sample, point)
    some(:found(_) | :lost) => @add_lost(sample)
  }
}

fn Tally.add_tracked(edit self, sample: Sample, point: Point) {
  error = point.distance_to(sample.pen)
  if @tracked_frames == 0 or error > @worst_error {
    (@worst_error, @worst_frame) = (error, sample.number)
  }

  @tracked_frames += 1
  @total_error += error

  if @is_lost and @loss_count <= listed_losses {
    @first_losses[@loss_count - 1].end = Recovery {
      frame: sample.number,
      at: point.nearest_pixel(),
    }
  }

  @is_lost = false
}

fn Tally.add_lost(edit self, sample: Sample) {
  if @is_lost { return }
  @is_lost = true
  @loss_count += 1
  if @loss_count <= listed_losses {
    @first_losses.push(Loss { first_frame: sample.number, from: sample.pen.nearest_pixel() })
  }
}

pub fn Tally.summary(self) -> Text {
  searching_frames = @frames - @calibrating_frames - @tracked_frames
  var text = "Frames   {@frames} in {time(@frames)}: {@calibrating_frames} calibrating, "
  text += "{@tracked_frames} on the cross, {searching_frames} searching\n"

  if @tracked_frames > 0 {
    mean = @total_error / F64(@tracked_frames)
    text += "Error    {mean.to_fixed(2)} pixels on average, "
    text += "and {@worst_error.to_fixed(2)} at worst, at {time(@worst_frame)}\n"
  }

  text += "Ink      {@strokes.with_noun("stroke", "strokes")}, "
  text += "and {@dry_frames.with_noun("frame", "frames")} pressed without ink\n"
  text += "Lost     {@loss_count.with_noun("time", "times")}\n"
  for loss in @first_losses { text += "         {loss.description()}\n" }
  if @loss_count > listed_losses { text += "         and {@loss_count - listed_losses} more\n" }
  text
}

fn Loss.description(self) -> Text {
  start = "at {time(@first_frame)} near ({@from.x}, {@from.y})"
  end = @end else return "{start}, and not tracked again"
  "{start}, and tracked again {time(end.frame - @first_frame)} later at ({end.at.x}, {end.at.y})"
}

fn time(frames: Int) -> Text {
  ms = frames * ms_per_frame
  "{ms / 1000}.{(ms % 1000 / 10).zero_pad(2)} s"
}
