// Writes the summary, which is printed below the drawing.
import ./ink_count { InkCount }
import ./latch { Lag }
import ./raster { time_text }
import ./sensor { Delay }
import ./tally { Loss, Tally }

// `clears` is how many the script has.
pub fn summarize(tally: Tally, lag: Lag, delay: Delay, clears: Int) -> Text {
  var text = "Lag      {F64(lag.half_dots) / 2.0} dots learned, for a delay of {delay}\n"
  text += "Frames   {frames_text(tally)}\n"
  if tally.tracked_frames > 0 { text += "Error    {error_text(tally)}\n" }
  text += "Ink      {ink_text(tally.ink)}\n"
  if clears > 0 { text += "Cleared  {clears.with_noun("time", "times")}\n" }
  text += "Lost     {tally.loss_count.with_noun("time", "times")}\n"
  for loss in tally.first_losses { text += "         {loss_text(loss)}\n" }
  unlisted = tally.loss_count - tally.first_losses.size
  if unlisted > 0 { text += "         and {unlisted.with_commas()} more\n" }
  text
}

fn frames_text(tally: Tally) -> Text {
  searching_frames = tally.frames - tally.calibrating_frames - tally.tracked_frames
  "{tally.frames.with_commas()} in {time_text(tally.frames)}: "
    + "{tally.calibrating_frames.with_commas()} calibrating, "
    + "{tally.tracked_frames.with_commas()} on the cross, "
    + "{searching_frames.with_commas()} searching"
}

fn error_text(tally: Tally) -> Text {
  mean = tally.total_error / F64(tally.tracked_frames)
  "{mean.to_fixed(2)} pixels on average, "
    + "and {tally.worst_error.to_fixed(2)} at worst, at {time_text(tally.worst_frame)}"
}

fn ink_text(ink: InkCount) -> Text {
  "{ink.strokes.with_noun("stroke", "strokes")}, "
    + "and {ink.dry_frames.with_noun("frame", "frames")} pressed without ink"
}

fn loss_text(loss: Loss) -> Text {
  start = "at {time_text(loss.first_frame)} near ({loss.from.x}, {loss.from.y})"
  end = loss.end else return "{start}, and not tracked again"
  gap = time_text(end.frame - loss.first_frame)
  "{start}, and tracked again {gap} later at ({end.at.x}, {end.at.y})"
}
