// Works out which of a script's frames the command line asks to see.
import ./raster { ms_per_frame }

pub type Refusal = no_frame(ms: Int, frames: Int)

pub fn Refusal.message(self) -> Text {
  match self {
    :no_frame(_, 0) => "the script takes no time, so it has no frames"
    :no_frame(ms, frames) =>
      "no frame holds {ms} ms, since the frames run from 0 to {frames * ms_per_frame - 1} ms"
  }
}

// Returns the number of the frame that holds a millisecond, in a script of so many frames.
pub fn frame_at(ms: Int, frames: Int) -> Int {
  claim fails == not (0 <= ms < 20 * frames)
  claim if succeeds { 20 * result <= ms < 20 * (result + 1) }

  if ms < 0 or ms / ms_per_frame >= frames { fail Refusal.no_frame(ms, frames) }
  ms / ms_per_frame
}
