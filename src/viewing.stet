// Works out which of a script's frames the command line asks to see.
import ./raster { ms_per_frame }

const max_pictures = 3000

pub type Refusal = no_frame(ms: Int, frames: Int) | backward | too_long(pictures: Int)

pub fn Refusal.message(self) -> Text {
  match self {
    :no_frame(_, 0) => "the script takes no time, so it has no frames"
    :no_frame(ms, frames) =>
      "no frame holds {ms} ms, since the frames run from 0 to {frames * ms_per_frame - 1} ms"
    :backward => "--from is later than --to"
    :too_long(pictures) => "the film would have {pictures} pictures, and the most is {max_pictures}. Shorten it with --from and --to"
  }
}

// Returns the number of the frame that holds a millisecond, in a script of so many frames.
pub fn frame_at(ms: Int, frames: Int) -> Int {
  claim fails == not (0 <= ms < 20 * frames)
  claim if succeeds { 20 * result <= ms < 20 * (result + 1) }

  if ms < 0 or ms / ms_per_frame >= frames { fail Refusal.no_frame(ms, frames) }
  ms / ms_per_frame
}

// The frames of a film, from the first to the last, including both. A slow one has a picture for
// each of their milliseconds.
pub type Reel { pub readonly first: Int, pub readonly last: Int, pub readonly is_slow: Bool }

pub fn Reel.new(from: Int?, to: Int?, is_slow: Bool, frames: Int) -> Reel {
  spec start = from else 0
  spec end = to else (20 * frames - 1)
  spec count = (end / 20 + 1 - start / 20) * if is_slow { 20 } else { 1 }
  claim succeeds == (0 <= start <= end < 20 * frames and count <= 3000)
  claim if succeeds {
    result.first == start / 20 and result.last == end / 20 and result.is_slow == is_slow
  }

  // A film is never empty or too long, and has no frame that the script lacks.
  claim if succeeds {
    1 <= result.pictures() <= 3000 and 0 <= result.first and result.last < frames
  }

  first = frame_at(from else 0, frames)
  last = if to is some(ms) { frame_at(ms, frames) } else { frames - 1 }
  if (from, to) is (some(from_ms), some(to_ms)) and from_ms > to_ms { fail Refusal.backward }

  reel = Reel { first, last, is_slow }
  if reel.pictures() > max_pictures { fail Refusal.too_long(reel.pictures()) }
  reel
}

pub fn Reel.pictures(self) -> Int {
  (@last + 1 - @first) * if @is_slow { ms_per_frame } else { 1 }
}
