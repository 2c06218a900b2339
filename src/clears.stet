// When the button that wipes the drawing is pressed. The wipe itself waits until a frame is over.
import ./raster { ms_per_frame }

// The time of each press, in milliseconds from the script's start.
pub type Clears { times: List<Int> = [] }

pub fn Clears.new() -> Clears { Clears {} }

pub fn Clears.add(edit self, ms: Int) {
  require @times.last() is not some(last) or last <= ms

  @times.push(ms)
}

pub fn Clears.count(self) -> Int { @times.size }

// Returns the first later frame that a wipe comes just before. It may be one past the script's
// last.
pub fn Clears.next_wipe(self, frame: Int) -> Int? {
  @times.get(@times.partition_point(ms => ms <= frame * ms_per_frame))?.ceil_div(ms_per_frame)
}

// Whether there's a wipe after one frame has begun, and before a later one begins.
pub fn Clears.wipe_between(self, frame: Int, later: Int) -> Bool {
  @next_wipe(frame) is some(wipe) and wipe <= later
}
