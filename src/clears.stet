// When the button that wipes the drawing is pressed. The wipe itself waits until a frame is over.
import ./raster { ms_per_frame }

// The time of each press, in milliseconds from the script's start.
pub type Clears { pub readonly times: List<Int> = [] }
  claim every at in 0..@times.size {
    every later in at + 1..@times.size { @times[at] <= @times[later] }
  }

// Whether a press comes after one frame has begun, and no later than the start of another. Then the
// first multiple of 20 ms that's at or after it does too.
pub spec fn Clears.separates(self, frame: Int, later: Int) -> Bool {
  any ms in @times { 20 * frame < ms <= 20 * later }
}

pub fn Clears.new() -> Clears { Clears {} }

pub fn Clears.add(edit self, ms: Int) {
  require @times.last() is not some(last) or last <= ms
  claim @times == old @times + [ms]

  @times.push(ms)
}

pub fn Clears.count(self) -> Int { @times.size }

// Returns the first later frame that a wipe comes just before. It may be one past the script's
// last.
pub fn Clears.next_wipe(self, frame: Int) -> Int? {
  claim every later: Int {
    @separates(frame, later) == (result is some(wipe) and wipe <= later)
  }

  past = @times.partition_point(ms => ms <= frame * ms_per_frame)
  next = try @times.get(past)
  prove @times[past] > 20 * frame
  next.ceil_div(ms_per_frame)
}

// Whether there's a wipe after one frame has begun, and before a later one begins.
pub fn Clears.wipe_between(self, frame: Int, later: Int) -> Bool {
  claim result == @separates(frame, later)

  @next_wipe(frame) is some(wipe) and wipe <= later
}
