// All that the controller is told about a frame.
//
// The latch doesn't keep every pulse. It counts them, notes the lines of the first and the last,
// and keeps the times of just one.
import ./raster { dots_per_line, first_y }

// The dot clock's count, from the start of the frame, as the sensor's signal came on and went off.
pub data Pulse { rise: Int, fall: Int }

// How long after the beam passes the middle of a light the latch has the middle of its pulse. It
// includes the fading of the screen and the slowness of the photocell.
pub data Lag { half_dots: Int }

// How the controller sets the latch up for a frame.
pub data Setting {
  lag: Lag,                 // The latch's count of lines runs this far behind the beam.
  timed_line: Int? = none,  // Whose pulse to keep. If it's none, the first of the longest is kept.
}

// What the latch has of a frame with at least one pulse.
pub data Pulses { count: Int, first_line: Int, last_line: Int, timed: Pulse? }

pub data Reading {
  pulses: Pulses?,
  is_tip_held: Bool,  // Whether the pen's tip was pressed for the whole frame.
}

pub fn Pulse.length(self) -> Int { @fall - @rise }

// Returns the time of the pulse's middle, in half dots.
pub fn Pulse.middle(self) -> Int { @rise + @fall }

// Adds a frame's next pulse to what's been latched.
pub inline fn Setting.latch(self, edit latched: Pulses?, pulse: Pulse) {
  line = first_y + (pulse.middle() - @lag.half_dots).floor_div(2 * dots_per_line)
  earlier = latched else Pulses { count: 0, first_line: line, last_line: line, timed: none }
  is_timed = match @timed_line {
    some(wanted) => line == wanted
    none => earlier.timed is not some(longest) or pulse.length() > longest.length()
  }

  latched = Pulses {
    count: earlier.count + 1,
    first_line: earlier.first_line,
    last_line: line,
    timed: if is_timed { pulse } else { earlier.timed },
  }
}
